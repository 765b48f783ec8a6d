// Turns a story file into a Story: it looks up the names, and links each choice to its scene.
import unicode
import ./labels
import ./ordering
import ./stats { Change, Rounding, Stat, max_stats }
import ./story { Choice, Condition, Scene, StatIndex, Story }
import ./syntax { ChoiceLine, Mistake, Requirement, SceneLine }

const byte_order_mark = "\u{feff}"

pub data BadStory { line: Int, message: Text }

// A choice whose target may be further down the file.
data Link { choice: Choice, target: Text }

// What has been read so far. Its scenes are in the file's order, and have no entrances yet.
type Draft {
  rounding: Rounding? = none,
  stats: List<Stat> = [],
  scenes: Map<Text, Scene> = Map(),
  links: List<Link> = [],
}

pub fn read_story(file: [u8]) -> Story {
  var draft = Draft {}, line = 0
  for bytes in (file.strip_prefix(byte_order_mark) else file).split('\n') {
    line += 1
    text = bytes.utf8() else fail BadStory { line, message: "this line isn't UTF-8" }
    draft.add_line(text, line) catch e { fail BadStory { line, message: e.message } }
  }

  if draft.scenes.is_empty() {
    fail BadStory { line: 1, message: "the story has no scenes" }
  }

  linked = draft.linked_scenes()
  (scenes, start) = ordering.in_playing_order(linked) catch e {
    fail BadStory { line: e.line, message: "this choice makes a loop: {e.names.join(" -> ")}" }
  }

  Story.of(draft.stats, draft.rounding else :nearest, scenes, start)
    else panic("the scenes are in playing order, and each set value was checked")
}

fn Draft.add_line(edit self, text: Str, line: Int) {
  refuse_line_breaks(text)
  match syntax.parse_line(text) {
    :blank => {}
    :rounding(rounding) => @set_rounding(rounding)
    :stat(stat) => @add_stat(stat)
    :scene(scene) => @add_scene(scene, line)
    :choice(choice) => @add_choice(choice, line)
  }
}

// An editor would show two lines, and the second would be lost in a comment or a label. At a line's
// ends nothing can be lost, so they're trimmed first, but not in the same way for the two checks.
fn refuse_line_breaks(text: Str) {
  // This trims only spaces, tabs, form feeds and carriage returns. So one that's parted from the
  // line's end by other blank space, such as a vertical tab or a no-break space, is refused too.
  if text.trim().has('\r') {
    fail Mistake {
      message: "this line has a carriage return in it, so save the file with LF or CR LF line ends",
    }
  }

  // This trims all of Unicode's blank space, which includes every line break.
  if unicode.trim(text).chars.first_where(is_line_break) is some(mark) {
    code = Int(mark).hex(4).upper_ascii()
    fail Mistake {
      message: "this line has a line break (U+{code}) in it, so delete it or start a new line there",
    }
  }
}

// Unicode's line breaks, other than LF and CR.
fn is_line_break(c: Char) -> Bool { c is '\u{b}' | '\u{c}' | '\u{85}' | '\u{2028}' | '\u{2029}' }

fn Draft.set_rounding(edit self, rounding: Rounding) {
  if not @scenes.is_empty() {
    fail Mistake { message: "rounding goes before the first scene" }
  }

  if @rounding is not none { fail Mistake { message: "rounding has been set already" } }
  @rounding = rounding
}

fn Draft.add_stat(edit self, stat: Stat) {
  if not @scenes.is_empty() { fail Mistake { message: "traits go before the first scene" } }
  if @stats.any(other => other.name == stat.name) {
    fail Mistake { message: "there's already a trait called {stat.name}" }
  }

  if @stats.size == max_stats {
    fail Mistake { message: "a story has at most {max_stats} traits" }
  }

  @stats.push(stat)
}

fn Draft.find_stat(self, name: Str) -> StatIndex {
  @stats.find_where(stat => stat.name == name)
    else fail Mistake { message: "there's no trait called {name}" }
}

fn Draft.conditions(self, requirements: [Requirement]) -> List<Condition> {
  requirements.map(needed => {
    Condition { stat: @find_stat(needed.stat), comparison: needed.comparison, bound: needed.bound }
  })
}

fn Draft.add_scene(edit self, scene: SceneLine, line: Int) {
  if @scenes.get(scene.name) is some(other) {
    fail Mistake { message: "there's already a scene called {scene.name}, on line {other.line}" }
  }

  conditions = @conditions(scene.requirements)
  @scenes[scene.name] = Scene {
    name: scene.name,
    line,
    is_ending: scene.is_ending,
    conditions,
    entrances: [],
  }
}

fn Draft.add_choice(edit self, choice: ChoiceLine, line: Int) {
  if @scenes.is_empty() { fail Mistake { message: "a choice goes below its scene" } }
  from = @scenes.size - 1
  if @scenes.value_at(from).is_ending { fail Mistake { message: "an ending can't have choices" } }

  conditions = @conditions(choice.requirements)
  var changes: [Change; max_stats] = [:keep; max_stats]
  for effect in choice.effects {
    at = @find_stat(effect.stat)
    stat = @stats[at]
    if changes[at] != :keep {
      fail Mistake { message: "this choice changes {stat.name} twice" }
    }

    if not stat.accepts(effect.change) {
      fail Mistake { message: "this choice sets {stat.name} outside {stat.min}..{stat.max}" }
    }

    changes[at] = effect.change
  }

  label = labels.read_label(choice.label, @stats)
  @links.push(Link {
    choice: Choice { label, line, from, conditions, changes },
    target: choice.target,
  })
}

// Returns the scenes in the file's order, each with the choices that lead to it.
fn Draft.linked_scenes(self) -> List<Scene> {
  var scenes = @scenes.values(), has_choices = List.filled(@scenes.size, false)
  for link in @links {
    target = @scenes.position(link.target) else fail BadStory {
      line: link.choice.line,
      message: "there's no scene called {link.target}",
    }

    scenes[target].entrances.push(link.choice)
    has_choices[link.choice.from] = true
  }

  for at, scene in scenes {
    if not scene.is_ending and not has_choices[at] {
      message = "{scene.name} has no choices, so give it one or write `ending {scene.name}`"
      fail BadStory { line: scene.line, message }
    }
  }

  scenes
}
