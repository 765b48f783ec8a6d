// Cuts traits out of a story, so that nothing after it has to know of them.
import printf
import unicode
import ./stats { Change, max_stats }
import ./story {
  Choice, ChoiceId, Condition, Scene, StatIndex, Step, Story, Values, are_met, replays,
}

part ignoring_proofs

// What's left of a story, and the names of the traits that were cut, in the story's order.
pub data Abridged { story: Story, ignored: List<Text> }

pub data Refusal { name: Text, reason: Text }

pub fn leave_out(take story: Story, names: [Text]) -> Abridged {
  claim if names.is_empty() {
    succeeds and identical(result.story, old story) and result.ignored.is_empty()
  }

  claim if succeeds and not names.is_empty() {
    any selection: Selection { is_abridgment(old story, result.story, selection.kept) }
  }

  // The story isn't copied, which would add to a long one's memory.
  if names.is_empty() { return Abridged { story, ignored: [] } }

  named = names.map(name => find_ignorable(story, name))
  positions = List.filled_by(story.stats.size, at => StatIndex(at))
  Abridged {
    story: keep_only(story, positions.filter(at => not named.has(at))),
    ignored: positions.filter(at => named.has(at)).map(at => story.stats[at].name),
  }
}

// The names of the traits that `leave_out` would accept, in the story's order.
pub fn ignorable_names(story: Story) -> List<Text> {
  positions = List.filled_by(story.stats.size, at => StatIndex(at))
  positions.filter(at => first_test(story, at) is none).map(at => story.stats[at].name)
}

fn find_ignorable(story: Story, name: Str) -> StatIndex {
  claim if succeeds { not is_tested(story, result) }

  spelling = unicode.nfc(name)
  at = story.stats.find_where(stat => stat.name == spelling) else fail Refusal {
    name: printf.replace_control_chars(name),
    reason: "the story has no such trait",
  }

  // Who passes the test depends on the trait's values, and any guess could make the report false.
  if first_test(story, at) is some(line) {
    fail Refusal {
      name: spelling,
      reason: "line {line} tests it, so it decides where players can go",
    }
  }

  at
}

// The first line with a requirement or an `if` that names the trait.
fn first_test(story: Story, stat: StatIndex) -> Int? {
  claim (result is not none) == is_tested(story, stat)

  var lines = List<Int>()
  for scene in story.scenes {
    if mentions(scene.conditions, stat) { lines.push(scene.line) }
    for choice in scene.entrances {
      if mentions(choice.conditions, stat) { lines.push(choice.line) }
    }
  }

  lines.min()
}

fn mentions(conditions: [Condition], stat: StatIndex) -> Bool {
  conditions.any(condition => condition.stat == stat)
}

// `kept` has the old position of each trait that's left.
fn keep_only(story: Story, kept: [StatIndex]) -> Story {
  proved require every stat in 0..story.stats.size {
    if is_tested(story, stat) { kept.has(stat) }
  }

  claim is_abridgment(story, result, kept)

  scenes = story.scenes.map(scene => {
    Scene {
      ..scene,
      conditions: renumbered(scene.conditions, kept),
      entrances: scene.entrances.map(choice => abridge_choice(choice, kept)),
    }
  })

  Story.of(kept.map(at => story.stats[at]), story.rounding, scenes, story.start)
    else panic("the scenes keep their order, and the traits their ranges")
}

fn abridge_choice(choice: Choice, kept: [StatIndex]) -> Choice {
  claim is_same_choice(choice, result, kept)

  var changes: [Change; max_stats] = [:keep; max_stats]
  for at, stat in kept { changes[at] = choice.changes[stat] }
  Choice { ..choice, conditions: renumbered(choice.conditions, kept), changes }
}

fn renumbered(conditions: [Condition], kept: [StatIndex]) -> List<Condition> {
  claim are_same_conditions(conditions, result, kept)

  conditions.map(condition => {
    Condition { ..condition, stat: kept.find(condition.stat) else panic("a tested trait is kept") }
  })
}
