// Puts what the search found into words for a writer.
import ./causes
import ./obstacles
import ./search { Search, Verdict }
import ./stalls { Extent, Stall }
import ./story { Choice, Goal, Scene, StatIndex, Step, Story, Values }
import ./stuck { Trap }

pub type Outcome = clean | has_problems | undecided

pub data Report { text: Text, outcome: Outcome }

pub fn report(search: Search) -> Report {
  dead = scenes_that_are(search, :unreachable)
  undecided = scenes_that_are(search, :undecided)
  traps = stuck.find_traps(search)
  sure_traps = trap_entries(search.story, traps)
  undecided_traps = in_file_order(search.story).filter(at => traps[at] is some(:undecided))
  changes = stalled_changes(search)

  var text = summary(search)
  add_section(edit text, "Dead scenes", dead_entries(search, dead))
  add_section(edit text, "Undecided scenes", titles(search.story, undecided))
  add_section(edit text, "Scenes where a player gets stuck", sure_traps)
  add_section(
    edit text,
    "Scenes where a player may get stuck (undecided)",
    titles(search.story, undecided_traps),
  )
  for extent in Extent.all {
    entries = changes.filter(change => change.stall.extent == extent)
    add_section(
      edit text,
      stall_heading(extent),
      entries.map(change => change.describe(search.story)),
    )
  }

  add_section(edit text, "Routes to endings", ending_routes(search))

  extents = changes.map(change => change.stall.extent)
  outcome: Outcome = if not dead.is_empty() or not sure_traps.is_empty() or extents.has(:everyone) {
    :has_problems
  } else if not undecided.is_empty()
      or not undecided_traps.is_empty()
      or extents.has(:undecided)
      or extents.has(:unchecked) {
    :undecided
  } else {
    :clean
  }

  Report { text, outcome }
}

fn summary(search: Search) -> Text {
  story = search.story
  counts = Verdict.all.map(verdict => {
    "{scenes_that_are(search, verdict).size.with_commas()} {verdict.name}"
  })

  states = search.reaches.sum(reach => reach.states.size)
  var text = "{story.scenes.size.with_noun("scene", "scenes")}: {counts.join(", ")}.\n"
  text.add("Found {states.with_noun("state", "states")}, with rounding {story.rounding.name}.\n")

  crowded = in_file_order(story).filter(at => search.reaches[at].hit_limit)
  if crowded.first() is some(first) {
    limit = search.reaches[first].states.size.with_commas()
    others = (crowded.size - 1).with_noun("other scene", "other scenes")
    text.add("The state limit of {limit} was hit in {title(story.scenes[first])}")
    if crowded.size > 1 { text.add(" and {others}") }
    text.add(".\nSome findings may be missing. Raise the limit with --max-states.\n")
  }

  text
}

// An entry may have several lines. A section with no entries is left out.
fn add_section(edit text: Text, heading: Str, entries: [Text]) {
  if entries.is_empty() { return }
  text.add("\n{heading}\n")
  for entry in entries { text.add("  {entry.replace("\n", "\n    ")}\n") }
}

fn in_file_order(story: Story) -> List<Size> {
  List.filled_by(story.scenes.size, at => Size(at)).sorted_by(at => story.scenes[at].line)
}

fn scenes_that_are(search: Search, verdict: Verdict) -> List<Size> {
  in_file_order(search.story).filter(at => search.verdict(at) == verdict)
}

fn title(scene: Scene) -> Text { "{scene.name} (line {scene.line})" }

fn titles(story: Story, scenes: [Size]) -> List<Text> { scenes.map(at => title(story.scenes[at])) }

fn dead_entries(search: Search, dead: [Size]) -> List<Text> {
  without_rounding = causes.without_rounding(search.story, dead.map(scene => Goal { scene }))
  dead.map(at => "{describe_dead(search, at)}\n{blame(without_rounding[Goal { scene: at }])}")
}

table blame(without_rounding: Verdict) -> Str {
  :reachable   => "Rounding is the cause: without it, a player could get here."
  :unreachable => "It would be dead without rounding too."
  :undecided   => "Whether rounding is the cause couldn't be decided."
}

fn describe_dead(search: Search, at: Size) -> Text {
  story = search.story
  scene = story.scenes[at]
  reason: Text = match obstacles.obstacle(search, at) {
    :no_entrance => "No choice leads here."
    :dead_entrances => "Only dead scenes lead here."
    :dead_choices => "Only dead choices lead here."
    :requirements(closest) => {
      needs = scene.conditions.map(condition => {
        "{story.stats[condition.stat].name} {condition.comparison.symbol} {condition.bound}"
      })

      "It requires {needs.join(" and ")}. The closest a player comes is {describe_values(story, closest)}."
    }
  }

  "{title(scene)}\n{reason}"
}

// A choice is shown with its line, since two in one scene may have the same label.
fn quote(choice: Choice) -> Text { "\"{choice.label}\" (line {choice.line})" }

fn trap_entries(story: Story, traps: [Trap?]) -> List<Text> {
  in_file_order(story).filter_map(at => {
    who: Text = match try traps[at] {
      :everyone => "Every player is stuck here."
      :someone(route) => describe_route(story, route)
      :undecided => return none
    }

    "{title(story.scenes[at])}\n{who}"
  })
}

data StalledChange { choice: Choice, stat: StatIndex, stall: Stall }

fn stalled_changes(search: Search) -> List<StalledChange> {
  var changes = List<StalledChange>()
  for target in search.story.scenes {
    for choice in target.entrances {
      for stat in 0..search.story.stats.size {
        if choice.percent(stat) == 0 { continue }
        stall = stalls.find_stall(search, target, choice, stat) else continue
        changes.push(StalledChange { choice, stat, stall })
      }
    }
  }

  changes.sorted_by(change => change.choice.line)
}

table stall_heading(extent: Extent) -> Str {
  :everyone     => "Choices that round to no effect for every player"
  :some_players => "Choices that round to no effect for some players"
  :undecided    => "Choices that round to no effect for every player found (undecided)"
  :unchecked    => "Choices that couldn't be checked within the state limit (undecided)"
}

fn StalledChange.describe(self, story: Story) -> Text {
  name = story.stats[@stat].name
  percent = @choice.percent(@stat)
  change = "{quote(@choice)}: {name} {if percent > 0 { "+" } else { "" }}{percent}%"
  (lowest, highest) = @stall.range else return change
  upper = if highest == lowest { "" } else { " to {highest}" }
  "{change} does nothing at {name} {lowest}{upper}"
}

fn ending_routes(search: Search) -> List<Text> {
  story = search.story
  in_file_order(story).filter(at => story.scenes[at].is_ending).filter_map(at => {
    route = try search.route_to(at)
    "{title(story.scenes[at])}\n{describe_route(story, route)}"
  })
}

fn describe_route(story: Story, route: [Step]) -> Text {
  route.map(step => describe_step(story, step)).join("\n")
}

fn describe_step(story: Story, step: Step) -> Text {
  scene = story.scenes[step.scene]
  values = if story.stats.is_empty() { "" } else { ": {describe_values(story, step.values)}" }
  entrance = step.entrance else return "start in {scene.name}{values}"
  "{quote(scene.entrances[entrance])} -> {scene.name}{values}"
}

fn describe_values(story: Story, values: Values) -> Text {
  List.filled_by(story.stats.size, at => "{story.stats[at].name} {values[at]}").join(", ")
}
