// Puts what the search found into words for a writer.
import ./causes/causes
import ./causes/exact { Cause }
import ./choices
import ./ignoring
import ./obstacles
import ./search { Search, Verdict }
import ./stalls { Extent, Stall }
import ./story { Choice, ChoiceId, Condition, Goal, Scene, StatIndex, Step, Story, Values }
import ./stuck { Trap }

pub type Outcome = clean | has_problems | undecided

pub data Report { text: Text, outcome: Outcome }

// `ignored` names the traits that were cut out of the story before it was searched.
pub fn report(search: Search, ignored: [Text]) -> Report {
  story = search.story
  dead = scenes_that_are(search, :unreachable).map(at => dead_scene(search, at))
  undecided = scenes_that_are(search, :undecided)
  (dead_choices, undecided_choices) = untaken_choices(search)
  blamed = causes.find_causes(story, (dead + dead_choices).map(entry => entry.goal))
  traps = stuck.find_traps(search)
  undecided_traps = in_file_order(story).filter(at => traps[at] is some(:undecided))
  changes = stalled_changes(search)

  var found = Report { text: summary(search, ignored), outcome: :clean }
  found.add("Dead scenes", :has_problems, with_causes(dead, blamed))
  found.add("Undecided scenes", :undecided, titles(story, undecided))
  found.add("Dead choices", :has_problems, with_causes(dead_choices, blamed))
  found.add("Undecided choices", :undecided, undecided_choices)
  found.add("Scenes where a player gets stuck", :has_problems, trap_entries(story, traps))
  found.add(
    "Scenes where a player may get stuck (undecided)",
    :undecided,
    titles(story, undecided_traps),
  )
  for extent in Extent.all {
    entries = changes.filter(change => change.stall.extent == extent)
    found.add(
      stall_heading(extent),
      stall_outcome(extent),
      entries.map(change => change.describe(story)),
    )
  }

  found.add("Routes to endings", :clean, ending_routes(search))
  found
}

fn summary(search: Search, ignored: [Text]) -> Text {
  story = search.story
  counts = Verdict.all.map(verdict => {
    "{scenes_that_are(search, verdict).size.with_commas()} {verdict.name}"
  })

  states = search.reaches.sum(reach => reach.states.size)
  var text = "{story.scenes.size.with_noun("scene", "scenes")}: {counts.join(", ")}.\n"
  text.add("Found {states.with_noun("state", "states")}, with rounding {story.rounding.name}.\n")
  if not ignored.is_empty() { text.add("Ignoring {ignored.join(", ")}.\n") }

  crowded = in_file_order(story).filter(at => search.reaches[at].hit_limit)
  if crowded.first() is some(first) {
    limit = search.reaches[first].states.size.with_commas()
    others = (crowded.size - 1).with_noun("other scene", "other scenes")
    text.add("The state limit of {limit} was hit in {title(story.scenes[first])}")
    if crowded.size > 1 { text.add(" and {others}") }
    text.add(".\nSome findings may be missing. Raise the limit with --max-states.\n")

    names = ignoring.ignorable_names(story)
    if not names.is_empty() {
      text.add("Or leave out a trait that nothing tests, with --ignore: {names.join(", ")}.\n")
    }
  }

  text
}

// Adds a section, whose entries may have several lines. One with no entries is left out, and
// doesn't count toward the outcome.
fn Report.add(edit self, heading: Str, outcome: Outcome, entries: [Text]) {
  if entries.is_empty() { return }
  if outcome == :has_problems or @outcome == :clean { @outcome = outcome }
  @text.add("\n{heading}\n")
  for entry in entries { @text.add("  {entry.replace("\n", "\n    ")}\n") }
}

fn in_file_order(story: Story) -> List<Size> {
  List.filled_by(story.scenes.size, at => Size(at)).sorted_by(at => story.scenes[at].line)
}

fn scenes_that_are(search: Search, verdict: Verdict) -> List<Size> {
  in_file_order(search.story).filter(at => search.verdict(at) == verdict)
}

fn title(scene: Scene) -> Text { "{scene.name} (line {scene.line})" }

fn titles(story: Story, scenes: [Size]) -> List<Text> { scenes.map(at => title(story.scenes[at])) }

// The entry for a dead scene or choice, up to its cause.
data DeadEntry { goal: Goal, text: Text }

fn with_causes(entries: [DeadEntry], blamed: Map<Goal, Cause>) -> List<Text> {
  entries.map(entry => "{entry.text}\n{blame(blamed[entry.goal], entry.goal)}")
}

table blame(cause: Cause, goal: Goal) -> Str {
  :rounding     | :scene(_)  => "Rounding is the cause: without it, a player could get here."
  :rounding     | :choice(_) => "Rounding is the cause: without it, a player could take it."
  :not_rounding | _          => "It would be dead without rounding too."
  :undecided    | _          => "Whether rounding is the cause couldn't be decided."
}

fn dead_scene(search: Search, at: Size) -> DeadEntry {
  scene = search.story.scenes[at]
  reason: Text = match obstacles.obstacle(search, at) {
    :no_entrance => "No choice leads here."
    :dead_entrances => "Only dead scenes lead here."
    :dead_choices => "Only dead choices lead here."
    :requirements(closest) => "It requires {near_miss(search.story, scene.conditions, closest)}"
  }

  DeadEntry { goal: :scene(at), text: "{title(scene)}\n{reason}" }
}

// Returns the dead and the undecided choices of the reachable scenes, in the file's order.
fn untaken_choices(search: Search) -> (List<DeadEntry>, List<Text>) {
  var dead = List<(Int, DeadEntry)>(), undecided = List<(Int, Text)>()
  for id in search.story.choice_ids() {
    choice = search.story.choice(id)
    if search.verdict(choice.from) != :reachable { continue }
    match choices.verdict(search, id) {
      :reachable => {}
      :undecided => undecided.push((choice.line, quote(choice)))
      :unreachable => dead.push((choice.line, dead_choice(search, id) else continue))
    }
  }

  (by_line(dead), by_line(undecided))
}

fn by_line<T: Copy>(entries: [(Int, T)]) -> List<T> {
  entries.sorted_by(entry => entry.0).map(entry => entry.1)
}

fn dead_choice(search: Search, id: ChoiceId) -> DeadEntry? {
  story = search.story
  target = story.scenes[id.target]
  choice = story.choice(id)
  reason = match try obstacles.choice_obstacle(search, id) {
    :condition(closest) => "It needs {near_miss(story, choice.conditions, closest)}"
    :requirements(closest) =>
      "{target.name} requires {near_miss(story, target.conditions, closest)}"
  }

  DeadEntry { goal: :choice(id), text: "{quote(choice)}\n{reason}" }
}

fn near_miss(story: Story, conditions: [Condition], closest: Values) -> Text {
  needs = conditions.map(condition => {
    "{story.stats[condition.stat].name} {condition.comparison.symbol} {condition.bound}"
  })

  "{needs.join(" and ")}. The closest a player comes is {describe_values(story, closest)}."
}

// A choice is shown with its line, since two in one scene may have the same label.
fn quote(choice: Choice) -> Text { "\"{choice.label}\" (line {choice.line})" }

fn trap_entries(story: Story, traps: [Trap?]) -> List<Text> {
  in_file_order(story).filter_map(at => {
    who: Text = match try traps[at] {
      :everyone => "Every player is stuck here."
      :someone(route) => describe_route(story, route)
      :undecided => return none
    }

    "{title(story.scenes[at])}\n{who}"
  })
}

data StalledChange { choice: Choice, stat: StatIndex, stall: Stall }

fn stalled_changes(search: Search) -> List<StalledChange> {
  var changes = List<StalledChange>()
  for id in search.story.choice_ids() {
    choice = search.story.choice(id)
    for stat in 0..search.story.stats.size {
      stall = stalls.find_stall(search, id, stat) else continue
      changes.push(StalledChange { choice, stat, stall })
    }
  }

  changes.sorted_by(change => change.choice.line)
}

table stall_heading(extent: Extent) -> Str {
  :everyone     => "Choices that round to no effect for every player"
  :some_players => "Choices that round to no effect for some players"
  :undecided    => "Choices that round to no effect for every player found (undecided)"
  :unchecked    => "Choices that couldn't be checked within the state limit (undecided)"
}

table stall_outcome(extent: Extent) -> Outcome {
  :everyone                => :has_problems
  :some_players            => :clean
  :undecided or :unchecked => :undecided
}

fn StalledChange.describe(self, story: Story) -> Text {
  name = story.stats[@stat].name
  percent = @stall.percent
  change = "{quote(@choice)}: {name} {if percent > 0 { "+" } else { "" }}{percent}%"
  (lowest, highest) = @stall.range else return change
  upper = if highest == lowest { "" } else { " to {highest}" }
  "{change} does nothing at {name} {lowest}{upper}"
}

fn ending_routes(search: Search) -> List<Text> {
  story = search.story
  in_file_order(story).filter(at => story.scenes[at].is_ending).filter_map(at => {
    route = try search.route_to(at)
    "{title(story.scenes[at])}\n{describe_route(story, route)}"
  })
}

fn describe_route(story: Story, route: [Step]) -> Text {
  route.map(step => describe_step(story, step)).join("\n")
}

fn describe_step(story: Story, step: Step) -> Text {
  scene = story.scenes[step.scene]
  values = if story.stats.is_empty() { "" } else { ": {describe_values(story, step.values)}" }
  entrance = step.entrance else return "start in {scene.name}{values}"
  "{quote(scene.entrances[entrance])} -> {scene.name}{values}"
}

fn describe_values(story: Story, values: Values) -> Text {
  List.filled_by(story.stats.size, at => "{story.stats[at].name} {values[at]}").join(", ")
}
