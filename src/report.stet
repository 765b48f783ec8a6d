// Puts the findings into words for a writer.
import ./causes/exact { Cause }
import ./findings { Crowding, DeadChoice, DeadScene, Findings, StalledChange, TrappingScene }
import ./search { Search }
import ./stalls { Extent }
import ./story { ChoiceId, Condition, Goal, Step, Story, Values }

// `ignored` names the traits that were cut out of the story before it was searched.
pub fn describe(search: Search, found: Findings, ignored: [Text]) -> Text {
  story = search.story
  var report = Report { text: describe_counts(story, found) }
  if not ignored.is_empty() { report.text.add("Ignoring {ignored.join(", ")}.\n") }
  if found.crowding is some(crowding) {
    report.text.add(describe_crowding(story, crowding))
    report.text.add(advice_on(crowding))
  }

  report.add("Dead scenes", found.dead_scenes, dead => dead_scene_entry(story, dead, found.causes))
  report.add("Undecided scenes", found.undecided_scenes, at => title(story, at))
  report.add(
    "Dead choices",
    found.dead_choices,
    dead => dead_choice_entry(story, dead, found.causes),
  )
  report.add("Undecided choices", found.undecided_choices, id => quote(story, id))
  report.add("Scenes where a player gets stuck", found.traps, trap => trap_entry(story, trap))
  report.add(
    "Scenes where a player may get stuck (undecided)",
    found.undecided_traps,
    at => title(story, at),
  )
  for extent in Extent.all {
    changes = found.stalls.filter(change => change.stall.extent == extent)
    report.add(stall_heading(extent), changes, change => stall_entry(story, change))
  }

  report.add("Routes to endings", found.endings, at => ending_entry(search, at))
  take report.text
}

type Report { text: Text }

// Adds a section with an entry for each item, unless there are none. An entry may have several
// lines.
fn Report.add<T>(edit self, heading: Str, items: [T], entry: fn(T) -> Text) {
  if items.is_empty() { return }
  @text.add("\n{heading}\n")
  for item in items { @text.add("  {entry(item).replace("\n", "\n    ")}\n") }
}

fn describe_counts(story: Story, found: Findings) -> Text {
  (dead, undecided) = (found.dead_scenes.size, found.undecided_scenes.size)
  reachable = story.scenes.size - dead - undecided
  scenes = story.scenes.size.with_noun("scene", "scenes")
  states = found.state_count.with_noun("state", "states")
  "{scenes}: {reachable.with_commas()} reachable, {dead.with_commas()} unreachable, "
    + "{undecided.with_commas()} undecided.\n"
    + "Found {states}, with rounding {story.rounding.name}.\n"
}

fn describe_crowding(story: Story, crowding: Crowding) -> Text {
  var places = title(story, crowding.first_scene)
  if crowding.other_count > 0 {
    places.add(" and {crowding.other_count.with_noun("other scene", "other scenes")}")
  }

  "The state limit of {crowding.limit.with_commas()} was hit in {places}.\n"
}

fn advice_on(crowding: Crowding) -> Text {
  advice = "Some findings may be missing. Raise the limit with --max-states.\n"
  if crowding.ignorable.is_empty() { return advice }
  names = crowding.ignorable.join(", ")
  "{advice}Or leave out a trait that nothing tests, with --ignore: {names}.\n"
}

fn dead_scene_entry(story: Story, dead: DeadScene, causes: Map<Goal, Cause>) -> Text {
  conditions = story.scenes[dead.scene].conditions
  reason: Text = match dead.obstacle {
    :no_entrance => "No choice leads here."
    :dead_entrances => "Only dead scenes lead here."
    :dead_choices => "Only dead choices lead here."
    :requirements(closest) => "It requires {near_miss(story, conditions, closest)}"
  }

  goal = Goal.scene(dead.scene)
  "{title(story, dead.scene)}\n{reason}\n{blame(causes[goal], goal)}"
}

fn dead_choice_entry(story: Story, dead: DeadChoice, causes: Map<Goal, Cause>) -> Text {
  choice = story.choice(dead.choice)
  target = story.scenes[dead.choice.target]
  reason = match dead.obstacle {
    :condition(closest) => "It needs {near_miss(story, choice.conditions, closest)}"
    :requirements(closest) =>
      "{target.name} requires {near_miss(story, target.conditions, closest)}"
  }

  goal = Goal.choice(dead.choice)
  "{quote(story, dead.choice)}\n{reason}\n{blame(causes[goal], goal)}"
}

fn near_miss(story: Story, conditions: [Condition], closest: Values) -> Text {
  needs = conditions.map(condition => {
    "{story.stats[condition.stat].name} {condition.comparison.symbol} {condition.bound}"
  })

  "{needs.join(" and ")}. The closest a player comes is {describe_values(story, closest)}."
}

table blame(cause: Cause, goal: Goal) -> Str {
  :rounding     | :scene(_)  => "Rounding is the cause: without it, a player could get here."
  :rounding     | :choice(_) => "Rounding is the cause: without it, a player could take it."
  :not_rounding | _          => "It would be dead without rounding too."
  :undecided    | _          => "Whether rounding is the cause couldn't be decided."
}

fn trap_entry(story: Story, trap: TrappingScene) -> Text {
  who = trap.route.map(route => describe_route(story, route)) else "Every player is stuck here."
  "{title(story, trap.scene)}\n{who}"
}

table stall_heading(extent: Extent) -> Str {
  :everyone     => "Choices that round to no effect for every player"
  :some_players => "Choices that round to no effect for some players"
  :undecided    => "Choices that round to no effect for every player found (undecided)"
  :unchecked    => "Choices that couldn't be checked within the state limit (undecided)"
}

fn stall_entry(story: Story, change: StalledChange) -> Text {
  name = story.stats[change.stat].name
  percent = change.stall.percent
  entry = "{quote(story, change.choice)}: {name} {if percent > 0 { "+" } else { "" }}{percent}%"
  (lowest, highest) = change.stall.range else return entry
  upper = if highest == lowest { "" } else { " to {highest}" }
  "{entry} does nothing at {name} {lowest}{upper}"
}

fn ending_entry(search: Search, at: Size) -> Text {
  route = search.route_to(at) else panic("only reachable endings are listed")
  "{title(search.story, at)}\n{describe_route(search.story, route)}"
}

fn title(story: Story, at: Size) -> Text {
  "{story.scenes[at].name} (line {story.scenes[at].line})"
}

// A choice is shown with its line, since two in one scene may have the same label.
fn quote(story: Story, id: ChoiceId) -> Text {
  choice = story.choice(id)
  "\"{choice.label}\" (line {choice.line})"
}

fn describe_route(story: Story, route: [Step]) -> Text {
  route.map(step => describe_step(story, step)).join("\n")
}

fn describe_step(story: Story, step: Step) -> Text {
  scene = story.scenes[step.scene]
  values = if story.stats.is_empty() { "" } else { ": {describe_values(story, step.values)}" }
  entrance = step.entrance else return "start in {scene.name}{values}"
  "{quote(story, ChoiceId { target: step.scene, entrance })} -> {scene.name}{values}"
}

fn describe_values(story: Story, values: Values) -> Text {
  List.filled_by(story.stats.size, at => "{story.stats[at].name} {values[at]}").join(", ")
}
