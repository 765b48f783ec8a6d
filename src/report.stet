// Puts what the search found into words for a writer.
import ./search { Search, Verdict }
import ./story { Scene, Step, Story, Values }

pub type Outcome = clean | has_problems | undecided

pub data Report { text: Text, outcome: Outcome }

pub fn report(search: Search) -> Report {
  dead = scenes_that_are(search, :unreachable)
  undecided = scenes_that_are(search, :undecided)

  var text = summary(search)
  add_section(edit text, "Dead scenes", dead.map(at => title(search.story.scenes[at])))
  add_section(edit text, "Undecided scenes", undecided.map(at => title(search.story.scenes[at])))
  add_section(edit text, "Routes to endings", ending_routes(search))

  outcome: Outcome = if not dead.is_empty() {
    :has_problems
  } else if not undecided.is_empty() {
    :undecided
  } else {
    :clean
  }

  Report { text, outcome }
}

fn summary(search: Search) -> Text {
  story = search.story
  counts = Verdict.all.map(verdict => {
    "{scenes_that_are(search, verdict).size.with_commas()} {verdict.name}"
  })

  states = search.reaches.sum(reach => reach.states.size)
  var text = "{story.scenes.size.with_noun("scene", "scenes")}: {counts.join(", ")}.\n"
  text.add("Found {states.with_noun("state", "states")}, with rounding {story.rounding.name}.\n")

  crowded = in_file_order(story).filter(at => search.reaches[at].hit_limit)
  if crowded.first() is some(first) {
    limit = search.reaches[first].states.size.with_commas()
    others = (crowded.size - 1).with_noun("other scene", "other scenes")
    text.add("The state limit of {limit} was hit in {title(story.scenes[first])}")
    if crowded.size > 1 { text.add(" and {others}") }
    text.add(". Raise it with --max-states.\n")
  }

  text
}

// An entry may have several lines. A section with no entries is left out.
fn add_section(edit text: Text, heading: Str, entries: [Text]) {
  if entries.is_empty() { return }
  text.add("\n{heading}\n")
  for entry in entries { text.add("  {entry.replace("\n", "\n    ")}\n") }
}

fn in_file_order(story: Story) -> List<Size> {
  List.filled_by(story.scenes.size, at => Size(at)).sorted_by(at => story.scenes[at].line)
}

fn scenes_that_are(search: Search, verdict: Verdict) -> List<Size> {
  in_file_order(search.story).filter(at => search.verdict(at) == verdict)
}

fn title(scene: Scene) -> Text { "{scene.name} (line {scene.line})" }

fn ending_routes(search: Search) -> List<Text> {
  story = search.story
  in_file_order(story).filter(at => story.scenes[at].is_ending).filter_map(at => {
    steps = (try search.route_to(at)).map(step => describe_step(story, step))
    "{title(story.scenes[at])}\n{steps.join("\n")}"
  })
}

// A choice is shown with its line, since two in one scene may have the same label.
fn describe_step(story: Story, step: Step) -> Text {
  scene = story.scenes[step.scene]
  values = if story.stats.is_empty() { "" } else { ": {describe_values(story, step.values)}" }
  entrance = step.entrance else return "start in {scene.name}{values}"
  choice = scene.entrances[entrance]
  "\"{choice.label}\" (line {choice.line}) -> {scene.name}{values}"
}

fn describe_values(story: Story, values: Values) -> Text {
  List.filled_by(story.stats.size, at => "{story.stats[at].name} {values[at]}").join(", ")
}
