// A story without loops, and what it means to play one.
import ./stats { Change, Rounding, Stat, Value, max_stats }

pub type Stats = List<Stat> where it.size <= max_stats
pub type StatIndex = Int where 0 <= it < max_stats

// A value for each of a story's traits, in order, and then zeros.
pub type Values = [Value; max_stats]

pub table Comparison | symbol: Str {
  at_least           | ">="
  at_most            | "<="
  above              | ">"
  below              | "<"
  equal              | "="
  unequal            | "!="
}

pub data Condition { stat: StatIndex, comparison: Comparison, bound: Value }

pub data Choice {
  label: Text,
  line: Int,
  from: Size,                   // The scene that offers it.
  conditions: List<Condition>,  // Its `if`, which is tested before the changes.
  changes: [Change; max_stats],
}

pub fn Choice.suits(self, stats: [Stat]) -> Bool {
  every at, stat in stats { at < max_stats and stat.accepts(@changes[at]) }
}

pub data Scene {
  name: Text,
  line: Int,
  is_ending: Bool,
  conditions: List<Condition>,  // Its requirements, which are tested on arrival.
  entrances: List<Choice>,      // The choices that lead here.
}

pub type Story {
  pub readonly stats: Stats,
  pub readonly rounding: Rounding,
  pub readonly scenes: List<Scene>,
  pub readonly start: Size,
}
  claim @start < @scenes.size
  // There are no loops, since every choice leads to a later scene.
  claim leads_forward(@scenes)
  claim sets_values_in_range(@stats, @scenes)

fn leads_forward(scenes: [Scene]) -> Bool {
  every at, scene in scenes { scene.entrances.all(choice => choice.from < at) }
}

fn sets_values_in_range(stats: Stats, scenes: [Scene]) -> Bool {
  scenes.all(scene => scene.entrances.all(choice => choice.suits(stats)))
}

// Returns none unless the start is one of the scenes, and every choice leads to a later scene and
// sets no trait outside its range.
pub fn Story.of(
  take stats: Stats,
  rounding: Rounding,
  take scenes: List<Scene>,
  start: Size,
) -> Story? {
  claim (result is not none)
    == (start < (old scenes).size and every at, scene in old scenes {
      every choice in scene.entrances { choice.from < at and choice.suits(old stats) }
    })

  claim if result is some(story) {
    story.stats == old stats
      and story.rounding == rounding
      and story.scenes == old scenes
      and story.start == start
  }

  if start >= scenes.size or not leads_forward(scenes) { return none }
  if not sets_values_in_range(stats, scenes) { return none }
  Story { stats, rounding, scenes, start }
}

// What a comparison means, by the symbol that a writer uses for it.
pub spec fn compares(left: Int, comparison: Comparison, right: Int) -> Bool {
  if left < right { return comparison.symbol is "<" | "<=" | "!=" }
  if left > right { return comparison.symbol is ">" | ">=" | "!=" }
  comparison.symbol is "=" | "<=" | ">="
}

pub fn Condition.allows(self, value: Value) -> Bool {
  claim never panics
  claim result == compares(value, @comparison, @bound)

  match @comparison {
    :at_least => value >= @bound
    :at_most => value <= @bound
    :above => value > @bound
    :below => value < @bound
    :equal => value == @bound
    :unequal => value != @bound
  }
}

// Whether a player with these values meets a scene's requirements, or a choice's `if`.
pub fn are_met(conditions: [Condition], values: Values) -> Bool {
  claim never panics
  claim result == every condition in conditions {
    compares(values[condition.stat], condition.comparison, condition.bound)
  }

  conditions.all(condition => condition.allows(values[condition.stat]))
}

// Whether each trait is within its range. The places that no trait uses have to be 0, or two states
// could differ though their traits are the same.
pub spec fn is_in_range(story: Story, values: Values) -> Bool {
  every at in 0..max_stats {
    if story.stats.get(at) is some(stat) {
      stat.min <= values[at] <= stat.max
    } else {
      values[at] == 0
    }
  }
}

pub fn Story.start_values(self) -> Values {
  claim every at, stat in @stats { result[at] == stat.start }
  claim is_in_range(self, result)

  var values: Values = [0; max_stats]
  for at, stat in @stats { values[at] = stat.start }
  values
}

pub fn Story.after(self, choice: Choice, before: Values) -> Values {
  claim never panics
  claim every at, stat in @stats {
    result[at] == stat.after(choice.changes[at], before[at], @rounding)
  }

  claim every at in @stats.size..max_stats { result[at] == before[at] }
  claim if is_in_range(self, before) and choice.suits(@stats) { is_in_range(self, result) }

  var values = before
  for at, stat in @stats {
    change = choice.changes[at]
    if change != :keep { values[at] = stat.after(change, before[at], @rounding) }
  }

  values
}

// Whether a player can take a choice, which leads to `target`.
pub fn Story.can_take(self, target: Scene, choice: Choice, before: Values) -> Bool {
  claim never panics

  are_met(choice.conditions, before) and are_met(target.conditions, @after(choice, before))
}

// Points at one of a story's choices, which are kept by the scene that they lead to.
pub data ChoiceId {
  target: Size,    // The position of that scene in the story.
  entrance: Size,  // The position of the choice in its entrances.
}

pub fn Story.has_choice(self, id: ChoiceId) -> Bool {
  @scenes.get(id.target) is some(target) and id.entrance < target.entrances.size
}

pub fn Story.choice(self, id: ChoiceId) -> read Choice {
  require @has_choice(id)

  @scenes[id.target].entrances[id.entrance]
}

pub fn Story.choice_ids(self) -> List<ChoiceId> {
  var ids = List<ChoiceId>()
  for target, scene in @scenes {
    for entrance in 0..scene.entrances.size { ids.push(ChoiceId { target, entrance }) }
  }

  ids
}

// A scene to get into, or a choice to take.
pub type Goal = scene(Size) | choice(ChoiceId)

// The scene that a player is in once he has reached the goal.
pub fn Goal.destination(self) -> Size {
  match self {
    :scene(at) => at
    :choice(id) => id.target
  }
}

pub fn Story.has_goal(self, goal: Goal) -> Bool {
  match goal {
    :scene(at) => at < @scenes.size
    :choice(id) => @has_choice(id)
  }
}

// One scene on a route, with the values that the player has there. `entrance` is the choice that
// led to it, as a position in its entrances, and is none at the start.
pub data Step { scene: Size, entrance: Size?, values: Values }

// Whether a player can begin with this step.
pub spec fn can_start(story: Story, step: Step) -> Bool {
  step.scene == story.start
    and step.entrance is none
    and step.values == story.start_values()
    and are_met(story.scenes[step.scene].conditions, step.values)
}

// Whether one choice takes a player from `before` to `step`.
pub spec fn can_follow(story: Story, before: Step, step: Step) -> Bool {
  story.scenes.get(step.scene) is some(scene)
    and step.entrance is some(entrance)
    and scene.entrances.get(entrance) is some(choice)
    and choice.from == before.scene
    and are_met(choice.conditions, before.values)
    and step.values == story.after(choice, before.values)
    and are_met(scene.conditions, step.values)
}

// Whether playing the story from its start, by these choices, gives exactly these steps.
pub spec fn replays(story: Story, route: [Step]) -> Bool {
  route.size > 0
    and can_start(story, route[0])
    and every at in 1..route.size { can_follow(story, route[at - 1], route[at]) }
}

// Whether this is a way of playing whose last step is to take the choice.
pub spec fn ends_by_taking(story: Story, route: [Step], id: ChoiceId) -> Bool {
  replays(story, route)
    and route.size > 1
    and route[route.size - 1].scene == id.target
    and route[route.size - 1].entrance == id.entrance
}

// No way of playing takes a trait past its minimum or maximum.
pub proof fn routes_stay_in_range(story: Story, route: [Step]) {
  require replays(story, route)
  claim every step in route { is_in_range(story, step.values) }

  if route.size > 1 { routes_stay_in_range(story, route[..route.size - 1]) }
}

pub spec data Route { steps: List<Step> }

pub spec fn ends_in(story: Story, route: Route, scene: Size, values: Values) -> Bool {
  replays(story, route.steps)
    and route.steps.last() is some(end)
    and end.scene == scene
    and end.values == values
}

// Whether some way of playing gets to the scene with these values.
pub spec fn can_have(story: Story, scene: Size, values: Values) -> Bool {
  any route: Route { ends_in(story, route, scene, values) }
}

pub proof fn is_shown_by(story: Story, route: Route, scene: Size, values: Values) {
  require ends_in(story, route, scene, values)
  claim can_have(story, scene, values)
}

pub proof fn one_step_on(story: Story, before: Step, step: Step) {
  require can_have(story, before.scene, before.values), can_follow(story, before, step)
  claim can_have(story, step.scene, step.values)

  prove every route: Route {
    if ends_in(story, route, before.scene, before.values) {
      can_have(story, step.scene, step.values)
    }
  } by {
    is_shown_by(story, Route { steps: route.steps + [step] }, step.scene, step.values)
  }
}
