// Explains what keeps players out of a dead scene.
import ./search { Search }
import ./story { Condition, Scene, Values }

pub type Obstacle =
  | no_entrance
  | dead_entrances
  | requirements(closest: Values)  // The values of the arrival that misses them by the least.

pub fn obstacle(search: Search, at: Size) -> Obstacle {
  require search.verdict(at) == :unreachable

  story = search.story
  scene = story.scenes[at]
  if at == story.start { return :requirements(story.start_values()) }
  if scene.entrances.is_empty() { return :no_entrance }

  nearest_misses = scene.entrances.filter_map(choice => {
    states = search.reaches[choice.from].states
    best = try states.min_by(state => shortfall(scene, story.after(choice, state.values)))
    story.after(choice, best.values)
  })

  closest = nearest_misses.min_by(values => shortfall(scene, values)) else return :dead_entrances
  :requirements(closest)
}

fn shortfall(scene: Scene, values: Values) -> Int {
  scene.conditions.sum(condition => points_short(condition, values))
}

// How far a trait would have to move to meet the condition.
fn points_short(condition: Condition, values: Values) -> Int {
  claim result >= 0 and (result == 0) == condition.allows(values[condition.stat])

  above_bound = Int(values[condition.stat]) - condition.bound
  match condition.comparison {
    :at_least => max(-above_bound, 0)
    :at_most => max(above_bound, 0)
    :above => max(1 - above_bound, 0)
    :below => max(above_bound + 1, 0)
    :equal => above_bound.abs()
    :unequal => Int(above_bound == 0)
  }
}
