// Explains what keeps players out of a dead scene, or from taking a dead choice.
import ./search { Search }
import ./story { ChoiceId, Condition, Values, are_met }

pub type SceneObstacle =
  | no_entrance
  | dead_entrances
  | dead_choices  // Players come to a choice that leads here, but none meets its `if`.
  | requirements(closest: Values)  // The values of the arrival that misses them by the least.

pub fn scene_obstacle(search: Search, at: Size) -> SceneObstacle {
  require search.verdict(at) == :unreachable

  story = search.story
  scene = story.scenes[at]
  if at == story.start { return :requirements(story.start_values()) }
  if scene.entrances.is_empty() { return :no_entrance }

  if scene.entrances.all(choice => search.verdict(choice.from) == :unreachable) {
    return :dead_entrances
  }

  ids = List.filled_by(scene.entrances.size, entrance => ChoiceId { target: at, entrance })
  nearest_misses = ids.filter_map(id => closest_arrival(search, id))
  closest =
    nearest_misses.min_by(values => shortfall(scene.conditions, values)) else return :dead_choices
  :requirements(closest)
}

// Each has the values of the player who misses by the least, where they're tested.
pub type ChoiceObstacle = condition(closest: Values) | requirements(closest: Values)

// Nobody can take the choice, though its scene is reachable. Returns none if it's only kept from
// them by a scene that's dead, since that's explained already.
pub fn choice_obstacle(search: Search, id: ChoiceId) -> ChoiceObstacle? {
  require search.story.has_choice(id), search.verdict(search.story.choice(id).from) == :reachable
  claim if result is none { search.verdict(id.target) == :unreachable }

  choice = search.story.choice(id)
  states = search.reaches[choice.from].states
  is_target_dead = search.verdict(id.target) == :unreachable
  if is_target_dead and states.any(state => are_met(choice.conditions, state.values)) {
    return none
  }

  if closest_arrival(search, id) is some(closest) { return :requirements(closest) }

  closest = states.min_by(state => shortfall(choice.conditions, state.values))
    else panic("a reachable scene has a state")
  :condition(closest.values)
}

// The values, after its changes, of the player who meets a choice's `if` and misses its target's
// requirements by the least.
fn closest_arrival(search: Search, id: ChoiceId) -> Values? {
  target = search.story.scenes[id.target]
  choice = search.story.choice(id)
  var closest: Values? = none, least = Int.max_value()
  for state in search.reaches[choice.from].states {
    if not are_met(choice.conditions, state.values) { continue }
    values = search.story.after(choice, state.values)
    missing = shortfall(target.conditions, values)
    if missing < least {
      closest = values
      least = missing
    }
  }

  closest
}

fn shortfall(conditions: [Condition], values: Values) -> Int {
  conditions.sum(condition => points_short(condition, values))
}

// How far a trait would have to move to meet the condition.
fn points_short(condition: Condition, values: Values) -> Int {
  claim result >= 0 and (result == 0) == condition.allows(values[condition.stat])

  above_bound = Int(values[condition.stat]) - condition.bound
  match condition.comparison {
    :at_least => max(-above_bound, 0)
    :at_most => max(above_bound, 0)
    :above => max(1 - above_bound, 0)
    :below => max(above_bound + 1, 0)
    :equal => above_bound.abs()
    :unequal => Int(above_bound == 0)
  }
}
