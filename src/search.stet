// Finds each combination of trait values, or state, that a player can have in each scene.
import ./story { Choice, Step, Story, Values, can_follow, can_start }

// The most states that are kept for one scene.
pub type Limit = Int where 1 <= it <= 4_000_000_000  // A Set holds no more.

// The first way in which a state was reached: by which of its scene's entrances, and from which
// state of the scene before.
data Source { entrance: u32, state: u32 }

pub type State { pub readonly values: Values, source: Source? }  // Only the start has no source.

// What was found for one scene.
pub type Reach {
  pub readonly states: List<State>,
  pub readonly hit_limit: Bool,    // A state was left out here.
  pub readonly is_complete: Bool,  // None was left out here or on the way here.
}

pub type Search { pub readonly story: Story, pub readonly reaches: List<Reach> }

pub type Verdict = reachable | unreachable | undecided

pub fn Search.run(take story: Story, limit: Limit) -> Search {
  var reaches = List<Reach>()
  for at in 0..story.scenes.size { reaches.push(gather(story, reaches, at, limit)) }
  Search { story, reaches }
}

// Works out a scene's states from those of the scenes before it.
fn gather(story: Story, earlier: [Reach], at: Size, limit: Limit) -> Reach {
  scene = story.scenes[at]
  var states = List<State>(), seen = Set<Values>()
  if at == story.start and scene.admits(story.start_values()) {
    states.push(State { values: story.start_values(), source: none })
    seen.add(story.start_values())
  }

  for entrance, choice in scene.entrances {
    for state, before in earlier[choice.from].states {
      values = story.after(choice, before.values)
      if not scene.admits(values) or not seen.add(values) { continue }
      if states.size == limit { return Reach { states, hit_limit: true, is_complete: false } }
      states.push(State { values, source: Source { entrance: u32(entrance), state: u32(state) } })
    }
  }

  is_complete = scene.entrances.all(choice => earlier[choice.from].is_complete)
  Reach { states, hit_limit: false, is_complete }
}

pub fn Search.verdict(self, scene: Size) -> Verdict {
  reach = @reaches[scene]
  if not reach.states.is_empty() { return :reachable }
  if reach.is_complete { :unreachable } else { :undecided }
}

// Returns a route from the start to the scene, if it was reached.
pub fn Search.route_to(self, scene: Size) -> List<Step>? {
  if @reaches[scene].states.is_empty() { return none }

  var route = List<Step>(), at = scene, state = @reaches[scene].states[0]
  while state.source is some(source) {
    route.push(Step { scene: at, entrance: source.entrance, values: state.values })
    at = @story.scenes[at].entrances[source.entrance].from
    state = @reaches[at].states[source.state]
  }

  route.push(Step { scene: at, entrance: none, values: state.values })
  route.reversed()
}
