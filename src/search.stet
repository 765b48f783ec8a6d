// Finds each combination of trait values, or state, that a player can have in each scene.
import ./story { Choice, Step, Story, Values, can_follow, can_start, replays }

// The most states that are kept for one scene.
pub type Limit = Int where 1 <= it <= 4_000_000_000  // A Set holds no more.

// The first way in which a state was reached: by which of its scene's entrances, and from which
// state of the scene before.
data Source { entrance: u32, state: u32 }

pub type State { pub readonly values: Values, source: Source? }  // Only the start has no source.

// What was found for one scene.
pub type Reach {
  pub readonly states: List<State>,
  pub readonly hit_limit: Bool,    // A state was left out here.
  pub readonly is_complete: Bool,  // None was left out here or on the way here.
}

pub type Search { pub readonly story: Story, pub readonly reaches: List<Reach> }
  claim @reaches.size == @story.scenes.size
  claim every at, reach in @reaches { is_attainable(@story, @reaches[..at], reach.states) }

pub type Verdict = reachable | unreachable | undecided

spec fn step_of(scene: Size, state: State) -> Step {
  entrance: Size? = if state.source is some(source) { Size(source.entrance) } else { none }
  Step { scene, entrance, values: state.values }
}

// Whether a state, of the scene that comes after `earlier`, was reached as its source says.
spec fn has_true_source(story: Story, earlier: [Reach], state: State) -> Bool {
  at = Size.of(earlier.size) else return false
  source = state.source else return can_start(story, step_of(at, state))
  story.scenes.get(at) is some(scene)
    and scene.entrances.get(source.entrance) is some(choice)
    and earlier.get(choice.from) is some(reach)
    and reach.states.get(source.state) is some(before)
    and can_follow(story, step_of(choice.from, before), step_of(at, state))
}

spec fn is_attainable(story: Story, earlier: [Reach], states: [State]) -> Bool {
  every state in states { has_true_source(story, earlier, state) }
}

pub fn Search.run(take story: Story, limit: Limit) -> Search {
  claim identical(result.story, old story)

  var reaches = List<Reach>()
  for at in 0..story.scenes.size {
    invariant reaches.size == at
    invariant every done, reach in reaches { is_attainable(story, reaches[..done], reach.states) }

    reaches.push(gather(story, reaches, limit))
  }

  Search { story, reaches }
}

// Works out the next scene's states from those of the scenes before it.
fn gather(story: Story, earlier: [Reach], limit: Limit) -> Reach {
  require earlier.size < story.scenes.size
  claim is_attainable(story, earlier, result.states)

  scene = story.scenes[earlier.size]
  var states = List<State>(), seen = Set<Values>()
  if earlier.size == story.start and scene.admits(story.start_values()) {
    states.push(State { values: story.start_values(), source: none })
    seen.add(story.start_values())
  }

  for entrance, choice in scene.entrances {
    invariant is_attainable(story, earlier, states)

    for state, before in earlier[choice.from].states {
      invariant is_attainable(story, earlier, states)

      values = story.after(choice, before.values)
      if not scene.admits(values) or not seen.add(values) { continue }
      if states.size == limit { return Reach { states, hit_limit: true, is_complete: false } }
      states.push(State { values, source: Source { entrance: u32(entrance), state: u32(state) } })
    }
  }

  is_complete = scene.entrances.all(choice => earlier[choice.from].is_complete)
  Reach { states, hit_limit: false, is_complete }
}

pub fn Search.verdict(self, scene: Size) -> Verdict {
  reach = @reaches[scene]
  if not reach.states.is_empty() { return :reachable }
  if reach.is_complete { :unreachable } else { :undecided }
}

// Returns a route from the start to the scene, if it was reached.
pub fn Search.route_to(self, scene: Size) -> List<Step>? {
  require scene < @reaches.size
  claim (result is not none) == (@verdict(scene) == :reachable)

  // A route ends at the scene, and replays to exactly the values that it states.
  claim if result is some(route) {
    replays(@story, route) and route[route.size - 1].scene == scene
  }

  if @reaches[scene].states.is_empty() { return none }

  var backward = List<Step>(), at = scene, state = @reaches[scene].states[0]
  while state.source is some(source) {
    invariant at < @reaches.size and has_true_source(@story, @reaches[..at], state)
    invariant every n in 1..backward.size { can_follow(@story, backward[n], backward[n - 1]) }
    invariant if backward.last() is some(next) {
      can_follow(@story, step_of(at, state), next) and backward[0].scene == scene
    } else {
      at == scene
    }

    backward.push(Step { scene: at, entrance: source.entrance, values: state.values })
    at = @story.scenes[at].entrances[source.entrance].from
    state = @reaches[at].states[source.state]
  }

  backward.push(Step { scene: at, entrance: none, values: state.values })
  backward.reversed()
}
