// Finds each combination of trait values, or state, that a player can have in each scene.
import ./story {
  Choice, Route, Scene, Step, Story, Values, are_met, can_follow, can_have, can_start, ends_in,
  is_in_range, is_shown_by, one_step_on, replays,
}

part search_proofs

// The most states that are kept for one scene.
pub type Limit = Int where 1 <= it <= 4_000_000_000  // A Set holds no more.

// The first way in which a state was reached: by which of its scene's entrances, and from which
// state of the scene before.
data Source { entrance: u32, state: u32 }

pub type State { pub readonly values: Values, source: Source? }  // Only the start has no source.

// What was found for one scene.
pub type Reach {
  pub readonly states: List<State>,
  pub readonly hit_limit: Bool,    // A state was left out here.
  pub readonly is_complete: Bool,  // None was left out here or on the way here.
}

pub type Search { pub readonly story: Story, pub readonly reaches: List<Reach> }
  claim @reaches.size == @story.scenes.size
  claim every at, reach in @reaches { is_attainable(@story, @reaches[..at], reach.states) }
  claim every at, reach in @reaches { is_covered(@story, @reaches[..at], reach) }
  claim every at, reach in @reaches {
    reach.hit_limit == leaves_out(@story, @reaches[..at], reach.states)
  }
  claim every reach in @reaches { are_in_range(@story, reach.states) }
  claim every reach in @reaches { are_distinct(reach.states) }

pub type Verdict = reachable | unreachable | undecided

spec fn step_of(scene: Size, state: State) -> Step {
  entrance: Size? = if state.source is some(source) { Size(source.entrance) } else { none }
  Step { scene, entrance, values: state.values }
}

// Whether a state, of the scene that comes after `earlier`, was reached as its source says.
spec fn has_true_source(story: Story, earlier: [Reach], state: State) -> Bool {
  at = Size.of(earlier.size) else return false
  source = state.source else return can_start(story, step_of(at, state))
  story.scenes.get(at) is some(scene)
    and scene.entrances.get(source.entrance) is some(choice)
    and earlier.get(choice.from) is some(reach)
    and reach.states.get(source.state) is some(before)
    and can_follow(story, step_of(choice.from, before), step_of(at, state))
}

spec fn is_attainable(story: Story, earlier: [Reach], states: [State]) -> Bool {
  every state in states { has_true_source(story, earlier, state) }
}

spec fn are_in_range(story: Story, states: [State]) -> Bool {
  every state in states { is_in_range(story, state.values) }
}

// No state uses up the limit twice.
spec fn are_distinct(states: [State]) -> Bool {
  every at, state in states { not holds(states[..at], state.values) }
}

pub spec fn holds(states: [State], values: Values) -> Bool {
  any state in states { state.values == values }
}

// Whether `states` has all that a choice makes of those `sources` who can take it.
spec fn has_arrivals(
  story: Story,
  scene: Scene,
  choice: Choice,
  sources: [State],
  states: [State],
) -> Bool {
  every before in sources {
    if story.can_take(scene, choice, before.values) {
      holds(states, story.after(choice, before.values))
    }
  }
}

spec fn has_start(story: Story, at: Int, scene: Scene, states: [State]) -> Bool {
  if at == story.start and are_met(scene.conditions, story.start_values()) {
    holds(states, story.start_values())
  }
}

// Whether the scene that comes after `earlier` is only called complete if it has left nothing out,
// and only called incomplete if the limit was hit there or on the way there.
spec fn is_covered(story: Story, earlier: [Reach], reach: Reach) -> Bool {
  scene = story.scenes.get(earlier.size) else return false
  if not reach.is_complete {
    return reach.hit_limit or any choice in scene.entrances {
      earlier.get(choice.from) is some(source) and not source.is_complete
    }
  }

  has_start(story, earlier.size, scene, reach.states) and every choice in scene.entrances {
    earlier.get(choice.from) is some(source)
      and source.is_complete
      and has_arrivals(story, scene, choice, source.states, reach.states)
  }
}

// Whether a choice brings a state into the scene that comes after `earlier`, which `states` lacks.
spec fn leaves_out(story: Story, earlier: [Reach], states: [State]) -> Bool {
  story.scenes.get(earlier.size) is some(scene) and any choice in scene.entrances {
    earlier.get(choice.from) is some(source)
      and not has_arrivals(story, scene, choice, source.states, states)
  }
}

spec fn respects(reach: Reach, limit: Int) -> Bool {
  if reach.hit_limit { reach.states.size == limit } else { reach.states.size <= limit }
}

pub fn Search.run(take story: Story, limit: Limit) -> Search {
  claim identical(result.story, old story)

  // No scene keeps more states than the limit, and only one that's full is said to have hit it.
  claim every reach in result.reaches { respects(reach, limit) }

  var reaches = List<Reach>()
  for at in 0..story.scenes.size {
    invariant reaches.size == at

    reaches.push(gather(story, reaches, limit))
  }

  Search { story, reaches }
}

// Works out the next scene's states from those of the scenes before it.
fn gather(story: Story, earlier: [Reach], limit: Limit) -> Reach {
  require earlier.size < story.scenes.size
  claim is_attainable(story, earlier, result.states)
  claim is_covered(story, earlier, result)
  claim respects(result, limit)
  claim result.hit_limit == leaves_out(story, earlier, result.states)
  claim are_distinct(result.states)
  claim if every reach in earlier { are_in_range(story, reach.states) } {
    are_in_range(story, result.states)
  }

  scene = story.scenes[earlier.size]
  var states = List<State>(), seen = Set<Values>()
  if earlier.size == story.start and are_met(scene.conditions, story.start_values()) {
    states.push(State { values: story.start_values(), source: none })
    seen.add(story.start_values())
  }

  for entrance, choice in scene.entrances {
    invariant states.size <= limit and every values in seen { holds(states, values) }
    invariant are_distinct(states) and every kept in states { seen.has(kept.values) }

    // Nobody who came by an earlier entrance is missing.
    invariant every done in scene.entrances[..entrance] {
      has_arrivals(story, scene, done, earlier[done.from].states, states)
    }

    for state, before in earlier[choice.from].states {
      if not are_met(choice.conditions, before.values) { continue }
      values = story.after(choice, before.values)
      if not are_met(scene.conditions, values) or not seen.add(values) { continue }
      if states.size == limit { return Reach { states, hit_limit: true, is_complete: false } }
      states.push(State { values, source: Source { entrance: u32(entrance), state: u32(state) } })
    }
  }

  is_complete = scene.entrances.all(choice => earlier[choice.from].is_complete)
  Reach { states, hit_limit: false, is_complete }
}

pub fn Search.verdict(self, scene: Size) -> Verdict {
  require scene < @reaches.size
  claim never panics

  reach = @reaches[scene]
  if not reach.states.is_empty() { return :reachable }
  if reach.is_complete { :unreachable } else { :undecided }
}

// Returns a route from the start to the scene, if it was reached.
pub fn Search.route_to(self, scene: Size) -> List<Step>? {
  require scene < @reaches.size
  claim (result is not none) == (@verdict(scene) == :reachable)

  // A route ends at the scene, and replays to exactly the values that it states.
  claim if result is some(route) {
    replays(@story, route) and route[route.size - 1].scene == scene
  }

  if @reaches[scene].states.is_empty() { none } else { @route_to_state(scene, 0) }
}

// Returns a route from the start to one of a scene's states, by its position.
pub fn Search.route_to_state(self, scene: Size, position: Size) -> List<Step> {
  require scene < @reaches.size, position < @reaches[scene].states.size

  spec values = @reaches[scene].states[position].values
  claim replays(@story, result)
  claim result.last() is some(end) and end.scene == scene and end.values == values

  var backward = List<Step>(), at = scene, state = @reaches[scene].states[position]
  while state.source is some(source) {
    invariant at < @reaches.size and has_true_source(@story, @reaches[..at], state)
    invariant every n in 1..backward.size { can_follow(@story, backward[n], backward[n - 1]) }
    invariant if backward.last() is some(next) {
      can_follow(@story, step_of(at, state), next)
        and backward[0].scene == scene
        and backward[0].values == values
    } else {
      at == scene and state.values == values
    }

    backward.push(Step { scene: at, entrance: source.entrance, values: state.values })
    at = @story.scenes[at].entrances[source.entrance].from
    state = @reaches[at].states[source.state]
  }

  backward.push(Step { scene: at, entrance: none, values: state.values })
  backward.reversed()
}
