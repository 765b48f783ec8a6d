// Finds each combination of trait values, or state, that a player can have in each scene.
import ./story { Choice, Step, Story, Values, can_follow, can_start }

// The most states that are kept for one scene.
pub type Limit = Int where 1 <= it <= 4_000_000_000  // A Map holds no more.

// The first way in which a state was reached: by which of its scene's entrances, and from which
// state of the scene before.
data Source { entrance: u32, state: u32 }

// What was found for one scene.
pub type Reach {
  pub readonly states: Map<Values, Source?> = Map(),  // Only the start has no source.
  pub readonly hit_limit: Bool = false,               // A state was left out here.
  pub readonly is_complete: Bool = true,              // None was left out here or on the way here.
}

pub type Search { pub readonly story: Story, pub readonly reaches: List<Reach> }

pub type Verdict = reachable | unreachable | undecided

pub fn Search.run(take story: Story, limit: Limit) -> Search {
  var reaches = List<Reach>()
  for at in 0..story.scenes.size { reaches.push(gather(story, reaches, at, limit)) }
  Search { story, reaches }
}

// Works out a scene's states from those of the scenes before it.
fn gather(story: Story, earlier: [Reach], at: Size, limit: Limit) -> Reach {
  scene = story.scenes[at]
  var states = Map<Values, Source?>()
  if at == story.start and scene.admits(story.start_values()) {
    states[story.start_values()] = none
  }

  for entrance, choice in scene.entrances {
    sources = earlier[choice.from].states
    for state in 0..sources.size {
      values = story.after(choice, sources.key_at(state))
      if not scene.admits(values) or states.has(values) { continue }
      if states.size == limit { return Reach { states, hit_limit: true, is_complete: false } }
      states[values] = Source { entrance: u32(entrance), state: u32(state) }
    }
  }

  Reach { states, is_complete: scene.entrances.all(choice => earlier[choice.from].is_complete) }
}

pub fn Search.verdict(self, scene: Size) -> Verdict {
  reach = @reaches[scene]
  if not reach.states.is_empty() { return :reachable }
  if reach.is_complete { :unreachable } else { :undecided }
}

// Returns a route from the start to the scene, if it was reached.
pub fn Search.route_to(self, scene: Size) -> List<Step>? {
  if @reaches[scene].states.is_empty() { return none }

  var route = List<Step>(), at = scene, state = 0
  loop {
    states = @reaches[at].states
    source = states.value_at(state) else {
      route.push(Step { scene: at, entrance: none, values: states.key_at(state) })
      return route.reversed()
    }

    route.push(Step { scene: at, entrance: source.entrance, values: states.key_at(state) })
    (at, state) = (@story.scenes[at].entrances[source.entrance].from, source.state)
  }
}
