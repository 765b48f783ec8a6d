// Finds the scenes in which a player can be left with no choice to take.
import ./search { Search, no_state_is_invented, no_state_is_missed }
import ./story { ChoiceId, Step, Story, Values, can_follow, can_have, replays }

// Who gets stuck in a scene. It's undecided if the state limit may have hidden someone who does.
pub type Trap = everyone | someone(route: List<Step>) | undecided

// Whether a player who's in this scene can take any of its choices.
spec fn has_way_out(story: Story, at: Int, values: Values) -> Bool {
  any target in story.scenes {
    any choice in target.entrances { choice.from == at and story.can_take(target, choice, values) }
  }
}

spec fn is_stuck(story: Story, at: Int, values: Values) -> Bool {
  story.scenes.get(at) is some(scene) and not scene.is_ending and not has_way_out(story, at, values)
}

// Whether a scene is an ending, or has a choice with no `if` whose target requires nothing.
spec fn is_plainly_safe(story: Story, at: Int) -> Bool {
  (story.scenes.get(at) is some(scene) and scene.is_ending) or any target in story.scenes {
    any choice in target.entrances {
      choice.from == at and choice.conditions.is_empty() and target.conditions.is_empty()
    }
  }
}

// Whether this is just what should be said of a scene, given the players who were found there.
spec fn is_right(search: Search, at: Int, trap: Trap?) -> Bool {
  story = search.story
  reach = search.reaches.get(at) else return false
  is_anyone_stuck = any state in reach.states { is_stuck(story, at, state.values) }
  is_everyone_stuck = reach.is_complete
    and every state in reach.states { is_stuck(story, at, state.values) }
  is_in_doubt =
    not reach.states.is_empty() and not reach.is_complete and not is_plainly_safe(story, at)
  match trap {
    some(:everyone) => is_anyone_stuck and is_everyone_stuck
    some(:someone(route)) =>
      is_anyone_stuck and not is_everyone_stuck and ends_stuck(story, route, at)
    some(:undecided) => not is_anyone_stuck and is_in_doubt
    none => not is_anyone_stuck and not is_in_doubt
  }
}

spec fn ends_stuck(story: Story, route: [Step], at: Int) -> Bool {
  replays(story, route)
    and route.last() is some(end)
    and end.scene == at
    and is_stuck(story, at, end.values)
}

// Returns who gets stuck in each scene, or none if there's nothing to report about it.
pub fn find_traps(search: Search) -> List<Trap?> {
  claim result.size == search.reaches.size
  claim every at, trap in result { is_right(search, at, trap) }

  exits = exits_of(search.story)
  List.filled_by(exits.size, at => find_trap(search, Size(at), exits[at]))
}

// Whether these are all of a scene's choices, and no others.
spec fn are_exits_of(story: Story, at: Int, exits: [ChoiceId]) -> Bool {
  (every exit in exits { leaves(story, at, exit) }) and every target, scene in story.scenes {
    every entrance, choice in scene.entrances {
      if choice.from == at { exits.has(ChoiceId { target, entrance }) }
    }
  }
}

spec fn leaves(story: Story, at: Int, exit: ChoiceId) -> Bool {
  story.has_choice(exit) and story.choice(exit).from == at
}

// Returns the choices that each scene offers.
fn exits_of(story: Story) -> List<List<ChoiceId>> {
  claim result.size == story.scenes.size
  claim every at, exits in result { are_exits_of(story, at, exits) }

  var exits = List.filled(story.scenes.size, List<ChoiceId>())
  for target, scene in story.scenes {
    for entrance, choice in scene.entrances {
      exits[choice.from].push(ChoiceId { target, entrance })
    }
  }

  exits
}

fn find_trap(search: Search, at: Size, exits: [ChoiceId]) -> Trap? {
  require at < search.reaches.size
  proved require are_exits_of(search.story, at, exits)
  claim is_right(search, at, result)

  story = search.story
  reach = search.reaches[at]
  if reach.states.is_empty() or story.scenes[at].is_ending { return none }
  if exits.any(exit => is_free(story, exit)) { return none }

  // Trying the busiest targets first lets most players go after a try or two.
  likeliest = exits.sorted_by(exit => -search.reaches[exit.target].states.size)
  first = reach.states.find_where(state => not can_leave(story, at, likeliest, state.values))
    else return if reach.is_complete { none } else { :undecided }
  if reach.is_complete
      and not reach.states.any(state => can_leave(story, at, likeliest, state.values)) {
    return :everyone
  }

  :someone(search.route_to_state(at, first))
}

// Whether anyone at all can take the choice.
fn is_free(story: Story, exit: ChoiceId) -> Bool {
  story.choice(exit).conditions.is_empty() and story.scenes[exit.target].conditions.is_empty()
}

fn can_leave(story: Story, at: Size, exits: [ChoiceId], values: Values) -> Bool {
  proved require are_exits_of(story, at, exits)
  claim result == has_way_out(story, at, values)

  exits.any(exit => story.can_take(story.scenes[exit.target], story.choice(exit), values))
}

proof fn stuck_means_no_step(story: Story, end: Step) {
  require end.scene < story.scenes.size, not story.scenes[end.scene].is_ending
  require every next: Step { not can_follow(story, end, next) }
  claim is_stuck(story, end.scene, end.values)

  prove every scene, target in story.scenes {
    every entrance, choice in target.entrances {
      if choice.from == end.scene { not story.can_take(target, choice, end.values) }
    }
  } by {
    prove not can_follow(story, end, Step {
      scene,
      entrance,
      values: story.after(choice, end.values),
    })
  }
}

// If some way of playing stops short of an ending and can't go on, its scene is listed or marked
// undecided, whatever the limit.
pub proof fn nobody_is_stuck_unnoticed(search: Search, route: [Step]) {
  require replays(search.story, route)

  spec end = route[route.size - 1]

  require not search.story.scenes[end.scene].is_ending
  require every next: Step { not can_follow(search.story, end, next) }

  claim find_traps(search)[end.scene] is not none or search.verdict(end.scene) == :undecided

  no_state_is_missed(search, route)
  stuck_means_no_step(search.story, end)
  prove not is_plainly_safe(search.story, end.scene)
}

// No way of playing goes on from a route that's shown, or from a scene where everyone is stuck.
pub proof fn the_stuck_go_no_further(search: Search, route: [Step], next: Step) {
  require replays(search.story, route)

  spec end = route[route.size - 1]
  spec trap = find_traps(search)[end.scene]

  claim if trap is some(:everyone) or (trap is some(:someone(shown)) and shown.last() == end) {
    not can_follow(search.story, end, next)
  }

  no_state_is_missed(search, route)
}

// A scene is only listed if a real player gets stuck there.
pub proof fn no_trap_is_invented(search: Search, at: Size) {
  require at < search.reaches.size
  claim if find_traps(search)[at] is some(:everyone) | some(:someone(_)) {
    any values: Values {
      can_have(search.story, at, values) and is_stuck(search.story, at, values)
    }
  }

  prove every state in search.reaches[at].states { can_have(search.story, at, state.values) } by {
    no_state_is_invented(search, at, state)
  }
}
