// Finds the scenes in which a player can be left with no choice to take.
import ./search { Search, no_state_is_invented, no_state_is_missed }
import ./story { ChoiceId, Step, Story, Values, can_follow, can_have, replays }

part stuck_proofs

// Who gets stuck in a scene. It's undecided if the state limit may have hidden someone who does.
pub type Trap = everyone | someone(route: List<Step>) | undecided

// Whether a player who's in this scene can take any of its choices.
spec fn has_way_out(story: Story, at: Int, values: Values) -> Bool {
  any target in story.scenes {
    any choice in target.entrances { choice.from == at and story.can_take(target, choice, values) }
  }
}

spec fn is_stuck(story: Story, at: Int, values: Values) -> Bool {
  story.scenes.get(at) is some(scene) and not scene.is_ending and not has_way_out(story, at, values)
}

// Whether a scene is an ending, or has a choice with no `if` whose target requires nothing.
spec fn is_plainly_safe(story: Story, at: Int) -> Bool {
  (story.scenes.get(at) is some(scene) and scene.is_ending) or any target in story.scenes {
    any choice in target.entrances {
      choice.from == at and choice.conditions.is_empty() and target.conditions.is_empty()
    }
  }
}

// Whether this is just what should be said of a scene, given the players who were found there.
spec fn is_right(search: Search, at: Int, trap: Trap?) -> Bool {
  story = search.story
  reach = search.reaches.get(at) else return false
  is_anyone_stuck = any state in reach.states { is_stuck(story, at, state.values) }
  is_everyone_stuck = reach.is_complete
    and every state in reach.states { is_stuck(story, at, state.values) }
  is_in_doubt =
    not reach.states.is_empty() and not reach.is_complete and not is_plainly_safe(story, at)
  match trap {
    some(:everyone) => is_anyone_stuck and is_everyone_stuck
    some(:someone(route)) =>
      is_anyone_stuck and not is_everyone_stuck and ends_stuck(story, route, at)
    some(:undecided) => not is_anyone_stuck and is_in_doubt
    none => not is_anyone_stuck and not is_in_doubt
  }
}

spec fn ends_stuck(story: Story, route: [Step], at: Int) -> Bool {
  replays(story, route)
    and route.last() is some(end)
    and end.scene == at
    and is_stuck(story, at, end.values)
}

// Returns who gets stuck in each scene, or none if there's nothing to report about it.
pub fn find_traps(search: Search) -> List<Trap?> {
  claim result.size == search.reaches.size
  claim every at, trap in result { is_right(search, at, trap) }

  exits = exits_of(search.story)
  List.filled_by(exits.size, at => find_trap(search, Size(at), exits[at]))
}

// Whether these are all of a scene's choices, and no others.
spec fn are_exits_of(story: Story, at: Int, exits: [ChoiceId]) -> Bool {
  (every exit in exits { leaves(story, at, exit) }) and every target, scene in story.scenes {
    every entrance, choice in scene.entrances {
      if choice.from == at { exits.has(ChoiceId { target, entrance }) }
    }
  }
}

spec fn leaves(story: Story, at: Int, exit: ChoiceId) -> Bool {
  story.has_choice(exit) and story.choice(exit).from == at
}

// Returns the choices that each scene offers.
fn exits_of(story: Story) -> List<List<ChoiceId>> {
  claim result.size == story.scenes.size
  claim every at, exits in result { are_exits_of(story, at, exits) }

  var exits = List.filled(story.scenes.size, List<ChoiceId>())
  for target, scene in story.scenes {
    for entrance, choice in scene.entrances {
      exits[choice.from].push(ChoiceId { target, entrance })
    }
  }

  exits
}

fn find_trap(search: Search, at: Size, exits: [ChoiceId]) -> Trap? {
  require at < search.reaches.size
  proved require are_exits_of(search.story, at, exits)
  claim is_right(search, at, result)

  story = search.story
  reach = search.reaches[at]
  if reach.states.is_empty() or story.scenes[at].is_ending { return none }
  if exits.any(exit => is_free(story, exit)) { return none }

  // Trying the busiest targets first lets most players go after a try or two.
  likeliest = exits.sorted_by(exit => -search.reaches[exit.target].states.size)
  first = reach.states.find_where(state => not can_leave(story, at, likeliest, state.values))
    else return if reach.is_complete { none } else { :undecided }
  if reach.is_complete
      and not reach.states.any(state => can_leave(story, at, likeliest, state.values)) {
    return :everyone
  }

  :someone(search.route_to_state(at, first))
}

// Whether anyone at all can take the choice.
fn is_free(story: Story, exit: ChoiceId) -> Bool {
  story.choice(exit).conditions.is_empty() and story.scenes[exit.target].conditions.is_empty()
}

fn can_leave(story: Story, at: Size, exits: [ChoiceId], values: Values) -> Bool {
  proved require are_exits_of(story, at, exits)
  claim result == has_way_out(story, at, values)

  exits.any(exit => story.can_take(story.scenes[exit.target], story.choice(exit), values))
}
