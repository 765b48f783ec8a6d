// Tells whether any player can take a choice.
import ./search { Search, Verdict, has_all_of, no_state_is_invented, no_state_is_missed }
import ./story { Choice, Scene, Step, Values, can_have, replays }

// The choice leads to `target`. It's called reachable if a player who was found can take it.
pub fn verdict(search: Search, target: Scene, choice: Choice) -> Verdict {
  require choice.from < search.reaches.size

  spec is_taken = any state in search.reaches[choice.from].states {
    search.story.can_take(target, choice, state.values)
  }

  claim never panics
  claim (result == :reachable) == is_taken
  claim (result == :undecided) == (not is_taken and not search.reaches[choice.from].is_complete)

  reach = search.reaches[choice.from]
  if reach.states.any(state => search.story.can_take(target, choice, state.values)) {
    return :reachable
  }

  if reach.is_complete { :unreachable } else { :undecided }
}

// No way of playing takes a choice that's called dead.
pub proof fn dead_choice_has_no_route(search: Search, route: [Step], entrance: Size) {
  require replays(search.story, route), route.size > 1, route[route.size - 1].entrance == entrance

  spec target = search.story.scenes[route[route.size - 1].scene]
  claim verdict(search, target, target.entrances[entrance]) != :unreachable

  no_state_is_missed(search, route[..route.size - 1])
}

// A choice that's neither dead nor undecided can be taken by a real player.
pub proof fn no_taker_is_invented(search: Search, target: Scene, choice: Choice) {
  require choice.from < search.reaches.size, verdict(search, target, choice) == :reachable
  claim any values: Values {
    can_have(search.story, choice.from, values) and search.story.can_take(target, choice, values)
  }

  prove every state in search.reaches[choice.from].states {
    can_have(search.story, choice.from, state.values)
  } by {
    no_state_is_invented(search, choice.from, state)
  }
}

// If one search finds that a choice is dead, then with any other limit it's dead or undecided.
pub proof fn no_dead_choice_is_hidden(
  full: Search,
  limited: Search,
  target: Scene,
  choice: Choice,
) {
  require identical(full.story, limited.story)
  require choice.from < full.reaches.size, verdict(full, target, choice) == :unreachable
  claim verdict(limited, target, choice) != :reachable

  has_all_of(full, limited, choice.from)
}
