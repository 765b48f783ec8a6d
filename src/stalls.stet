// Finds the changes that stall, which means that there's distance left but they round to nothing.
import ./search { Search, State, no_state_is_missed }
import ./stats { Value }
import ./story { Choice, Scene, StatIndex, Step, Story, Values, replays }

// For which players a change does nothing. It's undecided if that's all those who were found, but
// the state limit may have hidden one for whom it works.
pub type Extent = everyone | some_players | undecided

// `lowest` and `highest` are the values of the trait that were seen to stall.
pub data Stall { extent: Extent, lowest: Value, highest: Value }

spec fn can_take(story: Story, target: Scene, choice: Choice, values: Values) -> Bool {
  target.admits(story.after(choice, values))
}

// A choice is judged on the players who can take it. If nobody can, a stall may be the very reason,
// so it's judged on all the players in its scene.
spec fn counts(
  story: Story,
  target: Scene,
  choice: Choice,
  sources: [State],
  state: State,
) -> Bool {
  can_take(story, target, choice, state.values)
    or every other in sources { not can_take(story, target, choice, other.values) }
}

spec fn moves(story: Story, choice: Choice, stat: StatIndex, values: Values) -> Bool {
  story.after(choice, values)[stat] != values[stat]
}

// Returns none if the choice's change to this trait stalls for no player that was found. A player
// who's at the end of the range already has lost nothing to rounding.
pub fn find_stall(search: Search, target: Scene, choice: Choice, stat: StatIndex) -> Stall? {
  require choice.from < search.reaches.size, stat < search.story.stats.size
  require choice.percents[stat] != 0
  spec sources = search.reaches[choice.from].states

  // A change is reported just when it does nothing for a player who has distance left.
  claim (result is not none) == any state in sources {
    counts(search.story, target, choice, sources, state)
      and not moves(search.story, choice, stat, state.values)
      and state.values[stat] != search.story.stats[stat].goal(choice.percents[stat])
  }

  claim if result is some(stall) {
    works = any state in sources {
      counts(search.story, target, choice, sources, state)
        and moves(search.story, choice, stat, state.values)
    }

    (stall.extent == :some_players) == works
      and (stall.extent == :everyone) == (not works and search.reaches[choice.from].is_complete)
  }

  reach = search.reaches[choice.from]
  goal = search.story.stats[stat].goal(choice.percents[stat])
  is_open = reach.states.any(state => target.admits(search.story.after(choice, state.values)))
  var has_worked = false, stalled: (Value, Value)? = none
  for state in reach.states {
    after = search.story.after(choice, state.values)
    if is_open and not target.admits(after) { continue }

    value = state.values[stat]
    if after[stat] != value {
      has_worked = true
    } else if value != goal {
      (lowest, highest) = stalled else (value, value)
      stalled = (min(lowest, value), max(highest, value))
    }
  }

  (lowest, highest) = try stalled
  extent: Extent = if has_worked {
    :some_players
  } else if reach.is_complete {
    :everyone
  } else {
    :undecided
  }

  Stall { extent, lowest, highest }
}

// If a change is said to do nothing for everyone, there's no way of playing in which it works.
pub proof fn never_works(search: Search, route: [Step], entrance: Size, stat: StatIndex) {
  require replays(search.story, route), route.size > 1, route[route.size - 1].entrance == entrance

  spec end = route[route.size - 1]
  spec target = search.story.scenes[end.scene]
  spec choice = target.entrances[entrance]

  require stat < search.story.stats.size, choice.percents[stat] != 0

  claim if find_stall(search, target, choice, stat) is some(stall) and stall.extent == :everyone {
    end.values[stat] == route[route.size - 2].values[stat]
  }

  no_state_is_missed(search, route[..route.size - 1])
}
