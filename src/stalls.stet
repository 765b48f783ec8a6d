// Finds the percentages that stall, which means there's distance left but they round to nothing.
import ./search { Search, State, has_all_of, no_state_is_missed }
import ./stats { Percent, Value }
import ./story { ChoiceId, StatIndex, Step, Story, Values, are_met, ends_by_taking }

part stalls_proofs

// For which players a change does nothing. It's undecided if that's all those who were found, but
// the state limit may have hidden one for whom it works. It's unchecked if those who were found
// show nothing either way, so that it may yet do nothing for everyone.
pub type Extent = everyone | some_players | undecided | unchecked

// `range` is the lowest and the highest value of the trait that were seen to stall.
pub data Stall { percent: Percent, extent: Extent, range: (Value, Value)? }

// A choice is judged on the players who can take it. If nobody can, a stall may be the very reason,
// so it's judged on all the players who meet its `if`.
spec fn counts(story: Story, id: ChoiceId, sources: [State], state: State) -> Bool {
  is_taken_by(story, id, state)
    or (story.has_choice(id)
      and are_met(story.choice(id).conditions, state.values)
      and every other in sources { not is_taken_by(story, id, other) })
}

spec fn is_taken_by(story: Story, id: ChoiceId, state: State) -> Bool {
  story.has_choice(id) and story.can_take(story.scenes[id.target], story.choice(id), state.values)
}

spec fn moves(story: Story, id: ChoiceId, stat: StatIndex, values: Values) -> Bool {
  story.has_choice(id) and story.after(story.choice(id), values)[stat] != values[stat]
}

// A player who's at the end of the range already has lost nothing to rounding.
spec fn is_stalled(story: Story, id: ChoiceId, stat: StatIndex, values: Values) -> Bool {
  story.has_choice(id)
    and story.choice(id).changes[stat] is :percent(percent)
    and story.stats.get(stat) is some(range)
    and not moves(story, id, stat, values)
    and values[stat] != if percent > 0 { range.max } else { range.min }
}

spec fn stalls_at(
  story: Story,
  id: ChoiceId,
  stat: StatIndex,
  sources: [State],
  value: Value,
) -> Bool {
  any state in sources {
    state.values[stat] == value
      and counts(story, id, sources, state)
      and is_stalled(story, id, stat, state.values)
  }
}

// Returns none if there's nothing to report about the choice's change to this trait, as for any
// change that isn't a percentage.
pub fn find_stall(search: Search, id: ChoiceId, stat: StatIndex) -> Stall? {
  require search.story.has_choice(id), stat < search.story.stats.size
  spec sources = search.reaches[search.story.choice(id).from].states
  spec is_complete = search.reaches[search.story.choice(id).from].is_complete
  spec works = any state in sources {
    counts(search.story, id, sources, state) and moves(search.story, id, stat, state.values)
  }

  spec stalls = any state in sources {
    counts(search.story, id, sources, state) and is_stalled(search.story, id, stat, state.values)
  }

  // If no player that was found can take the choice, the limit may hide one who can.
  spec knows_who_counts = is_complete
    or any state in sources { is_taken_by(search.story, id, state) }

  // A change is said to stall just when it does nothing for a player who has distance left, unless
  // it works for others and they may be the wrong players to judge it on.
  spec is_shown = stalls and (knows_who_counts or not works)

  // Any other is only reported if the players that the limit hid could make it a problem.
  spec is_in_doubt = not is_complete
    and not sources.is_empty()
    and not (works and knows_who_counts)
    and search.story.choice(id).changes[stat] is :percent(share)
    and search.story.stats[stat].can_stall(share, search.story.rounding)

  claim (result is not none) == (is_shown or is_in_doubt)

  claim if result is some(stall) {
    search.story.choice(id).changes[stat] == :percent(stall.percent)
      and (stall.extent != :unchecked) == is_shown
      and (stall.range is not none) == is_shown
      and (stall.extent == :some_players) == (is_shown and works)
      and (stall.extent == :everyone) == (not works and is_complete)
  }

  // The values that are shown are the lowest and the highest at which it stalls.
  claim if result is some(stall) and stall.range is some((lowest, highest)) {
    every state in sources {
      if counts(search.story, id, sources, state)
          and is_stalled(search.story, id, stat, state.values) {
        lowest <= state.values[stat] <= highest
      }
    }
  }

  claim if result is some(stall) and stall.range is some((lowest, highest)) {
    stalls_at(search.story, id, stat, sources, lowest)
      and stalls_at(search.story, id, stat, sources, highest)
  }

  target = search.story.scenes[id.target]
  choice = search.story.choice(id)
  :percent(percent) = choice.changes[stat] else return none
  reach = search.reaches[choice.from]
  goal = search.story.stats[stat].goal(percent)
  is_open = reach.states.any(state => search.story.can_take(target, choice, state.values))
  var has_worked = false, stalled: (Value, Value)? = none
  for at, state in reach.states {
    invariant every done in sources[..at] {
      if counts(search.story, id, sources, done)
          and is_stalled(search.story, id, stat, done.values) {
        stalled is some((lowest, highest)) and lowest <= done.values[stat] <= highest
      }
    }

    // The prover can find this one, but takes much longer.
    invariant has_worked == any done in sources[..at] {
      counts(search.story, id, sources, done) and moves(search.story, id, stat, done.values)
    }

    invariant if stalled is some((lowest, highest)) {
      stalls_at(search.story, id, stat, sources, lowest)
        and stalls_at(search.story, id, stat, sources, highest)
    }

    if not are_met(choice.conditions, state.values) { continue }
    after = search.story.after(choice, state.values)
    if is_open and not are_met(target.conditions, after) { continue }

    value = state.values[stat]
    if after[stat] != value {
      has_worked = true
    } else if value != goal {
      (lowest, highest) = stalled else (value, value)
      stalled = (min(lowest, value), max(highest, value))
    }
  }

  // Nobody that the limit hid could undo its having worked for a player who can take it.
  if reach.is_complete or (has_worked and is_open) {
    if stalled is none { return none }
    return Stall {
      percent,
      extent: if has_worked { :some_players } else { :everyone },
      range: stalled,
    }
  }

  if stalled is not none and not has_worked {
    return Stall { percent, extent: :undecided, range: stalled }
  }

  can_stall = search.story.stats[stat].can_stall(percent, search.story.rounding)
  if reach.states.is_empty() or not can_stall { return none }
  Stall { percent, extent: :unchecked, range: none }
}
