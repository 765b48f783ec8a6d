// What the stalls that are found mean for every way of playing, and for every state limit.
part of stalls

// If a change is said to do nothing for everyone, there's no way of playing in which it works.
pub proof fn never_works(search: Search, route: [Step], id: ChoiceId, stat: StatIndex) {
  require ends_by_taking(search.story, route, id)
  require stat < search.story.stats.size
  claim if find_stall(search, id, stat) is some(stall) and stall.extent == :everyone {
    route[route.size - 1].values[stat] == route[route.size - 2].values[stat]
  }

  no_state_is_missed(search, route[..route.size - 1])
}

// If there's any way to take a choice, even one that the limit hid, then the values that are shown
// for it are those of players who can take it, unless it's marked undecided.
pub proof fn only_takers_are_shown(search: Search, route: [Step], id: ChoiceId, stat: StatIndex) {
  require ends_by_taking(search.story, route, id)
  require stat < search.story.stats.size
  claim if find_stall(search, id, stat) is some(stall)
      and stall.extent != :undecided
      and stall.range is some((lowest, highest)) {
    every value in [lowest, highest] {
      any state in search.reaches[search.story.choice(id).from].states {
        state.values[stat] == value and is_taken_by(search.story, id, state)
      }
    }
  }

  no_state_is_missed(search, route[..route.size - 1])
}

// A limit never hides a problem. If one search finds that a change does nothing for everyone, then
// with any other limit it's listed as that, undecided or unchecked, or else its scene is undecided.
pub proof fn no_problem_is_hidden(full: Search, limited: Search, id: ChoiceId, stat: StatIndex) {
  require identical(full.story, limited.story), full.story.has_choice(id)
  require stat < full.story.stats.size
  require find_stall(full, id, stat) is some(problem) and problem.extent == :everyone

  spec from = full.story.choice(id).from
  claim limited.verdict(from) == :undecided
    or (find_stall(limited, id, stat) is some(stall) and stall.extent != :some_players)

  has_all_of(full, limited, from)
  if limited.reaches[from].is_complete { has_all_of(limited, full, from) }
}
