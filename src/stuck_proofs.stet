// What the traps that are found mean for every way of playing.
part of stuck

proof fn stuck_means_no_step(story: Story, end: Step) {
  require end.scene < story.scenes.size, not story.scenes[end.scene].is_ending
  require every next: Step { not can_follow(story, end, next) }
  claim is_stuck(story, end.scene, end.values)

  prove every scene, target in story.scenes {
    every entrance, choice in target.entrances {
      if choice.from == end.scene { not story.can_take(target, choice, end.values) }
    }
  } by {
    prove not can_follow(story, end, Step {
      scene,
      entrance,
      values: story.after(choice, end.values),
    })
  }
}

// If some way of playing stops short of an ending and can't go on, its scene is listed or marked
// undecided, whatever the limit.
pub proof fn nobody_is_stuck_unnoticed(search: Search, route: [Step]) {
  require replays(search.story, route)

  spec end = route[route.size - 1]

  require not search.story.scenes[end.scene].is_ending
  require every next: Step { not can_follow(search.story, end, next) }

  claim find_traps(search)[end.scene] is not none or search.verdict(end.scene) == :undecided

  no_state_is_missed(search, route)
  stuck_means_no_step(search.story, end)
  prove not is_plainly_safe(search.story, end.scene)
}

// No way of playing goes on from a route that's shown, or from a scene where everyone is stuck.
pub proof fn the_stuck_go_no_further(search: Search, route: [Step], next: Step) {
  require replays(search.story, route)

  spec end = route[route.size - 1]
  spec trap = find_traps(search)[end.scene]

  claim if trap is some(:everyone) or (trap is some(:someone(shown)) and shown.last() == end) {
    not can_follow(search.story, end, next)
  }

  no_state_is_missed(search, route)

  // The prover can do without these two, but takes much longer.
  prove is_right(search, end.scene, trap)
  prove if can_follow(search.story, end, next) { has_way_out(search.story, end.scene, end.values) }
}

// A scene is only listed if a real player gets stuck there.
pub proof fn no_trap_is_invented(search: Search, at: Size) {
  require at < search.reaches.size
  claim if find_traps(search)[at] is some(:everyone) | some(:someone(_)) {
    any values: Values {
      can_have(search.story, at, values) and is_stuck(search.story, at, values)
    }
  }

  prove every state in search.reaches[at].states { can_have(search.story, at, state.values) } by {
    no_state_is_invented(search, at, state)
  }
}
