// Why play on the grid differs from exact play by less than a thousandth. These lemmas carry that
// from one condition, for which axes_proofs.stet shows it, to a whole route.
part of grid

// Whether these axes are the story's and lean the same way, and the story isn't too long for them.
spec fn is_game_for(story: Story, x: Axis, y: Axis) -> Bool {
  story.scenes.size <= max_scenes
    and is_axis_of(story, x)
    and is_axis_of(story, y)
    and x.lean == y.lean
}

proof fn admission_is_close(
  story: Story,
  x: Axis,
  y: Axis,
  at: Size,
  choices: [Choice],
  conditions: [Condition],
) {
  require is_game_for(story, x, y), is_way_to(story, choices, at)
  require ask_for_either(conditions, x.aim, y.aim)
  claim is_between(
    x.lean,
    is_admitted(conditions, x, y, player_after(x, y, choices)),
    meets_all_eased(story, conditions, choices, -1),
    meets_all(story, conditions, choices),
    meets_all_eased(story, conditions, choices, 1),
  )

  prove every condition in conditions {
    is_between(
      x.lean,
      passes(x, level_after(x, choices), condition)
        and passes(y, level_after(y, choices), condition),
      is_met_eased(story, condition, choices, -1),
      meets(value_after(story, choices, condition.stat), condition),
      is_met_eased(story, condition, choices, 1),
    )
  } by {
    if asks_for(condition, x.aim) { answer_is_close(story, x, at, choices, condition) }
    if asks_for(condition, y.aim) { answer_is_close(story, y, at, choices, condition) }
  }
}

proof fn route_is_close(story: Story, x: Axis, y: Axis, goal: Goal, choices: [Choice]) {
  require is_game_for(story, x, y), goal_asks_only_for(story, goal, x.aim, y.aim)
  require ends_as_asked(story, choices, goal)

  spec at = goal.destination()
  claim is_between(
    x.lean,
    leads_on_grid(story, x, y, choices, at),
    leads_to_eased(story, choices, at, -1),
    leads_to(story, choices, at),
    leads_to_eased(story, choices, at, 1),
  )

  // This is for the induction, since levels are only known to be close on a real way there.
  claim is_way_to(story, choices, at)
    or not (leads_on_grid(story, x, y, choices, at)
      or leads_to_eased(story, choices, at, -1)
      or leads_to(story, choices, at)
      or leads_to_eased(story, choices, at, 1))

  decreases choices.size

  if is_way_to(story, choices, at) {
    admission_is_close(story, x, y, at, choices, story.scenes[at].conditions)
  }

  if choices.last() is some(last) and story.scenes[at].entrances.has(last) {
    spec before = choices[..choices.size - 1]
    route_is_close(story, x, y, :scene(last.from), before)
    if is_way_to(story, before, last.from) {
      admission_is_close(story, x, y, last.from, before, last.conditions)
    }
  }
}

proof fn reach_is_close(story: Story, x: Axis, y: Axis, goal: Goal) {
  require is_game_for(story, x, y), goal_asks_only_for(story, goal, x.aim, y.aim)
  claim is_between(
    x.lean,
    is_reachable_on_grid(story, x, y, goal),
    is_reachable_eased(story, goal, -1),
    is_reachable_unrounded(story, goal),
    is_reachable_eased(story, goal, 1),
  )

  prove every play: Playthrough {
    if ends_as_asked(story, play.choices, goal) {
      is_between(
        x.lean,
        leads_on_grid(story, x, y, play.choices, goal.destination()),
        leads_to_eased(story, play.choices, goal.destination(), -1),
        leads_to(story, play.choices, goal.destination()),
        leads_to_eased(story, play.choices, goal.destination(), 1),
      )
    }
  } by {
    route_is_close(story, x, y, goal, play.choices)
  }
}
