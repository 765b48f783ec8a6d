// Why the causes of grid.stet are true, and when they're undecided.
part of grid

// First, what it means to play on the grid.

// Whether a level meets a condition. One that asks for another aim is ignored.
spec fn passes(axis: Axis, level: Level, condition: Condition) -> Bool {
  lead = level * axis.range() - axis.points(condition.bound) * axis.best_level
  if asks_for(condition, axis.aim) {
    if condition.comparison is :above | :below { lead > 0 } else { lead >= 0 }
  }
}

spec fn is_admitted(conditions: [Condition], x: Axis, y: Axis, player: Player) -> Bool {
  player.x >= x.needed(conditions) and player.y >= y.needed(conditions)
}

spec fn level_after(axis: Axis, choices: [Choice]) -> Level {
  last = choices.last() else return axis.start()
  axis.moved(level_after(axis, choices[..choices.size - 1]), axis.shift(last))
}

spec fn after(x: Axis, y: Axis, choice: Choice, before: Player) -> Player {
  Player { x: x.moved(before.x, x.shift(choice)), y: y.moved(before.y, y.shift(choice)) }
}

spec fn player_after(x: Axis, y: Axis, choices: [Choice]) -> Player {
  Player { x: level_after(x, choices), y: level_after(y, choices) }
}

spec fn leads_on_grid(story: Story, x: Axis, y: Axis, choices: [Choice], at: Int) -> Bool {
  scene = story.scenes.get(at) else return false
  if not is_admitted(scene.conditions, x, y, player_after(x, y, choices)) { return false }
  last = choices.last() else return at == story.start
  before = choices[..choices.size - 1]
  scene.entrances.has(last)
    and is_admitted(last.conditions, x, y, player_after(x, y, before))
    and leads_on_grid(story, x, y, before, last.from)
}

spec fn is_reachable_on_grid(story: Story, x: Axis, y: Axis, goal: Goal) -> Bool {
  any play: Playthrough {
    leads_on_grid(story, x, y, play.choices, goal.destination())
      and ends_as_asked(story, play.choices, goal)
  }
}

// Second, the best players are enough to tell which goals can be reached there.

// Whether a player comes to the scene after `earlier`, from the start or from one of their best.
spec fn arrives(story: Story, x: Axis, y: Axis, earlier: [List<Player>], player: Player) -> Bool {
  scene = story.scenes.get(earlier.size) else return false
  if earlier.size == story.start and player.x == x.start() and player.y == y.start() { return true }
  any choice in scene.entrances {
    earlier.get(choice.from) is some(source) and any before in source {
      is_admitted(choice.conditions, x, y, before) and player == after(x, y, choice, before)
    }
  }
}

spec fn has_only_arrivals(
  story: Story,
  x: Axis,
  y: Axis,
  earlier: [List<Player>],
  highest: [Height],
) -> Bool {
  every player: Player {
    if highest.get(player.x) is some(height) and height == player.y {
      arrives(story, x, y, earlier, player)
    }
  }
}

spec fn has_arrivals(
  x: Axis,
  y: Axis,
  choice: Choice,
  source: [Player],
  highest: [Height],
) -> Bool {
  every before in source {
    player = after(x, y, choice, before)
    if is_admitted(choice.conditions, x, y, before) {
      highest.get(player.x) is some(height) and height >= player.y
    }
  }
}

// Whether a choice takes one of the source's players to these levels.
spec fn is_brought(
  x: Axis,
  y: Axis,
  choice: Choice,
  source: [Player],
  level: Int,
  height: Int,
) -> Bool {
  any before in source {
    player = after(x, y, choice, before)
    is_admitted(choice.conditions, x, y, before) and player.x == level and player.y == height
  }
}

// Whether one of these is at least as good as the player on both traits.
spec fn is_matched(players: [Player], player: Player) -> Bool {
  any rival in players { rival.x >= player.x and rival.y >= player.y }
}

spec fn is_someone(story: Story, x: Axis, y: Axis, at: Int, player: Player) -> Bool {
  any play: Playthrough {
    leads_on_grid(story, x, y, play.choices, at) and player == player_after(x, y, play.choices)
  }
}

// Whether these players all get to the scene, and one of them matches anyone who does.
spec fn are_the_best(story: Story, x: Axis, y: Axis, at: Int, players: [Player]) -> Bool {
  opaque
  (every player in players { is_someone(story, x, y, at, player) }) and every play: Playthrough {
    if leads_on_grid(story, x, y, play.choices, at) {
      is_matched(players, player_after(x, y, play.choices))
    }
  }
}

spec fn has_best_sources(story: Story, x: Axis, y: Axis, earlier: [List<Player>]) -> Bool {
  story.scenes.get(earlier.size) is some(scene) and every choice in scene.entrances {
    earlier.get(choice.from) is some(source) and are_the_best(story, x, y, choice.from, source)
  }
}

spec fn matches_all_arrivals(
  story: Story,
  x: Axis,
  y: Axis,
  earlier: [List<Player>],
  players: [Player],
) -> Bool {
  story.scenes.get(earlier.size) is some(scene) and every player: Player {
    if arrives(story, x, y, earlier, player) and is_admitted(scene.conditions, x, y, player) {
      is_matched(players, player)
    }
  }
}

proof fn is_shown_by(story: Story, x: Axis, y: Axis, at: Int, play: Playthrough) {
  require leads_on_grid(story, x, y, play.choices, at)
  claim is_someone(story, x, y, at, player_after(x, y, play.choices))
}

proof fn someone_goes_on(story: Story, x: Axis, y: Axis, at: Size, choice: Choice, before: Player) {
  require at < story.scenes.size, story.scenes[at].entrances.has(choice)
  require is_someone(story, x, y, choice.from, before), is_admitted(choice.conditions, x, y, before)
  require is_admitted(story.scenes[at].conditions, x, y, after(x, y, choice, before))
  claim is_someone(story, x, y, at, after(x, y, choice, before))

  prove every play: Playthrough {
    if leads_on_grid(story, x, y, play.choices, choice.from)
        and before == player_after(x, y, play.choices) {
      is_someone(story, x, y, at, after(x, y, choice, before))
    }
  } by {
    spec choices = play.choices + [choice]
    prove player_after(x, y, choices) == after(x, y, choice, before)
  }
}

proof fn nobody_is_invented(
  story: Story,
  x: Axis,
  y: Axis,
  earlier: [List<Player>],
  player: Player,
) {
  require has_best_sources(story, x, y, earlier), arrives(story, x, y, earlier, player)
  require is_admitted(story.scenes[earlier.size].conditions, x, y, player)
  claim is_someone(story, x, y, earlier.size, player)

  if earlier.size == story.start and player.x == x.start() and player.y == y.start() {
    is_shown_by(story, x, y, earlier.size, Playthrough { choices: [] })
  }

  prove every choice in story.scenes[earlier.size].entrances {
    every before in earlier[choice.from] {
      if is_admitted(choice.conditions, x, y, before) and player == after(x, y, choice, before) {
        is_someone(story, x, y, earlier.size, player)
      }
    }
  } by {
    someone_goes_on(story, x, y, earlier.size, choice, before)
  }
}

proof fn a_lead_is_kept(axis: Axis, low: Level, high: Level, shift: Shift) {
  require low <= high
  claim axis.moved(low, shift) <= axis.moved(high, shift)
}

proof fn nobody_is_lost(
  story: Story,
  x: Axis,
  y: Axis,
  earlier: [List<Player>],
  players: [Player],
  choices: [Choice],
) {
  require has_best_sources(story, x, y, earlier),
    matches_all_arrivals(story, x, y, earlier, players)
  require leads_on_grid(story, x, y, choices, earlier.size)
  claim is_matched(players, player_after(x, y, choices))

  if choices.last() is some(choice) {
    spec play = Playthrough { choices: choices[..choices.size - 1] }
    spec before = player_after(x, y, play.choices)
    prove every rival in earlier[choice.from] {
      if rival.x >= before.x and rival.y >= before.y {
        is_matched(players, player_after(x, y, choices))
      }
    } by {
      a_lead_is_kept(x, before.x, rival.x, x.shift(choice))
      a_lead_is_kept(y, before.y, rival.y, y.shift(choice))
      prove arrives(story, x, y, earlier, after(x, y, choice, rival))
    }
  }
}

proof fn best_are_found(
  story: Story,
  x: Axis,
  y: Axis,
  earlier: [List<Player>],
  players: [Player],
) {
  require has_best_sources(story, x, y, earlier),
    matches_all_arrivals(story, x, y, earlier, players)
  require every player in players {
    arrives(story, x, y, earlier, player)
      and is_admitted(story.scenes[earlier.size].conditions, x, y, player)
  }

  claim are_the_best(story, x, y, earlier.size, players)

  prove every player in players { is_someone(story, x, y, earlier.size, player) } by {
    nobody_is_invented(story, x, y, earlier, player)
  }

  prove every play: Playthrough {
    if leads_on_grid(story, x, y, play.choices, earlier.size) {
      is_matched(players, player_after(x, y, play.choices))
    }
  } by {
    nobody_is_lost(story, x, y, earlier, players, play.choices)
  }
}

spec fn can_take(x: Axis, y: Axis, target: Scene, choice: Choice, before: Player) -> Bool {
  is_admitted(choice.conditions, x, y, before)
    and is_admitted(target.conditions, x, y, after(x, y, choice, before))
}

proof fn best_show_choice(story: Story, x: Axis, y: Axis, id: ChoiceId, players: [Player]) {
  require story.has_choice(id)

  spec target = story.scenes[id.target]
  spec choice = story.choice(id)
  spec goal = Goal.choice(id)

  require are_the_best(story, x, y, choice.from, players)

  claim (any before in players { can_take(x, y, target, choice, before) })
    == is_reachable_on_grid(story, x, y, goal)

  prove every before in players {
    every play: Playthrough {
      if leads_on_grid(story, x, y, play.choices, choice.from)
          and before == player_after(x, y, play.choices)
          and can_take(x, y, target, choice, before) {
        is_reachable_on_grid(story, x, y, goal)
      }
    }
  } by {
    spec choices = play.choices + [choice]
    prove choices[..choices.size - 1] == play.choices
    prove player_after(x, y, choices) == after(x, y, choice, before)
    goal_is_shown_by(story, x, y, goal, Playthrough { choices })
  }
}

proof fn goal_is_shown_by(story: Story, x: Axis, y: Axis, goal: Goal, play: Playthrough) {
  require leads_on_grid(story, x, y, play.choices, goal.destination()),
    ends_as_asked(story, play.choices, goal)
  claim is_reachable_on_grid(story, x, y, goal)
}

// Third, a level stays within a thousandth of the range of the exact value, and is that value if
// its trait is never rounded.

spec fn is_axis_of(story: Story, axis: Axis) -> Bool {
  story.stats.get(axis.aim.stat) is some(stat)
    and stat == axis.stat
    and axis.is_rounded == is_ever_rounded(story, axis.aim.stat)
}

// The level that an exact value would have if levels weren't whole.
spec fn exact_level(axis: Axis, value: Fraction) -> Fraction {
  points = if axis.aim.is_high {
    value.numerator - axis.stat.min * value.denominator
  } else {
    axis.stat.max * value.denominator - value.numerator
  }

  Fraction { numerator: points * top, denominator: axis.range() * value.denominator }
}

// Whether a level is off by less than the margin, and only in the way that it leans.
spec fn is_close(level: Level, exact: Fraction, lean: Lean, margin: Int) -> Bool {
  excess = level * exact.denominator - exact.numerator
  exact.denominator > 0
    and 0 <= (if lean == :generous { excess } else { -excess }) < margin * exact.denominator
}

spec fn exactly_moved(exact: Fraction, gain: Percent) -> Fraction {
  Fraction {
    numerator: exact.numerator * (100 - gain.abs()) + top * max(gain, 0) * exact.denominator,
    denominator: exact.denominator * 100,
  }
}

proof fn error_is_bounded(error: Int, slip: Int, kept: Int, unit: Int, margin: Int) {
  require unit > 0, 0 <= error < margin * unit, 0 <= slip <= 99, 0 <= kept <= 100
  claim 0 <= error * kept + slip * unit < (margin + 1) * (unit * 100)
}

proof fn percent_stays_close(
  axis: Axis,
  level: Level,
  exact: Fraction,
  gain: Percent,
  margin: Int,
) {
  require axis.is_rounded, is_close(level, exact, axis.lean, margin)

  spec kept = 100 - gain.abs()
  spec next =
    axis.moved(level, :blend(Blend { kept: Share(kept), toward: if gain > 0 { top } else { 0 } }))
  claim is_close(next, exactly_moved(exact, gain), axis.lean, margin + 1)

  spec error = level * exact.denominator - exact.numerator
  spec slip = next * 100 - level * kept - top * max(gain, 0)

  // The old error shrinks with the change, and rounding adds its slip.
  spec exact_next = exactly_moved(exact, gain)
  prove next * exact_next.denominator - exact_next.numerator
    == error * kept + slip * exact.denominator

  if axis.lean == :generous {
    error_is_bounded(error, slip, kept, exact.denominator, margin)
  } else {
    error_is_bounded(-error, -slip, kept, exact.denominator, margin)
  }
}

proof fn a_percent_moves_the_level(axis: Axis, value: Fraction, percent: Percent) {
  claim exact_level(axis, exactly_changed(value, axis.stat, percent))
    == exactly_moved(exact_level(axis, value), if axis.aim.is_high { percent } else { -percent })
}

// An exact level with an amount added to its numerator, which stops at the end of the range.
spec fn exactly_raised(exact: Fraction, amount: Int) -> Fraction {
  numerator = max(min(exact.numerator + amount, top * exact.denominator), 0)
  Fraction { numerator, denominator: exact.denominator }
}

// Stopping at the end of the range can only shrink the error.
proof fn raise_stays_close(
  axis: Axis,
  level: Level,
  exact: Fraction,
  added: Levels,
  amount: Int,
  margin: Int,
) {
  require axis.is_rounded, is_close(level, exact, axis.lean, margin)

  spec slip = added * exact.denominator - amount

  require 0 <= (if axis.lean == :generous { slip } else { -slip }) < exact.denominator

  claim is_close(
    axis.moved(level, :step(added)),
    exactly_raised(exact, amount),
    axis.lean,
    margin + 1,
  )
}

proof fn points_slip_by_a_level(axis: Axis, gain: Int, unit: Int) {
  require axis.is_rounded, unit > 0, -65_535 <= gain <= 65_535

  spec slip = axis.levels(gain) * (axis.range() * unit) - gain * top * unit
  claim 0 <= (if axis.lean == :generous { slip } else { -slip }) < axis.range() * unit
}

proof fn set_value_is_close(axis: Axis, level: Level, chosen: Value, margin: Int) {
  require axis.is_rounded, axis.stat.min <= chosen <= axis.stat.max, margin >= 1

  spec toward = axis.level_of(chosen)
  claim is_close(
    axis.moved(level, :blend(Blend { kept: 0, toward })),
    exact_level(axis, whole(chosen)),
    axis.lean,
    margin,
  )
}

proof fn move_stays_close(axis: Axis, level: Level, value: Fraction, choice: Choice, margin: Int) {
  require axis.is_rounded, value.denominator > 0, axis.stat.accepts(choice.changes[axis.aim.stat])
  require is_close(level, exact_level(axis, value), axis.lean, margin)

  spec next = exactly_after(value, axis.stat, choice.changes[axis.aim.stat])
  claim next.denominator > 0
  claim is_close(
    axis.moved(level, axis.shift(choice)),
    exact_level(axis, next),
    axis.lean,
    margin + 1,
  )

  spec exact = exact_level(axis, value)
  match choice.changes[axis.aim.stat] {
    :keep => { prove axis.moved(level, axis.shift(choice)) == level }
    :percent(percent) => {
      a_percent_moves_the_level(axis, value, percent)
      percent_stays_close(
        axis,
        level,
        exact,
        if axis.aim.is_high { percent } else { -percent },
        margin,
      )
    }
    :points(points) => {
      spec gain = if axis.aim.is_high { Int(points) } else { -Int(points) }
      points_slip_by_a_level(axis, gain, value.denominator)
      raise_stays_close(
        axis,
        level,
        exact,
        axis.levels(gain),
        gain * top * value.denominator,
        margin,
      )
    }
    :set(chosen) => set_value_is_close(axis, level, chosen, margin + 1)
  }
}

// Whether these choices lead from the start to a scene, if nothing is required on the way.
spec fn is_way_to(story: Story, choices: [Choice], at: Int) -> Bool {
  scene = story.scenes.get(at) else return false
  last = choices.last() else return at == story.start
  scene.entrances.has(last) and is_way_to(story, choices[..choices.size - 1], last.from)
}

proof fn level_stays_close(story: Story, axis: Axis, at: Size, choices: [Choice]) {
  require is_axis_of(story, axis), axis.is_rounded, is_way_to(story, choices, at)

  spec value = value_after(story, choices, axis.aim.stat)
  claim choices.size <= at and value.denominator > 0
  claim is_close(level_after(axis, choices), exact_level(axis, value), axis.lean, choices.size + 1)

  decreases choices.size

  if choices.last() is some(last) {
    spec before = choices[..choices.size - 1]
    level_stays_close(story, axis, last.from, before)
    move_stays_close(
      axis,
      level_after(axis, before),
      value_after(story, before, axis.aim.stat),
      last,
      choices.size,
    )
  }
}

// Whether the value is whole, and the level is how many points it is from the worse end.
spec fn is_exact(axis: Axis, level: Level, value: Fraction) -> Bool {
  value.denominator == 1
    and value.numerator
      == if axis.aim.is_high { axis.stat.min + level } else { axis.stat.max - level }
}

proof fn level_stays_exact(story: Story, axis: Axis, at: Size, choices: [Choice]) {
  require is_axis_of(story, axis), not axis.is_rounded, is_way_to(story, choices, at)
  claim is_exact(axis, level_after(axis, choices), value_after(story, choices, axis.aim.stat))

  decreases choices.size

  if choices.last() is some(last) {
    level_stays_exact(story, axis, last.from, choices[..choices.size - 1])
  }
}

// Whether the grid's answer lies between the exact one and the one that's eased, if it's generous,
// or tightened.
spec fn is_between(lean: Lean, on_grid: Bool, tightened: Bool, exact: Bool, eased: Bool) -> Bool {
  (stricter, looser) = if lean == :generous { (exact, eased) } else { (tightened, exact) }
  (on_grid or not stricter) and (looser or not on_grid)
}

proof fn condition_is_close(axis: Axis, level: Level, value: Fraction, condition: Condition) {
  require value.denominator > 0, is_close(level, exact_level(axis, value), axis.lean, 100)
  require axis.is_rounded, asks_for(condition, axis.aim)
  claim is_between(
    axis.lean,
    passes(axis, level, condition),
    meets_eased(value, axis.stat, condition, -1),
    meets(value, condition),
    meets_eased(value, axis.stat, condition, 1),
  )
}

proof fn answer_is_close(
  story: Story,
  axis: Axis,
  at: Size,
  choices: [Choice],
  condition: Condition,
) {
  require story.scenes.size <= max_scenes, is_axis_of(story, axis), is_way_to(story, choices, at)
  require asks_for(condition, axis.aim)
  claim is_between(
    axis.lean,
    passes(axis, level_after(axis, choices), condition),
    is_met_eased(story, condition, choices, -1),
    meets(value_after(story, choices, condition.stat), condition),
    is_met_eased(story, condition, choices, 1),
  )

  if axis.is_rounded {
    level_stays_close(story, axis, at, choices)
    condition_is_close(
      axis,
      level_after(axis, choices),
      value_after(story, choices, condition.stat),
      condition,
    )
  } else {
    level_stays_exact(story, axis, at, choices)
  }
}

// Whether these axes are the story's and lean the same way, and the story isn't too long for them.
spec fn is_game_for(story: Story, x: Axis, y: Axis) -> Bool {
  story.scenes.size <= max_scenes
    and is_axis_of(story, x)
    and is_axis_of(story, y)
    and x.lean == y.lean
}

proof fn admission_is_close(
  story: Story,
  x: Axis,
  y: Axis,
  at: Size,
  choices: [Choice],
  conditions: [Condition],
) {
  require is_game_for(story, x, y), is_way_to(story, choices, at)
  require ask_for_either(conditions, x.aim, y.aim)
  claim is_between(
    x.lean,
    is_admitted(conditions, x, y, player_after(x, y, choices)),
    meets_all_eased(story, conditions, choices, -1),
    meets_all(story, conditions, choices),
    meets_all_eased(story, conditions, choices, 1),
  )

  prove every condition in conditions {
    is_between(
      x.lean,
      passes(x, level_after(x, choices), condition)
        and passes(y, level_after(y, choices), condition),
      is_met_eased(story, condition, choices, -1),
      meets(value_after(story, choices, condition.stat), condition),
      is_met_eased(story, condition, choices, 1),
    )
  } by {
    if asks_for(condition, x.aim) { answer_is_close(story, x, at, choices, condition) }
    if asks_for(condition, y.aim) { answer_is_close(story, y, at, choices, condition) }
  }
}

proof fn route_is_close(story: Story, x: Axis, y: Axis, goal: Goal, choices: [Choice]) {
  require is_game_for(story, x, y), goal_asks_only_for(story, goal, x.aim, y.aim)
  require ends_as_asked(story, choices, goal)

  spec at = goal.destination()
  claim is_between(
    x.lean,
    leads_on_grid(story, x, y, choices, at),
    leads_to_eased(story, choices, at, -1),
    leads_to(story, choices, at),
    leads_to_eased(story, choices, at, 1),
  )

  // This is for the induction, since levels are only known to be close on a real way there.
  claim is_way_to(story, choices, at)
    or not (leads_on_grid(story, x, y, choices, at)
      or leads_to_eased(story, choices, at, -1)
      or leads_to(story, choices, at)
      or leads_to_eased(story, choices, at, 1))

  decreases choices.size

  if is_way_to(story, choices, at) {
    admission_is_close(story, x, y, at, choices, story.scenes[at].conditions)
  }

  if choices.last() is some(last) and story.scenes[at].entrances.has(last) {
    spec before = choices[..choices.size - 1]
    route_is_close(story, x, y, :scene(last.from), before)
    if is_way_to(story, before, last.from) {
      admission_is_close(story, x, y, last.from, before, last.conditions)
    }
  }
}

proof fn reach_is_close(story: Story, x: Axis, y: Axis, goal: Goal) {
  require is_game_for(story, x, y), goal_asks_only_for(story, goal, x.aim, y.aim)
  claim is_between(
    x.lean,
    is_reachable_on_grid(story, x, y, goal),
    is_reachable_eased(story, goal, -1),
    is_reachable_unrounded(story, goal),
    is_reachable_eased(story, goal, 1),
  )

  prove every play: Playthrough {
    if ends_as_asked(story, play.choices, goal) {
      is_between(
        x.lean,
        leads_on_grid(story, x, y, play.choices, goal.destination()),
        leads_to_eased(story, play.choices, goal.destination(), -1),
        leads_to(story, play.choices, goal.destination()),
        leads_to_eased(story, play.choices, goal.destination(), 1),
      )
    }
  } by {
    route_is_close(story, x, y, goal, play.choices)
  }
}
