// Why a level stays within a thousandth of the range of the exact value, and is that value if its
// trait is never rounded. It all leads up to `answer_is_close`.
part of axes

pub proof fn a_lead_is_kept(axis: Axis, low: Level, high: Level, shift: Shift) {
  require low <= high
  claim axis.moved(low, shift) <= axis.moved(high, shift)
}

pub spec fn is_axis_of(story: Story, axis: Axis) -> Bool {
  story.stats.get(axis.aim.stat) is some(stat)
    and stat == axis.stat
    and axis.is_rounded == is_ever_rounded(story, axis.aim.stat)
}

// The level that an exact value would have if levels weren't whole.
spec fn exact_level(axis: Axis, value: Fraction) -> Fraction {
  points = if axis.aim.is_high {
    value.numerator - axis.stat.min * value.denominator
  } else {
    axis.stat.max * value.denominator - value.numerator
  }

  Fraction { numerator: points * top, denominator: axis.range() * value.denominator }
}

// Whether a level is off by less than the margin, and only in the way that it leans.
spec fn is_close(level: Level, exact: Fraction, lean: Lean, margin: Int) -> Bool {
  excess = level * exact.denominator - exact.numerator
  exact.denominator > 0
    and 0 <= (if lean == :generous { excess } else { -excess }) < margin * exact.denominator
}

spec fn exactly_moved(exact: Fraction, gain: Percent) -> Fraction {
  Fraction {
    numerator: exact.numerator * (100 - gain.abs()) + top * max(gain, 0) * exact.denominator,
    denominator: exact.denominator * 100,
  }
}

proof fn error_is_bounded(error: Int, slip: Int, kept: Int, unit: Int, margin: Int) {
  require unit > 0, 0 <= error < margin * unit, 0 <= slip <= 99, 0 <= kept <= 100
  claim 0 <= error * kept + slip * unit < (margin + 1) * (unit * 100)
}

proof fn percent_stays_close(
  axis: Axis,
  level: Level,
  exact: Fraction,
  gain: Percent,
  margin: Int,
) {
  require axis.is_rounded, is_close(level, exact, axis.lean, margin)

  spec kept = 100 - gain.abs()
  spec next =
    axis.moved(level, :blend(Blend { kept: Share(kept), toward: if gain > 0 { top } else { 0 } }))
  claim is_close(next, exactly_moved(exact, gain), axis.lean, margin + 1)

  spec error = level * exact.denominator - exact.numerator
  spec slip = next * 100 - level * kept - top * max(gain, 0)

  // The old error shrinks with the change, and rounding adds its slip.
  if axis.lean == :generous {
    error_is_bounded(error, slip, kept, exact.denominator, margin)
  } else {
    error_is_bounded(-error, -slip, kept, exact.denominator, margin)
  }
}

proof fn a_percent_moves_the_level(axis: Axis, value: Fraction, percent: Percent) {
  claim exact_level(axis, exactly_changed(value, axis.stat, percent))
    == exactly_moved(exact_level(axis, value), if axis.aim.is_high { percent } else { -percent })
}

// An exact level with an amount added to its numerator, which stops at the end of the range.
spec fn exactly_raised(exact: Fraction, amount: Int) -> Fraction {
  numerator = max(min(exact.numerator + amount, top * exact.denominator), 0)
  Fraction { numerator, denominator: exact.denominator }
}

// Stopping at the end of the range can only shrink the error.
proof fn raise_stays_close(
  axis: Axis,
  level: Level,
  exact: Fraction,
  added: Levels,
  amount: Int,
  margin: Int,
) {
  require axis.is_rounded, is_close(level, exact, axis.lean, margin)

  spec slip = added * exact.denominator - amount

  require 0 <= (if axis.lean == :generous { slip } else { -slip }) < exact.denominator

  claim is_close(
    axis.moved(level, :step(added)),
    exactly_raised(exact, amount),
    axis.lean,
    margin + 1,
  )
}

proof fn points_slip_by_a_level(axis: Axis, gain: Int, unit: Int) {
  require axis.is_rounded, unit > 0, -65_535 <= gain <= 65_535

  spec slip = axis.levels(gain) * (axis.range() * unit) - gain * top * unit
  claim 0 <= (if axis.lean == :generous { slip } else { -slip }) < axis.range() * unit
}

proof fn set_value_is_close(axis: Axis, level: Level, chosen: Value, margin: Int) {
  require axis.is_rounded, axis.stat.min <= chosen <= axis.stat.max, margin >= 1

  spec toward = axis.level_of(chosen)
  claim is_close(
    axis.moved(level, :blend(Blend { kept: 0, toward })),
    exact_level(axis, whole(chosen)),
    axis.lean,
    margin,
  )
}

proof fn move_stays_close(axis: Axis, level: Level, value: Fraction, choice: Choice, margin: Int) {
  require axis.is_rounded, value.denominator > 0, axis.stat.accepts(choice.changes[axis.aim.stat])
  require is_close(level, exact_level(axis, value), axis.lean, margin)

  spec next = exactly_after(value, axis.stat, choice.changes[axis.aim.stat])
  claim next.denominator > 0
  claim is_close(
    axis.moved(level, axis.shift(choice)),
    exact_level(axis, next),
    axis.lean,
    margin + 1,
  )

  spec exact = exact_level(axis, value)
  match choice.changes[axis.aim.stat] {
    :keep => { prove axis.moved(level, axis.shift(choice)) == level }
    :percent(percent) => {
      a_percent_moves_the_level(axis, value, percent)
      percent_stays_close(
        axis,
        level,
        exact,
        if axis.aim.is_high { percent } else { -percent },
        margin,
      )
    }
    :points(points) => {
      spec gain = if axis.aim.is_high { Int(points) } else { -Int(points) }
      points_slip_by_a_level(axis, gain, value.denominator)
      raise_stays_close(
        axis,
        level,
        exact,
        axis.levels(gain),
        gain * top * value.denominator,
        margin,
      )
    }
    :set(chosen) => set_value_is_close(axis, level, chosen, margin + 1)
  }
}

// Whether these choices lead from the start to a scene, if nothing is required on the way.
pub spec fn is_way_to(story: Story, choices: [Choice], at: Int) -> Bool {
  scene = story.scenes.get(at) else return false
  last = choices.last() else return at == story.start
  scene.entrances.has(last) and is_way_to(story, choices[..choices.size - 1], last.from)
}

proof fn level_stays_close(story: Story, axis: Axis, at: Size, choices: [Choice]) {
  require is_axis_of(story, axis), axis.is_rounded, is_way_to(story, choices, at)

  spec value = value_after(story, choices, axis.aim.stat)
  claim choices.size <= at and value.denominator > 0
  claim is_close(level_after(axis, choices), exact_level(axis, value), axis.lean, choices.size + 1)

  decreases choices.size

  if choices.last() is some(last) {
    spec before = choices[..choices.size - 1]
    level_stays_close(story, axis, last.from, before)
    move_stays_close(
      axis,
      level_after(axis, before),
      value_after(story, before, axis.aim.stat),
      last,
      choices.size,
    )
  }
}

// Whether the value is whole, and the level is how many points it is from the worse end.
spec fn is_exact(axis: Axis, level: Level, value: Fraction) -> Bool {
  value.denominator == 1
    and value.numerator
      == if axis.aim.is_high { axis.stat.min + level } else { axis.stat.max - level }
}

proof fn level_stays_exact(story: Story, axis: Axis, at: Size, choices: [Choice]) {
  require is_axis_of(story, axis), not axis.is_rounded, is_way_to(story, choices, at)
  claim is_exact(axis, level_after(axis, choices), value_after(story, choices, axis.aim.stat))

  decreases choices.size

  if choices.last() is some(last) {
    level_stays_exact(story, axis, last.from, choices[..choices.size - 1])
  }
}

// Whether the grid's answer lies between the exact one and the one that's eased, if it's generous,
// or tightened.
pub spec fn is_between(
  lean: Lean,
  on_grid: Bool,
  tightened: Bool,
  exact: Bool,
  eased: Bool,
) -> Bool {
  (stricter, looser) = if lean == :generous { (exact, eased) } else { (tightened, exact) }
  (on_grid or not stricter) and (looser or not on_grid)
}

proof fn condition_is_close(axis: Axis, level: Level, value: Fraction, condition: Condition) {
  require value.denominator > 0, is_close(level, exact_level(axis, value), axis.lean, 100)
  require axis.is_rounded, asks_for(condition, axis.aim)
  claim is_between(
    axis.lean,
    passes(axis, level, condition),
    meets_eased(value, axis.stat, condition, -1),
    meets(value, condition),
    meets_eased(value, axis.stat, condition, 1),
  )
}

pub proof fn answer_is_close(
  story: Story,
  axis: Axis,
  at: Size,
  choices: [Choice],
  condition: Condition,
) {
  require story.scenes.size <= max_scenes, is_axis_of(story, axis), is_way_to(story, choices, at)
  require asks_for(condition, axis.aim)
  claim is_between(
    axis.lean,
    passes(axis, level_after(axis, choices), condition),
    is_met_eased(story, condition, choices, -1),
    meets(value_after(story, choices, condition.stat), condition),
    is_met_eased(story, condition, choices, 1),
  )

  if axis.is_rounded {
    level_stays_close(story, axis, at, choices)
    condition_is_close(
      axis,
      level_after(axis, choices),
      value_after(story, choices, condition.stat),
      condition,
    )
  } else {
    level_stays_exact(story, axis, at, choices)
  }
}
