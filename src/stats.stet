// A character's traits, and how a choice changes one. The code calls a trait a stat, since
// `trait` is a keyword.

pub const max_stats = 8  // The spec's "a few small traits" are up to eight, of 16 bits each.

pub type Value = i16

// A share of the distance left to the maximum, or if it's negative, to the minimum.
pub type Percent = Int where -100 <= it <= 100 and it != 0

pub type Points = i32 where -65_535 <= it <= 65_535 and it != 0

// What a choice does to one trait. Only `keep` stands for no change, so no amount is ever 0.
pub type Change = keep | percent(Percent) | points(Points) | set(Value)

pub data Stat { name: Text, min: Value, max: Value, start: Value }
  where min < max and min <= start <= max

// How the size of a change is made whole. With `nearest` a half goes up, and with `even` it goes to
// the even number.
pub type Rounding = down | nearest | even | up

// Whether `whole` is what a number of hundredths rounds to.
spec fn rounds_to(hundredths: Int, rounding: Rounding, whole: Int) -> Bool {
  excess = whole * 100 - hundredths
  match rounding {
    :down => -100 < excess <= 0
    :nearest => -50 < excess <= 50
    :even => -50 < excess < 50 or (excess.abs() == 50 and whole % 2 == 0)
    :up => 0 <= excess < 100
  }
}

fn Rounding.mode(self) -> Round {
  match self {
    :down => :down
    :nearest => :half_up
    :even => :half_even
    :up => :up
  }
}

// The end of the range that a change moves toward.
pub fn Stat.goal(self, percent: Percent) -> Value {
  if percent > 0 { @max } else { @min }
}

pub fn Stat.changed(self, value: Value, percent: Percent, rounding: Rounding) -> Value {
  claim never panics

  // A trait moves by its percentage of the distance left, rounded once.
  claim if percent > 0 and value <= @max {
    rounds_to((@max - value) * percent, rounding, result - value)
  }

  claim if percent < 0 and value >= @min {
    rounds_to((value - @min) * -percent, rounding, value - result)
  }

  // It never leaves its range, and never moves the wrong way.
  claim if @min <= value <= @max {
    if percent > 0 { value <= result <= @max } else { @min <= result <= value }
  }

  distance = Int(@goal(percent)) - value
  change = distance.mul_div(percent.abs(), 100, rounding.mode()) else panic("a share fits")
  Value(value + change)
}

// Whether a story may make this change. It can't set a value that's out of range.
pub fn Stat.accepts(self, change: Change) -> Bool {
  if change is :set(value) { @min <= value <= @max } else { true }
}

pub fn Stat.after(self, change: Change, value: Value, rounding: Rounding) -> Value {
  claim never panics
  claim match change {
    :keep => result == value
    :percent(percent) => result == @changed(value, percent, rounding)
    :points(points) => result == max(min(value + points, @max), @min)
    :set(chosen) => result == chosen
  }

  claim if @min <= value <= @max and @accepts(change) { @min <= result <= @max }

  match change {
    :keep => value
    :percent(percent) => @changed(value, percent, rounding)
    :points(points) => Value((Int(value) + points).clamp(@min, @max))
    :set(chosen) => chosen
  }
}

// Whether a percentage can round to nothing while there's distance left. If it can anywhere, it
// does so one point from the end.
pub fn Stat.can_stall(self, percent: Percent, rounding: Rounding) -> Bool {
  claim result == any value in @min..=@max {
    value != @goal(percent) and @changed(Value(value), percent, rounding) == value
  }

  nearest = if percent > 0 { @max - 1 } else { @min + 1 }
  @changed(nearest, percent, rounding) == nearest
}
