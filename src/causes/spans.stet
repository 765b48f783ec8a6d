// A trait's value as it would be if nothing were rounded. Each percentage would add two decimal
// places to that, so it's kept as a pair of bounds, which are equal while twelve places will do.
import ./exact { Fraction, exactly_after, exactly_changed, meets, whole }
import ../stats { Change, Percent, Points, Stat, Value }
import ../story { Condition }

const unit = 1_000_000_000_000

type Trillionths = Int where -32_768 * unit <= it <= 32_767 * unit

pub data Span { low: Trillionths, high: Trillionths }

pub spec fn is_within(value: Fraction, span: Span) -> Bool {
  value.denominator > 0
    and span.low * value.denominator <= value.numerator * unit <= span.high * value.denominator
}

pub spec fn encloses(outer: Span, inner: Span) -> Bool {
  outer.low <= inner.low and inner.high <= outer.high
}

pub fn Span.exactly(value: Value) -> Span {
  claim is_within(whole(value), result) and result.low == result.high

  Span { low: unit * Int(value), high: unit * Int(value) }
}

pub fn Span.union(self, other: Span) -> Span {
  claim encloses(result, self) and encloses(result, other)

  Span { low: min(@low, other.low), high: max(@high, other.high) }
}

pub fn Span.after(self, stat: Stat, change: Change) -> Span {
  // Whatever value the span stood for, the new one has what that becomes without rounding.
  claim every value: Fraction {
    if is_within(value, self) { is_within(exactly_after(value, stat, change), result) }
  }

  match change {
    :keep => self
    :percent(percent) => @changed(stat, percent)
    :points(points) => Span { low: moved(@low, stat, points), high: moved(@high, stat, points) }
    :set(value) => Span.exactly(value)
  }
}

fn moved(value: Trillionths, stat: Stat, points: Points) -> Trillionths {
  (value + unit * Int(points)).clamp(unit * Int(stat.min), unit * Int(stat.max))
}

fn Span.changed(self, stat: Stat, percent: Percent) -> Span {
  // Whatever value the span stood for, the new one has what that becomes without rounding.
  claim every value in @low..=@high {
    goal = Int(if percent > 0 { stat.max } else { stat.min }) * unit
    result.low * 100 <= value * 100 + (goal - value) * percent.abs() <= result.high * 100
  }

  // That holds too for a value that has more than twelve places.
  claim every value: Fraction {
    if is_within(value, self) { is_within(exactly_changed(value, stat, percent), result) }
  }

  pull = Int(stat.goal(percent)) * unit * percent.abs()
  kept = 100 - percent.abs()
  moved = Span {
    low: (@low * kept + pull).floor_div(100),
    high: (@high * kept + pull).ceil_div(100),
  }

  prove every value: Fraction {
    if is_within(value, self) { is_within(exactly_changed(value, stat, percent), moved) }
  } by {
    spec next = exactly_changed(value, stat, percent)

    // A change scales the value, and then adds a fixed amount.
    prove next.numerator * unit == value.numerator * unit * kept + pull * value.denominator

    // Scaling keeps the value above the low end.
    mul_monotonic(@low * value.denominator, value.numerator * unit, kept)

    // The same goes for the high end.
    mul_monotonic(value.numerator * unit, @high * value.denominator, kept)

    // The low end is rounded down, and the high end up.
    mul_monotonic(moved.low * 100, @low * kept + pull, value.denominator)
    mul_monotonic(@high * kept + pull, moved.high * 100, value.denominator)
  }

  moved
}

pub type Fit = fails_it | unclear | meets_it

pub fn Span.fit(self, condition: Condition) -> Fit {
  // An answer is true of every value that the span may stand for.
  claim every value: Fraction {
    if is_within(value, self) and result != :unclear {
      meets(value, condition) == (result == :meets_it)
    }
  }

  // A value that's known exactly always gets an answer.
  claim if @low == @high { result != :unclear }

  bound = unit * Int(condition.bound)
  is_on_bound = @low == bound and @high == bound
  is_off_bound = @high < bound or @low > bound
  (all_meet, none_meet) = match condition.comparison {
    :at_least => (@low >= bound, @high < bound)
    :at_most => (@high <= bound, @low > bound)
    :above => (@low > bound, @high <= bound)
    :below => (@high < bound, @low >= bound)
    :equal => (is_on_bound, is_off_bound)
    :unequal => (is_off_bound, is_on_bound)
  }

  if all_meet { :meets_it } else if none_meet { :fails_it } else { :unclear }
}
