// A trait's value as it would be if nothing were rounded. Each change would add two decimal places
// to that, so it's kept as a pair of bounds, which are equal for as long as twelve places will do.
import ./stats { Percent, Stat, Value }
import ./story { Condition }

const unit = 1_000_000_000_000

type Trillionths = Int where -32_768 * unit <= it <= 32_767 * unit

pub data Span { low: Trillionths, high: Trillionths }

pub fn Span.exactly(value: Value) -> Span {
  Span { low: unit * Int(value), high: unit * Int(value) }
}

pub fn Span.union(self, other: Span) -> Span {
  Span { low: min(@low, other.low), high: max(@high, other.high) }
}

pub fn Span.changed(self, stat: Stat, percent: Percent) -> Span {
  // Whatever value the span stood for, the new one has what that becomes without rounding.
  claim every value in @low..=@high {
    goal = Int(if percent > 0 { stat.max } else { stat.min }) * unit
    result.low * 100 <= value * 100 + (goal - value) * percent.abs() <= result.high * 100
  }

  pull = Int(stat.goal(percent)) * unit * percent.abs()
  kept = 100 - percent.abs()
  Span { low: (@low * kept + pull).floor_div(100), high: (@high * kept + pull).ceil_div(100) }
}

pub type Fit = fails_it | unclear | meets_it

pub fn Span.fit(self, condition: Condition) -> Fit {
  bound = unit * Int(condition.bound)
  is_on_bound = @low == bound and @high == bound
  is_off_bound = @high < bound or @low > bound
  (all_meet, none_meet) = match condition.comparison {
    :at_least => (@low >= bound, @high < bound)
    :at_most => (@high <= bound, @low > bound)
    :above => (@low > bound, @high <= bound)
    :below => (@high < bound, @low >= bound)
    :equal => (is_on_bound, is_off_bound)
    :unequal => (is_off_bound, is_on_bound)
  }

  if all_meet { :meets_it } else if none_meet { :fails_it } else { :unclear }
}
