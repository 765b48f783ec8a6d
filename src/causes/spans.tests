import ../story { Comparison }

type Percents = List<Percent> where it.size <= 15
type Small = Int where 0 <= it <= 4

fn trust() -> Stat { Stat { name: "trust", min: -20, max: 100, start: 50 } }

test "a span stays tight around the exact value" (percents: Percents) {
  var span = Span.exactly(50), numerator: i128 = 50, denominator: i128 = 1
  for percent in percents {
    span = span.changed(trust(), percent)
    goal: i128 = if percent > 0 { 100 } else { -20 }
    numerator = numerator * 100 + (goal * denominator - numerator) * percent.abs()
    denominator *= 100
  }

  if percents.size <= 6 {
    expect span.low == span.high and denominator * span.low == numerator * unit
  } else {
    scale = denominator / unit
    expect scale * span.low <= numerator <= scale * span.high
    expect span.high - span.low <= 2 * percents.size
  }
}

test "points move each end of a span, up to the end of the range" {
  span = Span { low: -19 * unit - 1, high: 99 * unit + 1 }
  expect span.after(trust(), :points(1)) == Span { low: -18 * unit - 1, high: 100 * unit }
  expect span.after(trust(), :points(-1)) == Span { low: -20 * unit, high: 98 * unit + 1 }
  expect span.after(trust(), :set(7)) == Span.exactly(7)
}

// The span's ends are halves and the bound is whole, so the halves between them show every outcome.
test "a span meets or fails a condition only if all of it does" (a: Small, b: Small) {
  comparison = each(Comparison.all)
  (low, high) = (min(a, b), max(a, b))
  doubled = Condition { stat: 0, comparison, bound: 2 }
  answers = List.filled_by(high - low + 1, n => doubled.allows(Value(low + n)))
  expected: Fit = if not answers.has(false) {
    :meets_it
  } else if answers.has(true) {
    :unclear
  } else {
    :fails_it
  }

  span = Span { low: low * unit / 2, high: high * unit / 2 }
  expect span.fit(Condition { stat: 0, comparison, bound: 1 }) == expected
}
