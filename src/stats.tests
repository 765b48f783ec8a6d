fn trust() -> Stat { Stat { name: "trust", min: 0, max: 100, start: 50 } }

// The results with each way of rounding: down, nearest, even and up.
fn outcomes(stat: Stat, value: Value, percent: Percent) -> List<Value> {
  Rounding.all.map(rounding => stat.changed(value, percent, rounding))
}

test "a raise is a share of the distance to the maximum" {
  expect outcomes(trust(), 50, 20) == [60, 60, 60, 60]
  expect outcomes(trust(), 96, 10) == [96, 96, 96, 97]
  expect outcomes(trust(), 94, 10) == [94, 95, 95, 95]
  expect outcomes(trust(), 100, 10) == [100, 100, 100, 100]
}

test "a cut is a share of the distance to the minimum" {
  expect outcomes(trust(), 50, -20) == [40, 40, 40, 40]
  expect outcomes(trust(), 4, -10) == [4, 4, 4, 3]
}

test "a tie is settled on the size of the change" {
  expect outcomes(trust(), 75, 10) == [77, 78, 77, 78]
  expect outcomes(trust(), 65, 10) == [68, 69, 69, 69]
  expect outcomes(trust(), 25, -10) == [23, 22, 23, 22]
}

test "the widest range can be crossed in one step" {
  wide = Stat { name: "wide", min: -32768, max: 32767, start: 0 }
  expect outcomes(wide, -32768, 100) == [32767, 32767, 32767, 32767]
  expect outcomes(wide, 32767, -100) == [-32768, -32768, -32768, -32768]
}

test "a change can only stall if its share of one point rounds to nothing" {
  sign = each(1, -1)
  stalls = [1, 49, 50, 99, 100].map(size => {
    Rounding.all.filter(rounding => trust().can_stall(sign * size, rounding))
  })

  expect stalls == [[:down, :nearest, :even], [:down, :nearest, :even], [:down, :even], [:down], []]
}

test "points stop at the end of the range, and a set value isn't rounded" {
  rounding = each(Rounding.all)
  changes: List<Change> = [:keep, :points(1), :points(-30), :points(71), :points(-65_535), :set(7)]
  expect changes.map(change => trust().after(change, 30, rounding)) == [30, 31, 0, 100, 0, 7]

  wide = Stat { name: "wide", min: -32768, max: 32767, start: 0 }
  expect wide.after(:points(65_535), each(-32768, 32767), rounding) == 32767
}
