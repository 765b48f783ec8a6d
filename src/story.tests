fn values(trust: Value, fear: Value) -> Values { [trust, fear, 0, 0, 0, 0, 0, 0] }

fn choice(from: Size, trust: Change = :keep, fear: Change = :keep) -> Choice {
  var changes: [Change; max_stats] = [:keep; max_stats]
  changes[0] = trust
  changes[1] = fear
  Choice { label: "Go", line: 0, from, conditions: [], changes }
}

fn scene(take entrances: List<Choice> = [], take conditions: List<Condition> = []) -> Scene {
  Scene { name: "hall", line: 0, is_ending: false, conditions, entrances }
}

fn story_of(take scenes: List<Scene>, start: Size = 0) -> Story? {
  trust = Stat { name: "trust", min: 0, max: 100, start: 50 }
  fear = Stat { name: "fear", min: -10, max: 10, start: 5 }
  Story.of([trust, fear], :down, scenes, start)
}

test "a choice changes each trait within its own range" {
  story = story_of([scene()]) else panic("one scene is a story")
  expect story.start_values() == values(50, 5)
  expect story.after(choice(0, :percent(25), :percent(-50)), values(50, 5)) == values(62, -2)
  expect story.after(choice(0, fear: :percent(50)), values(50, 5)) == values(50, 7)
}

// Which of 4, 5 and 6 pass a comparison with 5.
fn allowed(comparison: Comparison) -> List<Value> {
  around: List<Value> = [4, 5, 6]
  around.filter(value => Condition { stat: 0, comparison, bound: 5 }.allows(value))
}

test "each comparison is right at its boundary" {
  expect allowed(:at_least) == [5, 6] and allowed(:above) == [6]
  expect allowed(:at_most) == [4, 5] and allowed(:below) == [4]
  expect allowed(:equal) == [5] and allowed(:unequal) == [4, 6]
}

test "a scene needs all of its conditions" {
  guarded = scene(conditions: [
    Condition { stat: 0, comparison: :at_least, bound: 60 },
    Condition { stat: 1, comparison: :below, bound: 0 },
  ])
  expect are_met(guarded.conditions, values(60, -1))
  expect not are_met(guarded.conditions, values(59, -1))
    and not are_met(guarded.conditions, values(60, 0))
}

test "an `if` is tested before the changes, and the target's requirements after them" {
  story = story_of([scene()]) else panic("one scene is a story")
  low = Condition { stat: 0, comparison: :at_most, bound: 50 }
  high = Condition { stat: 0, comparison: :at_least, bound: 75 }
  boast = Choice { ..choice(0, trust: :percent(50)), conditions: [low] }
  around: List<Value> = [49, 50, 51]
  expect around.filter(trust => story.can_take(scene(conditions: [high]), boast, values(trust, 0)))
    == [50]
}

test "a story has a start, and only leads forward" {
  expect story_of([scene(), scene([choice(0)])]) is not none
  expect story_of([scene(), scene([choice(1)])]) is none
  expect story_of([scene([choice(1)]), scene()]) is none
  expect story_of([scene()], start: 1) is none
}

test "a story only sets a trait within its range" {
  (fear, is_in_range) = each((-11, false), (-10, true), (10, true), (11, false))
  scare = choice(0, fear: :set(Value(fear)))
  expect (story_of([scene(), scene([scare])]) is not none) == is_in_range
}
