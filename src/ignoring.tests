import ./fixtures { read_lines }
import ./model { Plan }

const inn = """
  trait żal 0..100 starts 30
  trait gold 0..30 starts 10
  trait luck 0..9 starts 4
  trait trust 0..100 starts 50
  scene yard
    choice Pay -> inn: luck = 0, gold -10, żal +5%
  ending home requires gold > 0 and trust >= 60
  scene inn
    choice Stay -> home if gold >= 5: trust +20%, luck -1
  """

fn ignore(file: Str, names: [Text]) -> Abridged { leave_out(read_lines(file), names) }

test "the ignored traits are named once each, in the story's order and spelling" {
  abridged = ignore(inn, ["luck", "z\u{307}al", "luck", "żal"])
  expect abridged.ignored == ["żal", "luck"]
  expect abridged.story.stats.map(stat => stat.name) == ["gold", "trust"]
}

test "a name can only be ignored if it's a trait's" {
  name: Text = each("Luck", "zal", "luc", "luck ", "luck,żal", "yard", "")
  expect ignore(inn, ["luck", name]) fails Refusal { name, reason: "the story has no such trait" }
}

test "a tested trait is refused, with the first line in the file that tests it" {
  reason = "line 7 tests it, so it decides where players can go"
  expect ignore(inn, ["luck", "gold", "nobody"]) fails Refusal { name: "gold", reason }
  expect ignore(inn, ["trust"]) fails Refusal { name: "trust", reason }
}

test "a trait counts as tested in an `if`, at the start, or in a scene that nobody gets to" {
  (lines, line) = each(
    ("scene a; choice Go -> b if x = 1; ending b", 3),
    ("ending a requires x = 0", 2),
    ("ending a; ending b requires x >= 0", 3),
  )
  expect ignore("trait x 0..9 starts 0; {lines}", ["x"]) fails Refusal {
    name: "x",
    reason: "line {line} tests it, so it decides where players can go",
  }
}

test "a drawn story's trait is refused just when it's tested" (plan: Plan, is_x: Bool) {
  (name, other) = if is_x { ("x", "y") } else { ("y", "x") }
  if plan.tests(name) {
    expect ignore(plan.file(), [name]) fails Refusal { .. }
  } else {
    expect ignore(plan.file(), [name]).story.stats.map(stat => stat.name) == [other]
  }
}

// Puts traits i0, i1 and i2 before, between and after x and y, and has every choice change them.
// Without `is_used`, it only leaves comments in their places, as a writer who cut them would.
fn with_extras(plan: Plan, is_used: Bool) -> Text {
  mark = if is_used { "" } else { "# " }
  var file = ""
  for at, line in plan.file().lines() {
    if 1 <= at <= 3 { file.add("{mark}trait i{at - 1} -50..50 starts {at}\n") }
    file.add(line)
    if is_used and line.starts_with("choice") {
      file.add("{if line.contains(":") { "," } else { ":" }} i2 = {at}, i0 +{at}%, i1 -{at}")
    }

    file.add("\n")
  }

  file
}

test "ignoring traits leaves the story that a writer would get by cutting them out" (plan: Plan) {
  left = ignore(with_extras(plan, is_used: true), ["i1", "i2", "i0"]).story
  by_hand = read_lines(with_extras(plan, is_used: false))
  expect left.stats == by_hand.stats and left.scenes == by_hand.scenes
  expect left.rounding == by_hand.rounding and left.start == by_hand.start
}
