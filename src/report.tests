import ./fixtures { SmallLimit, example }
import ./model { Plan }
import ./printed { expect_example, gets_stuck, report_on }

const readme: [u8] = embed "../README.md"

test "README.md shows its story and the whole report on it" {
  expect_example("keeper", :has_problems)
  expect readme.contains("```text\n{example(each("keeper.story", "keeper.report"))}```")
}

test "a story with prices, a pass and an `if` on each way out is sound" {
  expect_example("market", :clean)
}

test "a half goes to the even number, in a range that has negative values" {
  expect_example("even", :clean)
}

test "a printed route replays to the printed values" (plan: Plan, limit: SmallLimit?) {
  found = report_on(plan.file(), limit)
  printed = found.section("Routes to endings")
  unreached = found.section("Dead scenes") + found.section("Undecided scenes")
  expect printed.is_empty() == unreached.has(plan.title_of(5))
  if limit is none { expect printed.is_empty() == plan.states_in(5).is_empty() }
  if printed.is_empty() { return }

  expect plan.replay(printed[1..]).scene == 5
}

test "each reachable ending has a route, in the file's order" {
  found = report_on("scene a\nchoice C -> c\nchoice B -> b\nending b\nending lost\nending c")
  expect found.section("Routes to endings") == [
    "b (line 4)",
    "start in a",
    "\"B\" (line 3) -> b",
    "c (line 6)",
    "start in a",
    "\"C\" (line 2) -> c",
  ]
}

test "the counts and the outcome agree with what's listed" (plan: Plan, limit: SmallLimit?) {
  found = report_on(plan.file(), limit)
  dead = found.entries("Dead scenes").size
  undecided = found.section("Undecided scenes")
  reached = model.scene_count - dead - undecided.size
  expect found.text.starts_with(
    "6 scenes: {reached} reachable, {dead} unreachable, {undecided.size} undecided.\n"
  )

  first_crowded = plan.first_crowded(limit)
  expect found.text.contains("state limit") == (first_crowded < model.scene_count)
  if first_crowded == model.scene_count {
    states = model.file_order.sum(scene => plan.states_in(scene).size)
    expect found.text.contains("\nFound {states} state")
  }

  titles = model.file_order.map(scene => plan.title_of(scene))
  expect undecided == titles.filter(title => undecided.has(title))
  for scene in 0..model.scene_count {
    if scene <= first_crowded {
      expect not undecided.has(plan.title_of(scene))
    } else if plan.states_in(scene).is_empty() {
      expect undecided.has(plan.title_of(scene))
    }
  }

  has_problems = ["Dead scenes", "Dead choices", gets_stuck, "no effect for every player\n"].any(
    heading => found.text.contains(heading)
  )
  is_in_doubt = ["Undecided scenes", "Undecided choices", "(undecided)"].any(
    heading => found.text.contains(heading)
  )
  expect found.outcome
    == if has_problems { :has_problems } else if is_in_doubt { :undecided } else { :clean }
}

test "--ignore is suggested just at the limit, for the traits that nothing tests" (
  plan: Plan,
  limit: SmallLimit,
) {
  untested = ["x", "y"].filter(name => not plan.tests(name))
  text = report_on(plan.file(), limit).text
  if plan.first_crowded(limit) == model.scene_count or untested.is_empty() {
    expect not text.contains("--ignore")
  } else {
    advice = "Or leave out a trait that nothing tests, with --ignore: {untested.join(", ")}."
    expect text.contains("Raise the limit with --max-states.\n{advice}\n")
  }
}

test "the summary names the first crowded scene in the file, and counts the others" {
  lines = """
    trait x 0..100 starts 0
    scene a; choice 1 -> b: x +10%; choice 2 -> b: x +20%
    ending c
    scene b; choice 1 -> c: x +10%; choice 2 -> c: x +20%
    """
  found = report_on(lines, limit: 1)
  expect found.text.contains("The state limit of 1 was hit in c (line 5) and 1 other scene.\n")
  expect found.section("Routes to endings").first() == "c (line 5)"
}
