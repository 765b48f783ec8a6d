import ./fixtures { SmallLimit, example, hall_with }
import ./model { Plan }
import ./printed { choice_cause, expect_example, report_on }

test "a dead choice is told what it needs, and its cause" {
  expect_example(each("toll", "vault", "inn", "court"), :has_problems)
}

test "the limit leaves a choice undecided, and a scene whose choices all ask for something" {
  expect_example("night", :undecided, limit: 1)
  expect report_on(example("night.story")).outcome == :clean
}

test "a dead choice alone is a problem, and an undecided one alone leaves the story undecided" {
  choice = "choice Hug -> open if x = {each(0, 97)}"
  expect report_on(hall_with(choice)).outcome == :has_problems
  expect report_on(hall_with(choice), limit: 1).outcome == :undecided
}

test "a choice is dead even if the limit leaves its target undecided" {
  found = report_on(
    """
      trait x 0..9 starts 0
      scene a; choice Low -> b: x +1; choice High -> b: x +2; choice Skip -> c
      scene b; choice On -> c
      ending c requires x = 2
      """,
    limit: 1,
  )
  expect found.section("Undecided scenes") == ["c (line 8)"]
  expect found.section("Dead choices") == [
    "\"Skip\" (line 5)",
    "c requires x = 2. The closest a player comes is x 0.",
    choice_cause(:cleared),
  ]
}

test "dead choices are explained as by trying every way to play" (plan: Plan, limit: SmallLimit?) {
  found = report_on(plan.file(), limit)
  (listed, doubted) = (found.entries("Dead choices"), found.section("Undecided choices"))
  first_crowded = plan.first_crowded(limit)
  could_be_taken = plan.taken_without_rounding()
  var dead = List<Text>(), in_doubt = List<Text>()
  for move in plan.moves_in_file_order() {
    title = plan.quote(move)
    present = plan.players_in(move.from)
    is_taken = present.any(player => plan.play(player, move) is not none)
    if present.is_empty() or found.section("Undecided scenes").has(plan.title_of(move.from)) {
      continue
    }

    if move.from >= first_crowded {
      if not is_taken or doubted.has(title) { in_doubt.push(title) }
      continue
    }

    arrivals = plan.arrivals_by(move)
    is_target_dead = move.to < first_crowded and plan.states_in(move.to).is_empty()
    if is_taken or (is_target_dead and not arrivals.is_empty()) { continue }
    dead.push(title)
    reasons = if arrivals.is_empty() {
      model.near_misses("It needs", move.needs, present)
    } else {
      model.near_misses("s{move.to} requires", plan.gates_of(move.to), arrivals)
    }

    cause = choice_cause(if could_be_taken.has(move.label) { :blamed } else { :cleared })
    expect reasons.any(reason => listed.has([title, reason, cause]))
  }

  expect listed.map(entry => entry[0]) == dead and doubted == in_doubt
}
