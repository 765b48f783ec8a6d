import ./fixtures { SmallLimit, hall_with, no_limit }
import ./model { Fork, Gate, Need, Plan, Sign }
import ./printed { expect_example, report_on }

table heading(extent: Extent) -> Str {
  :everyone     => "Choices that round to no effect for every player"
  :some_players => "Choices that round to no effect for some players"
  :undecided    => "Choices that round to no effect for every player found (undecided)"
  :unchecked    => "Choices that couldn't be checked within the state limit (undecided)"
}

test "a change that does nothing for every player is a problem" {
  found = report_on(hall_with("choice Hug -> close: x +10%, y +50%"))
  expect found.outcome == :has_problems
  expect found.section(heading(:everyone)) == ["\"Hug\" (line 9): x +10% does nothing at x 96"]
}

test "a change that works for some players is only a note" {
  found = report_on(hall_with("choice Hug -> open: x +10%"))
  expect found.outcome == :clean
  expect found.section(heading(:some_players)) == ["\"Hug\" (line 9): x +10% does nothing at x 96"]
}

test "a change is undecided if the limit may hide a player for whom it works" {
  found = report_on(hall_with("choice Hug -> open: x +10%"), limit: 1)
  expect found.outcome == :undecided and found.section(heading(:everyone)).is_empty()
  expect found.section(heading(:undecided)) == ["\"Hug\" (line 9): x +10% does nothing at x 96"]
}

test "a change is unchecked if nobody who was found can take it, unless it can't stall" {
  found =
    report_on(hall_with("choice Hug -> low: x -10%, y +50%; ending low requires x < 50"), limit: 1)
  expect found.section(heading(:unchecked)) == ["\"Hug\" (line 9): x -10%"]
}

test "a change is unchecked if all who were found are at the end of its range" {
  found = report_on(hall_with("choice Calm -> open: y -10%"), limit: 1)
  expect found.outcome == :undecided
  expect found.section(heading(:unchecked)) == ["\"Calm\" (line 9): y -10%"]
}

test "the limit leaves one change undecided and another unchecked" {
  expect_example("hug", :undecided, limit: 1)
}

test "a limit doesn't put a change in doubt once it's seen to work" {
  expect report_on(hall_with("choice Hug -> open: y +10%"), limit: 1).outcome == :clean
}

test "a choice that nobody can take, because it rounds to nothing, is listed" {
  found = report_on(
    "trait x 0..100 starts 96\nscene a\nchoice Hug -> b: x +10%\nending b requires x > 96"
  )
  expect found.section(heading(:everyone)) == ["\"Hug\" (line 3): x +10% does nothing at x 96"]
}

test "a choice that nobody can take is only judged on the players who meet its `if`" {
  high = report_on(hall_with("choice Hug -> top if x > 90: x +10%; ending top requires x = 100"))
  expect high.section(heading(:everyone)) == ["\"Hug\" (line 9): x +10% does nothing at x 96"]
  expect not report_on(hall_with("choice Hug -> close if x {each("= 50", "= 0")}: x +10%")).text
    .contains("no effect")
}

test "each of eight traits is judged" {
  traits = List.filled_by(8, n => "trait t{n} 0..9 starts {n}\n").join("")
  n = each(0..8)
  found = report_on("{traits}scene a\nchoice Go -> b: t{n} +1%\nending b")
  expect found.section(heading(:everyone))
    == ["\"Go\" (line 10): t{n} +1% does nothing at t{n} {n}"]
}

test "a trait at the end of its range has lost nothing to rounding" {
  found = report_on(hall_with("choice Calm -> open: y -10%"))
  expect found.outcome == :clean and not found.text.contains("no effect")
}

test "points and set values are never listed as doing nothing, or put in doubt" {
  change = each("y -10", "y = 0", "x = 96")
  found = report_on(hall_with("choice Pay -> open: {change}"), each(1, no_limit))
  expect not found.text.contains("no effect") and not found.text.contains("couldn't be checked")
  expect found.outcome == :clean
}

test "a player who can't take a choice isn't counted when the limit hides one who can" {
  file = """
    rounding down
    trait x 0..100 starts 50
    scene a
    choice high -> b: x +90%
    choice mid -> b: x -10%
    choice low -> b: x -60%
    scene b
    choice nudge -> c: x +5%
    ending c requires x < 30
    """
  expect not report_on(file, each(2, 3)).text.contains("no effect")
  expect report_on(file, 1).section(heading(:undecided))
    == ["\"nudge\" (line 8): x +5% does nothing at x 95"]
}

test "the stalled changes are those that trying every way to play finds" (plan: Plan) {
  var always = List<Text>(), sometimes = List<Text>()
  for move in plan.moves_in_file_order() {
    judged = plan.judged_on(move, plan.players_in(move.from))
    for name in ["x", "y"] {
      trial = plan.try_change(move, name, judged)
      entry = trial.entry() else continue
      if trial.has_worked { sometimes.push(entry) } else { always.push(entry) }
    }
  }

  found = report_on(plan.file())
  expect found.section(heading(:everyone)) == always
  expect found.section(heading(:some_players)) == sometimes
}

// Under a limit, a choice whose scene fitted gets the slow player's answer. One that's further on
// may be left out or undecided, but what's said of it has to be true, and so does the outcome.
fn expect_true_stalls(plan: Plan, limit: Int) {
  first_crowded = plan.first_crowded(limit)
  found = report_on(plan.file(), limit)
  if found.outcome != :undecided { expect found.outcome == report_on(plan.file()).outcome }
  for move in plan.moves() {
    present = plan.players_in(move.from)
    for name in ["x", "y"] {
      trial = plan.try_change(move, name, plan.judged_on(move, present))
      for extent in Extent.all {
        listed = found.section(heading(extent)).first_where(entry => entry.starts_with(trial.words))
        is_right = extent == if trial.has_worked { :some_players } else { :everyone }
        if move.from < first_crowded {
          expect listed == if is_right { trial.entry() } else { none }
        } else if listed is some(entry) and extent == :undecided {
          offered = present.filter(player => move.is_offered_to(player))
          expect plan.try_change(move, name, offered).confirms(entry)
        } else if listed is some(entry) {
          expect extent == :some_players and is_right and trial.confirms(entry)
        }
      }
    }
  }
}

test "a limit may hide a stalled change, but never invents one" (plan: Plan, limit: SmallLimit) {
  expect_true_stalls(plan, limit)
}

// Three players get to s1, in every order, and a requirement on s2 lets in each one, each two, all
// or none of them.
test "a limit invents no stalled change when the players who were kept can't take the choice" {
  cuts = [-5, -50, -90]
  (first, turn) = (each(0..3), each(1, 2))
  expect_true_stalls(
    Plan {
      mode: :down,
      x: 11,
      y: 0,
      spine: [(cuts[first], 0), (20, 0), (0, 0), (0, 0), (0, 0)],
      forks: [1, 2].map(n => Fork { from: 0, skip: false, x: cuts[(first + n * turn) % 3], y: 0 }),
      gates: [
        Gate {
          scene: 1,
          need: Need { is_on_x: true, sign: each(Sign.eq, :ne), bound: each(0, 4, 7, 11) },
        },
      ],
    },
    limit: each(1..=3),
  )
}
