import ./model { Move, Plan, Player }
import ./reading

type SmallLimit = Int where 1 <= it <= 6

fn report_on(file: Str, limit: Int = 1000) -> Report {
  report(Search.run(reading.read_story(file), limit))
}

// The lines below a heading, without their indentation.
fn Report.section(self, heading: Str) -> List<Text> {
  body = @text.cut_text("\n{heading}\n").1 else return []
  body.cut_text("\n\n").0.lines().map(line => "{line.trim()}")
}

fn line_of(file: Str, move: Move) -> Int {
  at = file.lines().find_where(line => line.starts_with("choice {move.label} "))
    else panic("the file has each choice")
  at + 1
}

test "a printed route replays to the printed values" (plan: Plan, limit: SmallLimit?) {
  file = plan.file()
  printed = report_on(file, limit else 1000).section("Routes to endings")
  if limit is none { expect printed.is_empty() == plan.states_in(5).is_empty() }
  if printed.is_empty() { return }

  var player: Player = plan.first_player()
  expect printed[1] == "start in s0: x {player.x}, y {player.y}"
  for step in printed[2..] {
    move = plan.moves().first_where(move => step.starts_with("\"{move.label}\""))
      else panic("a step begins with its choice")
    player = plan.play(player, move) else panic("a printed choice can be taken")
    line = line_of(file, move)
    expect step == "\"{move.label}\" (line {line}) -> s{player.scene}: x {player.x}, y {player.y}"
  }

  expect player.scene == 5
}

test "each reachable ending has a route, in the file's order" {
  found = report_on("scene a\nchoice C -> c\nchoice B -> b\nending b\nending lost\nending c")
  expect found.section("Routes to endings") == [
    "b (line 4)",
    "start in a",
    "\"B\" (line 3) -> b",
    "c (line 6)",
    "start in a",
    "\"C\" (line 2) -> c",
  ]
}

// Players get to `hall` with x at 96 or 50, and y at 0.
fn report_on_hall(choice: Str, limit: Int = 1000) -> Report {
  lines = """
    trait x 0..100 starts 0; trait y 0..100 starts 0
    scene a; choice High -> hall: x +96%; choice Half -> hall: x +50%
    scene hall; choice On -> close; choice On -> open; {choice}
    ending open; ending close requires x > 90
    """
  report_on(lines.replace(";", "\n"), limit)
}

test "a change that does nothing for every player is a problem" {
  found = report_on_hall("choice Hug -> close: x +10%, y +50%")
  expect found.outcome == :has_problems
  expect found.section(stall_heading(:everyone))
    == ["\"Hug\" (line 9): x +10% does nothing at x 96"]
}

test "a change that works for some players is only a note" {
  found = report_on_hall("choice Hug -> open: x +10%")
  expect found.outcome == :clean
  expect found.section(stall_heading(:some_players))
    == ["\"Hug\" (line 9): x +10% does nothing at x 96"]
}

test "a change is undecided if the limit may hide a player for whom it works" {
  found = report_on_hall("choice Hug -> open: x +10%", limit: 1)
  expect found.outcome == :undecided and found.section(stall_heading(:everyone)).is_empty()
  expect found.section(stall_heading(:undecided))
    == ["\"Hug\" (line 9): x +10% does nothing at x 96"]
}

test "a choice that nobody can take, because it rounds to nothing, is listed" {
  found = report_on(
    "trait x 0..100 starts 96\nscene a\nchoice Hug -> b: x +10%\nending b requires x > 96"
  )
  expect found.section(stall_heading(:everyone))
    == ["\"Hug\" (line 3): x +10% does nothing at x 96"]
}

test "a trait at the end of its range has lost nothing to rounding" {
  found = report_on_hall("choice Calm -> open: y -10%")
  expect found.outcome == :clean and not found.text.contains("no effect")
}

test "lists the same stalled changes as trying every way to play" (plan: Plan) {
  file = plan.file()
  players = plan.players()
  var always = Set<Text>(), sometimes = Set<Text>()
  for move in plan.moves() {
    present = players.filter(player => player.scene == move.from)
    able = present.filter(player => plan.play(player, move) is not none)
    judged = if able.is_empty() { present } else { able }
    turns = judged.map(player => (player, plan.attempt(player, move)))
    for (name, percent, low, high) in [("x", move.x, 0, 12), ("y", move.y, -3, 20)] {
      pairs = turns.map(((was, now)) => if name == "x" { (was.x, now.x) } else { (was.y, now.y) })
      goal = if percent > 0 { high } else { low }
      stuck = pairs.filter(((was, now)) => was == now and was != goal).map(pair => pair.0).sorted()
      if percent == 0 or stuck.is_empty() { continue }

      span = if stuck[0] == stuck.last() {
        "{stuck[0]}"
      } else {
        "{stuck[0]} to {stuck[stuck.size - 1]}"
      }

      change = "{name} {if percent > 0 { "+" } else { "-" }}{percent.abs()}%"
      entry =
        "\"{move.label}\" (line {line_of(file, move)}): {change} does nothing at {name} {span}"
      if pairs.all(((was, now)) => was == now) { always.add(entry) } else { sometimes.add(entry) }
    }
  }

  found = report_on(file)
  expect Set.of(found.section(stall_heading(:everyone))) == always
  expect Set.of(found.section(stall_heading(:some_players))) == sometimes
}

test "a dead scene says what keeps players out" {
  found = report_on("""
    trait x 0..100 starts 0
    trait y 0..100 starts 0
    scene a
      choice One -> b: x +80%
      choice Both -> b: x +45%, y +48%
    scene b
      choice Skip -> vault
      choice Try -> vault: y +2%
    scene vault requires x >= 50 and y > 50
      choice On -> treasure
    ending treasure
    ending lost
    """)
  expect found.section("Dead scenes") == [
    "vault (line 9)",
    "It requires x >= 50 and y > 50. The closest a player comes is x 45, y 49.",
    blame(:unreachable),
    "treasure (line 11)",
    "Only dead scenes lead here.",
    blame(:unreachable),
    "lost (line 12)",
    "No choice leads here.",
    blame(:unreachable),
  ]
}

test "the start is dead if the first values don't meet its requirements" {
  expect report_on("trait x 0..9 starts 3\nending a requires x != 3").section("Dead scenes")
    == ["a (line 2)", "It requires x != 3. The closest a player comes is x 3.", blame(:unreachable)]
}

test "rounding is blamed for a scene that exact values would reach, and for those behind it" {
  found = report_on("""
    rounding down
    trait x 0..100 starts 91
    scene a
      choice On -> b: x +10%
    scene b
      choice On -> c: x +10%
    scene c requires x >= 92
      choice On -> d
    ending d
    """)
  expect found.section("Dead scenes") == [
    "c (line 7)",
    "It requires x >= 92. The closest a player comes is x 91.",
    "Rounding is the cause: without it, a player could get here.",
    "d (line 9)",
    "Only dead scenes lead here.",
    "Rounding is the cause: without it, a player could get here.",
  ]
}
