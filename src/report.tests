import ./model { Plan, Player }
import ./reading

type SmallLimit = Int where 1 <= it <= 6

fn report_on(file: Str, limit: Int = 1000) -> Report {
  report(Search.run(reading.read_story(file), limit))
}

// The lines below a heading, without their indentation.
fn Report.section(self, heading: Str) -> List<Text> {
  body = @text.cut_text("\n{heading}\n").1 else return []
  body.cut_text("\n\n").0.lines().map(line => "{line.trim()}")
}

test "a printed route replays to the printed values" (plan: Plan, limit: SmallLimit?) {
  file = plan.file()
  printed = report_on(file, limit else 1000).section("Routes to endings")
  if limit is none { expect printed.is_empty() == plan.states_in(5).is_empty() }
  if printed.is_empty() { return }

  var player: Player = plan.first_player()
  expect printed[1] == "start in s0: x {player.x}, y {player.y}"
  for step in printed[2..] {
    move = plan.moves().first_where(move => step.starts_with("\"{move.label}\""))
      else panic("a step begins with its choice")
    player = plan.play(player, move) else panic("a printed choice can be taken")
    line = file.lines().find_where(line => line.starts_with("choice {move.label} "))
      else panic("the file has each choice")
    expect step
      == "\"{move.label}\" (line {line + 1}) -> s{player.scene}: x {player.x}, y {player.y}"
  }

  expect player.scene == 5
}

test "each reachable ending has a route, in the file's order" {
  found = report_on("scene a\nchoice C -> c\nchoice B -> b\nending b\nending lost\nending c")
  expect found.section("Routes to endings") == [
    "b (line 4)",
    "start in a",
    "\"B\" (line 3) -> b",
    "c (line 6)",
    "start in a",
    "\"C\" (line 2) -> c",
  ]
}
