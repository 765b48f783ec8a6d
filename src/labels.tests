import ./fixtures { is_read, mistake_in, read_lines }
import ./model { Plan }
import ./reading { BadStory, read_story }

test "a label can't control the terminal" {
  story = read_lines("scene a; choice a\u{1b}[2J -> b; ending b")
  expect story.scenes[1].entrances.map(choice => choice.label) == ["a\u{fffd}[2J"]
}

// The reader says what's an `if` or a change, by whether it takes the same text after the scene.
test "what could be a choice's `if` or change is never taken for its label, and all else is" {
  traits = "trait x -1..1 starts 0; trait żal -1..1 starts 0; trait if -1..1 starts 0; scene a;"
  lead = each("if", " if", "\tif", " If", " motif", " what-if", ":", " :", ",")
  name = each("x", "żal", "z\u{307}al", "if", "X", "xx", "x.", "luck")
  gaps = ["", " ", " \t ", "\u{a0}"]
  for sign in [">=", "<=", ">", "<", "=", "==", "!=", "!", "+", "-"] {
    for start in gaps.flat_map(first => gaps.map(second => "{lead}{first}{name}{second}{sign}")) {
      for clause in ["{start}1", "{start} 1", "{start} -1"] {
        mistake = mistake_in("{traits} choice Go{clause} -> b; ending b")
        if is_read("{traits} choice Go -> b{clause}; ending b") {
          expect mistake.starts_with("5: ") and mistake.ends_with("go after the scene")
        } else {
          expect mistake == "no mistake"
        }
      }
    }
  }
}

test "a label's `if` or change needn't be whole, or in range, to be refused" {
  label = each(
    "if x >",
    "Ask if x = y",
    "Go if luck > 3 or if x < 2",
    "Pay: x +0",
    "Pay: x -99999999999999999999 coins",
    "Pay:: x = 50%",
  )
  expect mistake_in("trait x 0..9 starts 0; scene a; choice {label} -> b; ending b")
    == "3: this label tests or changes x, but an `if` and changes go after the scene"
}

test "a story is refused if any choice's arrow comes too late" (plan: Plan, place: u8) {
  moves = plan.moves()
  move = moves[Int(place) % moves.size]
  var lines = plan.file().lines().map(line => "{line}")
  start = "choice {move.label} -> s{move.to}"
  at = lines.find_where(line => line.starts_with(start)) else panic("the file has each choice")
  clauses = lines[at].trim_prefix(start)
  if clauses.is_empty() { return }

  (before, after) = each(("", ""), ("Ask if: if ", " (or not)"))
  lines[at] = "choice {before}{move.label}{clauses}{after} -> s{move.to}"
  expect read_story(lines.join("\n")) fails BadStory { line: at + 1, .. }
}

test "a mistake after the arrow is reported before one in the label" {
  expect mistake_in("trait x 0..9 starts 0; scene a; choice Pay: x -1 -> b: y +1; ending b")
    == "3: there's no trait called y"
}
