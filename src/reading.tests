// Reads a story whose lines are separated by semicolons.
fn read_lines(lines: Str) -> Story { read_story(lines.replace(";", "\n")) }

fn mistake_in(lines: Str) -> Text {
  _ = read_lines(lines) catch e { return "{e.line}: {e.message}" }
  "no mistake"
}

test "scenes are put in playing order, and the first in the file is the start" {
  story =
    read_lines("scene a; choice x -> c; ending b; scene c; choice y -> b; scene d; choice z -> a")
  expect story.scenes.map(scene => scene.name) == ["d", "a", "c", "b"]
  expect story.start == 1
  expect story.scenes.map(scene => scene.entrances.map(choice => choice.from))
    == [[], [0], [1], [2]]
}

test "traits are looked up by name" {
  story = read_lines(
    "trait x 0..9 starts 1; trait y 0..9 starts 2; scene a; choice Go -> b: y -5%; ending b requires y < 2"
  )
  expect story.scenes[1].conditions == [Condition { stat: 1, comparison: :below, bound: 2 }]
  expect story.scenes[1].entrances
    == [Choice { label: "Go", line: 4, from: 0, percents: [0, -5, 0, 0, 0, 0, 0, 0] }]
}

test "rounding is to the nearest unless the story says otherwise" {
  expect read_lines("ending a").rounding == :nearest
  expect read_lines("rounding down; ending a").rounding == :down
}

test "a file saved on Windows is read, unless it isn't UTF-8" {
  expect read_story("\u{feff}scene a\r\nchoice Go -> b\r\nending b\r\n").scenes.size == 2
  expect read_story(concat(["scene a\nending ", [u8(0xb3)]])) fails BadStory {
    line: 2,
    message: "this line isn't UTF-8",
  }
}

test "a loop is refused at the choice that leads back" {
  expect mistake_in("scene a; choice x -> a") == "2: this choice makes a loop: a -> a"
  expect mistake_in("scene a; choice x -> b; scene b; choice x -> c; scene c; choice x -> a")
    == "6: this choice makes a loop: c -> a -> b -> c"
}

test "a loop is refused even if no player can get to it" {
  expect mistake_in("ending a; scene b; choice x -> c; scene c; choice x -> a; choice x -> b")
    == "6: this choice makes a loop: c -> b -> c"
}

test "a mistake names its line" {
  x = "trait x 0..9 starts 0"
  expect mistake_in("") == "1: the story has no scenes"
  expect mistake_in("# A note;; scene") == "3: expected a scene's name"
  expect mistake_in("rounding up; rounding up") == "2: rounding has been set already"
  expect mistake_in("ending a; rounding up") == "2: rounding goes before the first scene"
  expect mistake_in("ending a; {x}") == "2: traits go before the first scene"
  expect mistake_in("{x}; {x}") == "2: there's already a trait called x"
  expect mistake_in("ending a; ending a") == "2: there's already a scene called a, on line 1"
  expect mistake_in("ending a requires x > 1") == "1: there's no trait called x"
  expect mistake_in("scene a; choice Go -> b: x +1%") == "2: there's no trait called x"
  expect mistake_in("{x}; scene a; choice Go -> b: x +1%, x -1%")
    == "3: this choice changes x twice"
  expect mistake_in("choice Go -> a") == "1: a choice goes below its scene"
  expect mistake_in("ending a; choice Go -> a") == "2: an ending can't have choices"
  expect mistake_in("scene a; choice Go -> b") == "2: there's no scene called b"
  expect mistake_in("scene a") == "1: a has no choices, so give it one or write `ending a`"
}

test "there can be eight traits, but not nine" {
  eight = List.filled_by(8, n => "trait t{n} 0..9 starts 0;").join("")
  expect read_lines("{eight} ending a requires t7 = 0").stats.size == 8
  expect mistake_in("{eight} trait t8 0..9 starts 0") == "9: a story has at most 8 traits"
}
