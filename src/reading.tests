import ./fixtures { is_read, mistake_in, read_lines }
import ./model { Plan }
import ./stats { Percent, Value }

fn only(stat: StatIndex, change: Change) -> [Change; max_stats] {
  var changes: [Change; max_stats] = [:keep; max_stats]
  changes[stat] = change
  changes
}

test "scenes are put in playing order, and the first in the file is the start" {
  story =
    read_lines("scene a; choice x -> c; ending b; scene c; choice y -> b; scene d; choice z -> a")
  expect story.scenes.map(scene => scene.name) == ["d", "a", "c", "b"]
  expect story.start == 1
  expect story.scenes.map(scene => scene.entrances.map(choice => choice.from))
    == [[], [0], [1], [2]]
}

test "traits are looked up by name" {
  story = read_lines(
    "trait x 0..9 starts 1; trait y 0..9 starts 2; scene a; choice Go -> b: y -5%; ending b requires y < 2"
  )
  expect story.scenes[1].conditions == [Condition { stat: 1, comparison: :below, bound: 2 }]
  expect story.scenes[1].entrances
    == [Choice { label: "Go", line: 4, from: 0, conditions: [], changes: only(1, :percent(-5)) }]
}

test "rounding is to the nearest unless the story says otherwise" {
  expect read_lines("ending a").rounding == :nearest
  expect read_lines("rounding down; ending a").rounding == :down
}

test "a file saved on Windows is read, unless it isn't UTF-8" {
  expect read_story("\u{feff}scene a\r\nchoice Go -> b\r\nending b\r\n").scenes.size == 2
  expect read_story(concat(["scene a\nending ", [u8(0xb3)]])) fails BadStory {
    line: 2,
    message: "this line isn't UTF-8",
  }
}

test "a choice after a lone carriage return isn't lost" {
  before = each("# A note", "choice Stay -> b")
  expect mistake_in("scene a; choice Go -> b; {before}\rchoice Run -> c; ending b; ending c")
    == "3: this line has a carriage return in it, so save the file with LF or CR LF line ends"
}

test "a loop is refused at the choice that leads back" {
  expect mistake_in("scene a; choice x -> a") == "2: this choice makes a loop: a -> a"
  expect mistake_in("scene a; choice x -> b; scene b; choice x -> c; scene c; choice x -> a")
    == "6: this choice makes a loop: c -> a -> b -> c"
}

test "a loop is refused even if no player can get to it" {
  expect mistake_in("ending a; scene b; choice x -> c; scene c; choice x -> a; choice x -> b")
    == "6: this choice makes a loop: c -> b -> c"
}

test "a mistake names its line" {
  x = "trait x 0..9 starts 0"
  expect mistake_in("") == "1: the story has no scenes"
  expect mistake_in("# A note;; scene") == "3: expected a scene's name"
  expect mistake_in("rounding up; rounding up") == "2: rounding has been set already"
  expect mistake_in("ending a; rounding up") == "2: rounding goes before the first scene"
  expect mistake_in("ending a; {x}") == "2: traits go before the first scene"
  expect mistake_in("{x}; {x}") == "2: there's already a trait called x"
  expect mistake_in("ending a; ending a") == "2: there's already a scene called a, on line 1"
  expect mistake_in("ending a requires x > 1") == "1: there's no trait called x"
  expect mistake_in("scene a; choice Go -> b: x +1%") == "2: there's no trait called x"
  expect mistake_in("scene a; choice Go -> b if x > 1") == "2: there's no trait called x"
  expect mistake_in("{x}; scene a; choice Go -> b: x +1%, x -1%")
    == "3: this choice changes x twice"
  expect mistake_in("choice Go -> a") == "1: a choice goes below its scene"
  expect mistake_in("ending a; choice Go -> a") == "2: an ending can't have choices"
  expect mistake_in("scene a; choice Go -> b") == "2: there's no scene called b"
  expect mistake_in("scene a") == "1: a has no choices, so give it one or write `ending a`"
}

test "a trait is only set within its range, and changed once in any way" {
  start = "trait x -2..9 starts 0; scene a; choice Go -> b:"
  expect mistake_in("{start} x = {each(-2, 9)}; ending b") == "no mistake"
  expect mistake_in("{start} x = {each(-3, 10)}") == "3: this choice sets x outside -2..9"
  expect mistake_in("{start} x {each("= 0", "+5", "+5%")}, x {each("= 0", "+5", "+5%")}")
    == "3: this choice changes x twice"
}

test "there can be eight traits, but not nine" {
  eight = List.filled_by(8, n => "trait t{n} 0..9 starts 0;").join("")
  expect read_lines("{eight} ending a requires t7 = 0").stats.size == 8
  expect mistake_in("{eight} trait t8 0..9 starts 0") == "9: a story has at most 8 traits"
}

test "a mistake is blamed on its own line, wherever that is" (plan: Plan, place: u8) {
  lines = plan.file().lines().map(line => "{line}")
  at = 4 + Int(place) % (lines.size - 3)  // Anywhere below the first scene's line.
  bad = each("scena", "rounding up", "choice a -> nowhere", "choice a -> s5: z +1%", "scene s0")
  file = (lines[..at] + ["", "# A note", bad] + lines[at..]).join(each("\n", "\r\n"))
  expect read_story(file) fails BadStory { line: at + 3, .. }
}

type LineEnd = lf | crlf | cr | cr_crlf

table line_end(end: LineEnd) -> Str {
  :lf      => "\n"
  :crlf    => "\r\n"
  :cr      => "\r"
  :cr_crlf => "\r\r\n"
}

test "however a line ends, a story is read whole or refused" (plan: Plan, place: u8, end: LineEnd) {
  lines = plan.file().lines().flat_map(line => ["# A note", "{line}"])
  at = 1 + Int(place) % (lines.size - 1)
  file = "{lines[..at].join("\n")}{line_end(end)}{lines[at..].join("\n")}"
  story = read_story(file) catch e {
    expect end == :cr and e.line == at
    return
  }

  expect story == read_story(lines.join("\n"))
}

// The characters, other than LF, at which Unicode says that a line has to break.
const breaks: List<Text> = ["\r", "\u{b}", "\u{c}", "\u{85}", "\u{2028}", "\u{2029}"]

test "any line break is refused between text, and is blank space at a line's ends" (
  plan: Plan,
  place: u8,
  cut: u8,
) {
  var lines = plan.file().lines().flat_map(line => ["# A note", "{line}"])
  story = read_story(lines.join("\n"))
  at = Int(place) % lines.size
  line = lines[at]
  (padding, end) = each(("", "\n"), (" \t", "\r\n"))
  for mark in breaks {
    gap = "{padding}{mark}{padding}"
    lines[at] = "{gap}{gap}{line}{gap}{gap}"
    expect read_story(lines.join(end)) == story

    middle = 1 + Int(cut) % (line.size - 1)
    lines[at] = "{line[..middle]}{gap}{line[middle..]}"
    expect read_story(lines.join(end)) fails BadStory { line: at + 1, .. }
  }
}

test "only spaces, tabs and form feeds may part a carriage return from a line's end" {
  blank = each(" ", "\t", "\u{c}", "\u{b}", "\u{85}", "\u{a0}", "\u{2028}", "\u{3000}")
  mistake = mistake_in(each("ending a\r{blank}", "{blank}\rending a"))
  if blank is " " | "\t" | "\u{c}" {
    expect mistake == "no mistake"
  } else {
    expect mistake.starts_with("1: this line has a carriage return in it")
  }
}

test "a comment or a label can have any character that isn't a line break" {
  line = each("# A", "choice Go")
  for code in 0..0x3001 {
    mark = "{Char.of(u32(code)) else panic("these are all characters")}"
    if mark == "\n" or mark == ";" { continue }
    expect is_read("scene a; choice Go -> b; {line}{mark}on -> b; ending b") == not breaks.has(mark)
  }
}

table Piece | text: Str {
  word      | "s5"
  space     | " "
  hash      | "#"
  colon     | ":"
  dash      | "-"
  angle     | ">"
  arrow     | "->"
  target    | " -> s5"
  change    | ": x +5%"
}

fn joined(pieces: [Piece]) -> Text { pieces.map(piece => piece.text).join("") }

// The pieces make a label before a choice's arrow, and a remark after its changes.
test "a choice is what follows its only arrow, or else is refused" (
  label: List<Piece>,
  remark: List<Piece>,
) {
  words = "Go{joined(label)}"
  line = "choice {words} -> s1: x +30%{joined(remark)}"
  file = "trait x 0..9 starts 0\n# {line}\nscene s0\n{line}\nending s1\nending s5"
  has_second_arrow = line.count("->") > 1
  story = read_story(file) catch e {
    expect e.line == 4 and e.message.contains("exactly one `->`") == has_second_arrow
    expect has_second_arrow or label.has(:change) or not joined(remark).is_blank()
    return
  }

  expect not has_second_arrow and not label.has(:change) and joined(remark).is_blank()
  expect story.scenes.first_where(scene => scene.name == "s1")?.entrances == [
    Choice {
      label: words.trim(),
      line: 4,
      from: story.start,
      conditions: [],
      changes: only(0, :percent(30)),
    },
  ]
}

const room_count = 6

type Room = Int where 0 <= it < room_count

data Door { from: Room, to: Room, stat: StatIndex, percent: Percent, latch: Condition? }

// A story of any shape, with eight traits. Unlike a Plan, it may have loops, several endings, and
// scenes that nothing leads to.
data Maze { doors: Doors, locks: [Condition; room_count] }

type Doors = List<Door> where it.size <= 8

// A choice's label is its position in `doors`.
fn Maze.file_lines(self) -> List<Text> {
  var lines = List.filled_by(max_stats, n => "trait t{n} -{n + 1}..{n + 10} starts {n}")
  for room, lock in @locks {
    kind = if @doors.any(door => door.from == room) { "scene" } else { "ending" }
    lines.push("{kind} r{room} requires t{lock.stat} {lock.comparison.symbol} {lock.bound}")
    for n, door in @doors {
      if door.from != room { continue }
      sign = if door.percent > 0 { "+" } else { "" }
      latch = door.latch.map(
        needed => " if t{needed.stat} {needed.comparison.symbol} {needed.bound}"
      ) else ""
      lines.push("choice {n} -> r{door.to}{latch}: t{door.stat} {sign}{door.percent}%")
    }
  }

  lines
}

fn Maze.line_of(self, start: Str) -> Int {
  1 + (@file_lines().find_where(line => line.starts_with(start)) else panic("the file has it"))
}

fn Maze.is_on_loop(self, door: Door) -> Bool {
  var rooms = Set.of([door.to])
  for _ in 0..room_count {
    for next in @doors {
      if rooms.has(next.from) { rooms.add(next.to) }
    }
  }

  rooms.has(door.from)
}

test "a story is refused just when it has a loop, at a choice on that loop" (maze: Maze) {
  var on_loop = List<Int>()
  for n, door in maze.doors {
    if maze.is_on_loop(door) { on_loop.push(maze.line_of("choice {n} ")) }
  }

  _ = read_story(maze.file_lines().join("\n")) catch e {
    expect on_loop.has(e.line) and e.message.starts_with("this choice makes a loop: ")
    return
  }

  expect on_loop.is_empty()
}

// The proofs start from a Story, so they'd hold just as well of one that was read wrongly.
test "a story has just what its file says, however its scenes have to be sorted" (drawn: Maze) {
  maze = Maze { ..drawn, doors: drawn.doors.filter(door => not drawn.is_on_loop(door)) }
  story = read_story(maze.file_lines().join("\n"))
  expect story.stats == List.filled_by(max_stats, n => {
    Stat { name: "t{n}", min: Value(-n - 1), max: Value(n + 10), start: Value(n) }
  })

  names = story.scenes.map(scene => scene.name)
  expect names.size == room_count and names[story.start] == "r0"
  for room, lock in maze.locks {
    var entrances = List<Choice>()
    for n, door in maze.doors {
      if door.to != room { continue }
      conditions: List<Condition> = if door.latch is some(latch) { [latch] } else { [] }
      changes = only(door.stat, :percent(door.percent))
      from = names.find("r{door.from}") else panic("each room is a scene")
      entrances.push(Choice {
        label: "{n}",
        line: maze.line_of("choice {n} "),
        from,
        conditions,
        changes,
      })
    }

    is_ending = not maze.doors.any(door => door.from == room)
    expect story.scenes.has(Scene {
      name: "r{room}",
      line: maze.line_of("{if is_ending { "ending" } else { "scene" }} r{room} "),
      is_ending,
      conditions: [lock],
      entrances: entrances.sorted_by(choice => choice.line),
    })
  }
}
