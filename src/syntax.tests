fn mistake_in(line: Str) -> Text {
  _ = parse_line(line) catch e { return e.message }
  "no mistake"
}

test "blank lines, comments, the rounding and a trait are read" {
  expect parse_line(" \t") == :blank and parse_line("  # scene a") == :blank
  expect parse_line("rounding even") == :rounding(:even)
  expect parse_line("trait złość -10..10 starts -3")
    == :stat(Stat { name: "złość", min: -10, max: 10, start: -3 })
}

test "a scene is read with its requirements" {
  expect parse_line("scene akt-1.brama")
    == :scene(SceneLine { name: "akt-1.brama", is_ending: false, requirements: [] })
  expect parse_line("ending home requires trust>=60 and fear == -2") == :scene(SceneLine {
    name: "home",
    is_ending: true,
    requirements: [
      Requirement { stat: "trust", comparison: :at_least, bound: 60 },
      Requirement { stat: "fear", comparison: :equal, bound: -2 },
    ],
  })
}

test "every comparison and bound reads back" (comparison: Comparison, bound: Value) {
  expect parse_line("scene a requires x {comparison.symbol} {bound}") is :scene(scene)
    and scene.requirements == [Requirement { stat: "x", comparison, bound }]
}

test "a label can hold any punctuation but an arrow" {
  expect parse_line("choice „Tak”: #1 - > 2, 5% -> sala: trust +20%, fear -100%")
    == :choice(ChoiceLine {
      label: "„Tak”: #1 - > 2, 5%",
      target: "sala",
      requirements: [],
      effects: [
        Effect { stat: "trust", change: :percent(20) },
        Effect { stat: "fear", change: :percent(-100) },
      ],
    })
}

test "a choice's `if` comes after its target, with or without changes" {
  changes = each("", ": if -1")
  expect parse_line("choice Ask if he may -> if if gold >= 10 and if != -2{changes}")
      is :choice(choice)
    and choice.label == "Ask if he may"
    and choice.target == "if"
    and choice.effects.is_empty() == changes.is_empty()
    and choice.requirements == [
      Requirement { stat: "gold", comparison: :at_least, bound: 10 },
      Requirement { stat: "if", comparison: :unequal, bound: -2 },
    ]
}

test "the text that a mistake quotes can't control the terminal" {
  control = each("\u{1b}", "\u{7}", "\r", "\t", "\u{9b}", "\u{202e}")
  expect mistake_in("scene s !{control}[8m")
    == "expected the end of the line, but found `!\u{fffd}[8m`"
}

test "a Polish letter is the same however it's encoded" {
  expect parse_line("scene wiez\u{307}a") == parse_line("scene wie\u{17c}a")
}

test "a mistake says what was expected" {
  expect mistake_in("scena a") == "a line begins with rounding, trait, scene, ending, choice or #"
  expect mistake_in("rounding floor") == "rounding has to be down, nearest, even or up"
  expect mistake_in("trait a 0-9") == "expected a range such as 0..100, but found `-9`"
  expect mistake_in("trait a 0..9") == "expected `starts` and a first value"
  expect mistake_in("trait a 5..5 starts 5") == "the minimum has to be below the maximum"
  expect mistake_in("trait a 0..9 starts 10") == "a starts outside 0..9"
  expect mistake_in("scene") == "expected a scene's name"
  expect mistake_in("scene a requires") == "expected a trait's name"
  expect mistake_in("scene a requires x 5")
    == "expected one of >=, <=, >, <, = and !=, but found `5`"
  expect mistake_in("scene a requires x > 1 or x < 0")
    == "expected the end of the line, but found `or x < 0`"
  expect mistake_in("choice Go") == "a choice needs `->` and the scene that it leads to"
  expect mistake_in("choice -> a") == "a choice needs some words before `->`"
  expect mistake_in("choice Go -> a x +5%") == "expected the end of the line, but found `x +5%`"
  expect mistake_in("choice Go -> a if: x +5") == "expected a trait's name, but found `: x +5`"
  expect mistake_in("choice Go -> a: x +5 if x > 1")
    == "expected the end of the line, but found `if x > 1`"
  expect mistake_in("choice Go -> a requires x > 1")
    == "expected the end of the line, but found `requires x > 1`"
  expect mistake_in("scene a if x > 1") == "expected the end of the line, but found `if x > 1`"
}

test "a number out of range is refused" {
  value = each("32768", "-32769", "99999999999999999999", "x")
  expect mistake_in("scene a requires x > {value}")
    == "expected a whole number from -32768 to 32767, but found `{value}`"
}

test "a percentage is whole, signed and from 1 to 100" {
  percent = each("20%", "+0%", "+101%", "-101%", "+2.5%", "+99999999999999999999%")
  expect mistake_in("choice Go -> a: x {percent}")
    == "expected a whole percentage from 1 to 100 with its sign, such as +20%, but found `{percent}`"
}

test "points and set values are read beside a percentage" {
  expect parse_line("choice Go -> a: gold -10, pass=-1, age+65535, trust +5 %") is :choice(choice)
    and choice.effects.map(effect => effect.change)
      == [:points(-10), :set(-1), :points(65_535), :percent(5)]
}

test "points are whole, signed and from 1 to 65535" {
  points = each("20", "+0", "-0", "+65536", "-65536", "+ 5", "+99999999999999999999")
  expect mistake_in("choice Go -> a: x {points}")
    == "expected a change such as +20%, = 1 or -10, of 1 to 65535 points, but found `{points}`"
  expect mistake_in("choice Go -> a: x +2.5") == "expected the end of the line, but found `.5`"
  expect mistake_in("choice Go -> a: x = 5%") == "expected the end of the line, but found `%`"
}

test "no line makes the parser panic, or give a message that's unsafe to print" (rest: Text) {
  start =
    each("", "trait a ", "scene a requires ", "choice ", "choice a -> b if ", "choice a -> b: c")
  expect not mistake_in("{start}{rest}").chars.any(c => c.is_unsafe_to_print())
}
