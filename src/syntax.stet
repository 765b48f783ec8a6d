// Reads one line of a story file. README.md describes the format.
import printf
import scan
import unicode
import ./stats { Change, Percent, Points, Rounding, Stat, Value }
import ./story { Comparison }

pub type Line = blank | rounding(Rounding) | stat(Stat) | scene(SceneLine) | choice(ChoiceLine)

pub data SceneLine { name: Text, is_ending: Bool, requirements: List<Requirement> }
pub data Requirement { stat: Text, comparison: Comparison, bound: Value }

pub data ChoiceLine {
  label: Text,
  misplaced: List<Text>,  // The names that the label seems to test or change.
  target: Text,
  requirements: List<Requirement>,
  effects: List<Effect>,
}

pub data Effect { stat: Text, change: Change }

pub data Mistake { message: Text }

const digits = ascii_set("0123456789")

pub fn parse_line(line: Str) -> Line {
  // An editor may save "ż" as one character or as two, and both have to name the same scene.
  text = unicode.nfc(unicode.trim(line))
  if text.is_empty() or text.starts_with("#") { return :blank }

  var input = scan.new(text)
  parsed: Line = match read_word(edit input) {
    "rounding" => :rounding(read_rounding(edit input))
    "trait" => :stat(read_stat(edit input))
    "scene" => :scene(read_scene(edit input, is_ending: false))
    "ending" => :scene(read_scene(edit input, is_ending: true))
    "choice" => return :choice(parse_choice(input.rest))
    else => fail Mistake {
      message: "a line begins with rounding, trait, scene, ending, choice or #",
    }
  }

  expect_end(edit input)
  parsed
}

fn read_rounding(edit input: scan.Scanner) -> Rounding {
  Rounding.from_name(read_word(edit input))
    else fail Mistake { message: "rounding has to be down, nearest, even or up" }
}

// Reads `trust 0..100 starts 50`.
fn read_stat(edit input: scan.Scanner) -> Stat {
  name = read_name(edit input, "a trait's name")
  min = read_value(edit input)
  if not input.eat_token("..") { fail expected(input, "a range such as 0..100") }
  max = read_value(edit input)
  if not eat_keyword(edit input, "starts") { fail expected(input, "`starts` and a first value") }
  start = read_value(edit input)

  if min >= max {
    fail Mistake { message: "the minimum has to be below the maximum" }
  }

  if not min <= start <= max {
    fail Mistake { message: "{name} starts outside {min}..{max}" }
  }

  Stat { name, min, max, start }
}

// Reads `hall`, or `hall requires trust >= 60 and fear < 20`.
fn read_scene(edit input: scan.Scanner, is_ending: Bool) -> SceneLine {
  name = read_name(edit input, "a scene's name")
  SceneLine { name, is_ending, requirements: read_requirements(edit input, "requires") }
}

// Returns no requirements unless the keyword comes next.
fn read_requirements(edit input: scan.Scanner, keyword: Str) -> List<Requirement> {
  var requirements = List<Requirement>()
  while eat_keyword(edit input, if requirements.is_empty() { keyword } else { "and" }) {
    stat = read_name(edit input, "a trait's name")
    comparison =
      read_comparison(edit input) else fail expected(input, "one of >=, <=, >, <, = and !=")
    requirements.push(Requirement { stat, comparison, bound: read_value(edit input) })
  }

  requirements
}

fn read_comparison(edit input: scan.Scanner) -> Comparison? {
  if input.eat_token("==") { return :equal }

  // The table lists >= before >, so the longer symbol wins.
  for comparison in Comparison.all {
    if input.eat_token(comparison.symbol) { return comparison }
  }

  none
}

// Parses `Bribe him -> hall if gold >= 5: trust +20%, gold -5, key = 1`.
fn parse_choice(text: Str) -> ChoiceLine {
  (words, some(rest)) = text.cut_text("->")
    else fail Mistake { message: "a choice needs `->` and the scene that it leads to" }
  if rest.contains("->") {
    fail Mistake { message: "a choice has exactly one `->`, but this line has more" }
  }

  label = printf.replace_control_chars(unicode.trim(words))
  if label.is_empty() {
    fail Mistake { message: "a choice needs some words before `->`" }
  }

  var input = scan.new(rest), effects = List<Effect>()
  target = read_name(edit input, "a scene's name")
  requirements = read_requirements(edit input, "if")
  while input.eat_token(if effects.is_empty() { ":" } else { "," }) {
    stat = read_name(edit input, "a trait's name")
    effects.push(Effect { stat, change: read_change(edit input) })
  }

  expect_end(edit input)
  ChoiceLine { label, misplaced: misplaced_names(words), target, requirements, effects }
}

// Finds the names in what would begin an `if` or a change, if it came after the scene.
fn misplaced_names(label: Str) -> List<Text> {
  var input = scan.new(label), names = List<Text>()
  while not input.is_at_end() {
    word = read_word(edit input)
    is_colon = word.is_empty() and input.next() == ':'
    if word != "if" and not is_colon { continue }

    var ahead = copy input
    name = read_word(edit ahead)
    if is_colon and eat_change_start(edit ahead) { names.push(name) }
    if not is_colon and read_comparison(edit ahead) is not none { names.push(name) }
  }

  names
}

// Whether a change's sign and number come next, however large the number is.
fn eat_change_start(edit input: scan.Scanner) -> Bool {
  if input.eat_token("=") {
    _ = input.skip_to_token()
    _ = input.eat("-")
  } else if not input.eat_token("+") and not input.eat_token("-") {
    return false
  }

  not input.eat_while(digits).is_empty()
}

fn read_change(edit input: scan.Scanner) -> Change {
  if input.eat_token("=") { return :set(read_value(edit input)) }
  is_percentage = input.rest.cut(',').0.contains("%")
  if is_percentage { :percent(read_percent(edit input)) } else { :points(read_points(edit input)) }
}

fn read_percent(edit input: scan.Scanner) -> Percent {
  _ = input.skip_to_token()
  problem = expected(input, "a whole percentage from 1 to 100 with its sign, such as +20%")
  percent = Percent.of(read_signed(edit input) else fail problem) else fail problem
  if not input.eat_token("%") { fail problem }
  percent
}

fn read_points(edit input: scan.Scanner) -> Points {
  _ = input.skip_to_token()
  problem = expected(input, "a change such as +20%, = 1 or -10, of 1 to 65535 points")
  Points.of(read_signed(edit input) else fail problem) else fail problem
}

// Reads a number. The sign is required, since `trust 20` could be read as setting the
// trait.
fn read_signed(edit input: scan.Scanner) -> Int? {
  sign = if input.eat("+") { 1 } else if input.eat("-") { -1 } else { return none }
  sign * (try input.eat_while(digits).to_int())
}

fn read_value(edit input: scan.Scanner) -> Value {
  _ = input.skip_to_token()
  problem = expected(input, "a whole number from -32768 to 32767")
  start = input.offset()
  _ = input.eat("-")
  input.skip_while(digits)
  number = input.text_since(start).to_int() else fail problem
  Value.of(number) else fail problem
}

fn read_name(edit input: scan.Scanner, what: Str) -> Text {
  name = read_word(edit input)
  if name.is_empty() { fail expected(input, what) }
  name
}

fn read_word(edit input: scan.Scanner) -> Text {
  _ = input.skip_to_token()
  input.eat_chars_while(c => unicode.is_letter(c) or c.is_digit() or c is '_' | '-' | '.')
}

fn eat_keyword(edit input: scan.Scanner, keyword: Str) -> Bool {
  var ahead = input
  if read_word(edit ahead) != keyword { return false }
  input = ahead
  true
}

fn expect_end(edit input: scan.Scanner) {
  if input.skip_to_token() is not none { fail expected(input, "the end of the line") }
}

fn expected(input: scan.Scanner, what: Str) -> Mistake {
  found = printf.replace_control_chars(input.rest.trim())
  if found.is_empty() { return Mistake { message: "expected {what}" } }
  Mistake { message: "expected {what}, but found `{unicode.truncate(found, 30)}`" }
}
