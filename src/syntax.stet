// Reads one line of a story file. README.md describes the format.
import printf
import scan
import unicode
import ./stats { Change, Percent, Points, Rounding, Stat, Value }
import ./story { Comparison }

pub type Line = blank | rounding(Rounding) | stat(Stat) | scene(SceneLine) | choice(ChoiceLine)

pub data SceneLine { name: Text, is_ending: Bool, requirements: List<Requirement> }
pub data Requirement { stat: Text, comparison: Comparison, bound: Value }

pub data ChoiceLine {
  label: Text,  // As it was written. labels.stet has the rules for it.
  target: Text,
  requirements: List<Requirement>,
  effects: List<Effect>,
}

pub data Effect { stat: Text, change: Change }

pub data Mistake { message: Text }

// A number as it's written, however large.
pub data Numeral {
  text: Str,  // This is empty if there's no number.
  rest: Str,  // The line from where the number belongs, for a mistake to quote.
}

// A change, as far as the end of its number: `+20`, `-5` or `= -1`.
pub data Amount { is_set: Bool, numeral: Numeral }

const digits = ascii_set("0123456789")

pub fn parse_line(line: Str) -> Line {
  // An editor may save "ż" as one character or as two, and both have to name the same scene.
  text = unicode.nfc(unicode.trim(line))
  if text.is_empty() or text.starts_with("#") { return :blank }

  var input = scan.new(text)
  parsed: Line = match read_word(edit input) {
    "rounding" => :rounding(read_rounding(edit input))
    "trait" => :stat(read_stat(edit input))
    "scene" => :scene(read_scene(edit input, is_ending: false))
    "ending" => :scene(read_scene(edit input, is_ending: true))
    "choice" => return :choice(parse_choice(input.rest))
    else => fail Mistake {
      message: "a line begins with rounding, trait, scene, ending, choice or #",
    }
  }

  expect_end(edit input)
  parsed
}

fn read_rounding(edit input: scan.Scanner) -> Rounding {
  Rounding.from_name(read_word(edit input))
    else fail Mistake { message: "rounding has to be down, nearest, even or up" }
}

// Reads `trust 0..100 starts 50`.
fn read_stat(edit input: scan.Scanner) -> Stat {
  name = read_name(edit input, "a trait's name")
  min = read_value(edit input)
  if not input.eat_token("..") { fail expected(input.rest, "a range such as 0..100") }
  max = read_value(edit input)
  if not eat_keyword(edit input, "starts") {
    fail expected(input.rest, "`starts` and a first value")
  }

  start = read_value(edit input)

  if min >= max {
    fail Mistake { message: "the minimum has to be below the maximum" }
  }

  if not min <= start <= max {
    fail Mistake { message: "{name} starts outside {min}..{max}" }
  }

  Stat { name, min, max, start }
}

// Reads `hall`, or `hall requires trust >= 60 and fear < 20`.
fn read_scene(edit input: scan.Scanner, is_ending: Bool) -> SceneLine {
  name = read_name(edit input, "a scene's name")
  SceneLine { name, is_ending, requirements: read_requirements(edit input, "requires") }
}

// Returns no requirements unless the keyword comes next.
fn read_requirements(edit input: scan.Scanner, keyword: Str) -> List<Requirement> {
  var requirements = List<Requirement>()
  while eat_keyword(edit input, if requirements.is_empty() { keyword } else { "and" }) {
    stat = read_name(edit input, "a trait's name")
    comparison =
      read_comparison(edit input) else fail expected(input.rest, "one of >=, <=, >, <, = and !=")
    requirements.push(Requirement { stat, comparison, bound: read_value(edit input) })
  }

  requirements
}

pub fn read_comparison(edit input: scan.Scanner) -> Comparison? {
  if input.eat_token("==") { return :equal }

  // The table lists >= before >, so the longer symbol wins.
  for comparison in Comparison.all {
    if input.eat_token(comparison.symbol) { return comparison }
  }

  none
}

// Parses `Bribe him -> hall if gold >= 5: trust +20%, gold -5, key = 1`.
fn parse_choice(text: Str) -> ChoiceLine {
  (words, some(rest)) = text.cut_text("->")
    else fail Mistake { message: "a choice needs `->` and the scene that it leads to" }
  if rest.contains("->") {
    fail Mistake { message: "a choice has exactly one `->`, but this line has more" }
  }

  label = unicode.trim(words)
  if label.is_empty() {
    fail Mistake { message: "a choice needs some words before `->`" }
  }

  var input = scan.new(rest), effects = List<Effect>()
  target = read_name(edit input, "a scene's name")
  requirements = read_requirements(edit input, "if")
  while input.eat_token(if effects.is_empty() { ":" } else { "," }) {
    stat = read_name(edit input, "a trait's name")
    effects.push(Effect { stat, change: read_change(edit input) })
  }

  expect_end(edit input)
  ChoiceLine { label, target, requirements, effects }
}

fn read_change(edit input: scan.Scanner) -> Change {
  Amount { is_set, numeral } = read_amount(edit input)
  if is_set { return :set(numeral.to_value()) }

  // A `%` anywhere in the change shows that a percentage was meant. So the writer of `+2.5%` is
  // told what a percentage can be, and not that `.5%` is left over after two points.
  is_percentage = numeral.rest.cut(',').0.contains("%")
  if not is_percentage { return :points(numeral.to_points()) }
  if not input.eat_token("%") { fail expected(numeral.rest, a_percentage) }
  :percent(numeral.to_percent())
}

// Only a set value goes without a sign, since `trust 20` could be read as setting the trait.
pub fn read_amount(edit input: scan.Scanner) -> Amount {
  is_set = input.eat_token("=")
  Amount { is_set, numeral: read_numeral(edit input, needs_sign: not is_set) }
}

fn read_value(edit input: scan.Scanner) -> Value {
  read_numeral(edit input, needs_sign: false).to_value()
}

// A number that doesn't need a sign may still have a `-`, but not a `+`.
fn read_numeral(edit input: scan.Scanner, needs_sign: Bool) -> Numeral {
  _ = input.skip_to_token()
  (start, rest) = (input.offset(), input.rest)
  has_sign = input.eat("-") or (needs_sign and input.eat("+"))
  has_digits = not input.eat_while(digits).is_empty()
  is_number = has_digits and (has_sign or not needs_sign)
  Numeral { text: if is_number { input.text_since(start) } else { "" }, rest }
}

fn Numeral.to_value(self) -> Value {
  if @text.to_int() is some(number) and Value.of(number) is some(value) { return value }
  fail expected(@rest, "a whole number from -32768 to 32767")
}

fn Numeral.to_points(self) -> Points {
  if @text.to_int() is some(number) and Points.of(number) is some(points) { return points }
  fail expected(@rest, "a change such as +20%, = 1 or -10, of 1 to 65535 points")
}

const a_percentage = "a whole percentage from 1 to 100 with its sign, such as +20%"

fn Numeral.to_percent(self) -> Percent {
  if @text.to_int() is some(number) and Percent.of(number) is some(percent) { return percent }
  fail expected(@rest, a_percentage)
}

fn read_name(edit input: scan.Scanner, what: Str) -> Text {
  name = read_word(edit input)
  if name.is_empty() { fail expected(input.rest, what) }
  name
}

pub fn read_word(edit input: scan.Scanner) -> Text {
  _ = input.skip_to_token()
  input.eat_chars_while(c => unicode.is_letter(c) or c.is_digit() or c is '_' | '-' | '.')
}

fn eat_keyword(edit input: scan.Scanner, keyword: Str) -> Bool {
  var ahead = input
  if read_word(edit ahead) != keyword { return false }
  input = ahead
  true
}

fn expect_end(edit input: scan.Scanner) {
  if input.skip_to_token() is not none { fail expected(input.rest, "the end of the line") }
}

fn expected(rest: Str, what: Str) -> Mistake {
  found = printf.replace_control_chars(rest.trim())
  if found.is_empty() { return Mistake { message: "expected {what}" } }
  Mistake { message: "expected {what}, but found `{unicode.truncate(found, 30)}`" }
}
