// Gets the report on a story, and takes its text apart as a reader would.
import ./findings { Findings, Outcome }
import ./fixtures { example, no_limit, read_lines }
import ./report
import ./sagas { Answer }
import ./search { Search }

pub data Printed { text: Text, outcome: Outcome }

pub fn report_on(file: Str, limit: Int? = none) -> Printed {
  search = Search.run(read_lines(file), limit else no_limit)
  found = Findings.of(search)
  Printed { text: report.describe(search, found, ignored: []), outcome: found.outcome() }
}

// Compares the whole report on a story in examples/ with the one that's beside it.
pub fn expect_example(name: Str, outcome: Outcome, limit: Int? = none) {
  expect report_on(example("{name}.story"), limit)
    == Printed { text: example("{name}.report"), outcome }
}

// The entries below a heading, each as its title and then the lines below that, without their
// indentation.
pub fn Printed.entries(self, heading: Str) -> List<List<Text>> {
  var entries = List<List<Text>>()
  body = @text.cut_text("\n{heading}\n").1 else return []
  for line in body.cut_text("\n\n").0.lines() {
    if not line.starts_with("    ") { entries.push([]) }
    entries[entries.size - 1].push("{line.trim()}")
  }

  entries
}

// The lines of all the entries below a heading.
pub fn Printed.section(self, heading: Str) -> List<Text> {
  @entries(heading).flat_map(entry => entry)
}

pub const gets_stuck = "Scenes where a player gets stuck"
pub const may_get_stuck = "Scenes where a player may get stuck (undecided)"

pub table scene_cause(answer: Answer) -> Str {
  :blamed    => "Rounding is the cause: without it, a player could get here."
  :cleared   => "It would be dead without rounding too."
  :undecided => "Whether rounding is the cause couldn't be decided."
}

pub fn choice_cause(answer: Answer) -> Text { scene_cause(answer).replace("get here", "take it") }
