// The rules for a choice's label, which is free text but mustn't hide an `if` or a change.
import printf
import scan
import ./stats { Stat }
import ./syntax { Mistake, read_amount, read_comparison, read_word }

// Returns the label as it's safe to print. It's refused if it tests or changes one of the traits,
// since that would have no effect before the arrow.
pub fn read_label(written: Str, stats: [Stat]) -> Text {
  var input = scan.new(written)
  while not input.is_at_end() {
    name = read_misplaced_name(edit input) else continue
    if stats.any(stat => stat.name == name) {
      fail Mistake {
        message: "this label tests or changes {name}, but an `if` and changes go after the scene",
      }
    }
  }

  printf.replace_control_chars(written)
}

// Reads one word or mark. If that would begin an `if` or a change after the scene, it returns the
// name that's tested or changed, but leaves it unread, since a trait may be called `if`.
fn read_misplaced_name(edit input: scan.Scanner) -> Text? {
  word = read_word(edit input)
  is_colon = word.is_empty() and input.next() == ':'
  if word != "if" and not is_colon { return none }

  var ahead = copy input
  name = read_word(edit ahead)
  is_misplaced = if is_colon {
    not read_amount(edit ahead).numeral.text.is_empty()
  } else {
    read_comparison(edit ahead) is not none
  }

  if is_misplaced { name } else { none }
}
