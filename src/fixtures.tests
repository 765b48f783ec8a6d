// The stories and the state limits that several files of tests share.
import ./reading
import ./search { Limit }
import ./story { Story }

// Drawn stories often have more states than this in a scene.
pub type SmallLimit = Int where 1 <= it <= 6

pub const no_limit: Limit = 4_000_000_000

// Reads a story in which a semicolon also ends a line.
pub fn read_lines(lines: Str) -> Story { reading.read_story(lines.replace(";", "\n")) }

pub fn mistake_in(lines: Str) -> Text {
  _ = read_lines(lines) catch e { return "{e.line}: {e.message}" }
  "no mistake"
}

pub fn is_read(lines: Str) -> Bool { mistake_in(lines) == "no mistake" }

// Players get to `hall` with x at 96 or 50, and y at 0. The choice is on line 9.
pub fn hall_with(choice: Str) -> Text {
  """
    trait x 0..100 starts 0; trait y 0..100 starts 0
    scene a; choice High -> hall: x +96%; choice Half -> hall: x +50%
    scene hall; choice On -> close; choice On -> open; {choice}
    ending open; ending close requires x > 90
    """
}

const examples = embed "../examples/"

pub fn example(name: Str) -> Text {
  (_, bytes) = examples.first_where(file => file.0 == name) else panic("there's such an example")
  bytes.utf8_lossy()
}
