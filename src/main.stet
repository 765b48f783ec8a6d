import cli
import io
import printf
import ./findings { Findings, Outcome }
import ./ignoring
import ./reading
import ./report
import ./search { Limit, Search }

// Without --max-states, the scenes share this many states equally, which bounds the memory needed.
const default_total_states = 50_000_000

// Finds the scenes of a branching story that rounding has made unreachable.
data Options {
  story: cli.FileOrDash,      // the story file, or - for standard input
  max_states: Limit?,         // keep at most N combinations of trait values for each scene
  ignore: List<cli.AnyText>,  // leave out a trait that no `requires` or `if` tests, to save states
}

Options is cli.Cli {
  story as "STORY", max_states as "--max-states N", ignore as "--ignore TRAIT"
}

const cant_check: u8 = 2

table exit_code(outcome: Outcome) -> u8 {
  :clean        => 0
  :has_problems => 1
  :undecided    => 3
}

fn main() -> u8 {
  options = cli.read<Options>("storystat") catch e { return cli.report(e) }
  file = io.reader_or_stdin(options.story.path()).read_all() catch e {
    return io.report(cant_check, "storystat: {e}")
  }

  story = reading.read_story(file) catch e {
    name = printf.replace_control_chars(options.story.text())
    io.print_error("{name}:{e.line}: {e.message}")
    return cant_check
  }

  abridged = ignoring.leave_out(story, options.ignore.map(name => name.text())) catch e {
    io.print_error("storystat: can't ignore `{e.name}`: {e.reason}")
    return cant_check
  }

  limit = options.max_states else default_total_states.ceil_div(abridged.story.scenes.size)
  search = Search.run(abridged.story, limit)
  found = Findings.of(search)
  io.write_stdout(report.describe(search, found, abridged.ignored)) catch e {
    return io.report(cant_check, "storystat: the report is incomplete: {e}")
  }

  exit_code(found.outcome())
}
