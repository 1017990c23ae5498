// seqcheck [--values] [--each] [--retries] DIAGRAM LOG
//
// Exits with 0 for a match, 1 for a mismatch, 2 for input that can't be used, and 3 if the report
// couldn't be written.
import cli
import io
import system
import ./checks { check_alone, check_each, start_walk }
import ./conversations { ids_of, messages_of, passes }
import ./inputs { BadInput, logged, logged_with_ids, read_diagram }
import ./repeats
import ./report { FileNames }
import ./routes { Walk, reaches }

// Checks whether a log of messages follows a sequence diagram that's drawn in text.
data Options {
  values: Bool,         // let {name} and {*} in an arrow's label stand for values
  each: Bool,           // judge each conversation on its own, by the [id] before each message
  retries: Bool,        // let a message that repeats the one just before it go without an arrow
  diagram: cli.File,    // the drawing
  log: cli.FileOrDash,  // lines such as "Client -> Server: hello", or - for standard input
}

Options is cli.Cli { diagram as "DIAGRAM", log as "LOG" }

// Returns whether the log matches.
fn run(options: Options) -> Bool {
  claim if succeeds and not options.values {
    any read_diagram returned drawn {
      result
        == if options.each {
          every id in ids_of(logged_with_ids()) {
            repeats.allows(drawn, messages_of(logged_with_ids(), id), options.retries)
          }
        } else {
          repeats.allows(drawn, logged(), options.retries)
        }
    }
  }

  // With any options, a match is a route from top to bottom whose values agree.
  claim if succeeds {
    any Walk.new returned start {
      steps = start.steps.value
      result
        == if options.each {
          every id in ids_of(logged_with_ids()) {
            passes(steps, logged_with_ids(), id, options.retries)
          }
        } else {
          reaches(steps, logged(), steps.size, options.retries)
        }
    }
  }

  log_name = options.log.file()?.text() else "stdin"
  names = FileNames { diagram: options.diagram.text(), log: log_name }
  drawing = read_diagram(options.diagram, names.diagram)
  start = start_walk(drawing, options.values, options.retries)
  if options.each {
    check_each(start, options.log, names)
  } else {
    check_alone(start, options.log, names)
  }
}

fn main() -> u8 {
  options = cli.read<Options>("seqcheck") catch e { return cli.report(e) }
  is_match = run(options) catch e {
    return match e {
      BadInput(bad) => io.report(2, "seqcheck: {system.unquoted_line(bad.explanation)}")
      io.Error(reason) => io.report(3, "seqcheck: the report is incomplete: {reason}")
    }
  }

  if is_match { 0 } else { 1 }
}
