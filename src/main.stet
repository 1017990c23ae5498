// seqcheck DIAGRAM LOG
//
// Exits with 0 for a match, 1 for a mismatch, 2 for input that can't be used, and 3 if the report
// couldn't be written.
import cli
import io
import system
import ./diagram
import ./grid
import ./messages
import ./report { FileNames, Unexpected, Verdict }
import ./routes { Walk }

// Checks whether a log of messages follows a sequence diagram that's drawn in text.
data Options {
  diagram: cli.File,    // the drawing
  log: cli.FileOrDash,  // lines such as "Client -> Server: hello", or - for standard input
}

Options is cli.Cli { diagram as "DIAGRAM", log as "LOG" }

type BadInput { explanation: Text }

fn start_walk(file: cli.File, name: Str) -> Walk {
  Walk(diagram.read(io.read_text(file.path())).steps()) catch e {
    explanation = match e {
      io.Error(reason) => reason.unquoted()
      grid.BadDrawing(mistake) => "{name}:{mistake.position}: {mistake.explanation}"
    }

    fail BadInput { explanation }
  }
}

// Reads the log a line at a time, up to its first unexpected message. Returns the verdict and the
// number of messages that were accepted.
fn follow_log(edit walk: Walk, file: cli.FileOrDash, name: Str) -> (Verdict, Int) {
  var line_number = 0, accepted = 0
  io.reader_or_stdin(file.path()).each_line(line => {
    line_number += 1
    message = messages.parse_line(line) else return
    if not walk.accept(message) { fail Unexpected { message, line_number } }
    accepted += 1
  }) catch e {
    match e {
      Unexpected(found) => return (:unexpected(found), accepted)
      io.Error(reason) => fail BadInput { explanation: reason.unquoted() }
      messages.BadLine(bad) => fail BadInput {
        explanation: "{name}:{line_number}: {bad.explanation}",
      }
    }
  }

  (if walk.can_end() { :matches } else { :ends_early }, accepted)
}

fn run(options: Options) -> Verdict {
  log_name = options.log.file()?.text() else "stdin"
  names = FileNames { diagram: options.diagram.text(), log: log_name }
  var walk = start_walk(options.diagram, names.diagram)
  (verdict, accepted) = follow_log(edit walk, options.log, names.log)
  io.with_stdout(add => add(report.text(verdict, accepted, walk, names)))
  verdict
}

fn main() -> u8 {
  options = cli.read<Options>("seqcheck") catch e { return cli.report(e) }
  verdict = run(options) catch e {
    return match e {
      BadInput(bad) => io.report(2, "seqcheck: {system.unquoted_line(bad.explanation)}")
      io.Error(reason) => io.report(3, "seqcheck: the report is incomplete: {reason}")
    }
  }

  if verdict is :matches { 0 } else { 1 }
}
