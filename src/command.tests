// Runs the real command on a simulated machine, for the tests of every subject.
import server/scenarios { CommandResult, run_command, write_file }
import ./main

// The drawing is in d.txt. The log is in l.log, or on standard input if an argument is "-".
pub fn seqcheck(arguments: Str, drawing: Str, log: Str) -> CommandResult {
  is_piped = arguments.words().has("-")
  var result = CommandResult {}
  scenarios.run(main.main, autostart: false, () => {
    write_file("d.txt", drawing)
    if not is_piped { write_file("l.log", log) }
    result = run_command(arguments, input: if is_piped { log } else { "" })
  })

  result
}

pub fn matched(count: Str) -> CommandResult {
  CommandResult { stdout: "match: the log follows the diagram ({count})\n" }
}

pub fn mismatched(report: Str) -> CommandResult { CommandResult { exit_code: 1, stdout: report } }

pub fn refused(explanation: Str) -> CommandResult {
  CommandResult { exit_code: 2, stderr: "seqcheck: {explanation}\n" }
}

pub const lone_return = "a carriage return can't be inside a line; end lines with LF or CRLF"
