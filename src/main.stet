// seqcheck [--values] [--each] [--retries] DIAGRAM LOG
//
// Exits with 0 for a match, 1 for a mismatch, 2 for input that can't be used, and 3 if the report
// couldn't be written.
import cli
import io
import system
import ./conversations { ids_of, messages_of, passes }
import ./inputs { BadInput, follow_each, follow_log, logged, logged_with_ids, read_diagram }
import ./meaning
import ./repeats
import ./report { FileNames }
import ./routes { Walk, reaches }
import ./scopes

// Checks whether a log of messages follows a sequence diagram that's drawn in text.
data Options {
  values: Bool,         // let {name} and {*} in an arrow's label stand for values
  each: Bool,           // judge each conversation on its own, by the [id] before each message
  retries: Bool,        // let a message that repeats the one just before it go without an arrow
  diagram: cli.File,    // the drawing
  log: cli.FileOrDash,  // lines such as "Client -> Server: hello", or - for standard input
}

Options is cli.Cli { diagram as "DIAGRAM", log as "LOG" }

// Returns whether the log matches, as one conversation.
fn check_alone(start: Walk, file: cli.FileOrDash, names: FileNames) -> Bool {
  proved require start.log.size == 0
  claim if succeeds {
    result == reaches(start.steps.value, logged(), start.steps.size, start.retries)
  }

  conversation = follow_log(start, file, names.log)
  io.with_stdout(add => add(report.text(conversation, names)))
  conversation.verdict() is :matches
}

// Returns whether every conversation matches.
fn check_each(start: Walk, file: cli.FileOrDash, names: FileNames) -> Bool {
  proved require start.log.size == 0
  claim if succeeds {
    result == every id in ids_of(logged_with_ids()) {
      passes(start.steps.value, logged_with_ids(), id, start.retries)
    }
  }

  // Each conversation is counted once, by its own messages.
  claim before report.summary(total, failures) {
    total == ids_of(logged_with_ids()).size
      and failures == ids_of(logged_with_ids())
        .count(id => not passes(start.steps.value, logged_with_ids(), id, start.retries))
  }

  // Nothing is printed until the whole log has been read.
  claim before io.with_stdout(_) { follow_each returned _ }

  found = follow_each(start, file, names.log)
  failed = found.count_failed()
  io.with_stdout(add => {
    for id, conversation in found.by_id {
      if conversation.verdict() is :matches { continue }
      add(report.with_id(id, report.text(conversation, names)))
    }

    add(report.summary(found.by_id.size, failed))
  })

  failed == 0
}

// Returns whether the log matches.
fn run(options: Options) -> Bool {
  claim if succeeds and not options.values {
    any read_diagram returned drawn {
      result
        == if options.each {
          every id in ids_of(logged_with_ids()) {
            repeats.allows(drawn, messages_of(logged_with_ids(), id), options.retries)
          }
        } else {
          repeats.allows(drawn, logged(), options.retries)
        }
    }
  }

  // With any options, a match is a route from top to bottom whose values agree.
  claim if succeeds {
    any Walk.new returned start {
      steps = start.steps.value
      result
        == if options.each {
          every id in ids_of(logged_with_ids()) {
            passes(steps, logged_with_ids(), id, options.retries)
          }
        } else {
          reaches(steps, logged(), steps.size, options.retries)
        }
    }
  }

  log_name = options.log.file()?.text() else "stdin"
  names = FileNames { diagram: options.diagram.text(), log: log_name }
  drawing = read_diagram(options.diagram, names.diagram)
  var steps = drawing.steps()
  proof repeats.steps_mean_frames(steps, drawing, options.retries)
  if options.values { scopes.allow_placeholders(edit steps, drawing.frames) }
  walk = Walk(steps, options.retries)
  if options.each {
    is_match = check_each(walk, options.log, names)
    prove options.values or every id in ids_of(logged_with_ids()) {
      alone = meaning.Log { messages: messages_of(logged_with_ids(), id) }
      reaches(walk.steps.value, alone.messages, walk.steps.size, walk.retries)
        == repeats.allows(drawing, alone.messages, options.retries)
    }

    return is_match
  }

  is_match = check_alone(walk, options.log, names)
  spec whole = meaning.Log { messages: logged() }
  prove options.values
    or reaches(walk.steps.value, whole.messages, walk.steps.size, walk.retries)
      == repeats.allows(drawing, whole.messages, options.retries)

  is_match
}

fn main() -> u8 {
  options = cli.read<Options>("seqcheck") catch e { return cli.report(e) }
  is_match = run(options) catch e {
    return match e {
      BadInput(bad) => io.report(2, "seqcheck: {system.unquoted_line(bad.explanation)}")
      io.Error(reason) => io.report(3, "seqcheck: the report is incomplete: {reason}")
    }
  }

  if is_match { 0 } else { 1 }
}
