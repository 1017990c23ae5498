// seqcheck [--values] [--each] [--retries] DIAGRAM LOG
//
// Exits with 0 for a match, 1 for a mismatch, 2 for input that can't be used, and 3 if the report
// couldn't be written.
import cli
import io
import system
import ./conversations { Conversation, Conversations, ids_of, messages_of, passes }
import ./diagram
import ./grid
import ./meaning { Diagram, is_well_formed }
import ./messages { Message, Tagged }
import ./repeats
import ./report { FileNames }
import ./routes { Walk, reaches }
import ./scopes

// Checks whether a log of messages follows a sequence diagram that's drawn in text.
data Options {
  values: Bool,         // let {name} and {*} in an arrow's label stand for values
  each: Bool,           // judge each conversation on its own, by the [id] before each message
  retries: Bool,        // let a message that repeats the one just before it go without an arrow
  diagram: cli.File,    // the drawing
  log: cli.FileOrDash,  // lines such as "Client -> Server: hello", or - for standard input
}

Options is cli.Cli { diagram as "DIAGRAM", log as "LOG" }

type BadInput { explanation: Text }

fn read_diagram(file: cli.File, name: Str) -> Diagram {
  claim if succeeds { is_well_formed(result) }
  claim if succeeds {
    any diagram.read returned drawn { result == drawn }
  }

  diagram.read(io.read_text(file.path())) catch e {
    explanation = match e {
      io.Error(reason) => reason.unquoted()
      grid.BadDrawing(mistake) => "{name}:{mistake}"
    }

    fail BadInput { explanation }
  }
}

// The messages on the lines that have been parsed so far.
spec fn logged() -> [Message] {
  messages.parse_line.calls.flat_map(call => if call.result is some(some(message)) {
    [message]
  } else {
    []
  })
}

// Reads the log a line at a time, up to its first unexpected message.
fn follow_log(start: Walk, file: cli.FileOrDash, name: Str) -> Conversation {
  proved require start.log.size == 0

  // Each line is parsed once, just as it was read, and one that can't be isn't skipped.
  claim before messages.parse_line(line) {
    last io.Reader.read_line returned some(latest)
      and latest == line
      and io.Reader.read_line.calls.size == messages.parse_line.calls.size + 1
  }

  claim if succeeds {
    messages.parse_line never failed and io.Reader.read_line never failed
  }

  claim if succeeds {
    result.walk.steps == start.steps
      and result.walk.retries == start.retries
      and result.log == logged()
  }

  claim if succeeds {
    if result.unexpected is some(found) {
      // It's the last message that was read.
      logged() == result.walk.log + [found.message]
        and found.line_number == io.Reader.read_line.calls.size
    } else {
      // The whole log was read.
      last io.Reader.read_line returned none
        and io.Reader.read_line.calls.size == messages.parse_line.calls.size + 1
    }
  }

  var found = Conversation(start), line_number = 0
  {
    var input = io.reader_or_stdin(file.path())
    loop {
      invariant found.walk.steps == start.steps
        and found.walk.retries == start.retries
        and found.log == logged()
        and found.unexpected is none
      invariant line_number == io.Reader.read_line.calls.size
      invariant line_number == messages.parse_line.calls.size
      invariant messages.parse_line never failed and io.Reader.read_line never failed

      line = input.read_line() else break
      line_number += 1
      if messages.parse_line(line) is some(message) { found.add(message, line_number) }
      if found.unexpected is not none { break }
    }
  } catch e {
    explanation = match e {
      io.Error(reason) => reason.unquoted()
      messages.BadLine(bad) => "{name}:{line_number}: {bad.explanation}"
    }

    fail BadInput { explanation }
  }

  found
}

// The same as `logged`, for lines that have ids.
spec fn logged_with_ids() -> [Tagged] {
  messages.parse_tagged_line.calls.flat_map(call => if call.result is some(some(tagged)) {
    [tagged]
  } else {
    []
  })
}

// Reads the log to its end, and follows each of its conversations from `start`.
fn follow_each(start: Walk, file: cli.FileOrDash, name: Str) -> Conversations {
  proved require start.log.size == 0

  // Each line is parsed once, just as it was read, and one that can't be isn't skipped.
  claim before messages.parse_tagged_line(line) {
    last io.Reader.read_line returned some(latest)
      and latest == line
      and io.Reader.read_line.calls.size == messages.parse_tagged_line.calls.size + 1
  }

  claim before Conversations.add(_, _, number) { number == io.Reader.read_line.calls.size }
  claim if succeeds {
    messages.parse_tagged_line never failed
      and io.Reader.read_line never failed
      and last io.Reader.read_line returned none
      and io.Reader.read_line.calls.size == messages.parse_tagged_line.calls.size + 1
  }

  claim if succeeds {
    result.start.steps == start.steps
      and result.start.retries == start.retries
      and result.log == logged_with_ids()
      and result.log.size > 0
  }

  var found = Conversations(start), line_number = 0
  {
    var input = io.reader_or_stdin(file.path())
    loop {
      // Every message so far has gone to its conversation.
      invariant found.log == logged_with_ids()
      invariant line_number == io.Reader.read_line.calls.size
      invariant line_number == messages.parse_tagged_line.calls.size

      line = input.read_line() else break
      line_number += 1
      if messages.parse_tagged_line(line) is some(tagged) { found.add(tagged, line_number) }
    }
  } catch e {
    explanation = match e {
      io.Error(reason) => reason.unquoted()
      messages.BadLine(bad) => "{name}:{line_number}: {bad.explanation}"
    }

    fail BadInput { explanation }
  }

  if found.by_id.is_empty() {
    fail BadInput { explanation: "{name}: the log has no messages" }
  }

  found
}

// Returns whether the log matches, as one conversation.
fn check_alone(start: Walk, file: cli.FileOrDash, names: FileNames) -> Bool {
  proved require start.log.size == 0
  claim if succeeds {
    result == reaches(start.steps.value, logged(), start.steps.size, start.retries)
  }

  conversation = follow_log(start, file, names.log)
  io.with_stdout(add => add(report.text(conversation, names)))
  conversation.verdict() is :matches
}

// Returns whether every conversation matches.
fn check_each(start: Walk, file: cli.FileOrDash, names: FileNames) -> Bool {
  proved require start.log.size == 0
  claim if succeeds {
    result == every id in ids_of(logged_with_ids()) {
      passes(start.steps.value, logged_with_ids(), id, start.retries)
    }
  }

  // Each conversation is counted once, by its own messages.
  claim before report.summary(total, failures) {
    total == ids_of(logged_with_ids()).size
      and failures == ids_of(logged_with_ids())
        .count(id => not passes(start.steps.value, logged_with_ids(), id, start.retries))
  }

  // Nothing is printed until the whole log has been read.
  claim before io.with_stdout(_) { follow_each returned _ }

  found = follow_each(start, file, names.log)
  failed = found.count_failed()
  io.with_stdout(add => {
    for id, conversation in found.by_id {
      if conversation.verdict() is :matches { continue }
      add(report.with_id(id, report.text(conversation, names)))
    }

    add(report.summary(found.by_id.size, failed))
  })

  failed == 0
}

// Returns whether the log matches.
fn run(options: Options) -> Bool {
  claim if succeeds and not options.values {
    any read_diagram returned drawn {
      result
        == if options.each {
          every id in ids_of(logged_with_ids()) {
            repeats.allows(drawn, messages_of(logged_with_ids(), id), options.retries)
          }
        } else {
          repeats.allows(drawn, logged(), options.retries)
        }
    }
  }

  // With any options, a match is a route from top to bottom whose values agree.
  claim if succeeds {
    any Walk.new returned start {
      steps = start.steps.value
      result
        == if options.each {
          every id in ids_of(logged_with_ids()) {
            passes(steps, logged_with_ids(), id, options.retries)
          }
        } else {
          reaches(steps, logged(), steps.size, options.retries)
        }
    }
  }

  log_name = options.log.file()?.text() else "stdin"
  names = FileNames { diagram: options.diagram.text(), log: log_name }
  drawing = read_diagram(options.diagram, names.diagram)
  var steps = drawing.steps()
  proof repeats.steps_mean_frames(steps, drawing, options.retries)
  if options.values { scopes.allow_placeholders(edit steps, drawing.frames) }
  walk = Walk(steps, options.retries)
  if options.each {
    is_match = check_each(walk, options.log, names)
    prove options.values or every id in ids_of(logged_with_ids()) {
      alone = meaning.Log { messages: messages_of(logged_with_ids(), id) }
      reaches(walk.steps.value, alone.messages, walk.steps.size, walk.retries)
        == repeats.allows(drawing, alone.messages, options.retries)
    }

    return is_match
  }

  is_match = check_alone(walk, options.log, names)
  spec whole = meaning.Log { messages: logged() }
  prove options.values
    or reaches(walk.steps.value, whole.messages, walk.steps.size, walk.retries)
      == repeats.allows(drawing, whole.messages, options.retries)

  is_match
}

fn main() -> u8 {
  options = cli.read<Options>("seqcheck") catch e { return cli.report(e) }
  is_match = run(options) catch e {
    return match e {
      BadInput(bad) => io.report(2, "seqcheck: {system.unquoted_line(bad.explanation)}")
      io.Error(reason) => io.report(3, "seqcheck: the report is incomplete: {reason}")
    }
  }

  if is_match { 0 } else { 1 }
}
