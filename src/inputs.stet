// Reads the two files, and words what's wrong with one that can't be used.
import cli
import io
import ./conversations { Conversation, Conversations }
import ./diagram
import ./meaning { Diagram, is_well_formed }
import ./messages { BadLine, Message, Tagged }
import ./routes { Walk }

pub data BadInput { explanation: Text }

fn unreadable(error: io.Error) -> BadInput { BadInput { explanation: error.unquoted() } }

pub fn read_diagram(file: cli.File, name: Str) -> Diagram {
  claim if succeeds { is_well_formed(result) }
  claim if succeeds {
    any diagram.read returned drawn { result == drawn }
  }

  drawing = io.read_text(file.path()) catch e { fail unreadable(e) }
  diagram.read(drawing) catch mistake { fail BadInput { explanation: "{name}:{mistake}" } }
}

// A log that's being read. `line_number` is that of the last line that it gave.
type LogReader { input: io.Reader, name: Str, line_number: Int = 0 }

fn LogReader.new(file: cli.FileOrDash, name: Str) -> LogReader {
  input = io.reader_or_stdin(file.path()) catch e { fail unreadable(e) }
  LogReader { input, name }
}

inline fn LogReader.next_line(edit self) -> List<u8>? {
  line = @input.read_line() catch e { fail unreadable(e) }
  if line is not none { @line_number += 1 }
  line
}

fn LogReader.refusal(self, bad: BadLine) -> BadInput {
  BadInput { explanation: "{@name}:{@line_number}: {bad.explanation}" }
}

// The messages on the lines that have been parsed so far.
pub spec fn logged() -> [Message] {
  messages.parse_line.calls.flat_map(call => if call.result is some(some(message)) {
    [message]
  } else {
    []
  })
}

// Reads the log a line at a time, up to its first unexpected message.
pub fn follow_log(start: Walk, file: cli.FileOrDash, name: Str) -> Conversation {
  proved require start.log.size == 0

  // Each line is parsed once, just as it was read, and one that can't be isn't skipped.
  claim before messages.parse_line(line) {
    last io.Reader.read_line returned some(latest)
      and latest == line
      and io.Reader.read_line.calls.size == messages.parse_line.calls.size + 1
  }

  claim if succeeds {
    messages.parse_line never failed and io.Reader.read_line never failed
  }

  claim if succeeds {
    result.walk.steps == start.steps
      and result.walk.retries == start.retries
      and result.log == logged()
  }

  claim if succeeds {
    if result.unexpected is some(found) {
      // It's the last message that was read.
      logged() == result.walk.log + [found.message]
        and found.line_number == io.Reader.read_line.calls.size
    } else {
      // The whole log was read.
      last io.Reader.read_line returned none
        and io.Reader.read_line.calls.size == messages.parse_line.calls.size + 1
    }
  }

  var log = LogReader(file, name), found = Conversation(start)
  loop {
    invariant found.walk.steps == start.steps
      and found.walk.retries == start.retries
      and found.log == logged()
      and found.unexpected is none
    invariant log.line_number == io.Reader.read_line.calls.size
    invariant log.line_number == messages.parse_line.calls.size

    line = log.next_line() else break
    parsed = messages.parse_line(line) catch bad { fail log.refusal(bad) }
    if parsed is some(message) { found.add(message, log.line_number) }
    if found.unexpected is not none { break }
  }

  found
}

// The same as `logged`, for lines that have ids.
pub spec fn logged_with_ids() -> [Tagged] {
  messages.parse_tagged_line.calls.flat_map(call => if call.result is some(some(tagged)) {
    [tagged]
  } else {
    []
  })
}

// Reads the log to its end, and follows each of its conversations from `start`.
pub fn follow_each(start: Walk, file: cli.FileOrDash, name: Str) -> Conversations {
  proved require start.log.size == 0

  // Each line is parsed once, just as it was read, and one that can't be isn't skipped.
  claim before messages.parse_tagged_line(line) {
    last io.Reader.read_line returned some(latest)
      and latest == line
      and io.Reader.read_line.calls.size == messages.parse_tagged_line.calls.size + 1
  }

  claim before Conversations.add(_, _, number) { number == io.Reader.read_line.calls.size }
  claim if succeeds {
    messages.parse_tagged_line never failed
      and io.Reader.read_line never failed
      and last io.Reader.read_line returned none
      and io.Reader.read_line.calls.size == messages.parse_tagged_line.calls.size + 1
  }

  claim if succeeds {
    result.start.steps == start.steps
      and result.start.retries == start.retries
      and result.log == logged_with_ids()
      and result.log.size > 0
  }

  var log = LogReader(file, name), found = Conversations(start)
  loop {
    // Every message so far has gone to its conversation.
    invariant found.log == logged_with_ids()
    invariant log.line_number == io.Reader.read_line.calls.size
    invariant log.line_number == messages.parse_tagged_line.calls.size

    line = log.next_line() else break
    parsed = messages.parse_tagged_line(line) catch bad { fail log.refusal(bad) }
    if parsed is some(tagged) { found.add(tagged, log.line_number) }
  }

  if found.by_id.is_empty() {
    fail BadInput { explanation: "{name}: the log has no messages" }
  }

  found
}
