// A message, as an arrow draws it and as a line of the log records it.
import unicode

pub data Message { sender: Text, receiver: Text, label: Text }

pub table BadLine | explanation: Str {
  not_utf8        | "the line isn't UTF-8"
  not_a_message   | "expected a message, such as \"Client -> Server: hello\""
}

// Removes the differences that a reader can't see: spacing, and how accents are encoded.
pub fn normalize(text: Str) -> Text { unicode.nfc(unicode.words(text).join(" ")) }

// Whether a line of the log could have this name as its sender and as its receiver.
pub fn is_loggable_name(name: Str) -> Bool {
  not (name.is_empty() or name.starts_with("#") or name.contains(":") or name.contains("->"))
}

// Reads "Sender -> Receiver: label". Returns none for a blank line or a comment.
pub fn parse_line(line: [u8]) -> Message? {
  text = unicode.trim(line.utf8() else fail BadLine.not_utf8)
  if text.is_empty() or text.starts_with("#") { return none }

  (names, label) = text.cut(':')
  (before, some(after)) = names.cut_text("->") else fail BadLine.not_a_message
  sender = normalize(before)
  receiver = normalize(after)
  if not (is_loggable_name(sender) and is_loggable_name(receiver)) { fail BadLine.not_a_message }

  Message { sender, receiver, label: normalize(label else "") }
}

pub fn Message.log_line(self) -> Text {
  names = "{@sender} -> {@receiver}"
  if @label.is_empty() { names } else { "{names}: {@label}" }
}
