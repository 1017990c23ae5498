// A message, as an arrow draws it and as a line of the log records it.
import unicode

pub data Message { sender: Text, receiver: Text, label: Text }

// A message with the id of its conversation.
pub data Tagged { id: Text, message: Message }

pub table BadLine | explanation: Str {
  not_utf8        | "the line isn't UTF-8"
  inner_return    | "a carriage return can't be inside a line; end lines with LF or CRLF"
  not_a_message   | "expected a message, such as \"Client -> Server: hello\""
  no_id           | "expected an id and a message, such as \"[r1] Client -> Server: hello\""
}

// Removes the differences that a reader can't see: spacing, and how accents are encoded.
pub fn normalize(text: Str) -> Text { unicode.nfc(unicode.words(text).join(" ")) }

// Pasted text can have these unseen characters anywhere. Both files lose them before anything else
// looks at a line.
const zero_width_space = "\u{200b}"
const byte_order_mark = "\u{feff}"

pub fn without_unseen(text: Str) -> Text {
  text.replace(zero_width_space, "").replace(byte_order_mark, "")
}

// This only looks for their first bytes, which is quick, and rules out most lines.
fn may_have_unseen(line: [u8]) -> Bool {
  line.has(zero_width_space[0]) or line.has(byte_order_mark[0])
}

// Whether a line of the log could have this name as its sender and as its receiver.
pub fn is_loggable_name(name: Str) -> Bool {
  not (name.is_empty() or name.starts_with("#") or name.contains(":") or name.contains("->"))
}

// The offset of a carriage return that has writing on both sides. An editor may show two lines
// there, so a comment mustn't be allowed to run on past it.
pub fn find_inner_return(line: Str) -> Int? {
  if not line.has('\r') { return none }  // Most lines needn't be trimmed.

  offset = try unicode.trim(line).find('\r')
  (indent, _) = unicode.split_prefix_where(line, character => character.is_space())
  indent.size + offset
}

// Reads "Sender -> Receiver: label". Returns none for a blank line or a comment.
pub fn parse_line(line: [u8]) -> Message? { parse_with(line, parse_message) }

// The same for "anything [id] Sender -> Receiver: label".
pub fn parse_tagged_line(line: [u8]) -> Tagged? { parse_with(line, parse_tagged) }

fn parse_with<T: Owned>(line: [u8], parse: fn(Str) -> T fails BadLine) -> T? {
  text = line.utf8() else fail BadLine.not_utf8
  if not may_have_unseen(line) { return parse(try content(text)) }  // This saves a copy.
  parse(try content(without_unseen(text)))
}

fn parse_tagged(text: Str) -> Tagged {
  var end = text.bytes.find_bytes("->") else fail BadLine.no_id
  loop {
    (before, word) = last_word(text[..end])
    if word.is_empty() or word == "[]" { fail BadLine.no_id }
    if word.starts_with("[") and word.ends_with("]") {
      id = unicode.nfc(word[1..word.size - 1])
      return Tagged { id, message: parse_message(text[before.size + word.size..]) }
    }

    end = before.size
  }
}

// What comes before the last word, and that word.
fn last_word(text: Str) -> (Str, Str) {
  (trimmed, _) = unicode.split_suffix_where(text, character => character.is_space())
  unicode.split_suffix_where(trimmed, character => not character.is_space())
}

fn content(line: Str) -> Str? {
  text = unicode.trim(line)
  if find_inner_return(text) is not none { fail BadLine.inner_return }
  if text.is_empty() or text.starts_with("#") { return none }
  text
}

fn parse_message(text: Str) -> Message {
  (names, label) = text.cut(':')
  (before, some(after)) = names.cut_text("->") else fail BadLine.not_a_message
  is_other_arrow = before.ends_with("-") or before.ends_with("<") or after.starts_with(">")
  if is_other_arrow { fail BadLine.not_a_message }

  sender = normalize(before)
  receiver = normalize(after)
  if not (is_loggable_name(sender) and is_loggable_name(receiver)) { fail BadLine.not_a_message }

  Message { sender, receiver, label: normalize(label else "") }
}

pub fn Message.log_line(self) -> Text {
  names = "{@sender} -> {@receiver}"
  if @label.is_empty() { names } else { "{names}: {@label}" }
}
