// Words the result of a check.
import printf
import unicode
import ./conversations { Conversation }
import ./routes { Walk }

pub data FileNames { diagram: Text, log: Text }

pub fn text(conversation: Conversation, names: FileNames) -> Text {
  walk = conversation.walk
  accepted = conversation.accepted
  counted = accepted.with_noun("message", "messages")
  match conversation.verdict() {
    :matches => "match: the log follows the diagram ({counted})\n"
    :ends_early => "mismatch: the log ends too early, after {counted}\n\n"
      + beside_choices(names.log, "(no more messages)", walk, names.diagram)
    :unexpected(found) => "mismatch: message {(accepted + 1).with_commas()} is unexpected\n\n"
      + beside_choices(
        "{names.log}:{found.line_number}",
        found.message.log_line(),
        walk,
        names.diagram,
      )
  }
}

// `mismatch` is the report that the conversation would get alone.
pub fn with_id(id: Str, mismatch: Str) -> Text {
  "[{printf.replace_control_chars(id)}] {mismatch}\n"
}

pub fn summary(total: Int, failed: Int) -> Text {
  counted = total.with_noun("conversation")
  "{counted}: {(total - failed).with_commas()} matched, {failed.with_commas()} failed\n"
}

// A table with what the log has on the left, and what could have come next on the right.
fn beside_choices(location: Str, found: Str, walk: Walk, diagram_name: Str) -> Text {
  var choices = walk.next_arrows()
    .map(arrow => ("{diagram_name}:{arrow.line_number}", arrow.message.log_line()))
  if walk.can_end() { choices.push((diagram_name, "(no more messages)")) }

  var rows: List<List<Text>> = [["LOG", "FOUND", "|", "DIAGRAM", "COULD HAVE COME NEXT"]]
  for index, (drawn_at, choice) in choices {
    left: List<Text> = if index == 0 { [location, found] } else { ["", ""] }
    rows.push(left + ["|", drawn_at, choice])
  }

  unicode.format_table(rows, [])
}
