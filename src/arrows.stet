// Reads the arrows and their labels, from rows where everything else has been erased.
import ./grid { Row, Span, is_shaft, is_stroke, reach }
import ./messages { Message }
import ./participants { Participant, are_distinct }
import ./routes { Arrow }
import ./shapes { check_unbroken, plain_head }

// Indexes into the list of participants.
data Ends { left: Int, right: Int }

// Text on a row of its own, which has to label the arrow on the next row.
data Caption { text: Text, span: Span }

// An arrow to oneself, the index of its last row, and where the text on that row is.
data Hook { arrow: Arrow, bottom: Int, bottom_text: Span? }

// Whether `name` owns the nearest line that's at `column` or beyond it, with at most a space
// between. `outward` is -1 to look left, and 1 to look right.
spec fn owns_line(participants: [Participant], name: Str, column: Int, outward: Int) -> Bool {
  any owner in participants {
    owner.name == name
      and 0 <= (owner.column - column) * outward <= 2
      and every other in participants {
        not (0 <= (other.column - column) * outward < (owner.column - column) * outward)
      }
  }
}

// The row is an arrow with its tail at the sender's line, and its head at the receiver's.
pub spec fn is_straight(row: Row, participants: [Participant], message: Message) -> Bool {
  span = row.ink() else return false
  points_right = row.at(span.first) is '-' | '=' | '.'
    and row.at(span.last) == '>'
    and owns_line(participants, message.sender, span.first, -1)
    and owns_line(participants, message.receiver, span.last, 1)
  points_left = row.at(span.last) is '-' | '=' | '.'
    and row.at(span.first) == '<'
    and owns_line(participants, message.sender, span.last, 1)
    and owns_line(participants, message.receiver, span.first, -1)
  points_right or points_left
}

// An arrow leaves the sender's line on row `top`, and comes back to it on row `bottom`.
pub spec fn is_hook(
  rows: [Row],
  top: Int,
  bottom: Int,
  participants: [Participant],
  message: Message,
) -> Bool {
  if not (0 <= top < bottom < rows.size) { return false }

  out = rows[top].ink() else return false
  back = rows[bottom].ink() else return false
  message.sender == message.receiver
    and rows[top].at(out.first) is '-' | '=' | '.'
    and rows[bottom].at(back.first) == '<'
    and owns_line(participants, message.sender, out.first, -1)
    and owns_line(participants, message.receiver, back.first, -1)
    and every index in top + 1..bottom {
      rows[index].ink() is some(side) and rows[index].at(side.first) == '|'
    }
}

// Returns the arrow that begins on each row, if there is one.
pub fn read(rows: [Row], participants: [Participant]) -> List<Arrow?> {
  proved require are_distinct(participants)
  claim if succeeds { result.size == rows.size }

  // Each arrow goes from the line at its tail to the line at its head.
  claim if succeeds {
    every index, found in result {
      if found is some(arrow) {
        arrow.line_number == rows[index].line_number
          and (is_straight(rows[index], participants, arrow.message)
            or any bottom in index..rows.size {
              is_hook(rows, index, bottom, participants, arrow.message)
            })
      }
    }
  }

  var arrows = List<Arrow?>(), caption: Caption? = none, next_free = 0
  var hook_text: Span? = none  // What's on the row above, if a hook ends there.
  for index, row in rows {
    if index < next_free {
      arrows.push(none)
      continue
    }

    hook = read_hook(rows, index, participants)
    if hook is some(taken) { next_free = taken.bottom + 1 }
    var found = hook?.arrow else read_arrow(row, participants)
    if hook_text is some(above) and found is some(arrow) and could_label(above, row, arrow) {
      fail rows[index - 1].mistake(
        above.first,
        "this could label the hook or the arrow below it; move it, or put a row between",
      )
    }

    hook_text = hook?.bottom_text
    if caption.take() is some(above) {
      edit arrow = found else fail stray(rows[index - 1], above)
      if not could_label(above.span, row, arrow) { fail stray(rows[index - 1], above) }

      arrow.message.label = above.text
    }

    if found is none and row.ink() is some(span) { caption = read_caption(row, span, participants) }
    arrows.push(found)
  }

  if caption is some(last) { fail stray(rows[rows.size - 1], last) }
  arrows
}

fn read_caption(row: Row, span: Span, participants: [Participant]) -> Caption {
  proved require are_distinct(participants)

  text = read_label(row, span)
  is_shaft_alone = is_stroke(row.at(span.first)) and is_stroke(row.at(span.last))
  if is_shaft_alone and ends_of(span, participants) is not none {
    fail row.mistake(span.first, "this arrow has no head")
  }

  Caption { text, span }
}

fn stray(row: Row, caption: Caption) -> grid.BadDrawing {
  row.mistake(caption.span.first, "\"{caption.text}\" isn't just above an arrow that lacks a label")
}

// Whether the arrow that begins on `row` lacks a label, and is under some of the text above it.
fn could_label(text: Span, row: Row, arrow: Arrow) -> Bool {
  arrow.message.label.is_empty()
    and row.ink() is some(span)
    and text.first <= span.last
    and span.first <= text.last
}

// Returns none if the row has no arrowhead at either end.
fn read_arrow(row: Row, participants: [Participant]) -> Arrow? {
  proved require are_distinct(participants)
  claim if succeeds and result is some(arrow) {
    arrow.line_number == row.line_number and is_straight(row, participants, arrow.message)
  }

  // The message never names a participant whose line the arrow passes over.
  claim if succeeds and result is some(arrow) and row.ink() is some(ink) {
    every passed in participants {
      if ink.first < passed.column < ink.last {
        arrow.message.sender != passed.name and arrow.message.receiver != passed.name
      }
    }
  }

  span = try row.ink()
  left_head = plain_head(row, span.first, -1)?.width else 0
  right_head = plain_head(row, span.last, 1)?.width else 0
  if left_head == 0 and right_head == 0 { return none }
  if left_head > 0 and right_head > 0 { fail shapes.second_head(row, span.first) }

  ends = ends_of(span, participants)
    else fail row.mistake(span.first, "both ends of an arrow have to reach a participant's line")
  tail = if right_head > 0 { span.first } else { span.last }
  if not is_stroke(row.at(tail)) {
    fail row.mistake(tail, "a label goes on its arrow or above it, and not beside it")
  }

  shaft = Span { first: span.first + left_head, last: span.last - right_head }
  left = participants[ends.left].name
  right = participants[ends.right].name
  (sender, receiver) = if right_head > 0 { (left, right) } else { (right, left) }
  message = Message { sender, receiver, label: label_on(row, shaft) }
  check_unbroken(row, shaft)
  Arrow { message, line_number: row.line_number }
}

// Reads a participant's arrow to itself, if one begins on row `top`:
//
//     |--+
//     |  | label
//     |<-+
fn read_hook(rows: [Row], top: Int, participants: [Participant]) -> Hook? {
  proved require are_distinct(participants)
  claim if succeeds and result is some(hook) {
    is_hook(rows, top, hook.bottom, participants, hook.arrow.message)
      and hook.arrow.line_number == rows[top].line_number
  }

  tail = (try rows[top].ink()).first
  if not is_stroke(rows[top].at(tail)) { return none }
  owner = try line_left_of(tail, participants)

  bottom = top + 1 + try rows[top + 1..].find_where(row => not begins_with_side(row))
  if are_two_arrows(rows[top], rows[bottom]) { return none }

  back = try way_back(rows[bottom])
  turn = back.last
  is_joined =
    rows[top].at(turn) is '+' | '.' and rows[top + 1..bottom].all(row => row.at(turn) == '|')
  if not is_joined or line_left_of(back.first, participants) != owner { return none }

  name = participants[owner].name
  var own_rows = copy rows[top..bottom + 1]
  label = hook_label(edit own_rows, Span { first: tail, last: turn }, back)
  message = Message { sender: name, receiver: name, label }
  arrow = Arrow { message, line_number: rows[top].line_number }
  Hook { arrow, bottom, bottom_text: own_rows[bottom - top].ink() }
}

// An arrow and its reply can look like a hook, if what's in their labels lines up like its corners.
fn are_two_arrows(out: Row, back: Row) -> Bool {
  has_head = out.ink() is some(span) and plain_head(out, span.last, 1) is not none
  has_tail = back.ink() is some(span) and is_stroke(back.at(span.last))
  has_head and has_tail
}

fn begins_with_side(row: Row) -> Bool { row.ink() is some(span) and row.at(span.first) == '|' }

// Erases a hook, and returns all that's written on its rows. `out` and `back` are its first and
// last rows' lines.
fn hook_label(edit rows: [Row], out: Span, back: Span) -> Text {
  last = rows.size - 1
  var label = label_on(rows[0], Span { first: out.first, last: out.last - 1 })
  check_unbroken(rows[0], out)
  check_unbroken(rows[last], back)
  rows[0].erase(out.first, out.last)
  rows[last].erase(back.first, back.last)
  for edit row in rows {
    row.erase(out.last, out.last)
    if row.ink() is some(span) { label += " " + read_label(row, span) }
  }

  label.trim()
}

// The last row of a hook, from its head to its corner.
fn way_back(row: Row) -> Span? {
  first = (try row.ink()).first
  head = (try plain_head(row, first, -1)).width
  var last = first + head
  while last < row.marks.size and is_shaft(row.at(last)) { last += 1 }
  if row.at(last) is not ('+' | '\'') { return none }

  is_bare = label_on(row, Span { first: first + head, last: last - 1 }).is_empty()
  if is_bare { Span { first, last } } else { none }
}

// The participants at the two ends of an arrow that covers `span`.
fn ends_of(span: Span, participants: [Participant]) -> Ends? {
  proved require are_distinct(participants)

  // An arrow is only refused if one of its ends has no line within reach.
  claim (result is not none)
    == (participants.any(each => 0 <= span.first - each.column <= 2)
      and participants.any(each => 0 <= each.column - span.last <= 2))
  claim if result is some(ends) {
    0 <= ends.left < participants.size
      and 0 <= ends.right < participants.size
      and owns_line(participants, participants[ends.left].name, span.first, -1)
      and owns_line(participants, participants[ends.right].name, span.last, 1)
  }

  // An arrow never involves a participant whose line it passes over.
  claim if result is some(ends) {
    every index, passed in participants {
      if span.first < passed.column < span.last { index != ends.left and index != ends.right }
    }
  }

  left = try line_left_of(span.first, participants)
  right = try participants.find_where(each => span.last <= each.column <= span.last + reach)
  Ends { left, right }
}

fn line_left_of(column: Int, participants: [Participant]) -> Int? {
  participants.find_last_where(each => column - reach <= each.column <= column)
}

// The text in the middle of a shaft. A word that a space sets off keeps its own dashes and dots.
fn label_on(row: Row, shaft: Span) -> Text {
  // Only the strokes that the shaft begins and ends with are its own, so "-- cd .. --" keeps its
  // dots.
  pieces = row.marks[shaft.first..shaft.last + 1].words().list()
  ends = concat([pieces.first() else [], pieces.last() else []])
  shaft_marks = " ".bytes + ends.filter(mark => is_stroke(mark))

  var first = shaft.first, last = shaft.last
  while first <= last and shaft_marks.has(row.at(first)) { first += 1 }
  while first <= last and shaft_marks.has(row.at(last)) { last -= 1 }
  if first > last { return "" }

  shapes.check_label_in_shaft(row, Span { first, last })
  read_label(row, Span {
    first: word_end(row, first, shaft.first, -1),
    last: word_end(row, last, shaft.last, 1),
  })
}

// Extends a label from `column` over the strokes beside it, if a space parts them from the shaft.
fn word_end(row: Row, column: Int, shaft_end: Int, outward: Int) -> Int {
  var end = column
  while end != shaft_end and is_stroke(row.at(end + outward)) { end += outward }
  if end == shaft_end or row.is_erased(end + outward) { column } else { end }
}

fn read_label(row: Row, span: Span) -> Text {
  shapes.check_label(row, span)
  row.words(span.first, span.last)
}
