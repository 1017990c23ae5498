// Finds the participants' names at the top of the drawing, and the line that hangs from each.
import ./grid { BadDrawing, Position, Row, Span, is_stroke }
import ./messages
import ./shapes

pub data Participant { name: Text, column: Int }

// No two share a name or a line, and they're in order from left to right.
pub spec fn are_distinct(participants: [Participant]) -> Bool {
  every a in 0..participants.size {
    every b in a + 1..participants.size {
      participants[a].column < participants[b].column
        and participants[a].name != participants[b].name
    }
  }
}

// Returns the participants from left to right. It removes the rows that name them, at the top and
// perhaps again at the bottom, and erases their lines, so that only the conversation is left.
pub fn take_from(edit rows: List<Row>, comments: [Position]) -> List<Participant> {
  claim if succeeds { are_distinct(result) }

  names_at = rows.find_where(row => not is_box_edge(row)) else fail BadDrawing {
    position: Position { line_number: 1, column: 1 },
    explanation: "the diagram has no participants",
  }

  is_underlined = rows.get(names_at + 1) is some(next) and is_box_edge(next)
  height = names_at + if is_underlined { 2 } else { 1 }
  participants = attach_lines(rows[names_at], rows.get(height)?.marks else [])
  check_comments(comments, rows[names_at].position(participants[0].column))

  footer_at = rows.size - height
  if footer_at > height and has_same_names(rows[..height], rows[footer_at..]) {
    rows.truncate(footer_at)
  }

  rows.remove_range(0, height)
  for edit row in rows { erase_lines(edit row, participants) }
  participants
}

// Below the names and right of the first line, what looks like a comment could be a label.
fn check_comments(comments: [Position], first_line: Position) {
  position = comments.first_where(comment => {
    comment.line_number > first_line.line_number and comment.column > first_line.column
  }) else return

  fail BadDrawing {
    position,
    explanation: "a comment goes at the left margin, and a label needs the lines drawn beside it",
  }
}

// With the lines gone, an arrow is the same whether it's drawn over them, under them or through
// "+".
fn erase_lines(edit row: Row, participants: [Participant]) {
  for participant in participants {
    column = participant.column
    if row.at(column) == '|' or is_joint(row, column) { row.erase(column, column) }
  }
}

// Whether something joins or crosses a line here. A "+" could also be part of a label.
fn is_joint(row: Row, column: Int) -> Bool {
  if row.at(column) != '+' { return false }
  if row.drawn(column) != "+" { return true }  // It's a box-drawing character.

  is_among_dashes = [-1, 1].all(side => {
    row.at(column + side) == ' ' and is_stroke(row.at(column + 2 * side))
  })

  is_among_dashes
    or [-1, 1].any(side => row.has_shaft(column + side, side) or is_tail(row, column, side))
}

// Whether an arrow begins at `column`, and goes toward that side.
fn is_tail(row: Row, column: Int, side: Int) -> Bool {
  is_clear_behind = [1, 2].all(distance => row.at(column - distance * side) is ' ' | '|')
  is_clear_behind and is_stroke(row.at(column + side)) and shapes.has_arrowhead(row.marks)
}

fn is_box_edge(row: Row) -> Bool { row.marks.all(mark => "+-.,'` ".has(mark)) }

// A name may have single spaces in it. Two spaces, or the side of a box, end it.
fn name_spans(row: Row) -> List<Span> {
  claim every span in result { span.first <= span.last }
  claim every index in 1..result.size { result[index - 1].last + 1 < result[index].first }

  var spans = List<Span>()
  for column, mark in row.marks {
    if mark is ' ' | '|' { continue }

    previous = if row.at(column - 1) == ' ' { column - 2 } else { column - 1 }
    if edit spans.last() is some(span) and span.last == previous {
      span.last = column
    } else {
      spans.push(Span { first: column, last: column })
    }
  }

  spans
}

fn attach_lines(row: Row, below: [u8]) -> List<Participant> {
  claim if succeeds { are_distinct(result) }

  var participants = List<Participant>()
  spans = name_spans(row)
  for index, span in spans {
    invariant if index > 0 { participants[index - 1].column <= spans[index - 1].last + 1 }

    name = row.words(span.first, span.last)

    // A short name can't always be centered on its line, so allow a column to either side.
    var line_columns = List<Int>()
    for column in span.first - 1..span.last + 2 {
      invariant every line in line_columns {
        span.first - 1 <= line <= span.last + 1 and participants.last()?.column != line
      }

      if below.get(column) == '|' and participants.last()?.column != column {
        line_columns.push(column)
      }
    }

    [column] = line_columns else fail row.mistake(
      span.first,
      "expected one vertical line just below the name \"{name}\", but found {line_columns.size}",
    )
    if not messages.is_loggable_name(name) {
      fail row.mistake(span.first, "a name can't begin with \"#\", or contain \":\" or \"->\"")
    }

    if participants.any(other => other.name == name) {
      fail row.mistake(span.first, "two participants are named \"{name}\"")
    }

    participants.push(Participant { name, column })
  }

  if participants.is_empty() { fail row.mistake(0, "expected the participants' names") }
  participants
}

fn names(row: Row) -> List<Text> {
  name_spans(row).map(span => row.words(span.first, span.last))
}

// Whether the rows at the bottom name the participants again.
fn has_same_names(header: [Row], footer: [Row]) -> Bool {
  for index, row in header {
    other = footer[index]
    is_alike = if is_box_edge(row) { is_box_edge(other) } else { names(row) == names(other) }
    if not is_alike { return false }
  }

  true
}
