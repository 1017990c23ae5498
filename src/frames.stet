// Finds the frames: boxes with a keyword in the top edge.
//
// Frames that overlap are drawn over one another, so this goes by their corners alone. Whether the
// rest of a frame is whole is only asked once they're known to nest.
import ./grid { Position, Row, Span, is_stroke }

pub table Kind | keyword: Str {
  repeated     | "loop"
  optional     | "opt"
  alternative  | "alt"
}

// The rows and columns of its edges. A divider is a row that splits it into branches.
pub data Frame { kind: Kind, top: Int, bottom: Int, left: Int, right: Int, dividers: List<Int> }
  where top < bottom and left < right

// A frame's position is its top left corner. Where frames overlap, a crossing can look just like
// one of the other corners, but the title marks this one.
pub fn Frame.start(self, rows: [Row]) -> Position { rows[@top].position(@left) }

pub fn Frame.describe(self, rows: [Row]) -> Text { "the {@kind.keyword} at {@start(rows)}" }

// Returns the frames in the order that they begin. The participants' lines have to be erased first.
pub fn find(rows: [Row]) -> List<Frame> {
  var frames = List<Frame>()
  for top, row in rows {
    for column in 0..row.marks.size {
      kind = Kind.all.first_where(each => has_word(row, column, each.keyword)) else continue
      if frame_titled(rows, kind, top, column) is some(frame) { frames.push(frame) }
    }
  }

  frames
}

fn has_word(row: Row, column: Int, word: Str) -> Bool {
  for offset, letter in word.bytes {
    if row.at(column + offset).lower_ascii() != letter { return false }
  }

  not row.at(column + word.size).is_letter()
}

fn is_edge_mark(mark: u8) -> Bool { is_stroke(mark) or mark is '+' | '|' | ' ' }

// Returns none if the keyword isn't between two corners, as when it's only an arrow's label.
fn frame_titled(rows: [Row], kind: Kind, top: Int, keyword_at: Int) -> Frame? {
  row = rows[top]
  var edge_start = keyword_at
  while edge_start > 0 and is_edge_mark(row.at(edge_start - 1)) { edge_start -= 1 }

  var lefts = corners(rows, top, edge_start, keyword_at).reversed()
  if lefts.is_empty() { return none }
  var rights = corners(rows, top, keyword_at, row.marks.size)
  if rights.is_empty() { return none }

  // The nearest corners are likeliest, unless the edge runs on through them.
  lefts.sort_by(column => has_stroke(row, column, -1))
  rights.sort_by(column => has_stroke(row, column, 1))
  for left in lefts {
    for right in rights {
      if trace_down(rows, kind, top, left, right) is some(frame) { return frame }
    }
  }

  fail row.mistake(
    lefts[0],
    "this {kind.keyword} isn't closed; it needs sides and bottom corners in columns "
      + "{lefts[0] + 1} and {rights[0] + 1}",
  )
}

// The columns in `from..to` whose "+" is part of a line, and not of some text.
fn corners(rows: [Row], top: Int, from: Int, to: Int) -> List<Int> {
  row = rows[top]
  var columns = List<Int>()
  for column in from..to {
    if row.at(column) != '+' { continue }

    has_side = rows.get(top + 1) is some(below) and below.at(column) is '|' | '+'
    if has_side or has_stroke(row, column, -1) or has_stroke(row, column, 1) {
      columns.push(column)
    }
  }

  columns
}

// Whether there's a stroke on that side of a column, looking past a participant's line.
fn has_stroke(row: Row, column: Int, side: Int) -> Bool {
  is_stroke(row.at(if row.is_erased(column + side) { column + 2 * side } else { column + side }))
}

fn trace_down(rows: [Row], kind: Kind, top: Int, left: Int, right: Int) -> Frame? {
  var dividers = List<Int>()
  for index in top + 1..rows.size {
    row = rows[index]
    if row.at(left) == ' ' and row.at(right) == ' ' { return none }
    if row.at(left) != '+' or row.at(right) != '+' { continue }

    goes_on = rows.get(index + 1) is some(below) and continues_frame(below, left, right)
    is_divider = goes_on or (edge_text(row, left, right) is some(text) and opens_branch(row, text))
    if not is_divider {
      return Frame { kind, top, bottom: index, left, right, dividers }
    }

    dividers.push(index)
  }

  none
}

// Whether the row below an edge is more of the same frame: its sides, or after an empty branch, its
// next edge.
fn continues_frame(row: Row, left: Int, right: Int) -> Bool {
  if row.at(left) == '|' and row.at(right) == '|' { return true }
  if row.at(left) != '+' or row.at(right) != '+' { return false }

  text = edge_text(row, left, right) else return true
  opens_branch(row, text)
}

// Where the writing on a horizontal edge is, if it has any.
fn edge_text(row: Row, left: Int, right: Int) -> Span? {
  edge = row.marks[left..right]
  first = try edge.find_where(mark => not is_edge_mark(mark))
  last = try edge.find_last_where(mark => not is_edge_mark(mark))
  Span { first: left + first, last: left + last }
}

fn opens_branch(row: Row, text: Span) -> Bool {
  row.at(text.first) == '[' or has_word(row, text.first, "else")
}

// Erases a frame, once it has checked that no arrow would be lost or misplaced by that. The frames
// around it have to be erased first.
pub fn erase(edit rows: [Row], frame: Frame) {
  name = frame.describe(rows)
  if frame.kind is :alternative and frame.dividers.is_empty() {
    fail rows[frame.top].mistake(frame.left, "an alt needs an else; for a single branch, use opt")
  }

  if frame.kind is not :alternative and frame.dividers.first() is some(divider) {
    fail rows[divider].mistake(frame.left, "only an alt has branches, and this divides {name}")
  }

  for index in frame.top..=frame.bottom {
    edit row = rows[index]
    check_sides(row, frame, name)
    if row.at(frame.left) == '+' and row.at(frame.right) == '+' {
      check_edge(row, frame, is_top: index == frame.top)
      row.erase(frame.left, frame.right)
    } else {
      for side in [frame.left, frame.right] { row.erase(side, side) }
    }
  }
}

fn check_sides(row: Row, frame: Frame, name: Str) {
  for side in [frame.left, frame.right] {
    if row.at(side) is not ('|' | '+') { fail row.mistake(side, "expected the side of {name}") }
  }

  ink = row.ink() else panic("the sides were just seen")
  if ink.first < frame.left { fail row.mistake(ink.first, "this is outside {name}") }
  if ink.last > frame.right { fail row.mistake(ink.last, "this is outside {name}") }
}

fn check_edge(row: Row, frame: Frame, is_top: Bool) {
  text = edge_text(row, frame.left, frame.right) else return
  if grid.has_arrowhead(row.marks) {
    fail row.mistake(text.first, "an arrow can't share a row with a frame's edge")
  }

  if not (is_top or opens_branch(row, text)) {
    fail row.mistake(text.first, "expected \"else\", a [condition] or nothing on this edge")
  }
}
