// Checks that a frame is whole, and erases it so that only arrows and labels are left.
import ./clues { edge_text, has_branch_title, opens_branch }
import ./frames { Frame, unclosed }
import ./grid { Row, Span }
import ./shapes

// Erases a frame, once it has checked that no arrow would be lost or misplaced by that. The frames
// around it have to be erased first.
pub fn erase_frame(edit rows: [Row], frame: Frame, line_columns: [Int]) {
  claim if succeeds { (frame.kind is :alternative) == (frame.dividers.size > 0) }

  name = frame.describe(rows)
  check_closed(rows, frame)
  if frame.kind is :alternative and frame.dividers.is_empty() {
    fail rows[frame.top].mistake(frame.left, "an alt needs an else; for a single branch, use opt")
  }

  if frame.kind is not :alternative and frame.dividers.first() is some(divider) {
    fail rows[divider].mistake(frame.left, "only an alt has branches, and this divides {name}")
  }

  for index in frame.top..=frame.bottom {
    edit row = rows[index]
    check_sides(row, frame, name)
    if row.at(frame.left) == '+' and row.at(frame.right) == '+' {
      if index < frame.bottom { row.mask_brackets() }  // A condition is never an arrow.
      check_edge(row, frame, line_columns, is_top: index == frame.top)
      row.erase(frame.left, frame.right)
    } else {
      for side in [frame.left, frame.right] { row.erase(side, side) }
    }
  }
}

// The last edge has to look like a bottom, and not like a divider.
fn check_closed(rows: [Row], frame: Frame) {
  is_titled = has_branch_title(rows[frame.bottom], frame.left, frame.right)
  goes_on = rows.get(frame.bottom + 1) is some(below)
    and below.at(frame.left) == '|'
    and below.at(frame.right) == '|'
  if is_titled or goes_on {
    fail unclosed(rows[frame.top], frame.kind, frame.left, frame.right)
  }
}

fn check_sides(row: Row, frame: Frame, name: Str) {
  for side in [frame.left, frame.right] {
    if row.at(side) is not ('|' | '+') { fail row.mistake(side, "expected the side of {name}") }
  }

  ink = row.ink() else panic("the sides were just seen")
  if ink.first < frame.left { fail row.mistake(ink.first, "this is outside {name}") }
  if ink.last > frame.right { fail row.mistake(ink.last, "this is outside {name}") }
}

fn check_edge(row: Row, frame: Frame, line_columns: [Int], is_top: Bool) {
  text = edge_text(row, frame.left, frame.right) else return
  edge = Span { first: frame.left, last: frame.right }
  if shapes.has_arrow_on_edge(row, edge, text, line_columns) {
    fail row.mistake(text.first, "an arrow can't share a row with a frame's edge")
  }

  if not (is_top or opens_branch(row, text)) {
    fail row.mistake(text.first, "expected \"else\", a [condition] or nothing on this edge")
  }
}
