// Finds the frames: boxes with a keyword in the top edge.
//
// Frames that overlap are drawn over one another, so this goes by their corners alone. Whether the
// rest of a frame is whole is only asked once they're known to nest.
import ./grid { BadDrawing, Position, Row, Span, is_stroke }
import ./shapes { ends_in_head, ends_in_tail }

pub table Kind | keyword: Str {
  repeated     | "loop"
  optional     | "opt"
  alternative  | "alt"
}

// The rows and columns of its edges. A divider is a row that splits it into branches.
pub data Frame { kind: Kind, top: Int, bottom: Int, left: Int, right: Int, dividers: List<Int> }
  where top < bottom
    and left < right
    and (every divider in dividers { top < divider < bottom })
    and every index in 1..dividers.size { dividers[index - 1] < dividers[index] }

pub fn Frame.is_on_line(self, lines: [Int]) -> Bool { lines.has(@left) or lines.has(@right) }

pub fn Frame.has_edge(self, row: Int) -> Bool {
  row == @top or row == @bottom or @dividers.has(row)
}

// The row of an edge, counting from 0 at the top. A branch is between one edge and the next.
pub spec fn Frame.edge(self, index: Int) -> Int {
  claim @top <= result <= @bottom

  if index <= 0 { @top } else if index > @dividers.size { @bottom } else { @dividers[index - 1] }
}

// A frame's position is its top left corner. Where frames overlap, a crossing can look just like
// one of the other corners, but the title marks this one.
pub fn Frame.start(self, rows: [Row]) -> Position { rows[@top].position(@left) }

pub fn Frame.describe(self, rows: [Row]) -> Text { "the {@kind.keyword} at {@start(rows)}" }

// Returns the frames in the order that they begin. `lines` are the columns of the participants'
// lines, which have to be erased first. A frame with a side on one is found too, to be refused.
pub fn find(rows: [Row], lines: [Int]) -> List<Frame> {
  claim if succeeds {
    every frame in result { 0 <= frame.top and frame.bottom < rows.size }
  }

  var frames = List<Frame>()
  for top, row in rows {
    if ends_in_head(row) { continue }

    for column in 0..row.marks.size {
      kind = Kind.all.first_where(each => has_word(row, column, each.keyword)) else continue
      if frame_titled(rows, lines, kind, top, column) is some(frame) { frames.push(frame) }
    }
  }

  frames
}

fn has_word(row: Row, column: Int, word: Str) -> Bool {
  for offset, letter in word.bytes {
    if row.at(column + offset).lower_ascii() != letter { return false }
  }

  not row.at(column + word.size).is_letter()
}

fn is_edge_mark(mark: u8) -> Bool { is_stroke(mark) or mark is '+' | '|' | ' ' }

// Returns none if the keyword isn't between two corners, as when it's only an arrow's label.
fn frame_titled(rows: [Row], lines: [Int], kind: Kind, top: Int, keyword_at: Int) -> Frame? {
  claim if succeeds and result is some(frame) { frame.top == top and frame.bottom < rows.size }

  row = rows[top]
  var lefts = corners(rows, lines, top, edge_start(row, keyword_at), keyword_at).reversed()
  if lefts.is_empty() { return frame_on_line(rows, lines, kind, top, keyword_at) }
  var rights = corners(rows, lines, top, keyword_at, row.marks.size)
  if rights.is_empty() { return frame_on_line(rows, lines, kind, top, keyword_at) }

  // The nearest corners are likeliest, unless lines run on through them.
  lefts.sort_by(column => is_run_through(rows, top, column, outward: -1))
  rights.sort_by(column => is_run_through(rows, top, column, outward: 1))
  var broken: Frame? = none  // If nothing better is found, erasing this says where it's broken.
  for left in lefts {
    for right in rights {
      frame = trace_down(rows, kind, top, left, right) else continue
      if rows[top..frame.bottom].all(each => may_have_sides(each, left, right)) { return frame }
      if broken is none { broken = frame }
    }
  }

  found = frame_on_line(rows, lines, kind, top, keyword_at) else broken
  if found is none { fail unclosed(row, kind, lefts[0], rights[0]) }
  found
}

// The first column of the edge that may lead up to a keyword.
fn edge_start(row: Row, keyword_at: Int) -> Int {
  var start = keyword_at
  while start > 0 and is_edge_mark(row.at(start - 1)) { start -= 1 }
  start
}

// The frame with this keyword, if it has one side or both on a participant's line.
fn frame_on_line(rows: [Row], lines: [Int], kind: Kind, top: Int, keyword_at: Int) -> Frame? {
  claim if result is some(frame) { frame.top == top and frame.bottom < rows.size }

  row = rows[top]
  start = edge_start(row, keyword_at)
  lefts = lines.filter(line => start <= line < keyword_at and ends_on_line(row, line, outward: -1))
    + corners(rows, lines, top, start, keyword_at).reversed()
  if lefts.is_empty() { return none }

  rights = lines.filter(line => keyword_at < line and ends_on_line(row, line, outward: 1))
    + corners(rows, lines, top, keyword_at, row.marks.size)
  for left in lefts {
    for right in rights {
      if not (lines.has(left) or lines.has(right)) { continue }
      if trace_along_line(rows, lines, kind, top, left, right) is some(frame) { return frame }
    }
  }

  none
}

// Whether an edge has its corner on this line. One that only crosses the line goes on beyond it.
fn ends_on_line(row: Row, line: Int, outward: Int) -> Bool {
  if not row.had_plus(line) { return false }

  beyond = if outward < 0 { row.marks[..line] } else { row.marks[line + 1..] }
  not beyond.any(mark => mark == '+' or is_stroke(mark))
}

// A side that's on a line says nothing of where its frame ends, so this goes by the edges.
fn trace_along_line(
  rows: [Row],
  lines: [Int],
  kind: Kind,
  top: Int,
  left: Int,
  right: Int,
) -> Frame? {
  claim if result is some(frame) { frame.top == top and frame.bottom < rows.size }

  clear_sides = [left, right].filter(side => not lines.has(side))
  var edges = List<Int>()
  for index in top + 1..rows.size {
    row = rows[index]
    if clear_sides.any(side => is_bare(row, side)) { break }

    has_corners = [(left, -1), (right, 1)].all(((side, outward)) => {
      if lines.has(side) { ends_on_line(row, side, outward) } else { row.at(side) == '+' }
    })

    if not has_corners or ends_in_head(row) { continue }
    if edge_text(row, left, right) is some(text) and not opens_branch(row, text) { break }
    if row.marks[left..right].any(mark => is_stroke(mark)) { edges.push(index) }
  }

  bottom = try edges.pop()
  if not lines.has(right) and runs_on_below(rows, bottom, right) { return none }
  if edge_text(rows[bottom], left, right) is not none { return none }

  Frame { kind, top, bottom, left, right, dividers: edges }
}

// Whether a side goes on below a corner. That makes it a crossing, or the top of a hook.
fn runs_on_below(rows: [Row], index: Int, column: Int) -> Bool {
  below = rows.get(index + 1) else return false
  below.at(column) == '|' or (below.at(column) is '+' | '\'' and ends_in_head(below))
}

fn unclosed(top: Row, kind: Kind, left: Int, right: Int) -> BadDrawing {
  top.mistake(
    left,
    "this {kind.keyword} isn't closed; it needs sides and bottom corners in columns "
      + "{left + 1} and {right + 1}",
  )
}

// The columns in `from..to` whose "+" is part of a line, and not of some text. A good frame's sides
// are clear of the participants' lines, so a "+" on one of those is left out.
fn corners(rows: [Row], lines: [Int], top: Int, from: Int, to: Int) -> List<Int> {
  row = rows[top]
  var columns = List<Int>()
  for column in from..to {
    if not may_be_corner(rows, top, column) or lines.has(column) { continue }

    if has_stroke(row, column, -1) or has_stroke(row, column, 1) or runs_down(rows, top, column) {
      columns.push(column)
    }
  }

  columns
}

// A "+" isn't a corner if it's in the middle of some writing, as in "i += 1", with no line to it.
fn may_be_corner(rows: [Row], index: Int, column: Int) -> Bool {
  row = rows[index]
  if row.at(column) != '+' { return false }

  not is_in_writing(row, column)
    or [-1, 1].any(side => row.has_shaft(column + side, outward: side))
    or [index - 1, index + 1].any(next => rows.get(next) is some(other) and has_side(other, column))
}

fn has_side(row: Row, column: Int) -> Bool {
  row.at(column) == '|' and not is_in_writing(row, column)
}

fn is_in_writing(row: Row, column: Int) -> Bool {
  before = row.marks[..column].trim_chars(ascii_set(" +|")).last() else return false
  not is_edge_mark(before) and row.marks[column + 1..].any(mark => mark is not (' ' | '|'))
}

// Whether there's a stroke on that side of a column, looking past a participant's line.
fn has_stroke(row: Row, column: Int, side: Int) -> Bool {
  is_stroke(row.at(if row.is_erased(column + side) { column + 2 * side } else { column + side }))
}

// Whether a side hangs from a "+", looking past whatever is drawn across it.
fn runs_down(rows: [Row], top: Int, column: Int) -> Bool {
  below = rows[top + 1..].first_where(row => not may_hide_side(row, column))
  below is some(row) and row.at(column) is '|' | '+'
}

// Whether a line leaves a "+" in a way that it wouldn't leave a top corner: upward, or outward.
fn is_run_through(rows: [Row], top: Int, column: Int, outward: Int) -> Bool {
  above = rows[..top].last_where(row => not may_hide_side(row, column))
  runs_up = above is some(row) and row.at(column) is '|' | '+'
  runs_up or has_stroke(rows[top], column, outward) or rows[top].at(column + outward) == '+'
}

// Follows both sides as far as they go. The last edge that joins them is the bottom, whatever is
// written on it, since that may belong to another frame.
fn trace_down(rows: [Row], kind: Kind, top: Int, left: Int, right: Int) -> Frame? {
  claim if result is some(frame) { frame.top == top and frame.bottom < rows.size }

  var edges = List<Int>()
  for index in top + 1..rows.size {
    row = rows[index]
    if not edges.is_empty() and not may_have_sides(row, left, right) { break }
    if is_bare(row, left) and is_bare(row, right) { break }
    is_edge = may_be_corner(rows, index, left)
      and may_be_corner(rows, index, right)
      and not ends_in_head(row)
    if not is_edge { continue }

    fewest_edges = if kind is :alternative { 2 } else { 1 }
    is_complete =
      edges.size >= fewest_edges and not has_branch_title(rows[edges[edges.size - 1]], left, right)
    if is_complete and begins_frame(rows, index, left, right) { break }

    edges.push(index)
  }

  bottom = try edges.pop()

  // An edge that runs on past a side is another frame's, which only crosses this one.
  edges.retain(
    edge => not has_stroke(rows[edge], left, -1) and not has_stroke(rows[edge], right, 1)
  )
  Frame { kind, top, bottom, left, right, dividers: edges }
}

// Whether this is the top of a new frame in just these columns.
fn begins_frame(rows: [Row], index: Int, left: Int, right: Int) -> Bool {
  row = rows[index]
  text = edge_text(row, left, right) else return false
  has_nearer_corner = row.marks[left..text.first].trim_chars("+").has('+')
  is_own = not opens_branch(row, text) and not has_nearer_corner
  hangs_from_above = ends_with_side(rows[..index], left) or ends_with_side(rows[..index], right)
  has_sides = runs_down(rows, index, left) and runs_down(rows, index, right)
  is_own and has_sides and not hangs_from_above and not has_stroke(row, right, 1)
}

// Whether a side runs down to the last of these rows, looking past straight arrows across it.
fn ends_with_side(rows: [Row], column: Int) -> Bool {
  for row in reverse rows {
    if row.at(column) == '|' { return true }
    if not (ends_in_head(row) and ends_in_tail(row)) { break }

    has_shafts = [-1, 1].all(side => row.has_shaft(column + side, outward: side))
    if row.at(column) == '+' and has_shafts { return true }
  }

  false
}

// Whether a frame's sides are in these columns, or could be hidden there by an edge or an arrow.
fn may_have_sides(row: Row, left: Int, right: Int) -> Bool {
  not is_bare(row, left) and not is_bare(row, right)
}

fn may_hide_side(row: Row, column: Int) -> Bool {
  row.at(column) is not ('|' | '+') and not is_bare(row, column)
}

// Whether nothing is drawn here. A single space, between two words or dashes, is part of them.
fn is_bare(row: Row, column: Int) -> Bool {
  besides = [column - 1, column + 1]
  is_wide = besides.any(beside => row.at(beside) == ' ' and not row.is_erased(beside))
  is_between_lines = besides.all(beside => row.at(beside) is ' ' | '|')
  row.at(column) == ' ' and (is_wide or is_between_lines)
}

// Where the writing on a horizontal edge is, if it has any.
fn edge_text(row: Row, left: Int, right: Int) -> Span? {
  edge = row.marks[left..right]
  first = try edge.find_where(mark => not is_edge_mark(mark))
  last = try edge.find_last_where(mark => not is_edge_mark(mark))
  Span { first: left + first, last: left + last }
}

fn opens_branch(row: Row, text: Span) -> Bool {
  row.at(text.first) == '[' or has_word(row, text.first, "else")
}

fn has_branch_title(row: Row, left: Int, right: Int) -> Bool {
  edge_text(row, left, right) is some(text) and opens_branch(row, text)
}

// Erases a frame, once it has checked that no arrow would be lost or misplaced by that. The frames
// around it have to be erased first.
pub fn erase(edit rows: [Row], frame: Frame, lines: [Int]) {
  claim if succeeds { (frame.kind is :alternative) == (frame.dividers.size > 0) }

  name = frame.describe(rows)
  check_closed(rows, frame)
  if frame.kind is :alternative and frame.dividers.is_empty() {
    fail rows[frame.top].mistake(frame.left, "an alt needs an else; for a single branch, use opt")
  }

  if frame.kind is not :alternative and frame.dividers.first() is some(divider) {
    fail rows[divider].mistake(frame.left, "only an alt has branches, and this divides {name}")
  }

  for index in frame.top..=frame.bottom {
    edit row = rows[index]
    check_sides(row, frame, name)
    if row.at(frame.left) == '+' and row.at(frame.right) == '+' {
      if index < frame.bottom { row.mask_brackets() }  // A condition is never an arrow.
      check_edge(row, frame, lines, is_top: index == frame.top)
      row.erase(frame.left, frame.right)
    } else {
      for side in [frame.left, frame.right] { row.erase(side, side) }
    }
  }
}

// The last edge has to look like a bottom, and not like a divider.
fn check_closed(rows: [Row], frame: Frame) {
  is_titled = has_branch_title(rows[frame.bottom], frame.left, frame.right)
  goes_on = rows.get(frame.bottom + 1) is some(below)
    and below.at(frame.left) == '|'
    and below.at(frame.right) == '|'
  if is_titled or goes_on {
    fail unclosed(rows[frame.top], frame.kind, frame.left, frame.right)
  }
}

fn check_sides(row: Row, frame: Frame, name: Str) {
  for side in [frame.left, frame.right] {
    if row.at(side) is not ('|' | '+') { fail row.mistake(side, "expected the side of {name}") }
  }

  ink = row.ink() else panic("the sides were just seen")
  if ink.first < frame.left { fail row.mistake(ink.first, "this is outside {name}") }
  if ink.last > frame.right { fail row.mistake(ink.last, "this is outside {name}") }
}

fn check_edge(row: Row, frame: Frame, lines: [Int], is_top: Bool) {
  text = edge_text(row, frame.left, frame.right) else return
  edge = Span { first: frame.left, last: frame.right }
  if shapes.has_arrow_on_edge(row, edge, text, lines) {
    fail row.mistake(text.first, "an arrow can't share a row with a frame's edge")
  }

  if not (is_top or opens_branch(row, text)) {
    fail row.mistake(text.first, "expected \"else\", a [condition] or nothing on this edge")
  }
}
