// Small questions about the picture around a frame. Arrows, titles and other frames may be drawn
// across it, so most of them only say what could be there.
import ./grid { Row, Span, is_stroke }
import ./shapes { ends_in_head, ends_in_tail }

// Corners

// The columns in `from..to` whose "+" is part of a line, and not of some text. A good frame's sides
// are clear of the participants' lines, so a "+" on one of those is left out.
pub fn corners(rows: [Row], line_columns: [Int], top: Int, from: Int, to: Int) -> List<Int> {
  row = rows[top]
  var columns = List<Int>()
  for column in from..to {
    if not may_be_corner(rows, top, column) or line_columns.has(column) { continue }

    if has_stroke(row, column, -1) or has_stroke(row, column, 1) or runs_down(rows, top, column) {
      columns.push(column)
    }
  }

  columns
}

// A "+" isn't a corner if it's in the middle of some writing, as in "i += 1", with no line to it.
pub fn may_be_corner(rows: [Row], index: Int, column: Int) -> Bool {
  row = rows[index]
  if row.at(column) != '+' { return false }

  not is_in_writing(row, column)
    or [-1, 1].any(side => row.has_shaft(column + side, outward: side))
    or [index - 1, index + 1].any(next => rows.get(next) is some(other) and has_side(other, column))
}

// Whether a line leaves a "+" in a way that it wouldn't leave a top corner: upward, or outward.
pub fn is_run_through(rows: [Row], top: Int, column: Int, outward: Int) -> Bool {
  above = rows[..top].last_where(row => not may_hide_side(row, column))
  runs_up = above is some(row) and row.at(column) is '|' | '+'
  runs_up or has_stroke(rows[top], column, outward) or rows[top].at(column + outward) == '+'
}

// Whether an edge has its corner on this line. One that only crosses the line goes on beyond it.
pub fn ends_on_line(row: Row, line: Int, outward: Int) -> Bool {
  if not row.had_plus(line) { return false }

  beyond = if outward < 0 { row.marks[..line] } else { row.marks[line + 1..] }
  not beyond.any(mark => mark == '+' or is_stroke(mark))
}

fn is_in_writing(row: Row, column: Int) -> Bool {
  before = row.marks[..column].trim_chars(ascii_set(" +|")).last() else return false
  not is_edge_mark(before) and row.marks[column + 1..].any(mark => mark is not (' ' | '|'))
}

// Sides

// Whether a frame's sides are in these columns, or could be hidden there by an edge or an arrow.
pub fn may_have_sides(row: Row, left: Int, right: Int) -> Bool {
  not is_bare(row, left) and not is_bare(row, right)
}

// Whether nothing is drawn here. A single space, between two words or dashes, is part of them.
pub fn is_bare(row: Row, column: Int) -> Bool {
  besides = [column - 1, column + 1]
  is_wide = besides.any(beside => row.at(beside) == ' ' and not row.is_erased(beside))
  is_between_lines = besides.all(beside => row.at(beside) is ' ' | '|')
  row.at(column) == ' ' and (is_wide or is_between_lines)
}

// Whether a side goes on below a corner. That makes it a crossing, or the top of a hook.
pub fn runs_on_below(rows: [Row], index: Int, column: Int) -> Bool {
  below = rows.get(index + 1) else return false
  has_joint = below.at(column) == '\'' or may_be_corner(rows, index + 1, column)
  below.at(column) == '|' or (has_joint and ends_in_head(below))
}

fn has_side(row: Row, column: Int) -> Bool {
  row.at(column) == '|' and not is_in_writing(row, column)
}

fn may_hide_side(row: Row, column: Int) -> Bool {
  row.at(column) is not ('|' | '+') and not is_bare(row, column)
}

// Whether a side hangs from a "+", looking past whatever is drawn across it.
fn runs_down(rows: [Row], top: Int, column: Int) -> Bool {
  below = rows[top + 1..].first_where(row => not may_hide_side(row, column))
  below is some(row) and row.at(column) is '|' | '+'
}

// Whether a side runs down to the last of these rows, looking past straight arrows across it.
fn ends_with_side(rows: [Row], column: Int) -> Bool {
  for row in reverse rows {
    if row.at(column) == '|' { return true }
    if not (ends_in_head(row) and ends_in_tail(row)) { break }

    has_shafts = [-1, 1].all(side => row.has_shaft(column + side, outward: side))
    if row.at(column) == '+' and has_shafts { return true }
  }

  false
}

// Edges

// The first column of the edge that may lead up to a keyword.
pub fn edge_start(row: Row, keyword_at: Int) -> Int {
  var start = keyword_at
  while start > 0 and is_edge_mark(row.at(start - 1)) { start -= 1 }
  start
}

// Whether there's a stroke on that side of a column, looking past a participant's line.
pub fn has_stroke(row: Row, column: Int, side: Int) -> Bool {
  is_stroke(row.at(if row.is_erased(column + side) { column + 2 * side } else { column + side }))
}

// Whether this is the top of a new frame in just these columns.
pub fn begins_frame(rows: [Row], index: Int, left: Int, right: Int) -> Bool {
  row = rows[index]
  text = edge_text(row, left, right) else return false
  has_nearer_corner = row.marks[left..text.first].trim_chars("+").has('+')
  is_own = not opens_branch(row, text) and not has_nearer_corner
  hangs_from_above = ends_with_side(rows[..index], left) or ends_with_side(rows[..index], right)
  has_sides = runs_down(rows, index, left) and runs_down(rows, index, right)
  is_own and has_sides and not hangs_from_above and not has_stroke(row, right, 1)
}

fn is_edge_mark(mark: u8) -> Bool { is_stroke(mark) or mark is '+' | '|' | ' ' }

// Writing

pub fn has_word(row: Row, column: Int, word: Str) -> Bool {
  for offset, letter in word.bytes {
    if row.at(column + offset).lower_ascii() != letter { return false }
  }

  not row.at(column + word.size).is_letter()
}

// Where the writing on a horizontal edge is, if it has any.
pub fn edge_text(row: Row, left: Int, right: Int) -> Span? {
  edge = row.marks[left..right]
  first = try edge.find_where(mark => not is_edge_mark(mark))
  last = try edge.find_last_where(mark => not is_edge_mark(mark))
  Span { first: left + first, last: left + last }
}

pub fn opens_branch(row: Row, text: Span) -> Bool {
  row.at(text.first) == '[' or has_word(row, text.first, "else")
}

pub fn has_branch_title(row: Row, left: Int, right: Int) -> Bool {
  edge_text(row, left, right) is some(text) and opens_branch(row, text)
}
