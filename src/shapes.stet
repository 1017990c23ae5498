// Tells an arrow from text. A label and the words on a frame's edge may say almost anything, so an
// arrow that's drawn in either place would be lost without a word, unless it's known by its shape.
//
// The participants' lines have been erased by now, though a row still knows where they were. A head
// has a tip, and then a neck where its shaft begins. `outward` is the way that it points: -1 for
// left, and 1 for right.
import unicode
import ./grid { BadDrawing, Row, Span, is_shaft, is_stroke, reach }

// In a label

// Refuses a label that's more likely an arrow, or a part of one. Some text fails several of these
// checks, so their order decides what the user is told.
pub fn check_label(row: Row, span: Span) {
  // "--x-->" or "+---" is what's left of a broken arrow or frame, or of two arrows on one row.
  marks = concat([" ", row.marks[span.first..span.last + 1], " "])
  if has_arrowhead(marks) or line_fragments.any(fragment => marks.contains(fragment)) {
    fail row.mistake(
      span.first,
      "this isn't a label, one whole arrow, or part of a loop, opt or alt",
    )
  }

  // "|== a =>|" has too little shaft to be known by its marks alone, but it joins two lines.
  for column in span.first..=span.last {
    if ends_arrow(row, column, -1) or ends_arrow(row, column, 1) { fail second_head(row, column) }
  }

  // "|- hello >|" has no stroke at its neck, so the checks above see no head.
  if is_arrow_with_bad_shaft(row, span) {
    fail row.mistake(span.first, "an arrow needs a shaft of \"-\", \"=\" or \".\" up to its head")
  }

  // "hi     a note" is two things, and only one of them could be the label.
  check_unbroken(row, span)

  // "|--lost--x|" and "|<··· ready ···|" have a head or a shaft that none of those know.
  if has_arrow_in_other_style(row, span, line_columns: []) {
    fail row.mistake(
      span.first,
      `an arrow needs a shaft of "-", "=" or ".", and "<" or ">" as its head`,
    )
  }
}

const line_fragments: List<Text> = ["|", "---", " -- ", "- -", "===", "....", "+-", "-+"]

// A label in an arrow needs this check too, first. The strokes around it count as the shaft, so a
// second arrow on the row may leave nothing in `span` but its head.
pub fn check_label_in_shaft(row: Row, span: Span) {
  Span { first, last } = span
  for column in first..=last {
    touches_line = (row.at(column) == '>' and row.is_erased(column + 1))
      or (row.at(column) == '<' and row.is_erased(column - 1))
    if touches_line { fail second_head(row, column) }
  }

  // With no space to set it off, this is the head of the shaft that it touches.
  if row.at(first) == '>' and is_stroke(row.at(first - 1)) { fail second_head(row, first) }
  if row.at(last) == '<' and is_stroke(row.at(last + 1)) { fail second_head(row, last) }
}

// A gap of three columns parts two things, unless it's a line with a space on each side.
pub fn check_unbroken(row: Row, span: Span) {
  for column in span.first + 1..span.last {
    if row.marks[column - 1..column + 2] == "   ".bytes and not row.is_erased(column) {
      fail row.mistake(column - 1, "this gap is too wide to be inside one arrow or one label")
    }
  }
}

pub fn second_head(row: Row, column: Int) -> BadDrawing {
  row.mistake(column, "a row can hold one arrow, with one head")
}

// Whether an arrow runs from one line to another, with its head at `tip`. Without such a tail, a
// head with a single stroke is only text, as in "x <= 5".
fn ends_arrow(row: Row, tip: Int, outward: Int) -> Bool {
  if not points_at_line(row, tip, outward) { return false }

  for tail, mark in row.marks {
    is_behind = (tip - tail) * outward > 0
    if is_behind and is_stroke(mark) and row.meets_line(tail, -outward) { return true }
  }

  false
}

// Whether the whole label runs from line to line, with "<" or ">" at one end. Unlike
// `has_arrow_in_other_style`, this takes only a few marks for a shaft, so it can allow the two ends
// to differ, or the neck to be missing. It goes by where the label ends, so it's no use on an edge.
fn is_arrow_with_bad_shaft(row: Row, span: Span) -> Bool {
  points_right = row.at(span.last) == '>'
    and [span.first, span.last - 1].all(column => may_be_shaft(row.at(column)))
  points_left = row.at(span.first) == '<'
    and [span.last, span.first + 1].all(column => may_be_shaft(row.at(column)))
  (points_right or points_left) and row.meets_line(span.first, -1) and row.meets_line(span.last, 1)
}

// A long dash has the mark "~".
fn may_be_shaft(mark: u8) -> Bool { is_shaft(mark) or mark is '~' | '_' }

// On a frame's edge

// Whether there's an arrow on `edge`, whose writing is at `text`. An edge is made of strokes and
// may have gaps, so unlike in a label, only a head gives an arrow away. It may also be drawn over
// the participants' lines, so their columns are needed.
pub fn has_arrow_on_edge(row: Row, edge: Span, text: Span, line_columns: [Int]) -> Bool {
  // "->" and "<==" are never text.
  if has_arrowhead(row.marks) { return true }

  // "=>" and "<." may be, as in "x <= 5". They're an arrow's if they point at a line that can be
  // seen, or else if the shaft goes back to another line.
  for tip in text.first..=text.last {
    for outward in [-1, 1] {
      if points_at_line(row, tip, outward) { return true }
      if joins_hidden_lines(row, line_columns, tip, outward) { return true }
    }
  }

  // "|~~ ping ~~>|" has no stroke at its neck, and "|--lost--x|" has neither "<" nor ">".
  has_arrow_in_other_style(row, edge, line_columns)
}

// Whether an arrow runs from one line's column to another's, with its head at `tip`. The edge may
// hide both lines, so the arrow is known by a stroke that begins at its tail.
fn joins_hidden_lines(row: Row, line_columns: [Int], tip: Int, outward: Int) -> Bool {
  Head { neck, .. } = plain_head(row, tip, outward) else return false
  if not is_within_reach(line_columns, tip, outward) { return false }

  stroke = row.at(neck)
  for line in line_columns {
    if row.at(line - outward) == stroke { continue }

    for distance in 0..=reach {
      tail = line + distance * outward
      if (neck - tail) * outward > 0 and row.at(tail) == stroke { return true }
    }
  }

  false
}

// Such a row is an arrow and not an edge, even if it crosses two sides with a "+".
pub fn ends_in_head(row: Row) -> Bool {
  between_sides = row.marks.trim_chars(ascii_set("| "))
  between_sides.starts_with("<") or between_sides.ends_with(">")
}

pub fn ends_in_tail(row: Row) -> Bool {
  between_sides = row.marks.trim_chars(ascii_set("| "))
  [between_sides.first(), between_sides.last()].any(end => end is some(mark) and is_stroke(mark))
}

// In either place

// These heads have enough shaft that they're never text, wherever they are.
const arrowheads: List<Text> = [
  "->", "- >", "==>", "= =>", "..>", ". .>",
  "<-", "< -", "<==", "<= =", "<..", "<. .",
]

pub fn has_arrowhead(marks: [u8]) -> Bool { arrowheads.any(head => marks.contains(head)) }

fn points_at_line(row: Row, tip: Int, outward: Int) -> Bool {
  plain_head(row, tip, outward) is not none and row.meets_line(tip, outward)
}

// Whether there's an arrow anywhere within `span`, in a style that isn't read. No list of styles
// could be complete, so its shaft may be of any symbol. To be told from text, it has to run from
// one line to another, and apart from its head, begin and end with that symbol twice over. Once is
// enough if its only head is "<" or ">". `line_columns` are where an edge may hide a line.
fn has_arrow_in_other_style(row: Row, span: Span, line_columns: [Int]) -> Bool {
  for tip in span.first..=span.last {
    if not may_be_head(row, tip) { continue }

    for outward in [-1, 1] {
      if not reaches_line(row, line_columns, tip, outward) { continue }
      if ends_other_arrow(row, span, line_columns, tip, outward) { return true }
    }
  }

  false
}

fn ends_other_arrow(row: Row, span: Span, line_columns: [Int], tip: Int, outward: Int) -> Bool {
  Head { neck, .. } = head_at(row, tip, outward)
  symbol = row.character(neck)
  if not unicode.is_punctuation_or_symbol(symbol) { return false }

  // An edge's own strokes are everywhere, so they only count between lines that can be seen.
  hidden = if is_stroke(row.at(neck)) { [] } else { line_columns }
  if not reaches_line(row, hidden, tip, outward) { return false }

  for end in span.first..=span.last {
    if (neck - end) * outward <= 0 or not reaches_line(row, hidden, end, -outward) { continue }
    if is_pointed(row, tip, outward) and row.character(end) == symbol { return true }

    has_second_head = row.character(end) != symbol and may_be_head(row, end)
    tail = if has_second_head { end + head_at(row, end, -outward).width * outward } else { end }
    has_two_pairs = (neck - tail) * outward >= 3
      and has_pair(row, symbol, tail, inward: outward)
      and has_pair(row, symbol, neck, inward: -outward)
    if has_two_pairs { return true }
  }

  false
}

// A dashed shaft has a space between the two.
fn has_pair(row: Row, symbol: Char, column: Int, inward: Int) -> Bool {
  next = column + if row.at(column + inward) == ' ' { 2 * inward } else { inward }
  row.character(column) == symbol and row.character(next) == symbol
}

fn reaches_line(row: Row, hidden: [Int], column: Int, outward: Int) -> Bool {
  beyond = row.at(column + outward)
  ends_here = is_stroke(beyond) or beyond is ' ' | '+'
  row.meets_line(column, outward) or (ends_here and is_within_reach(hidden, column, outward))
}

fn is_within_reach(line_columns: [Int], column: Int, outward: Int) -> Bool {
  line_columns.any(line => 0 <= (line - column) * outward <= reach)
}

// Heads

// `width` is how many columns it takes, and `neck` is the column where its shaft should begin.
pub data Head { width: Int, neck: Int }

// The head at `tip`, if it's in the style that's read: "<" or ">", with a stroke at its neck.
pub inline fn plain_head(row: Row, tip: Int, outward: Int) -> Head? {
  claim if result is some(head) {
    head.width > 0 and row.at(tip) == if outward < 0 { '<' } else { '>' }
  }

  if not is_pointed(row, tip, outward) { return none }

  head = head_at(row, tip, outward)
  if is_stroke(row.at(head.neck)) { head } else { none }
}

// Takes whatever is at `tip` for a head. It may be repeated, as in ">>", and a space may part "<"
// or ">" from its neck.
fn head_at(row: Row, tip: Int, outward: Int) -> Head {
  claim result.width > 0

  var width = 1
  while row.character(tip - width * outward) == row.character(tip) { width += 1 }
  behind = tip - width * outward
  has_space = is_pointed(row, tip, outward) and row.at(behind) == ' '
  Head { width, neck: if has_space { behind - outward } else { behind } }
}

fn is_pointed(row: Row, tip: Int, outward: Int) -> Bool {
  row.at(tip) == if outward < 0 { '<' } else { '>' }
}

// An "x", an "o", or any symbol that isn't part of a frame's edge or of a condition's brackets.
const head_marks = ascii_set_where(mark => {
  mark is 'x' | 'X' | 'o' | 'O' or not (mark.is_letter() or mark.is_digit() or " -=.+|[]".has(mark))
})

inline fn may_be_head(row: Row, column: Int) -> Bool {
  if not head_marks.has(row.at(column)) { return false }

  character = row.character(column)
  character <= '~' or unicode.is_punctuation_or_symbol(character)
}
