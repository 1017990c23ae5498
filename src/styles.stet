// Knows an arrow in a style that isn't read, so that it's never taken for a label or a title.
//
// No list of styles could be complete, so this goes by the shape. The text runs from one line to
// another, and apart from its head, it begins and ends with the same symbol, twice over. Once is
// enough if its only head is "<" or ">".
import unicode
import ./grid { Row, Span, is_stroke, reach }

// Whether there's such an arrow within `span`. `lines` are the columns where a frame's edge may
// hide a line.
pub fn has_other_arrow(row: Row, span: Span, lines: [Int] = []) -> Bool {
  for tip in span.first..=span.last {
    if not may_be_head(row, tip) { continue }

    for outward in [-1, 1] {
      if not reaches_line(row, lines, tip, outward) { continue }
      if ends_other_arrow(row, span, lines, tip, outward) { return true }
    }
  }

  false
}

fn ends_other_arrow(row: Row, span: Span, lines: [Int], tip: Int, outward: Int) -> Bool {
  is_pointed = row.at(tip) == if outward < 0 { '<' } else { '>' }
  var neck = past_head(row, tip, inward: -outward)
  if is_pointed and row.at(neck) == ' ' { neck -= outward }
  symbol = row.character(neck)
  if not unicode.is_punctuation_or_symbol(symbol) { return false }

  // An edge's own strokes are everywhere, so they only count between lines that can be seen.
  hidden = if is_stroke(row.at(neck)) { [] } else { lines }
  if not reaches_line(row, hidden, tip, outward) { return false }

  for end in span.first..=span.last {
    if (neck - end) * outward <= 0 or not reaches_line(row, hidden, end, -outward) { continue }
    if is_pointed and row.character(end) == symbol { return true }

    tail = if row.character(end) == symbol { end } else { past_head(row, end, inward: outward) }
    has_two_pairs = (neck - tail) * outward >= 3
      and has_pair(row, symbol, tail, inward: outward)
      and has_pair(row, symbol, neck, inward: -outward)
    if has_two_pairs { return true }
  }

  false
}

// An "x", an "o", or any symbol that isn't part of a frame's edge or of a condition's brackets.
const head_marks = ascii_set_where(mark => {
  mark is 'x' | 'X' | 'o' | 'O' or not (mark.is_letter() or mark.is_digit() or " -=.+|[]".has(mark))
})

inline fn may_be_head(row: Row, column: Int) -> Bool {
  if not head_marks.has(row.at(column)) { return false }

  character = row.character(column)
  character <= '~' or unicode.is_punctuation_or_symbol(character)
}

// Steps over a head, if there is one. It may be repeated, as in ">>".
fn past_head(row: Row, tip: Int, inward: Int) -> Int {
  if not may_be_head(row, tip) { return tip }

  var column = tip
  while row.character(column) == row.character(tip) { column += inward }
  column
}

// A dashed shaft has a space between the two.
fn has_pair(row: Row, symbol: Char, column: Int, inward: Int) -> Bool {
  next = column + if row.at(column + inward) == ' ' { 2 * inward } else { inward }
  row.character(column) == symbol and row.character(next) == symbol
}

fn reaches_line(row: Row, hidden: [Int], column: Int, outward: Int) -> Bool {
  beyond = row.at(column + outward)
  ends_here = is_stroke(beyond) or beyond is ' ' | '+'
  row.meets_line(column, outward)
    or (ends_here and hidden.any(line => 0 <= (line - column) * outward <= reach))
}
