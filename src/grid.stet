// The drawing as rows and columns, the way that a terminal shows it.
import unicode
import ./messages

// Both count from 1.
pub data Position { line_number: Int, column: Int }

Position is Shown {
  fn text(self) -> Text { "{@line_number}:{@column}" }
}

pub data BadDrawing { position: Position, explanation: Text }

BadDrawing is Shown {
  fn text(self) -> Text { "{@position}: {@explanation}" }
}

// `marks` has one ASCII character for each column, so that readers needn't know about box-drawing
// or wide characters. Each reader erases what it has understood, and what's left over is a mistake.
pub type Row {
  pub readonly line_number: Int,
  pub readonly marks: List<u8>,
  source: Text,
  offsets: List<Int>,  // Where each column begins in `source`, and then where the last one ends.
}

// Columns from `first` to `last`, including both.
pub data Span { first: Int, last: Int }

// Two marks each stand for more than themselves. "~" is a tilde or any long dash, since neither is
// a stroke but both look like a shaft. "x" is that letter or any character that isn't listed, since
// both are writing. `Row.character` gives what an "x" stands for.
table mark_for(character: Char) -> u8 {
  '│' or '┃' or '║' or '┆' or '┊' or '╎' => '|'
  '┇' or '┋' or '╏' or '╽' or '╿'        => '|'
  '╵' or '╷' or '╹' or '╻'               => '|'
  '─' or '━' or '═' or '┄' or '┈' or '╌' => '-'
  '┅' or '┉' or '╍' or '╼' or '╾'        => '-'
  '╴' or '╶' or '╸' or '╺'               => '-'
  '┌'..='╋' or '╒'..='╰'                 => '+'
  '‒'..='―' or '−'                       => '~'
  '▶' or '►' or '▷' or '→'               => '>'
  '◀' or '◄' or '◁' or '←'               => '<'
  ' '..='~'                              => u8(Int(character))
  else                                   => if character.is_space() { ' ' } else { 'x' }
}

// An arrow's end may be this many columns from its line, which leaves room for one space.
pub const reach = 2

// Whether a horizontal line can be drawn with this mark.
pub fn is_stroke(mark: u8) -> Bool { mark is '-' | '=' | '.' }

// A shaft has gaps where it's dashed, and where it passes a participant's line.
pub fn is_shaft(mark: u8) -> Bool { is_stroke(mark) or mark == ' ' }

const tab_width = 8

// Where a terminal shows what comes next on a line. Unlike a row, a comment may have tabs in it.
fn position_after(start: Str, line_number: Int) -> Position {
  var column = 0
  for grapheme in unicode.graphemes(start) {
    column = match grapheme {
      "\t" => (column + 1).round_up(tab_width)
      "\r" => 0
      else => column + unicode.display_width(grapheme)
    }
  }

  Position { line_number, column: column + 1 }
}

fn lines_of(drawing: Str) -> List<Text> {
  messages.without_unseen(drawing).lines().map(line => copy line)
}

fn is_comment(line: Str) -> Bool { unicode.trim(line).starts_with("#") }

// The position of the "#" on each line that `read_rows` leaves out as a comment.
pub fn find_comments(drawing: Str) -> List<Position> {
  var comments = List<Position>()
  for index, line in lines_of(drawing) {
    if is_comment(line) { comments.push(position_after(line.cut('#').0, index + 1)) }
  }

  comments
}

// Leaves out blank lines and comments.
pub fn read_rows(drawing: Str) -> List<Row> {
  var rows = List<Row>()
  for index, line in lines_of(drawing) {
    if messages.find_inner_return(line) is some(offset) {
      fail BadDrawing {
        position: position_after(line[..offset], index + 1),
        explanation: messages.BadLine.inner_return.explanation,
      }
    }

    if unicode.trim(line).is_empty() or is_comment(line) { continue }
    rows.push(read_row(line.trim_end(), index + 1))
  }

  rows
}

fn read_row(line: Str, line_number: Int) -> Row {
  var marks = List<u8>(), offsets: List<Int> = [0], offset = 0
  for grapheme in unicode.graphemes(line) {
    (character, _) = grapheme.bytes.decode_char(0) else panic("a grapheme is never empty")
    if character.is_unsafe_to_print() {
      fail BadDrawing {
        position: Position { line_number, column: marks.size + 1 },
        explanation: "a tab or a control character has no fixed width; line things up with spaces",
      }
    }

    offset += grapheme.size
    for _ in 0..unicode.display_width(grapheme) {
      marks.push(mark_for(character))
      offsets.push(offset)
    }
  }

  Row { line_number, marks, source: line, offsets }
}

// The page is blank on both sides of a row.
pub fn Row.at(self, column: Int) -> u8 { @marks.get(column) else ' ' }

pub fn Row.position(self, column: Int) -> Position {
  Position { line_number: @line_number, column: column + 1 }
}

pub fn Row.mistake(self, column: Int, explanation: Str) -> BadDrawing {
  BadDrawing { position: @position(column), explanation }
}

pub fn Row.erase(edit self, first: Int, last: Int) {
  for column in first..=last { @marks[column] = ' ' }
}

// Makes all that's inside a matched pair of square brackets read as the letter "a".
pub fn Row.mask_brackets(edit self) {
  var open = List<Int>()
  for column in 0..@marks.size {
    if @marks[column] == '[' { open.push(column) }
    if @marks[column] == ']' and open.pop() is some(start) {
      for inside in start + 1..column { @marks[inside] = 'a' }
    }
  }
}

pub fn Row.is_erased(self, column: Int) -> Bool {
  @marks.get(column) == ' ' and not unicode.trim(@drawn(column)).is_empty()
}

pub fn Row.drawn(self, column: Int) -> Str { @source[@offsets[column]..@offsets[column + 1]] }

// The mark, except that an "x" gives way to the character that it stands for.
pub fn Row.character(self, column: Int) -> Char {
  if @at(column) != 'x' { return Char(@at(column)) }

  // A wide character is drawn in its first column.
  @drawn(column).chars.first() else @character(column - 1)
}

// Whether a "+" was drawn here, even if it has since been erased with a line.
pub fn Row.had_plus(self, column: Int) -> Bool {
  @at(column) == '+'
    or (@is_erased(column) and @drawn(column).chars.any(character => mark_for(character) == '+'))
}

// Whether a shaft leads away from `column`. A lone "=" or "." is more likely text, as in "i += 1".
pub fn Row.has_shaft(self, column: Int, outward: Int) -> Bool {
  mark = @at(column)
  next = @at(column + if @at(column + outward) == ' ' { 2 * outward } else { outward })
  mark == '-' or (is_stroke(mark) and (next == mark or next is '<' | '>' | '+'))
}

// Whether a line was erased on that side of `column`, with at most a space between.
pub fn Row.meets_line(self, column: Int, outward: Int) -> Bool {
  @is_erased(column + outward)
    or (@at(column + outward) == ' ' and @is_erased(column + 2 * outward))
}

// From the first mark that's left to the last, or none if the row is blank.
pub fn Row.ink(self) -> Span? {
  claim (result is none) == @marks.all(mark => mark == ' ')
  claim if result is some(span) {
    0 <= span.first <= span.last < @marks.size
      and @marks[span.first] != ' '
      and @marks[span.last] != ' '
      and every column, mark in @marks { mark == ' ' or span.first <= column <= span.last }
  }

  first = try @marks.find_where(mark => mark != ' ')
  Span { first, last: try @marks.find_last_where(mark => mark != ' ') }
}

// What's written from `first` to `last`, leaving out what has been erased.
pub fn Row.words(self, first: Int, last: Int) -> Text {
  var text = ""
  for column in first..=last {
    text.add(if @at(column) == ' ' { " " } else { @drawn(column) })
  }

  messages.normalize(text)
}
