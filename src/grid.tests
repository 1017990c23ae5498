test "box-drawing characters have the marks of their ASCII look-alikes" {
  expect read_rows("┌─┬╮ │◀═┼╌▶║")[0].marks == "+-++ |<-+->|".bytes
}

test "columns are counted as a terminal shows them" {
  row = read_rows("|注文 e\u{301}|")[0]
  expect row.marks == "|xxxx e|".bytes
  expect row.words(1, 6) == "注文 \u{e9}"
}

test "rows keep their line numbers when blank lines and comments are left out" {
  rows = read_rows("\u{feff}# title\r\n\r\n a\t\r\n  # note\r\n b")
  expect rows.map(row => row.position(1)).map(position => "{position}") == ["3:2", "5:2"]
}

test "a comment's position is where a terminal shows its #" {
  comments = find_comments("\u{feff}# a\n| # b\n  \t # c # d\n   \r # e")
  expect comments.map(position => "{position}") == ["1:1", "3:10", "4:2"]
}

test "what's erased is no longer read" {
  var row = read_row("| a|b |", 1)
  for column in [0, 3, 6] { row.erase(column, column) }
  expect row.ink() == Span { first: 2, last: 4 }
  expect row.words(0, 6) == "a b"
}

test "only what's between matched brackets is masked" {
  var row = read_row("]> [->] [> [[<]-] >", 1)
  row.mask_brackets()
  expect row.marks == "]> [aa] [> [aaaa] >".bytes
}

test "a tab or an escape is refused where it stands" {
  expect read_rows(each("a\n |\t|", "a\n |\u{1b}|")) fails BadDrawing {
    position: Position { line_number: 2, column: 3 },
    ..,
  }
}

test "every box-drawing character but the diagonals is a piece of a line" {
  for code in u32(0x2500)..=0x257f {
    character = Char(code)
    if character is not '\u{2571}'..='╳' { expect "|-+".has(read_rows("{character}")[0].at(0)) }
  }
}
