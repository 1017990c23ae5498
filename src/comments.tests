// Puts comments among messages and arrows. Nothing else may be skipped along with them.
import random
import server/scenarios
import ./command { lone_return, matched, refused, seqcheck }
import ./diagram
import ./drawing { Page, any_page }
import ./messages { Message }
import ./samples { greeting }

table Entry | written: Str {
  message   | " A -> B: #1"
  comment   | "# A -> B"
  indented  | "\u{a0} #"
  blank     | " \u{3000}"
}

table Ending | written: Str {
  lf         | "\n"
  crlf       | "\r\n"
  doubled    | "\r\r\n"
  cr         | "\r"
  spaced_cr  | " \r\t"
}

test "each message in a log is read, unless its line runs on past a carriage return" (
  entries: List<(Entry, Ending)>,
) {
  var log = "", is_line_used = false, runs_on = false
  for (entry, ending) in entries {
    log += "{entry.written}{ending.written}"
    if entry != :blank {
      if is_line_used { runs_on = true }
      is_line_used = true
    }

    if ending.written.has('\n') { is_line_used = false }
  }

  var found = List<Message>()
  for line in log.lines() {
    message = messages.parse_line(line) catch e {
      expect runs_on and e.explanation.contains("carriage return")
      return
    }

    if message is some(parsed) { found.push(parsed) }
  }

  expect found.size == entries.count(((entry, _)) => entry == :message)
  expect not runs_on
}

// The page's lines, with another one put in before `line`.
fn with_line(page: Page, line: Int, added: Str) -> List<Text> {
  var lines = List.filled_by(page.lines.size, index => page.line_text(index))
  lines.insert(line, added)
  lines
}

fn messages_in(drawing: Str) -> List<Message> {
  diagram.read(drawing).arrows.filter_map(arrow => arrow?.message)
}

test "each arrow is read, unless its line runs on past a carriage return" (seed: u64) {
  var rng = random.new(seed)
  page = any_page(edit rng, seed)
  for _ in 0..10 {
    comment_at = rng.below(page.lines.size)
    lines = with_line(page, comment_at, "# a note")
    odd_at = if rng.below(2) == 0 { comment_at } else { rng.below(page.lines.size) }
    odd = Ending.all[rng.below(Ending.all.size)]
    var text = ""
    for index, line in lines {
      text += line + if index == odd_at { odd.written } else { "\r\n" }
    }

    found = messages_in(text) catch e {
      expect not odd.written.has('\n') and e.explanation.contains("carriage return")
      expect e.position.line_number == odd_at + 1
      continue
    }

    expect found == page.arrows.map(arrow => arrow.message)
    expect odd.written.has('\n')
  }
}

// White space that takes this many columns on a terminal.
fn any_indent(edit rng: random.Rng, columns: Int) -> Text {
  var indent = "", column = 0
  while column < columns {
    (space, next) = [
      (" ", column + 1),
      ("\u{a0}", column + 1),
      ("\u{3000}", column + 2),
      ("\t", column + 8 - column % 8),
    ][rng.below(4)]
    if next > columns { continue }

    indent += space
    column = next
  }

  indent
}

test "a row that begins with # is only skipped where no label could be" (seed: u64) {
  var rng = random.new(seed)
  page = any_page(edit rng, seed)
  names_at = if page.name_lines.has(1) { 1 } else { 0 }
  for _ in 0..20 {
    line = rng.below(if rng.below(2) == 0 { 3 } else { page.lines.size + 1 })
    column = if rng.below(2) == 0 { page.columns[0] - 1 + rng.below(3) } else { rng.below(70) }
    could_be_label = line > names_at and column > page.columns[0]
    lines = with_line(page, line, any_indent(edit rng, column) + "#1 hello")
    found = messages_in(lines.join("\n")) catch e {
      expect could_be_label and e.explanation.contains("left margin")
      expect e.position.line_number == line + 1 and e.position.column == column + 1
      continue
    }

    expect not could_be_label
    expect found == page.arrows.map(arrow => arrow.message)
  }
}

test "a comment doesn't swallow what follows a carriage return" with scenarios {
  expect seqcheck("d.txt l.log", "A   B\n|   |", "# log\rB -> A: boom\r")
    == refused("l.log:1: {lone_return}")

  drawing = "A          B\n|          |\n|--- go -->|\n# reply\r|<-- ok ---|\n"
  expect seqcheck("d.txt -", drawing, "A -> B: go\n") == refused("d.txt:4:8: {lone_return}")
}

test "a carriage return isn't looked for after the first unexpected message" with scenarios {
  expect seqcheck("d.txt -", greeting, "A -> B: bye\r\n# log\rB -> A: ok\r").exit_code == 1
}

test "a label that begins with # isn't dropped as a comment" with scenarios {
  drawing = "A            B\n|            |\n  #1 hello\n|----------->|\n"
  expect seqcheck("d.txt -", drawing, "A -> B\n") == refused(
    "d.txt:3:3: a comment goes at the left margin, and a label needs the lines drawn beside it"
  )
}

test "a comment may be above the names, in or left of the first line, or in a log" with scenarios {
  drawing = """
          # a title, above the names
       A            B
       |            |
    # at the margin
       # in the column of the first line
       | #1 hello   |
       |----------->|

    """
  expect seqcheck("d.txt -", drawing.replace("\n", "\r\n"), "      # log\r\nA -> B: #1 hello\r\n")
    == matched("1 message")
}
