import server/scenarios
import ./command { mismatched, refused, seqcheck }
import ./participants { take_from }

// Returns the messages that are drawn below a header of two lines, or else the mistake.
fn drawn(body: Str) -> Text {
  var rows = grid.read_rows("A         B         C\n|         |         |\n{body}")
  found = take_from(edit rows, comments: [])
  arrows = read(rows, found) catch e { return "{e}" }
  arrows.filter_map(arrow => arrow?.message.log_line()).join("; ")
}

// Straight arrows

test "an arrow goes from its tail to its head" {
  expect drawn("|-- hi -->|         |") == "A -> B: hi"
  expect drawn("|         |<-- hi --|") == "C -> B: hi"
  expect drawn("|-------->|") == "A -> B"
}

test "the style of an arrow doesn't matter" {
  row = each(
    "|<--ok----|",
    "|<- ok - -|",
    "|< - ok - |",
    "| <- ok - |",
    "|<<= ok ==|",
    "|<.. ok ..|",
    "<--- ok --+",
    "│◀── ok ──┤",
  )
  expect drawn(row) == "B -> A: ok"
}

test "an arrow may be drawn with heavy dashes" {
  expect drawn("|┅┅┅┅┅┅┅┅▶|\n|<--------|") == "A -> B; B -> A"
  expect drawn("┇┉┉┉┉┉┉┉┉▶┋\n|<--------|") == "A -> B; B -> A"
}

test "an arrow that passes over a line doesn't involve its participant" {
  row = each(
    "|-- hi ------------>|",
    "|-- hi ---|-------->|",
    "|---------+-- hi -->|",
    "|---------|--hi---->|",
    "|-------- hi ------>|",
    "|------ hi|-------->|",
    "|- hi - - | - - - ->|",
    "|- hi - - + - - - ->|",
    "+= hi = = += = = = =>",
    "|.. hi ...+........>|",
    "├── hi ───┼────────►│",
    "├─ ─ ─ ── ┼ hi ─ ──►│",
  )
  expect drawn(row) == "A -> C: hi"
  expect drawn("|<--------|-- hi ---|") == "C -> A: hi"
}

test "a log can't send a message to a participant that its arrow passes over" with scenarios {
  drawing = """
    ┌─────┐   ┌─────┐   ┌─────┐
    │ Web │   │ API │   │ Log │
    └──┬──┘   └──┬──┘   └──┬──┘
       │         │         │
       │── note ─┼────────▶│
    """
  stdout = """
    mismatch: message 1 is unexpected

    LOG      FOUND             |  DIAGRAM  COULD HAVE COME NEXT
    l.log:1  Web -> API: note  |  d.txt:5  Web -> Log: note

    """
  expect seqcheck("d.txt l.log", drawing, "Web -> API: note\n") == mismatched(stdout)
}

test "an arrow that misses a line is refused" {
  expect drawn(each("|----->   |", "|---------|->       |", "|-------->| and ->"))
    == "3:2: both ends of an arrow have to reach a participant's line"
  expect drawn("|  ------>|") == "3:4: both ends of an arrow have to reach a participant's line"
}

test "text beside an arrow doesn't lengthen it" {
  expect drawn("| hello   |-------->|")
    == "3:3: a label goes on its arrow or above it, and not beside it"
}

// Labels

test "a label keeps its punctuation, wherever it falls" {
  label = each(
    "-1",
    "--force",
    "wait...",
    "a+b",
    "List<T>",
    "x <= 5",
    "get-user",
    "GET /a?b=",
    "i += 1",
    "a.+",
    "cd ..",
    "x =",
    "...",
  )
  before = "-".repeat(each(1..=16 - label.size))
  after = "-".repeat(17 - label.size - before.size)
  expect drawn("|{before} {label} {after}>") == "A -> C: {label}"
  expect drawn("|{label}\n|------------------>|") == "A -> C: {label}"
}

test "a label may be above its arrow, and have a line through it" {
  expect drawn("|     get | user    |\n|------------------>|") == "A -> C: get user"
  expect drawn("| a rather long one |\n|-------->|         |") == "A -> B: a rather long one"
}

test "wide characters take two columns" { expect drawn("|- 注文 ->|         |") == "A -> B: 注文" }

test "a comparison isn't an arrow, even beside a line" {
  expect drawn("|       x | <= 5\n|------------------>|") == "A -> C: x <= 5"
  expect drawn("|- >= 5 ->|") == "A -> B: >= 5"
}

test "a label may fill the room between two lines" {
  label = each("<<start>>", "List<Int>", "<b> so...", "_ids<Int>")
  expect drawn("|{label}|\n|-------->|") == "A -> B: {label}"
}

test "text that labels nothing is refused" {
  below = each("", "|         |", "| more    |", "|-- x --->|", "|         |-------->|")
  expect drawn("| hi      |\n{below}") == "3:3: \"hi\" isn't just above an arrow that lacks a label"
}

// Arrows that could be taken for labels

test "two arrows on a row aren't taken for one long one" {
  expect drawn(each("|-------->|-------->|", "|-- a --->|-- b --->|", "|------ a>|-------->|"))
    == "3:10: a row can hold one arrow, with one head"
  expect drawn(each("|<------->|", "|<--------|-------->|"))
    == "3:2: a row can hold one arrow, with one head"
}

test "an arrow is never read as part of another's label" {
  body = each(
    "|-------> |-------->|",
    "|<--------| <-------|",
    "|--------->-------->|",
    "|<--------<---------|",
    "|== ab => |== cde =>|",
    "|--+      |== abc =>|\n|<-+",
    "|-------> |--+\n|<--------|--+",
    "|.. abc .>| note\n|-------->|",
  )
  expect drawn(body).ends_with("a row can hold one arrow, with one head")
}

test "a broken arrow isn't taken for a label" {
  row = each("|---------|", "|-- abc --|", "|- - - - -|", "|-------->| note", "| hi       |")
  expect drawn("{row}\n|-------->|")
    .ends_with("this isn't a label, one whole arrow, or part of a loop, opt or alt")
}

test "an arrow with no head isn't taken for the next one's label" {
  row = each("|= = = = =|", "| . . . . |", "|== yes ==|", "|- hello -|")
  expect drawn("{row}\n|-------->|").ends_with("this arrow has no head")
}

test "an arrow in an unknown style isn't taken for the next one's label" {
  row = each("|~~~~~~~~>|", "|<—— ok ——|", "|- hello >|")
  expect drawn("{row}\n|-------->|")
    == `3:2: an arrow needs a shaft of "-", "=" or "." up to its head`
}

test "whatever has a shaft at one line and a head at the next is an arrow or is refused" {
  stroke = each("-", "=", ".", "~", "_", "–", "—", "―", "−", "┅")
  shaft = each(stroke.repeat(8), "{stroke} abc {stroke.repeat(2)}", "{stroke} abcde ")
  row = each("|{shaft}>|", "|<{shaft.char_list().reversed().map(part => "{part}").join("")}|")
  body = each("{row}\n|-------->|", "|--+      {row}\n|<-+", "|--+\n|<-+      {row}")
  found = drawn(body)
  is_refused = found.bytes[0].is_digit()
  expect is_refused or found.count("; ") == 1
}

test "things with a wide gap between them aren't joined" {
  body = each(
    "|--       |-------->|",
    "|-----x   |-------->|",
    "| ...     |-------->|",
    "|--    --+\n|<-------+",
    "|--------+\n|<-     -+",
    "| hi      |         | a note\n|-------->|",
  )
  expect drawn(body).ends_with("this gap is too wide to be inside one arrow or one label")
}

// Hooks

test "a participant can send a message to itself" {
  hook = each(
    "|--+\n|  | try again\n|<-+",
    "|--. try  |\n|<-' again|",
    "|try again|\n├──┐      │\n│◀─┘      │",
    "|--- try again --+\n|<--------|------+",
  )
  expect drawn("{hook}\n|-- ok -->|") == "A -> A: try again; A -> B: ok"
}

test "a hook has to be whole, and return to the line that it left" {
  rest = each(
    "",
    "|<---------------+",
    "|           |\n|<-----------+",
    "|         |<-+",
    "|<-- ... ----+",
  )
  expect drawn("|------------+\n{rest}")
    == "3:2: this isn't a label, one whole arrow, or part of a loop, opt or alt"
}

test "an arrow and its reply aren't taken for a hook" {
  expect drawn("|........>|\n|<- 'ok' -|") == "A -> B; B -> A: 'ok'"
  expect drawn("|- a.b -->|\n|<- +1 ---|") == "A -> B: a.b; B -> A: +1"
}

test "text on a hook's rows is its label, unless it could be the next arrow's" {
  // Each has the columns that its first row covers, and the message that it is.
  (below, first, last, message) = each(
    ("|-------->|", 1, 9, "A -> B"),
    ("|         | <- - - -|", 12, 19, "C -> B"),
    ("|------------------>|", 1, 19, "A -> C"),
    ("|         |---+\n|         |<--+", 11, 14, "B -> B"),
    ("|--- go ----------->|", 1, 19, "A -> C: go"),
    ("|         |---+\n|         |<--+ go", 11, 14, "B -> B: go"),
  )

  row = each(0..3)
  column = each(5..24)
  var hook: List<Text> = ["|--+", "|  |", "|<-+"]
  hook[row] = hook[row].pad_end(column) + "hi"
  between = each("", "\n# a comment\n", "|         |         |\n")
  found = drawn("{hook.join("\n")}\n{between}{below}")

  is_just_above = row == 2 and not between.has('|') and first <= column + 1 and column <= last
  if is_just_above and not message.has(':') {
    expect found.starts_with("5:{column + 1}: this could label the hook or the arrow below it")
  } else {
    expect found == "A -> A: hi; {message}"
  }
}

test "text that could label a hook or the arrow below it is refused" with scenarios {
  drawing = """
    A           B           C
    |--+        |           |
    |  | check  |           |
    |<-+        |   save    |
    |           |---------->|
    """
  log = each("A -> A: check save\nB -> C\n", "A -> A: check\nB -> C: save\n")
  explanation = "this could label the hook or the arrow below it; move it, or put a row between"
  expect seqcheck("d.txt l.log", drawing, log) == refused("d.txt:4:17: {explanation}")
}
