// Writes conditions and draws arrows on a frame's edges. Only the arrows may be refused.
import random
import unicode
import server/scenarios
import ./command { matched, mismatched, refused, seqcheck }
import ./diagram
import ./drawing { Page, Send, empty_page }
import ./reading { mistake_in, read_page, expect_refused }
import ./samples { framed, header }

const right_side = 90

// An alt around all the lines, whose top, divider and bottom are the page's last three lines.
fn empty_alt(edit rng: random.Rng) -> Page {
  var page = empty_page(edit rng)
  for _ in 0..3 { page.draw_edge(page.add_line(), 0, right_side) }
  page.write(page.lines.size - 3, 2, "alt")
  page
}

fn top_or_divider(page: Page, edit rng: random.Rng) -> Int { page.lines.size - 2 - rng.below(2) }

const pieces: List<Text> = [
  "a", " ", "x[0]", "[->]", "->", "<-", " < -1", "- >", "==>", "<==", "=>", "<=", "..>", "<.", "|",
  "─▶", "注", "+1",
]

fn any_condition(edit rng: random.Rng, max_pieces: Int) -> Text {
  "[{List.filled_by(1 + rng.below(max_pieces), _ => pieces[rng.below(pieces.size)]).join("")}]"
}

test "nothing in brackets changes a frame, wherever it falls against the lines" (seed: u64) {
  var rng = random.new(seed)
  for _ in 0..50 {
    plain = empty_alt(edit rng)
    var page = copy plain
    line = top_or_divider(page, edit rng)
    var column = 5 + rng.below(30)
    for _ in 0..=rng.below(2) {
      condition = any_condition(edit rng, max_pieces: 4)
      page.write(line, column, condition)
      column += unicode.display_width(condition) + rng.below(5)
    }

    for each_line in page.columns {
      if page.lines[line][each_line] == :blank { page.lines[line][each_line] = :mark('|') }
    }

    expect read_page(page) == read_page(plain)
  }
}

test "a condition in brackets may hold what looks like an arrow" with scenarios {
  drawing = """
       A                        B
       |                        |
    +- alt [x < -1] ------------|--+
    |  |--- low --------------->|  |
    +- [p->next] ---------------|--+
    |  |--- more -------------->|  |
    +- else [idle -> busy] -----|--+
    |  |<-- busy ---------------|  |
    +--|------------------------|--+
       |                        |
    """
  stdout = """
    mismatch: message 1 is unexpected

    LOG      FOUND         |  DIAGRAM  COULD HAVE COME NEXT
    stdin:1  A -> B: high  |  d.txt:4  A -> B: low
                           |  d.txt:6  A -> B: more
                           |  d.txt:8  B -> A: busy

    """
  expect seqcheck("d.txt -", drawing, "B -> A: busy\n") == matched("1 message")
  expect seqcheck("d.txt -", drawing, "A -> B: high\n") == mismatched(stdout)
}

test "a comparison in a title isn't an arrow, even where the edge hides a line" {
  stroke: u8 = each('-', '=')
  title = " ".pad_start(each(1..=20), stroke) + each("x <= 5 ", "x => y ")
  frame = "+opt{title.pad_end(28, stroke)}+\n+{"-".repeat(31)}+"
  expect diagram.read("        A         B\n        |         |\n{frame}").frames.size == 1
}

test "an arrow on a frame's edge isn't lost" {
  expect mistake_in(header + framed("alt", "+- else - a ->|---+"))
    == "4:4: an arrow can't share a row with a frame's edge"

  arrow = each(". . . .>|", "= = = =>-", "== a => |", "<= a ===|")
  expect mistake_in(header + framed("alt", "+[b]| {arrow}---+"))
    == "4:2: an arrow can't share a row with a frame's edge"
  expect mistake_in(header + framed("alt", "+- [x <= 5] --|---+")) == "none"
}

test "an arrow with one stroke at its head isn't lost, even if the edge hides its line" {
  arrow =
    each("|==== a =>-", "|===== a =>", "|.... a .>-", "|======= >-", "-<= a ====|", "--<. a ..--")
  expect mistake_in(header + framed("alt", "+[b]{arrow}---+"))
    == "4:2: an arrow can't share a row with a frame's edge"
}

test "an arrow between a condition and other brackets is still refused" with scenarios {
  drawing = """
       A           B            C
       |           |            |
    +- opt [a -> b]|--- x[0] -->|--+
    |  |--- go --->|            |  |
    +--|-----------|------------|--+
       |           |            |
    """
  expect seqcheck("d.txt -", drawing, "A -> B: go\n")
    == refused("d.txt:3:4: an arrow can't share a row with a frame's edge")
}

test "an arrow on an edge is refused, whatever brackets are around its head" (seed: u64) {
  var rng = random.new(seed)
  for _ in 0..50 {
    var page = empty_alt(edit rng)
    line = top_or_divider(page, edit rng)
    from = rng.below(3)
    page.draw_arrow(Send { from, to: (from + 1 + rng.below(2)) % 3, label: "" }, line, line)

    // No bracket that's open before the arrow is closed after it.
    (before, after) =
      [("[a]", "[b]"), ("[a]", "b]"), ("[a", "[b]"), ("[[a]", ""), ("[a]]", "[b")][rng.below(5)]
    page.write(line, 6, before)
    page.write(line, 60, after + any_condition(edit rng, max_pieces: 3))
    expect_refused(page.text(), line + 1)
  }
}

test "an arrow on an edge is refused, however little of its shaft and lines show" (seed: u64) {
  var rng = random.new(seed)
  for _ in 0..50 {
    var page = empty_alt(edit rng)
    line = top_or_divider(page, edit rng)
    page.write(line, 6, "[a]")
    from = rng.below(3)
    to = (from + 1 + rng.below(2)) % 3
    left = page.columns[min(from, to)]
    right = page.columns[max(from, to)]
    for column in left + 1..right { page.lines[line][column] = :blank }

    // A label that fills its arrow leaves the least shaft to know it by.
    label = "x".repeat(right - left - 9 - rng.below(3))
    page.draw_arrow(Send { from, to, label }, line, label_line: line)
    if rng.below(2) == 0 {
      for gap in [left + 1, right - 1] {
        if page.lines[line][gap] == :blank { page.lines[line][gap] = :mark('-') }
      }
    }

    expect_refused(page.text(), line + 1)
  }
}
