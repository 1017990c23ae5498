import ./reading { mistake_in }

const header = "    A         B\n    |         |\n"

// A frame on lines 3 to 6, with `row` on line 4.
fn framed(keyword: Str, row: Str) -> Text {
  "+- {keyword.pad_end(4)} ----------+\n{row}\n|   |         |   |\n+-----------------+"
}

test "only an alt has branches, and it has at least two" {
  expect mistake_in(header + framed("alt", "+- else ----------+")) == "none"
  expect mistake_in(header + framed("alt", "|   |-- a --->|   |"))
    == "3:1: an alt needs an else; for a single branch, use opt"
  expect mistake_in(header + framed("loop", "+- else ----------+"))
    == "4:1: only an alt has branches, and this divides the loop at 3:1"
  expect mistake_in(header + framed("alt", "+- and -----------+"))
    == "4:4: expected \"else\", a [condition] or nothing on this edge"
}

test "a frame of an unknown kind is refused" {
  expect mistake_in(header + framed(each("par", "lop", ""), "|   |-- a --->|   |"))
    == "3:1: this isn't a label, one whole arrow, or part of a loop, opt or alt"
}

test "an arrow on a frame's edge isn't lost" {
  expect mistake_in(header + framed("alt", "+- else - a ->|---+"))
    == "4:4: an arrow can't share a row with a frame's edge"

  arrow = each(". . . .>|", "= = = =>-", "== a => |", "<= a ===|")
  expect mistake_in(header + framed("alt", "+[b]| {arrow}---+"))
    == "4:2: an arrow can't share a row with a frame's edge"
  expect mistake_in(header + framed("alt", "+- [x <= 5] --|---+")) == "none"
}

test "an arrow with one stroke at its head isn't lost, even if the edge hides its line" {
  arrow =
    each("|==== a =>-", "|===== a =>", "|.... a .>-", "|======= >-", "-<= a ====|", "--<. a ..--")
  expect mistake_in(header + framed("alt", "+[b]{arrow}---+"))
    == "4:2: an arrow can't share a row with a frame's edge"
}

test "a comparison in a title isn't an arrow, even where the edge hides a line" {
  stroke: u8 = each('-', '=')
  title = " ".pad_start(each(1..=20), stroke) + each("x <= 5 ", "x => y ")
  frame = "+opt{title.pad_end(28, stroke)}+\n+{"-".repeat(31)}+"
  expect read("        A         B\n        |         |\n{frame}").frames.size == 1
}

test "an arrow can't be partly inside a frame, or beside it" {
  top = "  +- opt -+   |\n"
  bottom = "\n  +-------+   |"
  expect mistake_in(header + top + "  | |-- a --->|" + bottom)
    == "4:11: expected the side of the opt at 3:3"
  expect mistake_in(header + top + "  | |- a -|-->|" + bottom)
    == "4:14: this is outside the opt at 3:3"
  beside = "    |         | +-opt-+\n    |-- a --->| |     |\n    |         | +-----+"
  expect mistake_in(header + beside) == "4:6: this is outside the opt at 3:17"
}

test "a frame on a line is named, inside another frame or around one" {
  inside = """
    +- loop ----------+
    |   +- opt [a->b]+|
    |   |-- a --->|  ||
    |   +---------|--+|
    +-----------------+
    """
  around = """
    +- alt -------+
    | +opt+       |
    | +---+       |
    +- else ------+
    |   |<-- a ---+
    +-------------+
    """
  advice = "side is on a participant's line, and has to be moved clear"
  expect mistake_in(header + inside) == "4:5: this opt's {advice}"
  expect mistake_in(header + around) == "3:1: this alt's {advice}"
}

test "a frame that's on a line and overlaps another is told of both" {
  body = """
    +- loop ----------+
    | +- opt -----+   |
    +-|-----------|---+
      +-----------+
    """
  expect mistake_in(header + body)
    == "4:3: this opt's side is on a participant's line, and has to be moved clear; "
      + "also, frames partly overlap: the loop at 3:1 and the opt at 4:3"
}

test "hooks that leave their line with a plus aren't a frame, whatever their labels are" {
  back = each("    ├◀──────┘", "    |       |\n    |<------+", "    |<------'")
  body = "    +- {each("opt", "alt")} -+\n{back}\n    +-------+\n{back}"
  expect read(header + body).arrows.count(arrow => arrow is not none) == 2
}

test "a frame can't be in two branches" {
  body = """
    +- alt -----------+
    | +- loop ------+ |
    +- else --------+-+
    | | |-- a --->| | |
    | +-------------+ |
    +-----------------+
    """
  expect mistake_in(header + body)
    == "4:3: a frame partly overlaps a branch of another: " + "the alt at 3:1 and the loop at 4:3"
}

test "a frame that ends on another's divider overlaps it" {
  body = """
    +- loop ------------+
    |   |-- a --->|     |
    | +- alt -----|-----|--+
    | | |-- b --->|     |  |
    +-+- else ----------+--+
      | |-- c --->|        |
      +--------------------+
    """
  expect mistake_in(header + body)
    == "5:3: frames partly overlap: the loop at 3:1 and the alt at 5:3"
}

test "a divider doesn't close an alt" {
  divider = each("+- else ----------+", "+-----------------+")
  top = "+- alt -----------+\n+- else ----------+\n"
  expect mistake_in(header + top + divider + "\n|   |-- a --->|   |")
    == "3:1: this alt isn't closed; it needs sides and bottom corners in columns 1 and 19"
}

test "an edge that crosses a frame doesn't divide it" {
  body = """
      +- loop --------+
      |+- opt -------+|
    +-++- opt -------++-+
    | |+-------------+| |
    | +---------------+ |
    +-------------------+
    """
  expect mistake_in(header + body)
    .ends_with("frames partly overlap: the loop at 3:3 and the opt at 5:1")
}

test "a corner may be right beside a line that joins its edge" {
  body = """
       ++ alt --------+
       ++ else -------+
       +--------------+
      +- loop ---------+
      |++ opt --------+|
      |||-- a --->|   ||
      |+--------------+|
      +----------------+
    """
  expect mistake_in(header + body) == "none"
}

test "a frame can't begin on the bottom edge of an empty branch" {
  body = """
    +- alt -----------+
    +- else ----------+
    +-----------------+
    +- opt -+---------+
    +-------+
    """
  expect mistake_in(header + body)
    == "6:1: frames partly overlap: the alt at 3:1 and the opt at 6:1"
}

test "frames that overlap are both named, even if an arrow or a title hides a side" {
  (top, inside) = each(
    ("|    +- opt --------|--------+", "|    |   |------- b ------>| |"),
    ("|    +- opt --------|--------+", "|    |   |<- - - - - - - - | |"),
    ("|    +- opt [user is known] -+", "|    |   |        | |      | |"),
  )
  drawing = """
             A        B        C
             |        |        |
    +- alt -------------+      |
    +- else ------------+      |
    {top}
    {inside}
    +----+--------------+      | |
         +-----------------------+
    """
  expect read(drawing) fails BadDrawing {
    explanation: "frames partly overlap: the alt at 3:1 and the opt at 5:6",
    ..,
  }
}

test "a plus in a label or a title isn't a frame's corner" {
  opt = "+- opt ---------+\n|   |-- a --->| |\n+---------------+\n"
  body = each(
    "    |--+ loop i += 1\n    |<-+",
    "+- loop [n += opt] -+\n+-------------------+",
    opt + "+- loop [up to n+1] -+\n+--------------------+",
  )
  expect mistake_in(header + body) == "none"
}

test "a frame isn't named by another's corner, even if an arrow hides the side above it" {
  body = """
          +- alt -----+
        |-------->|   |
          +-----------+- alt --+
          |           +- else -+
          +-----------+        |
          +-----------+--------+
                      +--------+
    """
  expect mistake_in(header + body).ends_with("the alt at 3:7 and the alt at 5:19")
}

test "an arrow that crosses both sides of a frame isn't its bottom edge" {
  body = """
          +-opt-+
        |<+-----+-|
          +-opt-+
          +-----+
          +-----+
    """
  expect mistake_in(header + body)
    == "5:7: frames partly overlap: the opt at 3:7 and the opt at 5:7"
}

test "a line that joins an alt's edges, beside its corners, isn't its side" {
  body = """
       +- opt --------+
       +--------------+
       ++ alt --------+
       ++ else -------+
       ||-- a --->|   |
       +--------------+
    """
  expect mistake_in(header + body) == "none"
}

test "frames that overlap are both named, even if no stroke or side touches a corner" {
  top = each("   +| opt ----|--+", "   ++ opt ----|--+", "   + opt -----|--+")
  body = """
    {top}
    +- loop ------|----+
    |  ||         |  | |
    +--||---------|--|-+
       +|---------|--+
    """
  expect mistake_in(header + body)
    == "4:1: frames partly overlap: the opt at 3:4 and the loop at 4:1"
}

test "an arrow across both sides of an alt doesn't end it" {
  between = each("    |--+----->|", "    |  |   |  |\n    |-------->|")
  body = """
           +alt+
           +---+
           +---+
    {between}
           +opt+
           +---+
           +---+
    """
  expect mistake_in(header + body).contains("frames partly overlap: the alt at 3:8 and the opt at ")
}

test "frames that overlap are both named, even if a corner comes right after a title" {
  body = """
    +- opt + loop |---+--+
    |   |  |      |   |  |
    +---|--|------|---+  |
        |  +------|------+
    """
  expect mistake_in(header + body)
    == "3:8: frames partly overlap: the opt at 3:1 and the loop at 3:8"
}

test "a hook's side doesn't join two frames that are in the same columns" {
  body = """
      +- loop ----------+
      |+- opt -------+  |
      |+-------------+  |
      | |         |--+  |
      | |         |  |  |
      | |         |<-+  |
      |+- opt -------+  |
      |+-------------+  |
      +-----------------+
    """
  expect mistake_in(header + body) == "none"
}

test "frames in the same columns are read one after the other, whatever is between them" {
  left = each(1, 2, 3, 5, 6, 7)
  right = each(12, 13, 15, 16, 17, 18)
  between = each(
    "|-------->|",
    "|<- + - - |",
    "| a long label\n|<--------|",
    "|--+ i += 1 or so\n|<-+ a + b or so",
    "|--+ a long label\n|  | on each row\n|<-+ of the hook",
    "|         |--+\n|         |  |\n|         |<-+",
    "|         |--+\n|         |  |\n|         |<-+ wait...",
    "|------------+\n|         |  |\n|<-----------+",
  )

  // The loop leaves just room for the frames, or for the first line.
  margin = " ".repeat(min(left, 4) - 1)
  frame = ["+opt", "+"].map(start => " ".repeat(left) + start.pad_end(right - left, '-') + "+")
  inside = frame + between.lines().map(row => "    {row}") + frame
  rows = inside.map(row => "{margin}|{row[margin.size + 1..].pad_end(30)}|")
  edge = "-".repeat(26)
  body = "{margin}+loop{edge}+\n{rows.join("\n")}\n{margin}+----{edge}+"
  expect mistake_in(header + body) == "none"
  expect read(header + body).frames.size == 3
}

test "a frame that begins on an alt's bottom edge is named, even with an arrow below that" {
  body = """
    +- alt -----+
    +- else ----+
    +-----------+
    +- opt -+---+
    |   |---|---->|
    +-------+
    """
  expect mistake_in(header + body)
    == "6:1: frames partly overlap: the alt at 3:1 and the opt at 6:1"
}
