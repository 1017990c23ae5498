import ./diagram
import ./reading { mistake_in }
import ./samples { framed, header }

fn found(drawing: Str) -> Text {
  rows = grid.read_rows(drawing)
  frames = find_frames(rows, line_columns: []) catch e { return "{e}" }
  frames
    .map(frame => {
      "the {frame.kind.keyword} from {frame.start(rows)} to {rows[frame.bottom].position(frame.right)}"
    })
    .join("; ")
}

test "a title may be written in several ways" {
  top = each(
    "+- loop ----------+",
    "+-----LOOP--------+",
    "+ loop 1+ times - +",
    "+= loop [opt in] =+",
    "┌─ loop ──────────┐",
  )
  expect found("{top}\n|                 |\n+-----------------+") == "the loop from 1:1 to 3:19"
}

test "frames are found inside and straight after one another" {
  drawing = """
    +- loop -----+
    |+- opt ----+|
    |+----------+|
    |+- alt ----+|
    ||          ||
    |+----------+|
    +------------+
    """
  expect found(drawing)
    == "the loop from 1:1 to 7:14; the opt from 2:2 to 3:13; the alt from 4:2 to 6:13"
}

test "a divider has else, a condition in brackets, or nothing on it" {
  drawing = """
    +- alt ------+
    +- else -----+
    +- [opt in] -+
    + - - - - - -+
    |            |
    +------------+
    """
  expect find_frames(grid.read_rows(drawing), line_columns: [])
    == [Frame { kind: :alternative, top: 0, bottom: 5, left: 0, right: 13, dividers: [1, 2, 3] }]
}

test "a divider with nothing on it may open an empty branch" {
  drawing = """
    +- alt ------+
    +------------+
    +- else -----+
    +------------+
    +------------+
    +- opt ------+
    +------------+
    """
  expect found(drawing) == "the alt from 1:1 to 5:14; the opt from 6:1 to 7:14"
}

test "a plus in a title isn't a corner, even if others line up with it" {
  drawing = """
    +- loop 1+ ---+
    |      a + b  |
    |             |
    +-------------+
    +- loop 1+ ---+
    +-------------+
    """
  expect found(drawing) == "the loop from 1:1 to 4:15; the loop from 5:1 to 6:15"
}

test "a keyword in a label doesn't make a frame" {
  expect found(each("--- loop -->", "a + opt + b", "+- options -+", "--+ alt")) == ""
}

test "frames that cross are both found whole" {
  crossing = each("+", "-", "|")
  drawing = """
    +- loop -----+
    |  +- opt ---{crossing}---+
    +--{crossing}---------+   |
       +-------------+
    """
  expect found(drawing) == "the loop from 1:1 to 3:14; the opt from 2:4 to 4:18"
}

test "a frame has to be closed" {
  rest = each("", "+--------+", "   hi\n+- opt -+\n+-------+")
  expect found("+- opt -+\n|       |\n{rest}")
    == "1:1: this opt isn't closed; it needs sides and bottom corners in columns 1 and 9"
}

// These draw the participants too, and read the whole drawing.

test "a frame of an unknown kind is refused" {
  expect mistake_in(header + framed(each("par", "lop", ""), "|   |-- a --->|   |"))
    == "3:1: this isn't a label, one whole arrow, or part of a loop, opt or alt"
}

test "a plus in a label or a title isn't a frame's corner" {
  opt = "+- opt ---------+\n|   |-- a --->| |\n+---------------+\n"
  body = each(
    "    |--+ loop i += 1\n    |<-+",
    "+- loop [n += opt] -+\n+-------------------+",
    opt + "+- loop [up to n+1] -+\n+--------------------+",
  )
  expect mistake_in(header + body) == "none"
}

test "hooks that leave their line with a plus aren't a frame, whatever their labels are" {
  back = each("    ├◀──────┘", "    |       |\n    |<------+", "    |<------'")
  body = "    +- {each("opt", "alt")} -+\n{back}\n    +-------+\n{back}"
  expect diagram.read(header + body).arrows.count(arrow => arrow is not none) == 2
}

test "a corner may be right beside a line that joins its edge" {
  body = """
       ++ alt --------+
       ++ else -------+
       +--------------+
      +- loop ---------+
      |++ opt --------+|
      |||-- a --->|   ||
      |+--------------+|
      +----------------+
    """
  expect mistake_in(header + body) == "none"
}

test "a line that joins an alt's edges, beside its corners, isn't its side" {
  body = """
       +- opt --------+
       +--------------+
       ++ alt --------+
       ++ else -------+
       ||-- a --->|   |
       +--------------+
    """
  expect mistake_in(header + body) == "none"
}

test "a hook's side doesn't join two frames that are in the same columns" {
  body = """
      +- loop ----------+
      |+- opt -------+  |
      |+-------------+  |
      | |         |--+  |
      | |         |  |  |
      | |         |<-+  |
      |+- opt -------+  |
      |+-------------+  |
      +-----------------+
    """
  expect mistake_in(header + body) == "none"
}

test "frames in the same columns are read one after the other, whatever is between them" {
  left = each(1, 2, 3, 5, 6, 7)
  right = each(12, 13, 15, 16, 17, 18)
  between = each(
    "|-------->|",
    "|<- + - - |",
    "| a long label\n|<--------|",
    "|--+ i += 1 or so\n|<-+ a + b or so",
    "|--+ a long label\n|  | on each row\n|<-+ of the hook",
    "|         |--+\n|         |  |\n|         |<-+",
    "|         |--+\n|         |  |\n|         |<-+ wait...",
    "|------------+\n|         |  |\n|<-----------+",
  )

  // The loop leaves just room for the frames, or for the first line.
  margin = " ".repeat(min(left, 4) - 1)
  frame = ["+opt", "+"].map(start => " ".repeat(left) + start.pad_end(right - left, '-') + "+")
  inside = frame + between.lines().map(row => "    {row}") + frame
  rows = inside.map(row => "{margin}|{row[margin.size + 1..].pad_end(30)}|")
  edge = "-".repeat(26)
  body = "{margin}+loop{edge}+\n{rows.join("\n")}\n{margin}+----{edge}+"
  expect mistake_in(header + body) == "none"
  expect diagram.read(header + body).frames.size == 3
}
