fn found(drawing: Str) -> Text {
  rows = grid.read_rows(drawing)
  frames = find_frames(rows, lines: []) catch e { return "{e}" }
  frames
    .map(frame => {
      "the {frame.kind.keyword} from {frame.start(rows)} to {rows[frame.bottom].position(frame.right)}"
    })
    .join("; ")
}

test "a title may be written in several ways" {
  top = each(
    "+- loop ----------+",
    "+-----LOOP--------+",
    "+ loop 1+ times - +",
    "+= loop [opt in] =+",
    "┌─ loop ──────────┐",
  )
  expect found("{top}\n|                 |\n+-----------------+") == "the loop from 1:1 to 3:19"
}

test "frames are found inside and straight after one another" {
  drawing = """
    +- loop -----+
    |+- opt ----+|
    |+----------+|
    |+- alt ----+|
    ||          ||
    |+----------+|
    +------------+
    """
  expect found(drawing)
    == "the loop from 1:1 to 7:14; the opt from 2:2 to 3:13; the alt from 4:2 to 6:13"
}

test "a divider has else, a condition in brackets, or nothing on it" {
  drawing = """
    +- alt ------+
    +- else -----+
    +- [opt in] -+
    + - - - - - -+
    |            |
    +------------+
    """
  expect find_frames(grid.read_rows(drawing), lines: [])
    == [Frame { kind: :alternative, top: 0, bottom: 5, left: 0, right: 13, dividers: [1, 2, 3] }]
}

test "a divider with nothing on it may open an empty branch" {
  drawing = """
    +- alt ------+
    +------------+
    +- else -----+
    +------------+
    +------------+
    +- opt ------+
    +------------+
    """
  expect found(drawing) == "the alt from 1:1 to 5:14; the opt from 6:1 to 7:14"
}

test "a plus in a title isn't a corner, even if others line up with it" {
  drawing = """
    +- loop 1+ ---+
    |      a + b  |
    |             |
    +-------------+
    +- loop 1+ ---+
    +-------------+
    """
  expect found(drawing) == "the loop from 1:1 to 4:15; the loop from 5:1 to 6:15"
}

test "a keyword in a label doesn't make a frame" {
  expect found(each("--- loop -->", "a + opt + b", "+- options -+", "--+ alt")) == ""
}

test "frames that cross are both found whole" {
  crossing = each("+", "-", "|")
  drawing = """
    +- loop -----+
    |  +- opt ---{crossing}---+
    +--{crossing}---------+   |
       +-------------+
    """
  expect found(drawing) == "the loop from 1:1 to 3:14; the opt from 2:4 to 4:18"
}

test "a frame has to be closed" {
  rest = each("", "+--------+", "   hi\n+- opt -+\n+-------+")
  expect found("+- opt -+\n|       |\n{rest}")
    == "1:1: this opt isn't closed; it needs sides and bottom corners in columns 1 and 9"
}
