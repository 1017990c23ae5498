// Frames that overlap, or have a side on a line, in pictures that are drawn by hand. overlap.tests
// draws them at random.
import server/scenarios
import ./command { refused, seqcheck }
import ./reading { mistake_in }
import ./samples { header }

// Frames that overlap

test "frames that partly overlap are rejected with both positions" with scenarios {
  drawing = """
         A         B
         |         |
    +- loop -------|--+
    |    |-- a --->|  |
    | +- opt ------|--|--+
    | |  |-- b --->|  |  |
    +-|--|---------|--+  |
      |  |-- c --->|     |
      +--|---------|-----+
    """
  expect seqcheck("d.txt -", drawing, "")
    == refused("d.txt:5:3: frames partly overlap: the loop at 3:1 and the opt at 5:3")
}

test "a frame can't be in two branches" {
  body = """
    +- alt -----------+
    | +- loop ------+ |
    +- else --------+-+
    | | |-- a --->| | |
    | +-------------+ |
    +-----------------+
    """
  expect mistake_in(header + body)
    == "4:3: a frame partly overlaps a branch of another: " + "the alt at 3:1 and the loop at 4:3"
}

test "a frame that ends on another's divider overlaps it" {
  body = """
    +- loop ------------+
    |   |-- a --->|     |
    | +- alt -----|-----|--+
    | | |-- b --->|     |  |
    +-+- else ----------+--+
      | |-- c --->|        |
      +--------------------+
    """
  expect mistake_in(header + body)
    == "5:3: frames partly overlap: the loop at 3:1 and the alt at 5:3"
}

test "an edge that crosses a frame doesn't divide it" {
  body = """
      +- loop --------+
      |+- opt -------+|
    +-++- opt -------++-+
    | |+-------------+| |
    | +---------------+ |
    +-------------------+
    """
  expect mistake_in(header + body)
    .ends_with("frames partly overlap: the loop at 3:3 and the opt at 5:1")
}

test "a frame can't begin on the bottom edge of an empty branch" {
  body = """
    +- alt -----------+
    +- else ----------+
    +-----------------+
    +- opt -+---------+
    +-------+
    """
  expect mistake_in(header + body)
    == "6:1: frames partly overlap: the alt at 3:1 and the opt at 6:1"
}

test "frames that overlap are both named, even if an arrow or a title hides a side" {
  (top, inside) = each(
    ("|    +- opt --------|--------+", "|    |   |------- b ------>| |"),
    ("|    +- opt --------|--------+", "|    |   |<- - - - - - - - | |"),
    ("|    +- opt [user is known] -+", "|    |   |        | |      | |"),
  )
  drawing = """
             A        B        C
             |        |        |
    +- alt -------------+      |
    +- else ------------+      |
    {top}
    {inside}
    +----+--------------+      | |
         +-----------------------+
    """
  expect read(drawing) fails BadDrawing {
    explanation: "frames partly overlap: the alt at 3:1 and the opt at 5:6",
    ..,
  }
}

test "a frame isn't named by another's corner, even if an arrow hides the side above it" {
  body = """
          +- alt -----+
        |-------->|   |
          +-----------+- alt --+
          |           +- else -+
          +-----------+        |
          +-----------+--------+
                      +--------+
    """
  expect mistake_in(header + body).ends_with("the alt at 3:7 and the alt at 5:19")
}

test "an arrow that crosses both sides of a frame isn't its bottom edge" {
  body = """
          +-opt-+
        |<+-----+-|
          +-opt-+
          +-----+
          +-----+
    """
  expect mistake_in(header + body)
    == "5:7: frames partly overlap: the opt at 3:7 and the opt at 5:7"
}

test "frames that overlap are both named, even if no stroke or side touches a corner" {
  top = each("   +| opt ----|--+", "   ++ opt ----|--+", "   + opt -----|--+")
  body = """
    {top}
    +- loop ------|----+
    |  ||         |  | |
    +--||---------|--|-+
       +|---------|--+
    """
  expect mistake_in(header + body)
    == "4:1: frames partly overlap: the opt at 3:4 and the loop at 4:1"
}

test "an arrow across both sides of an alt doesn't end it" {
  between = each("    |--+----->|", "    |  |   |  |\n    |-------->|")
  body = """
           +alt+
           +---+
           +---+
    {between}
           +opt+
           +---+
           +---+
    """
  expect mistake_in(header + body).contains("frames partly overlap: the alt at 3:8 and the opt at ")
}

test "frames that overlap are both named, even if a corner comes right after a title" {
  body = """
    +- opt + loop |---+--+
    |   |  |      |   |  |
    +---|--|------|---+  |
        |  +------|------+
    """
  expect mistake_in(header + body)
    == "3:8: frames partly overlap: the opt at 3:1 and the loop at 3:8"
}

test "a frame that begins on an alt's bottom edge is named, even with an arrow below that" {
  body = """
    +- alt -----+
    +- else ----+
    +-----------+
    +- opt -+---+
    |   |---|---->|
    +-------+
    """
  expect mistake_in(header + body)
    == "6:1: frames partly overlap: the alt at 3:1 and the opt at 6:1"
}

// Frames with a side on a line

test "a frame with its side on a participant's line is told to move it" with scenarios {
  drawing = """
       A            B         C
       |            |         |
    +- opt ---------+         |
    |  |--- go ---->|         |
    +--|------------+         |
       |            |         |
    """
  expect seqcheck("d.txt -", drawing, "A -> B: go\n")
    == refused("d.txt:3:1: this opt's side is on a participant's line, and has to be moved clear")
}

test "a frame on a line is named, inside another frame or around one" {
  inside = """
    +- loop ----------+
    |   +- opt [a->b]+|
    |   |-- a --->|  ||
    |   +---------|--+|
    +-----------------+
    """
  around = """
    +- alt -------+
    | +opt+       |
    | +---+       |
    +- else ------+
    |   |<-- a ---+
    +-------------+
    """
  advice = "side is on a participant's line, and has to be moved clear"
  expect mistake_in(header + inside) == "4:5: this opt's {advice}"
  expect mistake_in(header + around) == "3:1: this alt's {advice}"
}

test "a frame that's on a line and overlaps another is told of both" {
  body = """
    +- loop ----------+
    | +- opt -----+   |
    +-|-----------|---+
      +-----------+
    """
  expect mistake_in(header + body)
    == "4:3: this opt's side is on a participant's line, and has to be moved clear; "
      + "also, frames partly overlap: the loop at 3:1 and the opt at 4:3"
}

test "a frame on a line is named, even if a label's plus is just below its corner" {
  body = """
        +-opt+    |
        +----+    |
        |- a + b->|
    """
  expect mistake_in(header + body)
    == "3:5: this opt's side is on a participant's line, and has to be moved clear"
}
