import ./reading { mistake_in }
import ./samples { framed, header }

test "only an alt has branches, and it has at least two" {
  expect mistake_in(header + framed("alt", "+- else ----------+")) == "none"
  expect mistake_in(header + framed("alt", "|   |-- a --->|   |"))
    == "3:1: an alt needs an else; for a single branch, use opt"
  expect mistake_in(header + framed("loop", "+- else ----------+"))
    == "4:1: only an alt has branches, and this divides the loop at 3:1"
  expect mistake_in(header + framed("alt", "+- and -----------+"))
    == "4:4: expected \"else\", a [condition] or nothing on this edge"
}

test "a divider doesn't close an alt" {
  divider = each("+- else ----------+", "+-----------------+")
  top = "+- alt -----------+\n+- else ----------+\n"
  expect mistake_in(header + top + divider + "\n|   |-- a --->|   |")
    == "3:1: this alt isn't closed; it needs sides and bottom corners in columns 1 and 19"
}

test "an arrow can't be partly inside a frame, or beside it" {
  top = "  +- opt -+   |\n"
  bottom = "\n  +-------+   |"
  expect mistake_in(header + top + "  | |-- a --->|" + bottom)
    == "4:11: expected the side of the opt at 3:3"
  expect mistake_in(header + top + "  | |- a -|-->|" + bottom)
    == "4:14: this is outside the opt at 3:3"
  beside = "    |         | +-opt-+\n    |-- a --->| |     |\n    |         | +-----+"
  expect mistake_in(header + beside) == "4:6: this is outside the opt at 3:17"
}
