// Reads a drawing for a test, and shows the lines at fault if that goes wrong.
import ./diagram
import ./drawing { Page }
import ./meaning { Diagram }

// The position and words of the drawing's refusal, or else "none".
pub fn mistake_in(drawing: Str) -> Text {
  _ = diagram.read(drawing) catch e { return "{e}" }
  "none"
}

pub fn read_page(page: Page) -> Diagram {
  diagram.read(page.text()) catch e {
    page.print_near(e.position.line_number)
    panic("{e}")
  }
}

pub fn expect_refused(drawing: Str, line_number: Int) {
  mistake = mistake_in(drawing)
  if mistake == "none" { Console.print(drawing.lines()[line_number - 1]) }
  expect mistake.starts_with("{line_number}:")
}
