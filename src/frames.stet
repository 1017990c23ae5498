// A frame: a box with a keyword in its top edge. tracing.stet finds them in a drawing.
import ./grid { BadDrawing, Position, Row }

pub table Kind | keyword: Str {
  repeated     | "loop"
  optional     | "opt"
  alternative  | "alt"
}

// The rows and columns of its edges. A divider is a row that splits it into branches.
pub data Frame { kind: Kind, top: Int, bottom: Int, left: Int, right: Int, dividers: List<Int> }
  where top < bottom
    and left < right
    and (every divider in dividers { top < divider < bottom })
    and every index in 1..dividers.size { dividers[index - 1] < dividers[index] }

pub fn Frame.is_on_line(self, line_columns: [Int]) -> Bool {
  line_columns.has(@left) or line_columns.has(@right)
}

pub fn Frame.has_edge(self, row: Int) -> Bool {
  row == @top or row == @bottom or @dividers.has(row)
}

// The row of an edge, counting from 0 at the top. A branch is between one edge and the next.
pub spec fn Frame.edge(self, index: Int) -> Int {
  claim @top <= result <= @bottom

  if index <= 0 { @top } else if index > @dividers.size { @bottom } else { @dividers[index - 1] }
}

// A frame's position is its top left corner. Where frames overlap, a crossing can look just like
// one of the other corners, but the title marks this one.
pub fn Frame.start(self, rows: [Row]) -> Position { rows[@top].position(@left) }

pub fn Frame.describe(self, rows: [Row]) -> Text { "the {@kind.keyword} at {@start(rows)}" }

pub fn unclosed(top: Row, kind: Kind, left: Int, right: Int) -> BadDrawing {
  top.mistake(
    left,
    "this {kind.keyword} isn't closed; it needs sides and bottom corners in columns "
      + "{left + 1} and {right + 1}",
  )
}
