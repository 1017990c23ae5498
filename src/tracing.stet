// Finds the frames, by tracing each from the keyword in its top edge.
//
// Frames that overlap are drawn over one another, so this goes by their corners alone. Whether the
// rest of a frame is whole is only asked once they're known to nest, in erasing.stet.
import ./clues {
  begins_frame, corners, edge_start, edge_text, ends_on_line, has_branch_title, has_stroke,
  has_word, is_bare, is_run_through, may_be_corner, may_have_sides, opens_branch, runs_on_below,
}
import ./frames { Frame, Kind, unclosed }
import ./grid { Row, is_stroke }
import ./shapes { ends_in_head }

// Returns the frames in the order that they begin. The participants' lines have to be erased from
// `line_columns` first. A frame with a side on one is found too, to be refused.
pub fn find_frames(rows: [Row], line_columns: [Int]) -> List<Frame> {
  claim if succeeds {
    every frame in result { 0 <= frame.top and frame.bottom < rows.size }
  }

  var frames = List<Frame>()
  for top, row in rows {
    if ends_in_head(row) { continue }

    for column in 0..row.marks.size {
      kind = Kind.all.first_where(each => has_word(row, column, each.keyword)) else continue
      if frame_titled(rows, line_columns, kind, top, column) is some(frame) { frames.push(frame) }
    }
  }

  frames
}

// What was found between the corners that are clear of the participants' lines.
type Attempt =
  | whole(Frame)
  | broken(Frame)  // It has a bottom, but there's a gap in a side.
  | unclosed(left: Int, right: Int)
  | no_corners

// Returns none if the keyword isn't between two corners, as when it's only an arrow's label.
fn frame_titled(rows: [Row], line_columns: [Int], kind: Kind, top: Int, keyword_at: Int) -> Frame? {
  claim if succeeds and result is some(frame) { frame.top == top and frame.bottom < rows.size }

  attempt = frame_clear_of_lines(rows, line_columns, kind, top, keyword_at)

  // A corner or a side that seems to be missing may be on a line, which is the better thing to say.
  if attempt is not :whole(_)
      and frame_on_line(rows, line_columns, kind, top, keyword_at) is some(frame) {
    return frame
  }

  match attempt {
    :whole(frame) | :broken(frame) => frame  // Erasing a broken one says where it's broken.
    :unclosed(left, right) => fail unclosed(rows[top], kind, left, right)
    :no_corners => none
  }
}

fn frame_clear_of_lines(
  rows: [Row],
  line_columns: [Int],
  kind: Kind,
  top: Int,
  keyword_at: Int,
) -> Attempt {
  claim if result is :whole(frame) | :broken(frame) {
    frame.top == top and frame.bottom < rows.size
  }

  row = rows[top]
  var lefts = corners(rows, line_columns, top, edge_start(row, keyword_at), keyword_at).reversed()
  if lefts.is_empty() { return :no_corners }
  var rights = corners(rows, line_columns, top, keyword_at, row.marks.size)
  if rights.is_empty() { return :no_corners }

  // The nearest corners are likeliest, unless lines run on through them.
  lefts.sort_by(column => is_run_through(rows, top, column, outward: -1))
  rights.sort_by(column => is_run_through(rows, top, column, outward: 1))
  var best: Attempt = :unclosed(lefts[0], rights[0])
  for left in lefts {
    for right in rights {
      frame = trace_down(rows, kind, top, left, right) else continue
      if rows[top..frame.bottom].all(each => may_have_sides(each, left, right)) {
        return :whole(frame)
      }

      if best is not :broken(_) { best = :broken(frame) }
    }
  }

  best
}

// Follows both sides as far as they go. The last edge that joins them is the bottom, whatever is
// written on it, since that may belong to another frame.
fn trace_down(rows: [Row], kind: Kind, top: Int, left: Int, right: Int) -> Frame? {
  claim if result is some(frame) { frame.top == top and frame.bottom < rows.size }

  var edges = List<Int>()
  for index in top + 1..rows.size {
    row = rows[index]
    if not edges.is_empty() and not may_have_sides(row, left, right) { break }
    if is_bare(row, left) and is_bare(row, right) { break }
    is_edge = may_be_corner(rows, index, left)
      and may_be_corner(rows, index, right)
      and not ends_in_head(row)
    if not is_edge { continue }

    // A new title in the same columns begins the next frame, but only once this one could have
    // ended. Before that the two overlap, and both have to be found so that both can be named.
    if could_end(rows, kind, edges, left, right) and begins_frame(rows, index, left, right) {
      break
    }

    edges.push(index)
  }

  bottom = try edges.pop()

  // An edge that runs on past a side is another frame's, which only crosses this one.
  edges.retain(
    edge => not has_stroke(rows[edge], left, -1) and not has_stroke(rows[edge], right, 1)
  )
  Frame { kind, top, bottom, left, right, dividers: edges }
}

// Whether the frame would be complete if the last of `edges`, below its top, were its bottom. An
// alt needs a divider as well as a bottom, and an edge that opens a branch can't be the bottom.
fn could_end(rows: [Row], kind: Kind, edges: [Int], left: Int, right: Int) -> Bool {
  fewest_edges = if kind is :alternative { 2 } else { 1 }
  edges.size >= fewest_edges and not has_branch_title(rows[edges[edges.size - 1]], left, right)
}

// The frame with this keyword, if it has one side or both on a participant's line.
fn frame_on_line(
  rows: [Row],
  line_columns: [Int],
  kind: Kind,
  top: Int,
  keyword_at: Int,
) -> Frame? {
  claim if result is some(frame) { frame.top == top and frame.bottom < rows.size }

  row = rows[top]
  start = edge_start(row, keyword_at)
  lefts = line_columns.filter(line => start <= line < keyword_at and ends_on_line(row, line, -1))
    + corners(rows, line_columns, top, start, keyword_at).reversed()
  if lefts.is_empty() { return none }

  rights = line_columns.filter(line => keyword_at < line and ends_on_line(row, line, 1))
    + corners(rows, line_columns, top, keyword_at, row.marks.size)
  for left in lefts {
    for right in rights {
      if not (line_columns.has(left) or line_columns.has(right)) { continue }
      if trace_along_line(rows, line_columns, kind, top, left, right) is some(frame) {
        return frame
      }
    }
  }

  none
}

// A side that's on a line says nothing of where its frame ends, so this goes by the edges.
fn trace_along_line(
  rows: [Row],
  line_columns: [Int],
  kind: Kind,
  top: Int,
  left: Int,
  right: Int,
) -> Frame? {
  claim if result is some(frame) { frame.top == top and frame.bottom < rows.size }

  clear_sides = [left, right].filter(side => not line_columns.has(side))
  var edges = List<Int>()
  for index in top + 1..rows.size {
    row = rows[index]
    if clear_sides.any(side => is_bare(row, side)) { break }

    has_corners = [(left, -1), (right, 1)].all(((side, outward)) => {
      if line_columns.has(side) { ends_on_line(row, side, outward) } else { row.at(side) == '+' }
    })

    if not has_corners or ends_in_head(row) { continue }
    if edge_text(row, left, right) is some(text) and not opens_branch(row, text) { break }
    if row.marks[left..right].any(mark => is_stroke(mark)) { edges.push(index) }
  }

  bottom = try edges.pop()
  if not line_columns.has(right) and runs_on_below(rows, bottom, right) { return none }
  if edge_text(rows[bottom], left, right) is not none { return none }

  Frame { kind, top, bottom, left, right, dividers: edges }
}
