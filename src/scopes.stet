// Gives the arrows their placeholders, and works out how long a route keeps each value.
import ./frames { Frame }
import ./labels
import ./routes { Step }

// Makes a template of each arrow that has a placeholder in its label.
pub fn allow_placeholders(edit steps: [Step], frames: [Frame]) {
  turn_ends = find_turn_ends(frames, steps.size)
  for row in 0..steps.size {
    :arrow(arrow) = steps[row] else continue
    pieces = labels.parse(arrow.message.label, until: turn_ends[row])
    if pieces.any(piece => piece is :anything | :named(_)) { steps[row] = :template(arrow, pieces) }
  }
}

// For each row, the bottom of the innermost loop around it, or else the bottom of the diagram.
fn find_turn_ends(frames: [Frame], row_count: Int) -> List<Int> {
  var ends = List.filled(row_count, row_count)
  for frame in frames {
    if frame.kind is not :repeated { continue }
    for row in frame.top + 1..frame.bottom { ends[row] = min(ends[row], frame.bottom) }
  }

  ends
}
