// Gives the arrows their placeholders, and works out how long a route keeps each value.
import ./frames { Frame }
import ./labels { Placeholder }
import ./routes { Step }

// Makes a template of each arrow that has a placeholder in its label.
//
// A value has to be forgotten when the turn of its loop ends. It's dropped sooner, once no arrow
// could use it, since routes that differ only in such values would otherwise multiply.
pub fn allow_placeholders(edit steps: [Step], frames: [Frame]) {
  turn_ends = find_turn_ends(frames, steps.size)

  // For a name and the end of a turn, the place past which that turn has no more use for the name.
  var needed_until = Map<(Text, Int), Int>()
  for row in reverse 0..steps.size {
    :arrow(arrow) = steps[row] else continue
    var pieces = labels.parse(arrow.message.label)
    for index in reverse 0..pieces.size {
      :named(Placeholder { name, .. }) = copy pieces[index] else continue
      pieces[index] = :named(Placeholder { name, until: needed_until.get((name, turn_ends[row])) })

      // A value from outside a loop is needed until the loop is left, since it may turn again.
      var last = row
      while last < steps.size {
        _ = needed_until.get_or_insert((name, turn_ends[last]), last + 1)
        last = turn_ends[last]
      }
    }

    if pieces.any(piece => piece is :anything | :named(_)) { steps[row] = :template(arrow, pieces) }
  }
}

// For each row, the bottom of the innermost loop around it, or else the bottom of the diagram.
fn find_turn_ends(frames: [Frame], row_count: Int) -> List<Int> {
  var ends = List.filled(row_count, row_count)
  for frame in frames {
    if frame.kind is not :repeated { continue }
    for row in frame.top + 1..frame.bottom { ends[row] = min(ends[row], frame.bottom) }
  }

  ends
}
