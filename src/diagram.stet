// Recovers a diagram's arrows and frames from its drawing.
import ./arrows
import ./erasing
import ./frames { Frame }
import ./grid { BadDrawing, Row }
import ./meaning { Diagram, is_well_formed }
import ./nesting { Clash }
import ./participants
import ./routes { Arrow }
import ./tracing

pub fn read(drawing: Str) -> Diagram {
  claim if succeeds { is_well_formed(result) }

  // It has all the arrows and frames that were found, and no others.
  claim if succeeds {
    (any arrows.read returned all_arrows { result.arrows == all_arrows })
      and any tracing.find_frames returned all_frames { result.frames == all_frames }
  }

  // No frame has a side on a participant's line.
  claim if succeeds {
    any participants.take_from returned everyone {
      every frame in result.frames {
        every each in everyone { each.column != frame.left and each.column != frame.right }
      }
    }
  }

  var rows = grid.read_rows(drawing)
  cast = participants.take_from(edit rows, grid.find_comments(drawing))
  line_columns = cast.map(participant => participant.column)
  boxes = tracing.find_frames(rows, line_columns)
  check_placement(boxes, rows, line_columns)
  for frame in boxes { erasing.erase_frame(edit rows, frame, line_columns) }

  found = arrows.read(rows, cast)
  if not are_edges_clear(boxes, found) { panic("the edges were erased, so no arrow is on one") }

  Diagram { arrows: found, frames: boxes }
}

fn are_edges_clear(boxes: [Frame], found: [Arrow?]) -> Bool {
  boxes.all(
    frame => found[frame.top] is none
      and found[frame.bottom] is none
      and frame.dividers.all(row => found[row] is none)
  )
}

// If a frame is on a line and there's an overlap too, the refusal gives both.
fn check_placement(boxes: [Frame], rows: [Row], line_columns: [Int]) {
  claim if succeeds {
    every frame in boxes {
      not line_columns.has(frame.left) and not line_columns.has(frame.right)
    }
  }

  clash = nesting.find_clash(boxes)
  if boxes.first_where(each => each.is_on_line(line_columns)) is some(frame) {
    var explanation =
      "this {frame.kind.keyword}'s side is on a participant's line, and has to be moved clear"
    if clash is some(found) { explanation += "; also, {describe(found, boxes, rows)}" }
    fail BadDrawing { position: frame.start(rows), explanation }
  }

  if clash is some(found) {
    fail BadDrawing {
      position: boxes[found.second].start(rows),
      explanation: describe(found, boxes, rows),
    }
  }
}

fn describe(clash: Clash, boxes: [Frame], rows: [Row]) -> Text {
  first = boxes[clash.first].describe(rows)
  second = boxes[clash.second].describe(rows)
  "{clash.reason.explanation}: {first} and {second}"
}
