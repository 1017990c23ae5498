// Recovers a diagram's arrows and frames from its drawing.
import ./arrows
import ./frames { Frame }
import ./grid { BadDrawing, Row }
import ./meaning { Diagram, is_well_formed }
import ./nesting
import ./participants
import ./routes { Arrow }

pub fn read(drawing: Str) -> Diagram {
  claim if succeeds { is_well_formed(result) }

  // It has all the arrows and frames that were found, and no others.
  claim if succeeds {
    (any arrows.read returned all_arrows { result.arrows == all_arrows })
      and any frames.find returned all_frames { result.frames == all_frames }
  }

  var rows = grid.read_rows(drawing)
  cast = participants.take_from(edit rows, grid.find_comments(drawing))
  lines = cast.map(participant => participant.column)
  boxes = frames.find(rows, lines)
  check_nesting(boxes, rows)
  for frame in boxes { frames.erase(edit rows, frame, lines) }

  found = arrows.read(rows, cast)
  if not are_edges_clear(boxes, found) { panic("the edges were erased, so no arrow is on one") }

  Diagram { arrows: found, frames: boxes }
}

fn are_edges_clear(boxes: [Frame], found: [Arrow?]) -> Bool {
  boxes.all(
    frame => found[frame.top] is none
      and found[frame.bottom] is none
      and frame.dividers.all(row => found[row] is none)
  )
}

fn check_nesting(boxes: [Frame], rows: [Row]) {
  clash = nesting.find_clash(boxes) else return
  first = boxes[clash.first]
  second = boxes[clash.second]
  fail BadDrawing {
    position: second.start(rows),
    explanation: "{clash.reason.explanation}: {first.describe(rows)} and {second.describe(rows)}",
  }
}
