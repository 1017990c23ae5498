// Turns a drawing into the steps that a route can take through it.
import ./arrows
import ./frames { Frame }
import ./grid { BadDrawing, Row }
import ./nesting
import ./participants
import ./routes { Step }

pub fn read(drawing: Str) -> List<Step> {
  var rows = grid.read_rows(drawing)
  cast = participants.take_from(edit rows)
  boxes = frames.find(rows)
  check_nesting(boxes, rows)
  for frame in boxes { frames.erase(edit rows, frame) }

  var steps = List<Step>()
  for row, found in arrows.read(rows, cast) {
    steps.push(if found is some(arrow) { :arrow(arrow) } else { :go_to([row + 1]) })
  }

  for frame in boxes { add_choices(edit steps, frame) }
  steps
}

fn check_nesting(boxes: [Frame], rows: [Row]) {
  clash = nesting.find_clash(boxes) else return
  first = boxes[clash.first]
  second = boxes[clash.second]
  fail BadDrawing {
    position: second.start(rows),
    explanation: "{clash.reason.explanation}: {first.describe(rows)} and {second.describe(rows)}",
  }
}

// Says where a route can go from each of the frame's horizontal edges.
fn add_choices(edit steps: [Step], frame: Frame) {
  inside = frame.top + 1
  after = frame.bottom + 1
  match frame.kind {
    :optional => steps[frame.top] = :go_to([inside, after])
    :repeated => {
      steps[frame.top] = :go_to([inside, after])
      steps[frame.bottom] = :go_to([inside, after])
    }
    :alternative => {
      steps[frame.top] = :go_to([inside] + frame.dividers.map(divider => divider + 1))
      for divider in frame.dividers { steps[divider] = :go_to([after]) }
    }
  }
}
