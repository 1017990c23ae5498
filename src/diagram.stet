// Turns a drawing into the steps that a route can take through it.
import ./arrows
import ./grid
import ./participants
import ./routes { Step }

pub fn read(drawing: Str) -> List<Step> {
  var rows = grid.read_rows(drawing)
  cast = participants.take_from(edit rows)

  var steps = List<Step>()
  for row, found in arrows.read(rows, cast) {
    steps.push(if found is some(arrow) { :arrow(arrow) } else { :go_to([row + 1]) })
  }

  steps
}
