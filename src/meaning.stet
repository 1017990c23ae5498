// What frames mean, and the steps that give them that meaning.
import ./frames { Frame }
import ./messages { Message }
import ./nesting { fit_together }
import ./routes { Arrow, State, Step, is_route, reaches, sends, skips }

part proofs/meaning

// What was drawn: the arrow that begins on each row, if any, and the frames around them.
pub data Diagram { arrows: List<Arrow?>, frames: List<Frame> }

// The frames nest, only an alt has branches, and no arrow is on a frame's edge.
pub spec fn is_well_formed(diagram: Diagram) -> Bool {
  (every frame in diagram.frames {
    0 <= frame.top
      and frame.bottom < diagram.arrows.size
      and (frame.kind is :alternative or frame.dividers.size == 0)
      and every row, arrow in diagram.arrows { arrow is none or not frame.has_edge(row) }
  })
    and every a in 0..diagram.frames.size {
      every b in a + 1..diagram.frames.size { fit_together(diagram.frames[a], diagram.frames[b]) }
    }
}

// Whether the log follows the diagram from top to bottom. This knows nothing of steps or places.
pub spec fn allows(diagram: Diagram, log: [Message]) -> Bool {
  rows_allow(diagram, 0, diagram.arrows.size, log, 0, log.size)
}

// Whether the rows in `from..to` account for just the messages in `first..last`, in order.
spec fn rows_allow(
  diagram: Diagram,
  from: Int,
  to: Int,
  log: [Message],
  first: Int,
  last: Int,
) -> Bool {
  decreases (max(to - from, 0), 0)

  if not (0 <= from < to <= diagram.arrows.size) { return first == last }
  if diagram.frames.find_where(each => each.top == from) is some(index) {
    frame = diagram.frames[index]
    return frame.bottom < to and any cut in first..last + 1 {
      frame_allows(diagram, frame, log, first, cut)
        and rows_allow(diagram, frame.bottom + 1, to, log, cut, last)
    }
  }

  arrow = diagram.arrows[from] else return rows_allow(diagram, from + 1, to, log, first, last)
  0 <= first < last <= log.size
    and log[first] == arrow.message
    and rows_allow(diagram, from + 1, to, log, first + 1, last)
}

spec fn frame_allows(
  diagram: Diagram,
  frame: Frame,
  log: [Message],
  first: Int,
  last: Int,
) -> Bool {
  decreases (frame.bottom - frame.top, max(last - first, 0))

  match frame.kind {
    // Not at all, or once.
    :optional => first == last or rows_allow(diagram, frame.top + 1, frame.bottom, log, first, last)

    // Not at all, or once and then any number of times.
    :repeated => first == last or any cut in first + 1..last + 1 {
      rows_allow(diagram, frame.top + 1, frame.bottom, log, first, cut)
        and frame_allows(diagram, frame, log, cut, last)
    }

    // Exactly one branch.
    :alternative => any branch in 0..frame.dividers.size + 1 {
      rows_allow(diagram, frame.edge(branch) + 1, frame.edge(branch + 1), log, first, last)
    }
  }
}

// A log of any length, even one that's too long to hold in memory.
pub spec data Log { messages: List<Message> }

pub fn Diagram.steps(self) -> List<Step> {
  proved require is_well_formed(self)

  // Some route through the steps accounts for a log just if the frames allow it.
  claim every log: Log {
    reaches(result, log.messages, result.size, retries: false) == allows(self, log.messages)
  }

  // No arrow is lost, moved or made up.
  claim result.size == @arrows.size
  claim every row, step in result {
    if @arrows[row] is some(arrow) { step == :arrow(arrow) } else { step is :go_to(_) }
  }

  var steps = List<Step>()
  for row, found in @arrows {
    steps.push(if found is some(arrow) { :arrow(arrow) } else { :go_to([row + 1]) })
  }

  for index, frame in @frames {
    // Frames that nest share no edge, so none overwrites another's choices.
    invariant every done in 0..index { has_choices(steps, @frames[done]) }
    invariant every row in 0..steps.size {
      is_plain(steps, self, row)
        or (steps[row] is :go_to(_) and any done in 0..index { @frames[done].has_edge(row) })
    }

    spec before = steps
    add_choices(edit steps, frame)
    prove every done in 0..index { has_choices(steps, @frames[done]) } by {
      keeps_choices(before, steps, @frames[done], frame)
    }
  }

  prove every log: Log {
    reaches(steps, log.messages, steps.size, retries: false) == allows(self, log.messages)
  } by {
    steps_mean_frames(steps, self, log.messages)
  }

  steps
}

// Says where a route can go from each of the frame's horizontal edges. The bottom of an opt or an
// alt only leads on to the next row.
fn add_choices(edit steps: [Step], frame: Frame) {
  proved require 0 <= frame.top and frame.bottom < steps.size
  claim has_choices(steps, frame)
  claim every row, step in steps {
    if frame.has_edge(row) { step is :go_to(_) } else { step == (old steps)[row] }
  }

  inside = frame.top + 1
  after = frame.bottom + 1
  for divider in frame.dividers { steps[divider] = :go_to([after]) }
  steps[frame.top] = :go_to(
    if frame.kind is :alternative {
      [inside] + frame.dividers.map(divider => divider + 1)
    } else {
      [inside, after]
    }
  )
  steps[frame.bottom] = :go_to(if frame.kind is :repeated { [inside, after] } else { [after] })
}
