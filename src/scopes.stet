// Gives the arrows their placeholders, and works out how long a route keeps each value.
import ./frames { Frame }
import ./labels { Piece, Placeholder }
import ./routes { Step }

part proofs/scopes

spec fn is_loop_around(frame: Frame, row: Int) -> Bool {
  frame.kind is :repeated and frame.top < row < frame.bottom
}

// Whether `later`, which isn't above `row`, is in every loop that `row` is in.
spec fn is_in_turn(frames: [Frame], row: Int, later: Int) -> Bool {
  every frame in frames {
    if is_loop_around(frame, row) { later < frame.bottom }
  }
}

// Whether a value that's taken on `row` is still there each time that its turn gets to `later`.
spec fn lasts_for(frames: [Frame], row: Int, taker: Placeholder, later: Int) -> Bool {
  taker.until is some(until) and later < until and every frame in frames {
    if is_loop_around(frame, later) and is_in_turn(frames, row, frame.bottom) {
      frame.bottom < until
    }
  }
}

spec fn uses_name(pieces: [Piece], name: Str) -> Bool {
  any piece in pieces { piece is :named(placeholder) and placeholder.name == name }
}

spec fn pieces_at(steps: [Step], row: Int) -> [Piece] {
  if 0 <= row < steps.size and steps[row] is :template(_, pieces) { pieces } else { [] }
}

// A value is gone by the end of its turn, but lasts for every later use of its name in that turn.
spec fn is_kept_right(steps: [Step], frames: [Frame], row: Int, index: Int) -> Bool {
  pieces = pieces_at(steps, row)
  if not (0 <= index < pieces.size) { return true }
  :named(taker) = pieces[index] else return true
  (if taker.until is some(until) { is_in_turn(frames, row, until - 1) })
    and (if uses_name(pieces[index + 1..], taker.name) { lasts_for(frames, row, taker, row) })
    and every later in row + 1..steps.size {
      if is_in_turn(frames, row, later) and uses_name(pieces_at(steps, later), taker.name) {
        lasts_for(frames, row, taker, later)
      }
    }
}

// For a name and the end of a turn, the place past which that turn has no more use for the name.
type Needs = Map<(Text, Int), Int>

// Makes a template of each arrow that has a placeholder in its label.
//
// A value has to be forgotten when the turn of its loop ends. It's dropped sooner, once no arrow
// could use it, since routes that differ only in such values would otherwise multiply.
pub fn allow_placeholders(edit steps: [Step], frames: [Frame]) {
  proved require every frame in frames { 0 <= frame.top and frame.bottom < steps.size }
  proved require every step in steps { step is not :template(_, _) }

  // The routes are the same, and so are their arrows.
  claim every row, step in steps {
    (old steps)[row] == if step is :template(arrow, _) { :arrow(arrow) } else { step }
  }

  claim every row in 0..steps.size {
    every index in 0..pieces_at(steps, row).size { is_kept_right(steps, frames, row, index) }
  }

  turn_ends = find_turn_ends(frames, steps.size)
  var needs: Needs = Map()
  for row in reverse 0..steps.size {
    invariant every above in 0..row { steps[above] is not :template(_, _) }

    // The rows below are done, and `needs` has all of their names.
    invariant are_set(steps, turn_ends, row) and has_rows(needs, turn_ends, steps, row)

    :arrow(arrow) = steps[row] else continue
    var pieces = labels.parse(arrow.message.label)
    if not pieces.any(piece => piece.is_placeholder()) { continue }

    spec before = needs
    spec was = steps
    set_untils(edit pieces, edit needs, turn_ends, row)
    steps[row] = :template(arrow, pieces)
    proof row_is_set(was, steps, before, needs, turn_ends, row)
  }

  prove every row in 0..steps.size {
    every index in 0..pieces_at(steps, row).size { is_kept_right(steps, frames, row, index) }
  } by {
    kept_right(steps, frames, turn_ends, row, index)
  }
}

// `needs` has the rows below this one, and gets this one too.
fn set_untils(edit pieces: [Piece], edit needs: Needs, turn_ends: [Int], row: Int) {
  proved require are_nested(turn_ends) and 0 <= row < turn_ends.size and is_within_turns(needs)
  claim is_within_turns(needs) and keeps_needs(old needs, needs)
  claim has_pieces(needs, turn_ends, row, pieces)
  claim every index in 0..pieces.size { is_set(pieces, index, old needs, turn_ends, row) }

  for index in reverse 0..pieces.size {
    invariant is_within_turns(needs) and keeps_needs(old needs, needs)
    invariant has_pieces(needs, turn_ends, row, pieces[index..])
    invariant every done in index..pieces.size { is_set(pieces, done, old needs, turn_ends, row) }

    :named(Placeholder { name, .. }) = copy pieces[index] else continue
    pieces[index] = :named(Placeholder { name, until: needs.get((name, turn_ends[row])) })
    add_use(edit needs, turn_ends, row, name)
  }
}

// A value from outside a loop is needed until the loop is left, since it may turn again.
fn add_use(edit needs: Needs, turn_ends: [Int], row: Int, name: Text) {
  proved require are_nested(turn_ends) and 0 <= row < turn_ends.size and is_within_turns(needs)
  claim is_within_turns(needs) and keeps_needs(old needs, needs)
  claim has_use(needs, turn_ends, row, name)

  var last = row
  while last < turn_ends.size {
    invariant row <= last <= turn_ends.size
    invariant is_within_turns(needs) and keeps_needs(old needs, needs)
    invariant every above in 0..row + 1 {
      end = turn_ends[above]
      if row < end {
        if last < end {
          last_need(turn_ends, last, end) == last_need(turn_ends, row, end)
        } else {
          needs.get((name, end)) is some(until) and last_need(turn_ends, row, end) < until
        }
      }
    }

    edit until = needs.get_or_insert((name, turn_ends[last]), 0)
    until = max(until, last + 1)
    last = turn_ends[last]
  }
}

// For each row, the bottom of the innermost loop around it, or else the bottom of the diagram.
fn find_turn_ends(frames: [Frame], row_count: Size) -> List<Int> {
  proved require every frame in frames { 0 <= frame.top and frame.bottom < row_count }
  claim result.size == row_count and are_turn_ends(result, frames) and are_nested(result)

  var ends = List.filled(row_count, Int(row_count))
  for frame in frames {
    if frame.kind is not :repeated { continue }

    for row in frame.top + 1..frame.bottom { ends[row] = min(ends[row], frame.bottom) }
  }

  ends
}
