// Why each value is kept for as long as it's needed. Going up the diagram, `needs` has every use of
// a name that's below, for each turn that it's in.
part of scopes

spec fn are_turn_ends(ends: [Int], frames: [Frame]) -> Bool {
  every row, end in ends {
    row < end <= ends.size
      and is_in_turn(frames, row, end - 1)
      and (end == ends.size
        or any frame in frames { is_loop_around(frame, row) and frame.bottom == end })
  }
}

spec fn are_nested(ends: [Int]) -> Bool {
  (every row, end in ends { row < end <= ends.size }) and every row, end in ends {
    every inner in row..end { ends[inner] <= end }
  }
}

// The last row before `end` from which a route can get to `row` without passing `end`.
spec fn last_need(ends: [Int], row: Int, end: Int) -> Int {
  claim result >= row
  decreases max(ends.size - row, 0)

  if 0 <= row < ends.size and row < ends[row] < end { last_need(ends, ends[row], end) } else { row }
}

spec fn is_within_turns(needs: Needs) -> Bool {
  every key, until in needs { until <= key.1 }
}

// Each name that was needed still is, for at least as long.
spec fn keeps_needs(before: Needs, after: Needs) -> Bool {
  every key, until in before { after.get(key) is some(now) and until <= now }
}

spec fn has_use(needs: Needs, ends: [Int], row: Int, name: Text) -> Bool {
  every above, end in ends {
    if above <= row < end {
      needs.get((name, end)) is some(until) and last_need(ends, row, end) < until
    }
  }
}

spec fn has_pieces(needs: Needs, ends: [Int], row: Int, pieces: [Piece]) -> Bool {
  every piece in pieces {
    if piece is :named(placeholder) { has_use(needs, ends, row, placeholder.name) }
  }
}

spec fn has_rows(needs: Needs, ends: [Int], steps: [Step], first: Int) -> Bool {
  every row in first..steps.size { has_pieces(needs, ends, row, pieces_at(steps, row)) }
}

spec fn outlasts(taker: Placeholder, place: Int) -> Bool {
  taker.until is some(until) and place < until
}

spec fn is_set_in_label(
  pieces: [Piece],
  index: Int,
  taker: Placeholder,
  row: Int,
  end: Int,
) -> Bool {
  0 <= index < pieces.size
    and not outlasts(taker, end)
    and if uses_name(pieces[index + 1..], taker.name) { outlasts(taker, row) }
}

spec fn is_set(pieces: [Piece], index: Int, below: Needs, ends: [Int], row: Int) -> Bool {
  0 <= index < pieces.size
    and 0 <= row < ends.size
    and if pieces[index] is :named(taker) {
      is_set_in_label(pieces, index, taker, row, ends[row])
        and if below.get((taker.name, ends[row])) is some(until) { outlasts(taker, until - 1) }
    }
}

spec fn is_row_set(steps: [Step], ends: [Int], row: Int) -> Bool {
  0 <= row < ends.size and every index, piece in pieces_at(steps, row) {
    if piece is :named(taker) {
      is_set_in_label(pieces_at(steps, row), index, taker, row, ends[row])
        and every later in row + 1..ends[row] {
          if uses_name(pieces_at(steps, later), taker.name) {
            outlasts(taker, last_need(ends, later, ends[row]))
          }
        }
    }
  }
}

spec fn are_set(steps: [Step], ends: [Int], first: Int) -> Bool {
  every row in first..steps.size { is_row_set(steps, ends, row) }
}

proof fn row_is_set(
  was: [Step],
  steps: [Step],
  before: Needs,
  after: Needs,
  ends: [Int],
  row: Int,
) {
  require 0 <= row < steps.size, was.size == steps.size, ends.size == steps.size
  require every other in row + 1..steps.size { pieces_at(steps, other) == pieces_at(was, other) }
  require has_rows(before, ends, was, row + 1),
    are_set(was, ends, row + 1),
    keeps_needs(before, after)
  require has_pieces(after, ends, row, pieces_at(steps, row))
  require every index in 0..pieces_at(steps, row).size {
    is_set(pieces_at(steps, row), index, before, ends, row)
  }

  claim has_rows(after, ends, steps, row) and are_set(steps, ends, row)
}

proof fn needs_whole_loop(frames: [Frame], ends: [Int], frame: Frame, row: Int, end: Int) {
  require are_turn_ends(ends, frames), frames.has(frame), is_loop_around(frame, row)
  require 0 <= row, frame.bottom < end <= ends.size
  claim frame.bottom <= last_need(ends, row, end)
  decreases max(ends.size - row, 0)

  if ends[row] < frame.bottom { needs_whole_loop(frames, ends, frame, ends[row], end) }
}

proof fn kept_right(steps: [Step], frames: [Frame], ends: [Int], row: Int, index: Int) {
  require are_turn_ends(ends, frames), ends.size == steps.size, is_row_set(steps, ends, row)
  require every frame in frames { frame.bottom < steps.size }
  claim is_kept_right(steps, frames, row, index)

  prove every later in row..ends[row] {
    every frame in frames {
      if is_loop_around(frame, later) and frame.bottom < ends[row] {
        frame.bottom <= last_need(ends, later, ends[row])
      }
    }
  } by {
    needs_whole_loop(frames, ends, frame, later, ends[row])
  }
}
