// Why `fit` finds every way to fill in a label, although it skips those that the next piece can't
// follow, and stops adding stretches at the first that it already has.
part of labels

spec fn is_rising(offsets: [Int]) -> Bool {
  every j in 0..offsets.size {
    every i in 0..j { offsets[i] < offsets[j] }
  }
}

spec fn are_stops(stops: [Int], label: Str) -> Bool {
  is_rising(stops) and every stop in stops { 0 <= stop <= label.size and label.is_boundary(stop) }
}

// This is true wherever the rest of the pieces can cover the rest of the label.
spec fn can_go_on(rest: [Piece], label: Str, at: Int) -> Bool {
  if rest.size == 0 { return at == label.size }

  0 <= at <= label.size and match rest[0] {
    :text(text) => at + text.size <= label.size and label.bytes[at..at + text.size] == text.bytes
    :space => at == 0 or at == label.size or label[at] == ' ' or label[at - 1] == ' '
    :anything | :named(_) => true
  }
}

spec fn has_ways(
  ways: Set<Partial>,
  pieces: [Piece],
  count: Int,
  label: Str,
  values: [Binding],
) -> Bool {
  0 <= count <= pieces.size
    and (every way in ways {
      0 <= way.end <= label.size and begins(pieces, count, label, values, way)
    })
    and every way: Partial {
      if begins(pieces, count, label, values, way) and can_go_on(pieces[count..], label, way.end) {
        ways.has(way)
      }
    }
}

spec fn has_all_past(
  ways: Set<Partial>,
  from: Partial,
  piece: Piece,
  rest: [Piece],
  label: Str,
) -> Bool {
  every to: Partial {
    if covers(piece, label, from, to) and can_go_on(rest, label, to.end) { ways.has(to) }
  }
}

spec fn is_past(
  after: Set<Partial>,
  before: Set<Partial>,
  piece: Piece,
  rest: [Piece],
  label: Str,
) -> Bool {
  (every to in after {
    any from in before { covers(piece, label, from, to) }
  }) and every from in before { has_all_past(after, from, piece, rest, label) }
}

// Whether the piece may cover stretches of several sizes, given these values.
spec fn is_open(piece: Piece, values: [Binding]) -> Bool {
  piece is :anything
    or (piece is :named(placeholder)
      and values.find_where(each => each.name == placeholder.name) is none)
}

spec fn is_added(piece: Piece, label: Str, stops: [Int], from: Partial, to: Partial) -> Bool {
  covers(piece, label, from, to) and (not is_open(piece, from.values) or stops.has(to.end))
}

spec fn takes_nothing(piece: Piece) -> Bool {
  piece is :anything or (piece is :named(placeholder) and placeholder.until is none)
}

// If a piece that takes nothing has been given a stretch, it has been given the longer ones too.
spec fn has_longer(ways: Set<Partial>, piece: Piece, label: Str, stops: [Int]) -> Bool {
  every way in ways {
    every to: Partial {
      if takes_nothing(piece)
          and is_open(piece, way.values)
          and is_added(piece, label, stops, way, to) {
        ways.has(to)
      }
    }
  }
}

proof fn keeps_longer(
  before: Set<Partial>,
  after: Set<Partial>,
  from: Partial,
  piece: Piece,
  label: Str,
  stops: [Int],
) {
  require has_longer(before, piece, label, stops)
  require every to: Partial {
    after.has(to) == (before.has(to) or is_added(piece, label, stops, from, to))
  }

  claim has_longer(after, piece, label, stops)
}

proof fn next_ways(
  before: Set<Partial>,
  after: Set<Partial>,
  pieces: [Piece],
  count: Int,
  label: Str,
  values: [Binding],
) {
  require 0 <= count < pieces.size, has_ways(before, pieces, count, label, values)
  require is_past(after, before, pieces[count], pieces[count + 1..], label)
  claim has_ways(after, pieces, count + 1, label, values)
}

proof fn stays_empty(
  ways: Set<Partial>,
  pieces: [Piece],
  count: Int,
  label: Str,
  values: [Binding],
) {
  require ways.size == 0, has_ways(ways, pieces, count, label, values)
  claim has_ways(ways, pieces, pieces.size, label, values)
  decreases pieces.size - count

  if count < pieces.size { stays_empty(ways, pieces, count + 1, label, values) }
}
