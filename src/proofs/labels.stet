// Why `fit` finds every way to fill in a label, although it skips those that the next text can't
// follow, gives a {*} only its shortest stretch if another comes next, and stops adding stretches
// at the first that it already has.
part of labels

spec fn is_rising(offsets: [Int]) -> Bool {
  every j in 0..offsets.size {
    every i in 0..j { offsets[i] < offsets[j] }
  }
}

spec fn are_stops(stops: [Int], label: Str) -> Bool {
  is_rising(stops) and every stop in stops { 0 <= stop <= label.size and label.is_boundary(stop) }
}

// Whether `at` is the colon of a `":`. No value has those two in it, so none goes on past `at`.
spec fn is_quote_colon(label: Str, at: Int) -> Bool {
  1 <= at < label.size and label[at - 1] == '"' and label[at] == ':'
}

spec fn are_quote_colons(quote_colons: [Int], label: Str) -> Bool {
  is_rising(quote_colons) and every at: Int { quote_colons.has(at) == is_quote_colon(label, at) }
}

// This is true wherever the rest of the pieces can cover the rest of the label.
spec fn can_go_on(rest: [Piece], label: Str, at: Int) -> Bool {
  if rest.size == 0 { return at == label.size }

  0 <= at <= label.size and match rest[0] {
    :text(text) => at + text.size <= label.size
      and label.bytes[at..at + text.size] == text.bytes
      and can_go_on(rest[1..], label, at + text.size)
    :space => if 0 < at < label.size and label[at] == ' ' {
      can_go_on(rest[1..], label, at + 1)
    } else {
      (at == 0 or at == label.size or label[at - 1] == ' ') and can_go_on(rest[1..], label, at)
    }
    :anything | :named(_) => true
  }
}

spec fn are_stops_before(stops: [Int], rest: [Piece], label: Str) -> Bool {
  are_stops(stops, label)
    and (every stop in stops { can_go_on(rest, label, stop) })
    and every at in 0..label.size + 1 {
      if label.is_boundary(at) and can_go_on(rest, label, at) { stops.has(at) }
    }
}

spec fn leads_to_star(rest: [Piece]) -> Bool {
  rest.size > 0 and match rest[0] {
    :text(_) | :space => leads_to_star(rest[1..])
    :anything => true
    :named(_) => false
  }
}

// Whether `ways` has `way`, or one that ends sooner and that the next {*} can bring level with it.
spec fn stands_for(ways: Set<Partial>, way: Partial, rest: [Piece], label: Str) -> Bool {
  ways.has(way)
    or (leads_to_star(rest) and any sooner in ways {
      sooner.values == way.values and sooner.end < way.end and can_go_on(rest, label, sooner.end)
    })
}

spec fn has_ways(
  ways: Set<Partial>,
  pieces: [Piece],
  count: Int,
  label: Str,
  values: [Binding],
) -> Bool {
  0 <= count <= pieces.size
    and (every way in ways {
      0 <= way.end <= label.size and begins(pieces, count, label, values, way)
    })
    and every way: Partial {
      if begins(pieces, count, label, values, way) and can_go_on(pieces[count..], label, way.end) {
        stands_for(ways, way, pieces[count..], label)
      }
    }
}

spec fn has_all_past(
  ways: Set<Partial>,
  from: Partial,
  piece: Piece,
  rest: [Piece],
  label: Str,
) -> Bool {
  every to: Partial {
    if covers(piece, label, from, to) and can_go_on(rest, label, to.end) {
      stands_for(ways, to, rest, label)
    }
  }
}

spec fn is_past(
  after: Set<Partial>,
  before: Set<Partial>,
  piece: Piece,
  rest: [Piece],
  label: Str,
) -> Bool {
  (every to in after {
    any from in before { covers(piece, label, from, to) }
  }) and every from in before { has_all_past(after, from, piece, rest, label) }
}

// The same, while the ways in `left` have yet to be followed.
spec fn is_past_so_far(
  after: Set<Partial>,
  before: Set<Partial>,
  left: SpecSet<Partial>,
  piece: Piece,
  rest: [Piece],
  label: Str,
) -> Bool {
  (every to in after {
    any from in before { covers(piece, label, from, to) }
  })
    and every from in before {
      left.has(from) or has_all_past(after, from, piece, rest, label)
    }
}

// Whether the piece may cover stretches of several sizes, given these values.
spec fn is_open(piece: Piece, values: [Binding]) -> Bool {
  piece is :anything
    or (piece is :named(placeholder)
      and values.find_where(each => each.name == placeholder.name) is none)
}

spec fn is_added(piece: Piece, label: Str, stops: [Int], from: Partial, to: Partial) -> Bool {
  covers(piece, label, from, to) and (not is_open(piece, from.values) or stops.has(to.end))
}

spec fn takes_nothing(piece: Piece) -> Bool {
  piece is :anything or (piece is :named(placeholder) and placeholder.until is none)
}

// If a piece that takes nothing has been given a stretch, it has been given the longer ones too.
spec fn has_longer(ways: Set<Partial>, piece: Piece, label: Str, stops: [Int]) -> Bool {
  every way in ways {
    every to: Partial {
      if takes_nothing(piece)
          and is_open(piece, way.values)
          and is_added(piece, label, stops, way, to)
          and (piece is :anything or not is_quote_colon(label, way.end)) {
        ways.has(to)
      }
    }
  }
}

proof fn keeps_longer(
  before: Set<Partial>,
  after: Set<Partial>,
  from: Partial,
  piece: Piece,
  label: Str,
  stops: [Int],
) {
  require has_longer(before, piece, label, stops)
  require every to: Partial {
    after.has(to) == (before.has(to) or is_added(piece, label, stops, from, to))
  }

  claim has_longer(after, piece, label, stops)
}

proof fn next_ways(
  before: Set<Partial>,
  after: Set<Partial>,
  pieces: [Piece],
  count: Int,
  label: Str,
  values: [Binding],
) {
  require 0 <= count < pieces.size, has_ways(before, pieces, count, label, values)
  require is_past(after, before, pieces[count], pieces[count + 1..], label)
  claim has_ways(after, pieces, count + 1, label, values)

  prove every from: Partial {
    every to: Partial {
      if begins(pieces, count, label, values, from)
          and covers(pieces[count], label, from, to)
          and can_go_on(pieces[count + 1..], label, to.end) {
        stands_for(after, to, pieces[count + 1..], label)
      }
    }
  } by {
    stands_past(before, after, pieces[count..], label, from, to)
  }
}

// What stands for a way before a piece leads to something that stands for it afterward.
proof fn stands_past(
  before: Set<Partial>,
  after: Set<Partial>,
  pieces: [Piece],
  label: Str,
  from: Partial,
  to: Partial,
) {
  require pieces.size > 0, is_past(after, before, pieces[0], pieces[1..], label)
  require covers(pieces[0], label, from, to), can_go_on(pieces[1..], label, to.end)
  require not can_go_on(pieces, label, from.end) or stands_for(before, from, pieces, label)
  claim stands_for(after, to, pieces[1..], label)

  prove can_go_on(pieces, label, from.end)
  prove every sooner in before {
    if leads_to_star(pieces)
        and sooner.values == from.values
        and sooner.end < from.end
        and can_go_on(pieces, label, sooner.end) {
      stands_for(after, to, pieces[1..], label)
    }
  } by {
    end = match pieces[0] {
      :text(text) => sooner.end + text.size
      :space => if sooner.end > 0 and label[sooner.end] == ' ' {
        sooner.end + 1
      } else {
        sooner.end
      }
      else => to.end
    }

    next = Partial { end, values: to.values }
    prove covers(pieces[0], label, sooner, next) and can_go_on(pieces[1..], label, end)
    prove stands_for(after, next, pieces[1..], label)
  }
}

proof fn stays_empty(
  ways: Set<Partial>,
  pieces: [Piece],
  count: Int,
  label: Str,
  values: [Binding],
) {
  require ways.size == 0, has_ways(ways, pieces, count, label, values)
  claim has_ways(ways, pieces, pieces.size, label, values)
  decreases pieces.size - count

  if count < pieces.size { stays_empty(ways, pieces, count + 1, label, values) }
}
