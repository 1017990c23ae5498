// Labels with placeholders in them, and the values that those take from a message.
part proofs/labels

// A name that has taken a value, which a route keeps until it gets to the place `until`.
pub data Binding { name: Text, value: Text, until: Int }

// With no `until`, the value that it takes isn't kept at all.
pub data Placeholder { name: Text, until: Int? = none }

pub type Piece =
  | text(Text)
  | space
  | anything  // {*}
  | named(Placeholder)

const name_characters = ascii_set_where(c => c is 'a'..='z' | 'A'..='Z' | '0'..='9' | '_')

pub fn parse(label: Str) -> List<Piece> {
  var pieces = List<Piece>(), rest = label
  while not rest.is_empty() {
    piece = first_piece(rest)
    rest = rest[piece.drawn().size..]
    pieces.push(piece)
  }

  pieces
}

fn first_piece(label: Str) -> Piece {
  if label.starts_with(" ") { return :space }
  if label.starts_with("\{*}") { return :anything }

  name_end = label.bytes.skip(1, name_characters)
  if label.starts_with("\{") and name_end > 1 and label.get(name_end) == '}' {
    return :named(Placeholder { name: label[1..name_end] })
  }

  :text(label[..1 + label.bytes[1..].find_in_or_end(ascii_set(" \{"))])
}

pub fn Piece.is_placeholder(self) -> Bool { self is :anything | :named(_) }

fn Piece.drawn(self) -> Text {
  match self {
    :text(text) => text
    :space => " "
    :anything => "\{*}"
    :named(placeholder) => "\{{placeholder.name}}"
  }
}

fn find(values: [Binding], name: Str) -> read Binding? {
  values.first_where(binding => binding.name == name)
}

// The label as it was drawn, but with these values in place of their names.
pub fn fill(pieces: [Piece], values: [Binding]) -> Text {
  var label = ""
  for piece in pieces {
    if piece is :named(placeholder) and find(values, placeholder.name) is some(known) {
      label.add(known.value)
    } else {
      label.add(piece.drawn())
    }
  }

  label
}

// One way for some pieces to cover the start of a label, and the values that it leaves.
data Partial { end: Int, values: List<Binding> }

// Whether the pieces can be filled in to make `label`, so that the values `before` become `after`.
pub spec fn fits(pieces: [Piece], label: Str, before: [Binding], after: [Binding]) -> Bool {
  any way: Partial {
    begins(pieces, pieces.size, label, before, way)
      and way.end == label.size
      and way.values == after
  }
}

// Whether the first `count` pieces can cover the label as far as `to`, one after another.
spec fn begins(pieces: [Piece], count: Int, label: Str, before: [Binding], to: Partial) -> Bool {
  decreases max(count, 0)

  if not (0 < count <= pieces.size) { return to.end == 0 and to.values == before }
  any from: Partial {
    begins(pieces, count - 1, label, before, from) and covers(pieces[count - 1], label, from, to)
  }
}

// Whether the piece can stand for what's between `from` and `to`.
spec fn covers(piece: Piece, label: Str, from: Partial, to: Partial) -> Bool {
  if not (0 <= from.end <= to.end <= label.size) { return false }

  stretch = label.bytes[from.end..to.end]
  is_unchanged = to.values == from.values
  match piece {
    :text(text) => stretch == text.bytes and is_unchanged
    :space => is_unchanged
      and if 0 < from.end < label.size and label[from.end] == ' ' {
        stretch.size == 1
      } else {
        stretch.size == 0
          and (from.end == 0 or from.end == label.size or label[from.end - 1] == ' ')
      }
    :anything => label.is_boundary(to.end) and is_unchanged
    :named(placeholder) => {
      if from.values.find_where(each => each.name == placeholder.name) is some(index) {
        return stretch == from.values[index].value.bytes and is_unchanged
      }

      is_value(stretch) and label.is_boundary(to.end) and match placeholder.until {
        some(until) => takes(placeholder.name, until, label, from, to)
        none => is_unchanged
      }
    }
  }
}

spec fn is_value(text: [u8]) -> Bool {
  text.size > 0
    and (every byte in text { byte != ' ' and byte != '/' })
    and every at in 1..text.size { not (text[at - 1] == '"' and text[at] == ':') }
}

// Whether `to` has the values of `from`, and then the name with what's between them as its value.
spec fn takes(name: Str, until: Int, label: Str, from: Partial, to: Partial) -> Bool {
  0 <= from.end <= to.end <= label.size
    and to.values.last() is some(taken)
    and to.values == from.values + [taken]
    and taken.name == name
    and taken.value.bytes == label.bytes[from.end..to.end]
    and taken.until == until
}

// What `values` becomes in each way that the pieces can be filled in to make `label`. The ways are
// followed together, since trying one at a time could take forever on a label with many `{*}`.
pub fn fit(pieces: [Piece], label: Str, values: [Binding]) -> List<List<Binding>> {
  claim every after: List<Binding> { result.has(after) == fits(pieces, label, values, after) }

  var ways = Set.of([Partial { end: 0, values }])
  for index, piece in pieces {
    invariant has_ways(ways, pieces, index, label, values)

    if ways.is_empty() {
      proof stays_empty(ways, pieces, index, label, values)
      return []
    }

    spec before = ways
    ways = past_piece(ways, piece, pieces[index + 1..], label)
    proof next_ways(before, ways, pieces, index, label, values)
  }

  prove every way: Partial {
    if begins(pieces, pieces.size, label, values, way) and way.end == label.size { ways.has(way) }
  }

  ways.into_list().filter(way => way.end == label.size).map(way => way.values)
}

// Each way for `piece` to go on from one of `ways`. The shortcuts below leave out some that `rest`
// has no use for, and proofs/labels.stet shows that no answer is lost by that.
fn past_piece(ways: Set<Partial>, piece: Piece, rest: [Piece], label: Str) -> Set<Partial> {
  proved require every from in ways { 0 <= from.end <= label.size }
  claim is_past(result, ways, piece, rest, label)

  match piece {
    :text(_) | :space => move_each(ways, from => past_literal(piece, label, from.end))
    :anything => past_star(ways, rest, label)
    :named(placeholder) => past_name(ways, placeholder, rest, label)
  }
}

// Moves each way to its one new end, or drops it if it has none.
inline fn move_each(ways: Set<Partial>, end_of: pure fn(Partial) -> Int?) -> Set<Partial> {
  var further = Set<Partial>()
  for from in ways {
    invariant every to in further {
      any earlier in ways { to.values == earlier.values and to.end == end_of(earlier) }
    }

    invariant every done in ways {
      _rest.has(done) or every to: Partial {
        if to.values == done.values and to.end == end_of(done) { further.has(to) }
      }
    }

    add_one(edit further, from.values, end_of(from))
  }

  further
}

// A {*} may end at any stop that's ahead of it. A stop is an offset that `rest` could go on from.
fn past_star(ways: Set<Partial>, rest: [Piece], label: Str) -> Set<Partial> {
  proved require every from in ways { 0 <= from.end <= label.size }
  claim is_past(result, ways, :anything, rest, label)

  stops = stops_before(rest, label)

  // Shortcut: the next {*} can take whatever this one leaves, so the first stop will do. Otherwise
  // each value that was taken before this would be kept once for every stop.
  if has_star_next(rest) {
    firsts = move_each(ways, from => between(stops, from.end, label.size).first())
    prove every from in ways {
      every stop in stops {
        if from.end <= stop {
          stands_for(firsts, Partial { ..from, end: stop }, rest, label)
        }
      }
    }

    return firsts
  }

  var further = Set<Partial>()
  for from in ways {
    invariant is_past_so_far(further, ways, _rest, :anything, rest, label)
    invariant has_longer(further, :anything, label, stops)

    spec before = further
    add_stretches(edit further, from.values, between(stops, from.end, label.size))
    proof keeps_longer(before, further, from, :anything, label, stops)
  }

  further
}

// Whether the first placeholder is a {*}.
fn has_star_next(pieces: [Piece]) -> Bool {
  claim result == leads_to_star(pieces)

  for piece in pieces {
    if piece.is_placeholder() { return piece is :anything }
  }

  false
}

// A name that has a value fits only that. Any other may end at each stop that leaves it a value.
fn past_name(
  ways: Set<Partial>,
  placeholder: Placeholder,
  rest: [Piece],
  label: Str,
) -> Set<Partial> {
  proved require every from in ways { 0 <= from.end <= label.size }
  claim is_past(result, ways, :named(placeholder), rest, label)

  // Shortcut: most uses of a name come after its first, and needn't search the label for stops.
  if ways.all(from => find(from.values, placeholder.name) is not none) {
    return move_each(
      ways,
      from => past_text(label, from.end, (try find(from.values, placeholder.name)).value),
    )
  }

  stops = stops_before(rest, label)
  quote_colons = find_quote_colons(label)
  var further = Set<Partial>()
  for from in ways {
    invariant is_past_so_far(further, ways, _rest, :named(placeholder), rest, label)
    invariant has_longer(further, :named(placeholder), label, stops)

    spec before = further
    add_past_name(edit further, from, placeholder, label, stops, quote_colons)
    proof keeps_longer(before, further, from, :named(placeholder), label, stops)
  }

  further
}

fn add_past_name(
  edit ways: Set<Partial>,
  from: Partial,
  placeholder: Placeholder,
  label: Str,
  stops: [Int],
  quote_colons: [Int],
) {
  proved require 0 <= from.end <= label.size and are_stops(stops, label)
  proved require are_quote_colons(quote_colons, label)
  proved require has_longer(ways, :named(placeholder), label, stops)
  claim every to: Partial {
    ways.has(to) == ((old ways).has(to) or is_added(:named(placeholder), label, stops, from, to))
  }

  if find(from.values, placeholder.name) is some(known) {
    return add_one(edit ways, from.values, past_text(label, from.end, known.value))
  }

  ends = between(stops, from.end + 1, value_end(label, from.end, quote_colons))
  match placeholder.until {
    some(until) => add_values(edit ways, from, placeholder.name, until, label, ends)
    none => add_stretches(edit ways, from.values, ends)
  }
}

fn add_one(edit ways: Set<Partial>, values: [Binding], end: Int?) {
  claim every to: Partial {
    ways.has(to) == ((old ways).has(to) or (to.values == values and to.end == end))
  }

  if end is some(at) { ways.put(Partial { end: at, values }) }
}

// Adds a way for each end, with no new value.
fn add_stretches(edit ways: Set<Partial>, values: [Binding], ends: [Int]) {
  proved require is_rising(ends)
  proved require every way in ways {
    every to: Partial {
      if way.values == values
          and to.values == values
          and ends.has(way.end)
          and ends.has(to.end)
          and way.end < to.end {
        ways.has(to)
      }
    }
  }

  claim every to: Partial {
    ways.has(to) == ((old ways).has(to) or (to.values == values and ends.has(to.end)))
  }

  for index, end in ends {
    invariant every to: Partial {
      ways.has(to) == ((old ways).has(to) or (to.values == values and ends[..index].has(to.end)))
    }

    // Shortcut: the way that added this one added the longer ones too, and adding them again for
    // every way would take quadratic time.
    if not ways.put(Partial { end, values }) { return }
  }
}

// Adds a way for each value that `name` could take.
fn add_values(
  edit ways: Set<Partial>,
  from: Partial,
  name: Str,
  until: Int,
  label: Str,
  ends: [Int],
) {
  claim every to: Partial {
    ways.has(to)
      == ((old ways).has(to) or (ends.has(to.end) and takes(name, until, label, from, to)))
  }

  for index, end in ends {
    invariant every to: Partial {
      ways.has(to)
        == ((old ways).has(to)
          or (ends[..index].has(to.end) and takes(name, until, label, from, to)))
    }

    taken = Binding { name, value: label[from.end..end], until }
    ways.put(Partial { end, values: from.values + [taken] })
  }
}

// Steps over text or a space, if it fits at `at`. A placeholder could begin anywhere, and is left.
inline fn past_literal(piece: Piece, label: Str, at: Int) -> Int? {
  match piece {
    :text(text) => past_text(label, at, text)
    :space => past_space(label, at)
    :anything | :named(_) => at
  }
}

fn past_text(label: Str, at: Int, text: Str) -> Int? {
  if label.bytes[at..].starts_with(text) { at + text.size } else { none }
}

// A label has no space at either end or beside another, so one that's drawn may be missing there.
fn past_space(label: Str, at: Int) -> Int? {
  if at == 0 or at == label.size { return at }
  if label[at] == ' ' { at + 1 } else if label[at - 1] == ' ' { at } else { none }
}

// Where the longest value that begins at `start` ends.
fn value_end(label: Str, start: Int, quote_colons: [Int]) -> Int {
  proved require 0 <= start <= label.size and are_quote_colons(quote_colons, label)
  claim start <= result <= label.size
  claim every end in start + 1..label.size + 1 {
    is_value(label.bytes[start..end]) == (end <= result)
  }

  limit = between(quote_colons, start + 1, label.size).first() else label.size
  start + label.bytes[start..limit].find_in_or_end(ascii_set(" /"))
}

// The offset of the colon in each `":`, which no value may have in it. These are found once for all
// the ways, which would otherwise each search the same text.
fn find_quote_colons(label: Str) -> List<Int> {
  claim are_quote_colons(result, label)

  first_quote = label.bytes.find_or_end('"')
  var quote_colons = List<Int>()
  for at in first_quote + 1..label.size {
    if label[at] == ':' and label[at - 1] == '"' { quote_colons.push(at) }
  }

  quote_colons
}

// The offsets where a placeholder may end. As a shortcut, they're only those where the text after
// it fits, since a way that ended elsewhere would copy a value just to be dropped.
fn stops_before(rest: [Piece], label: Str) -> List<Int> {
  claim are_stops_before(result, rest, label)

  next = rest.first() else return [label.size]
  later = rest[1..]
  var stops = List<Int>()
  for at in 0..label.size + 1 {
    // One piece rules out most offsets, so the loop over the later ones is seldom begun.
    end = past_literal(next, label, at) else continue
    can_stop = next.is_placeholder() or has_text_at(later, label, end)
    if can_stop and label.is_boundary(at) { stops.push(at) }
  }

  stops
}

// Whether the pieces fit from `start`, as far as their first placeholder or else to the very end.
fn has_text_at(pieces: [Piece], label: Str, start: Int) -> Bool {
  proved require 0 <= start <= label.size
  claim result == can_go_on(pieces, label, start)

  var at = start
  for piece in pieces {
    if piece.is_placeholder() { return true }
    at = past_literal(piece, label, at) else return false
  }

  at == label.size
}

// The stops from `first` to `last`, including both.
fn between(stops: [Int], first: Int, last: Int) -> [Int] {
  proved require is_rising(stops)
  claim is_rising(result)
  claim every at: Int { result.has(at) == (stops.has(at) and first <= at <= last) }

  early = stops[..stops.partition_point(stop => stop <= last)]
  early[early.partition_point(stop => stop < first)..]
}
