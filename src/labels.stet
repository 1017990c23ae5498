// Labels with placeholders in them, and the values that those take from a message.

// A name that has taken a value, which a route keeps until it gets to the place `until`.
pub data Binding { name: Text, value: Text, until: Int }

// With no `until`, the value that it takes isn't kept at all.
pub data Placeholder { name: Text, until: Int? = none }

pub type Piece =
  | text(Text)
  | space
  | anything  // {*}
  | named(Placeholder)

const name_characters = ascii_set_where(c => c is 'a'..='z' | 'A'..='Z' | '0'..='9' | '_')

pub fn parse(label: Str) -> List<Piece> {
  var pieces = List<Piece>(), rest = label
  while not rest.is_empty() {
    piece = first_piece(rest)
    rest = rest[piece.drawn().size..]
    pieces.push(piece)
  }

  pieces
}

fn first_piece(label: Str) -> Piece {
  if label.starts_with(" ") { return :space }
  if label.starts_with("\{*}") { return :anything }

  name_end = label.bytes.skip(1, name_characters)
  if label.starts_with("\{") and name_end > 1 and label.get(name_end) == '}' {
    return :named(Placeholder { name: label[1..name_end] })
  }

  :text(label[..1 + label.bytes[1..].find_in_or_end(ascii_set(" \{"))])
}

fn Piece.drawn(self) -> Text {
  match self {
    :text(text) => text
    :space => " "
    :anything => "\{*}"
    :named(placeholder) => "\{{placeholder.name}}"
  }
}

fn find(values: [Binding], name: Str) -> read Binding? {
  values.first_where(binding => binding.name == name)
}

// The label as it was drawn, but with these values in place of their names.
pub fn fill(pieces: [Piece], values: [Binding]) -> Text {
  var label = ""
  for piece in pieces {
    if piece is :named(placeholder) and find(values, placeholder.name) is some(known) {
      label.add(known.value)
    } else {
      label.add(piece.drawn())
    }
  }

  label
}

// One way for some pieces to cover the start of a label, and the values that it leaves.
data Partial { end: Int, values: List<Binding> }

// Whether the pieces can be filled in to make `label`, so that the values `before` become `after`.
pub spec fn fits(pieces: [Piece], label: Str, before: [Binding], after: [Binding]) -> Bool {
  any way: Partial {
    begins(pieces, pieces.size, label, before, way)
      and way.end == label.size
      and way.values == after
  }
}

// Whether the first `count` pieces can cover the label as far as `to`, one after another.
spec fn begins(pieces: [Piece], count: Int, label: Str, before: [Binding], to: Partial) -> Bool {
  decreases max(count, 0)

  if not (0 < count <= pieces.size) { return to.end == 0 and to.values == before }
  any from: Partial {
    begins(pieces, count - 1, label, before, from) and covers(pieces[count - 1], label, from, to)
  }
}

// Whether the piece can stand for what's between `from` and `to`.
spec fn covers(piece: Piece, label: Str, from: Partial, to: Partial) -> Bool {
  if not (0 <= from.end <= to.end <= label.size) { return false }

  stretch = label.bytes[from.end..to.end]
  is_unchanged = to.values == from.values
  match piece {
    :text(text) => stretch == text.bytes and is_unchanged
    :space => is_unchanged
      and if 0 < from.end < label.size and label[from.end] == ' ' {
        stretch.size == 1
      } else {
        stretch.size == 0
          and (from.end == 0 or from.end == label.size or label[from.end - 1] == ' ')
      }
    :anything => label.is_boundary(to.end) and is_unchanged
    :named(placeholder) => {
      if from.values.find_where(each => each.name == placeholder.name) is some(index) {
        return stretch == from.values[index].value.bytes and is_unchanged
      }

      is_value(stretch)
        and label.is_boundary(to.end)
        and if placeholder.until is some(until) {
          to.values.last() is some(taken)
            and to.values == from.values + [taken]
            and taken.name == placeholder.name
            and taken.value.bytes == stretch
            and taken.until == until
        } else {
          is_unchanged
        }
    }
  }
}

spec fn is_value(text: [u8]) -> Bool {
  text.size > 0 and every byte in text { byte != ' ' and byte != '/' }
}

// What `values` becomes in each way that the pieces can be filled in to make `label`. The ways are
// followed together, since trying one at a time could take forever on a label with many `{*}`.
pub fn fit(pieces: [Piece], label: Str, values: [Binding]) -> List<List<Binding>> {
  claim every after: List<Binding> { result.has(after) == fits(pieces, label, values, after) }

  var partials = Set.of([Partial { end: 0, values }])
  for index, piece in pieces {
    stops = if piece is :anything | :named(_) {
      stops_before(pieces[index + 1..], label)
    } else {
      []
    }

    var further = Set<Partial>()
    for from in partials { add_past(edit further, from, piece, label, stops) }
    if further.is_empty() { return [] }
    partials = further
  }

  partials.filter_map(way => if way.end == label.size { way.values } else { none })
}

// Adds each way for `piece` to go on from `from`.
fn add_past(edit ways: Set<Partial>, from: Partial, piece: Piece, label: Str, stops: [Int]) {
  end = match piece {
    :text(text) => past_text(label, from.end, text)
    :space => past_space(label, from.end)
    :anything => return add_stretches(edit ways, from, none, label, stops)
    :named(placeholder) => {
      known = find(from.values, placeholder.name)
        else return add_stretches(edit ways, from, placeholder, label, stops)
      past_text(label, from.end, known.value)
    }
  }

  if end is some(at) { ways.put(Partial { end: at, values: from.values }) }
}

fn past_text(label: Str, at: Int, text: Str) -> Int? {
  if label.bytes[at..].starts_with(text) { at + text.size } else { none }
}

// A label has no space at either end or beside another, so one that's drawn may be missing there.
fn past_space(label: Str, at: Int) -> Int? {
  if at == 0 or at == label.size { return at }
  if label[at] == ' ' { at + 1 } else if label[at - 1] == ' ' { at } else { none }
}

// The offsets where a placeholder may end, going by the piece that comes after it.
fn stops_before(rest: [Piece], label: Str) -> List<Int> {
  next = rest.first() else return [label.size]
  var stops = List<Int>()
  for at in 0..label.size + 1 {
    can_begin = match next {
      :text(text) => past_text(label, at, text) is not none
      :space => past_space(label, at) is not none
      :anything | :named(_) => true
    }

    if can_begin and label.is_boundary(at) { stops.push(at) }
  }

  stops
}

// Adds each stretch of the label that a name with no value yet could take, or else that `{*}`
// could.
fn add_stretches(
  edit ways: Set<Partial>,
  from: Partial,
  taker: read Placeholder?,
  label: Str,
  stops: [Int],
) {
  start = from.end
  (first, last) = if taker is none {
    (start, label.size)
  } else {
    (start + 1, start + label.bytes[start..].find_in_or_end(ascii_set(" /")))
  }

  for end in stops[stops.partition_point(stop => stop < first)..] {
    if end > last { return }

    var values = copy from.values
    if taker is some(Placeholder { name, until: some(until) }) {
      values.push(Binding { name, value: label[start..end], until })
    }

    // Whichever way got here first has added all the longer stretches too.
    if not ways.put(Partial { end, values }) { return }
  }
}
