// Labels with placeholders in them, and the values that those take from a message.

// A name that has taken a value, which a route keeps until it gets to the place `until`.
pub data Binding { name: Text, value: Text, until: Int }

pub data Placeholder { name: Text, until: Int }

pub type Piece =
  | text(Text)
  | space
  | anything  // {*}
  | named(Placeholder)

const name_characters = ascii_set_where(c => c is 'a'..='z' | 'A'..='Z' | '0'..='9' | '_')

// Any value that the label takes is to be kept until the place `until`.
pub fn parse(label: Str, until: Int) -> List<Piece> {
  var pieces = List<Piece>(), rest = label
  while not rest.is_empty() {
    piece = first_piece(rest, until)
    rest = rest[piece.drawn().size..]
    pieces.push(piece)
  }

  pieces
}

fn first_piece(label: Str, until: Int) -> Piece {
  if label.starts_with(" ") { return :space }
  if label.starts_with("\{*}") { return :anything }

  name_end = label.bytes.skip(1, name_characters)
  if label.starts_with("\{") and name_end > 1 and label.get(name_end) == '}' {
    return :named(Placeholder { name: label[1..name_end], until })
  }

  :text(label[..1 + label.bytes[1..].find_in_or_end(ascii_set(" \{"))])
}

fn Piece.drawn(self) -> Text {
  match self {
    :text(text) => text
    :space => " "
    :anything => "\{*}"
    :named(placeholder) => "\{{placeholder.name}}"
  }
}

fn find(values: [Binding], name: Str) -> read Binding? {
  values.first_where(binding => binding.name == name)
}

// The label as it was drawn, but with these values in place of their names.
pub fn fill(pieces: [Piece], values: [Binding]) -> Text {
  var label = ""
  for piece in pieces {
    if piece is :named(placeholder) and find(values, placeholder.name) is some(known) {
      label.add(known.value)
    } else {
      label.add(piece.drawn())
    }
  }

  label
}
