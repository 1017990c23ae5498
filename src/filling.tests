// A slow model of placeholders, which follows the words of README.md. It fills in a label in every
// way, and shares no code with the matcher.
import random
import ./labels { Piece, Placeholder }

pub type Values = Map<Text, Text>

const tokens: List<Text> = [`{a}`, `{a}`, `{b}`, `{c}`, `{*}`, " ", "x", "-", "/", "é"]
const letters: List<Text> = ["x", "x", "é", "-", "/", " "]

pub fn tidy(label: Str) -> Text { label.words().list().join(" ") }

pub fn any_text(edit rng: random.Rng, choices: [Text], max_size: Int) -> Text {
  tidy(List.filled_by(rng.below(max_size + 1), _ => choices[rng.below(choices.size)]).join(""))
}

pub fn any_drawn(edit rng: random.Rng, max_size: Int) -> Text {
  any_text(edit rng, tokens, max_size)
}

// A label that would often fit, though a name may get two values or one that it can't have.
pub fn any_logged(edit rng: random.Rng, drawn: Str) -> Text {
  if rng.below(5) == 0 { return any_text(edit rng, letters, 4) }

  var label = "", rest = drawn
  while rest.cut('{') is (before, some(after)) {
    label += before + if rng.below(2) == 0 { "x" } else { any_text(edit rng, letters, 3) }
    rest = after[2..]
  }

  tidy(label + rest)
}

fn stretches(label: Str) -> Set<Text> {
  characters = label.char_list().map(character => "{character}")
  var found = Set<Text>()
  for first in 0..=characters.size {
    for last in first..=characters.size { found.add(characters[first..last].join("")) }
  }

  found
}

// Every brace in `drawn` has to be a placeholder's, with one character between.
pub fn ways_to_fill(drawn: Str, logged: Str, values: Values, filled: Str = "") -> List<Values> {
  if not logged.starts_with(tidy(filled)) { return [] }
  (before, some(after)) = drawn.cut('{')
    else return if tidy(filled + drawn) == logged { [values] } else { [] }

  name = after[..1]
  var ways = List<Values>()
  for text in stretches(logged) {
    var taken = copy values
    if name != "*" {
      if text.is_empty() or text.has(' ') or text.has('/') or text.contains(`":`) { continue }
      if taken.get_or_insert(name, text) != text { continue }
    }

    for way in ways_to_fill(after[2..], logged, taken, filled + before + text) {
      ways.push_unique(way)
    }
  }

  ways
}

// Not part of the model. It gives the matcher pieces whose values are all kept.
pub fn parse_kept(label: Str, until: Int) -> List<Piece> {
  labels.parse(label).map(piece => {
    if piece is :named(placeholder) { :named(Placeholder { ..placeholder, until }) } else { piece }
  })
}
