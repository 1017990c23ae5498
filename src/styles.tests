// Draws arrows in styles that aren't read, wherever text is allowed. Each has to be refused, and
// ordinary text in the same places has to be read.
import random
import unicode
import server/scenarios
import ./command { matched, refused, seqcheck }
import ./diagram
import ./reading { expect_refused }

const strokes = "-=.~_*#^:·…⎯‐—─•∙⋯≈⇢－"

const heads: List<Text> = [
  ">", ">>", "▶", "▸", "➤", "⇒", "›", "»", ")", "))", "\\", "x", "X", "o", "＞",
]

fn mirrored(text: Str) -> Text {
  text.char_list()
    .reversed()
    .map(character => match character {
      '>' => "<"
      '▶' => "◀"
      ')' => "("
      else => "{character}"
    })
    .join("")
}

fn any_arrow(edit rng: random.Rng) -> Text {
  stroke = "{strokes.char_list()[rng.below(strokes.char_count())]}"
  head = heads[rng.below(heads.size)]
  is_pointed = head is ">" | ">>" | "▶"
  if is_pointed and "-=.─".contains(stroke) { return any_arrow(edit rng) }  // That style is read.

  fewest = if is_pointed { 1 } else { 2 }
  gap = ["", "", " "][rng.below(3)]
  shafts = List.filled_by(2, _ => List.filled(fewest + rng.below(3), stroke).join(gap))
  has_two_heads = not is_pointed and rng.below(4) == 0
  arrow = (if has_two_heads { mirrored(head) } else { "" })
    + shafts.join(["", "ping", " ping ", " a b ", " [注] "][rng.below(5)])
    + head
  if rng.below(2) == 0 { mirrored(arrow) } else { arrow }
}

type Place = above_arrow | after_label | beside_hook | top_edge | divider

const text_line = 4

// A drawing with `text` on `text_line`, where it fills the room between the lines of B and C.
// `ends` are what's drawn at those two.
fn drawing_with(text: Str, place: Place, ends: Str = "||") -> Text {
  room = unicode.display_width(text)
  between = "{ends[..1]}{text}{ends[1..]}"
  blank = " ".repeat(room)
  shaft = "-".repeat(room)
  rows: List<Text> = match place {
    :above_arrow => ["", "  |       {between}", "  |-------|{shaft}>"]
    :after_label => ["", "  |    hi {between}", "  |-------|{shaft}>"]
    :beside_hook => ["", "  |--+    {between}", "  |<-+"]
    :top_edge => ["", "+- opt ---{between}--+", "+----------{shaft}---+"]
    :divider => ["+- alt ----{shaft}---+", "+- else --{between}--+", "+----------{shaft}---+"]
  }

  "  A       B{blank}C\n  |       |{blank}|\n{rows.join("\n")}"
}

test "an arrow in any style, from one line to another, is never a label or a title" (seed: u64) {
  var rng = random.new(seed)
  for _ in 0..10 {
    text = " ".repeat(rng.below(2)) + any_arrow(edit rng) + " ".repeat(rng.below(2))
    for place in Place.all { expect_refused(drawing_with(text, place), text_line) }
  }
}

test "such an arrow isn't a title, even if the edge hides its lines" {
  arrow = each("~~ ping ~~>", "<··· ready ···", "——ping——x")
  drawing = drawing_with(arrow, each(Place.top_edge, :divider), each("|-", "-|", "--", "++"))
  expect_refused(drawing, text_line)
}

test "in brackets, such an arrow is part of a title" {
  arrow = each("~~ ping ~~>", "<··· ready ···", "--lost--x")
  (text, ends) = each((arrow, "[]"), ("[{arrow}]", "||"))
  expect diagram.read(drawing_with(text, :top_edge, ends)).frames.size == 1
}

test "ordinary text is read, even if it fills the room between two lines" {
  text = each(
    "<ack>",
    "<<start>>",
    "</a><b/>",
    "<?xml?>",
    "wait…",
    "…wait…",
    "1. wait...",
    "x > 5",
    "«create»",
    "__init__",
    "**bold**",
    "--dry-run",
    "--all -x",
    "./a.o",
    "/users/*",
    "C++",
    "x--",
    "(...)",
    `"hi".`,
    `{*} a {*}`,
    `{"a":{b}}`,
    "「注文」。",
    "book",
    "oops",
  )
  padded = each(text, " {text} ")
  found = diagram.read(drawing_with(padded, :above_arrow)).arrows
  expect found.filter_map(arrow => arrow?.message.label) == ["{text}"]
  expect diagram.read(drawing_with(padded, each(Place.top_edge, :divider))).frames.size == 1
}

test "an ordinary title is read, wherever it falls against the lines" {
  stroke: u8 = each('-', '=')
  title = each("loop while x > 5", "loop while 5 < x", "loop a != b", "opt (retry)", "opt ready ?")
  edge = " {title} ".pad_start(each(20..44), stroke).pad_end(50, stroke)

  // A line may show wherever there's no writing.
  var top = "+{edge}+".into_bytes()
  if each(false, true) {
    for column in [2, 14, 26] {
      if top[column] == ' ' or top[column - 1..column + 1] == [stroke, stroke] { top[column] = '|' }
    }
  }

  header = "  A           B           C\n  |           |           |"
  expect diagram.read("{header}\n{top.utf8_lossy()}\n+{"-".repeat(50)}+").frames.size == 1
}

const other_style = `an arrow needs a shaft of "-", "=" or ".", and "<" or ">" as its head`

test "an arrow in another style isn't lost in a frame's title" with scenarios {
  drawing = """
           A           B
           |           |
    +- opt {each("|~~ ping ~~>|", "|—— ping ——>|")}--+
    |      |-- a ----->|  |
    +---------------------+
    """
  expected = refused("d.txt:3:4: an arrow can't share a row with a frame's edge")
  expect seqcheck("d.txt l.log", drawing, "A -> B: a\n") == expected
}

test "an arrow in another style isn't the next arrow's label" with scenarios {
  row = each("|<··· ready ···|", "|--lost--x|", "|--ping--)|", "|──ping──▸|")
  room = row.char_count() - 2
  drawing = "A{" ".repeat(room)}B\n{row}\n|{"-".repeat(room - 1)}>|\n"
  expect seqcheck("d.txt l.log", drawing, "B -> A: ready\nA -> B\n")
    == refused("d.txt:2:2: {other_style}")
}

test "an arrow whose shaft stops short of its head isn't the next arrow's label" with scenarios {
  expect seqcheck("d.txt l.log", "A         B\n|- hello >|\n|-------->|\n", "A -> B\n")
    == refused(`d.txt:2:2: an arrow needs a shaft of "-", "=" or "." up to its head`)
}

test "labels and titles that only have angle brackets or dots are read" with scenarios {
  drawing = """
       A                B
       |--+ check       |
       |<-+ the cache   |
       |-- go --------->|
    +- loop while x > 5 ---+
    |  |     <ack>      |  |
    |  |<---------------|  |
    |  |     wait…      |  |
    |  |--------------->|  |
    +----------------------+
    """
  log = "A -> A: check the cache\nA -> B: go\nB -> A: <ack>\nA -> B: wait…\n"
  expect seqcheck("d.txt l.log", drawing, log) == matched("4 messages")
}
