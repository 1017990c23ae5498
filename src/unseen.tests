// Puts zero-width spaces and byte-order marks in both files, which must change nothing.
import random
import server/scenarios
import ./command { matched, seqcheck }
import ./samples { bad_log, good_log, orders_example, orders_log, retried_log, shop }

test "a zero-width space or a byte-order mark doesn't make two labels differ" with scenarios {
  unseen = each("\u{200b}", "\u{feff}")
  drawing = "A            B\n|-- hi{unseen} ----->|\n|<- ok ------|\n"
  log = "A -> B: hi{unseen}\n\u{feff}B -> A: o\u{200b}k\n"
  expect seqcheck("d.txt l.log", drawing, log) == matched("2 messages")
}

// Puts them anywhere between two characters, or at either end.
fn with_unseen(edit rng: random.Rng, text: Str) -> Text {
  var characters = text.char_list()
  for _ in 0..[1, 5, text.size][rng.below(3)] {
    characters.insert(rng.below(characters.size + 1), ['\u{200b}', '\u{feff}'][rng.below(2)])
  }

  characters.map(character => "{character}").join("")
}

test "zero-width spaces and byte-order marks change nothing, wherever they are" (seed: u64)
    with scenarios {
  var rng = random.new(seed)
  accents = "# a note\r\n\r\nA            B\r\n│── cafe\u{301} ───▶│\r\n"
  (options, drawing, log) = each(
    ("", shop, good_log),
    ("", shop, bad_log),
    ("--retries", shop, retried_log),
    ("--values --each", orders_example, orders_log),
    ("", accents, "\r\n # a note\r\nA -> B: cafe\u{301}\r\n"),
    ("", accents, "A --> B: cafe\u{301}"),
    ("", accents + "  # too far right", ""),
  )

  arguments = "{options} d.txt l.log"
  expect seqcheck(arguments, with_unseen(edit rng, drawing), with_unseen(edit rng, log))
    == seqcheck(arguments, drawing, log)
}
