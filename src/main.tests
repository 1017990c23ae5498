// These tests run the real main on a simulated machine.
import random
import server/scenarios
import ./command { lone_return, matched, mismatched, refused, seqcheck }
import ./samples { bad_log, good_log, greeting, orders_example, orders_log, retried_log, shop }

test "a log that follows the diagram matches" with scenarios {
  log = "\u{feff}A -> B: hi\r\n\r\n# later\r\nB -> A: ok"
  expect seqcheck("d.txt l.log", greeting, log) == matched("2 messages")
}

test "only the first unexpected message is shown" with scenarios {
  stdout = """
    mismatch: message 2 is unexpected

    LOG      FOUND       |  DIAGRAM  COULD HAVE COME NEXT
    stdin:3  A -> B: ok  |  d.txt:3  B -> A: ok

    """
  expect seqcheck("d.txt -", greeting, "A -> B: hi\n\nA -> B: ok\nA -> C: no\n")
    == mismatched(stdout)
}

test "a log that stops early doesn't match" with scenarios {
  stdout = """
    mismatch: the log ends too early, after 1 message

    LOG    FOUND               |  DIAGRAM  COULD HAVE COME NEXT
    stdin  (no more messages)  |  d.txt:3  B -> A: ok

    """
  expect seqcheck("d.txt -", greeting, "A -> B: hi\n") == mismatched(stdout)
}

test "a message after the end doesn't match, and can't control the terminal" with scenarios {
  stdout = """
    mismatch: message 3 is unexpected

    LOG      FOUND         |  DIAGRAM  COULD HAVE COME NEXT
    stdin:3  A -> B: \u{fffd}[2J  |  d.txt    (no more messages)

    """
  expect seqcheck("d.txt -", greeting, "A -> B: hi\nB -> A: ok\nA -> B: \u{1b}[2J")
    == mismatched(stdout)
}

test "input that can't be used is neither a match nor a mismatch" with scenarios {
  expect seqcheck("d.txt -", "A  A\n|  |", "")
    == refused("d.txt:1:4: two participants are named \"A\"")
  expect seqcheck("missing -", greeting, "") == refused("missing: no such file or folder")
  expect seqcheck("d.txt missing", greeting, "") == refused("missing: no such file or folder")
  expect seqcheck("d.txt -", greeting, "A -> B: hi\nB -> A: ok\noops")
    == refused("stdin:3: expected a message, such as \"Client -> Server: hello\"")
  expect seqcheck("d.txt", greeting, "").exit_code == 2
}

test "a condition in brackets may hold what looks like an arrow" with scenarios {
  drawing = """
       A                        B
       |                        |
    +- alt [x < -1] ------------|--+
    |  |--- low --------------->|  |
    +- [p->next] ---------------|--+
    |  |--- more -------------->|  |
    +- else [idle -> busy] -----|--+
    |  |<-- busy ---------------|  |
    +--|------------------------|--+
       |                        |
    """
  stdout = """
    mismatch: message 1 is unexpected

    LOG      FOUND         |  DIAGRAM  COULD HAVE COME NEXT
    stdin:1  A -> B: high  |  d.txt:4  A -> B: low
                           |  d.txt:6  A -> B: more
                           |  d.txt:8  B -> A: busy

    """
  expect seqcheck("d.txt -", drawing, "B -> A: busy\n") == matched("1 message")
  expect seqcheck("d.txt -", drawing, "A -> B: high\n") == mismatched(stdout)
}

test "an arrow between a condition and other brackets is still refused" with scenarios {
  drawing = """
       A           B            C
       |           |            |
    +- opt [a -> b]|--- x[0] -->|--+
    |  |--- go --->|            |  |
    +--|-----------|------------|--+
       |           |            |
    """
  expect seqcheck("d.txt -", drawing, "A -> B: go\n")
    == refused("d.txt:3:4: an arrow can't share a row with a frame's edge")
}

test "a frame with its side on a participant's line is told to move it" with scenarios {
  drawing = """
       A            B         C
       |            |         |
    +- opt ---------+         |
    |  |--- go ---->|         |
    +--|------------+         |
       |            |         |
    """
  expect seqcheck("d.txt -", drawing, "A -> B: go\n")
    == refused("d.txt:3:1: this opt's side is on a participant's line, and has to be moved clear")
}

test "frames that partly overlap are rejected with both positions" with scenarios {
  drawing = """
         A         B
         |         |
    +- loop -------|--+
    |    |-- a --->|  |
    | +- opt ------|--|--+
    | |  |-- b --->|  |  |
    +-|--|---------|--+  |
      |  |-- c --->|     |
      +--|---------|-----+
    """
  expect seqcheck("d.txt -", drawing, "")
    == refused("d.txt:5:3: frames partly overlap: the loop at 3:1 and the opt at 5:3")
}

test "a comment doesn't swallow what follows a carriage return" with scenarios {
  expect seqcheck("d.txt l.log", "A   B\n|   |", "# log\rB -> A: boom\r")
    == refused("l.log:1: {lone_return}")

  drawing = "A          B\n|          |\n|--- go -->|\n# reply\r|<-- ok ---|\n"
  expect seqcheck("d.txt -", drawing, "A -> B: go\n") == refused("d.txt:4:8: {lone_return}")
}

test "a carriage return isn't looked for after the first unexpected message" with scenarios {
  expect seqcheck("d.txt -", greeting, "A -> B: bye\r\n# log\rB -> A: ok\r").exit_code == 1
}

test "a label that begins with # isn't dropped as a comment" with scenarios {
  drawing = "A            B\n|            |\n  #1 hello\n|----------->|\n"
  expect seqcheck("d.txt -", drawing, "A -> B\n") == refused(
    "d.txt:3:3: a comment goes at the left margin, and a label needs the lines drawn beside it"
  )
}

test "a comment may be above the names, in or left of the first line, or in a log" with scenarios {
  drawing = """
          # a title, above the names
       A            B
       |            |
    # at the margin
       # in the column of the first line
       | #1 hello   |
       |----------->|

    """
  expect seqcheck("d.txt -", drawing.replace("\n", "\r\n"), "      # log\r\nA -> B: #1 hello\r\n")
    == matched("1 message")
}

test "text that could label a hook or the arrow below it is refused" with scenarios {
  drawing = """
    A           B           C
    |--+        |           |
    |  | check  |           |
    |<-+        |   save    |
    |           |---------->|
    """
  log = each("A -> A: check save\nB -> C\n", "A -> A: check\nB -> C: save\n")
  explanation = "this could label the hook or the arrow below it; move it, or put a row between"
  expect seqcheck("d.txt l.log", drawing, log) == refused("d.txt:4:17: {explanation}")
}

const other_style = `an arrow needs a shaft of "-", "=" or ".", and "<" or ">" as its head`

test "an arrow in another style isn't lost in a frame's title" with scenarios {
  drawing = """
           A           B
           |           |
    +- opt {each("|~~ ping ~~>|", "|—— ping ——>|")}--+
    |      |-- a ----->|  |
    +---------------------+
    """
  expected = refused("d.txt:3:4: an arrow can't share a row with a frame's edge")
  expect seqcheck("d.txt l.log", drawing, "A -> B: a\n") == expected
}

test "an arrow in another style isn't the next arrow's label" with scenarios {
  row = each("|<··· ready ···|", "|--lost--x|", "|--ping--)|", "|──ping──▸|")
  room = row.char_count() - 2
  drawing = "A{" ".repeat(room)}B\n{row}\n|{"-".repeat(room - 1)}>|\n"
  expect seqcheck("d.txt l.log", drawing, "B -> A: ready\nA -> B\n")
    == refused("d.txt:2:2: {other_style}")
}

test "labels and titles that only have angle brackets or dots are read" with scenarios {
  drawing = """
       A                B
       |--+ check       |
       |<-+ the cache   |
       |-- go --------->|
    +- loop while x > 5 ---+
    |  |     <ack>      |  |
    |  |<---------------|  |
    |  |     wait…      |  |
    |  |--------------->|  |
    +----------------------+
    """
  log = "A -> A: check the cache\nA -> B: go\nB -> A: <ack>\nA -> B: wait…\n"
  expect seqcheck("d.txt l.log", drawing, log) == matched("4 messages")
}

test "a zero-width space or a byte-order mark doesn't make two labels differ" with scenarios {
  unseen = each("\u{200b}", "\u{feff}")
  drawing = "A            B\n|-- hi{unseen} ----->|\n|<- ok ------|\n"
  log = "A -> B: hi{unseen}\n\u{feff}B -> A: o\u{200b}k\n"
  expect seqcheck("d.txt l.log", drawing, log) == matched("2 messages")
}

// Puts them anywhere between two characters, or at either end.
fn with_unseen(edit rng: random.Rng, text: Str) -> Text {
  var characters = text.char_list()
  for _ in 0..[1, 5, text.size][rng.below(3)] {
    characters.insert(rng.below(characters.size + 1), ['\u{200b}', '\u{feff}'][rng.below(2)])
  }

  characters.map(character => "{character}").join("")
}

test "zero-width spaces and byte-order marks change nothing, wherever they are" (seed: u64)
    with scenarios {
  var rng = random.new(seed)
  accents = "# a note\r\n\r\nA            B\r\n│── cafe\u{301} ───▶│\r\n"
  (options, drawing, log) = each(
    ("", shop, good_log),
    ("", shop, bad_log),
    ("--retries", shop, retried_log),
    ("--values --each", orders_example, orders_log),
    ("", accents, "\r\n # a note\r\nA -> B: cafe\u{301}\r\n"),
    ("", accents, "A --> B: cafe\u{301}"),
    ("", accents + "  # too far right", ""),
  )

  arguments = "{options} d.txt l.log"
  expect seqcheck(arguments, with_unseen(edit rng, drawing), with_unseen(edit rng, log))
    == seqcheck(arguments, drawing, log)
}

test "a line with another kind of arrow is unreadable, and names nobody" with scenarios {
  line = "B {each("-->", "->>", "<->")} A: ok"
  expected = refused("l.log:2: expected a message, such as \"Client -> Server: hello\"")
  expect seqcheck("d.txt l.log", greeting, "A -> B: hi\n{line}\n") == expected
  expect seqcheck("--each d.txt l.log", greeting, "[a] A -> B: hi\n[a] {line}\n") == expected
}
