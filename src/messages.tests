import server/scenarios
import ./command { refused, seqcheck }
import ./samples { greeting }

test "spacing doesn't matter" {
  line = each("Web App -> DB: get user", "Web App->DB:get user", " Web  App\t->  DB :  get   user ")
  expect parse_line(line) == Message { sender: "Web App", receiver: "DB", label: "get user" }
}

test "a label may be missing, or hold any punctuation" {
  message = Message { sender: "A", receiver: "B", label: each("", "error: a -> b", "#7", "-1") }
  expect parse_line(message.log_line()) == message
}

test "an accent is the same however it's encoded" {
  expect parse_line("A -> B: caf\u{e9}") == parse_line("A -> B: cafe\u{301}")
}

test "blank lines and comments hold no message" {
  expect parse_line(each("", " \t", "# A -> B: x", "  # note")) is none
}

test "any other line is refused" {
  line = each("hello", "A: x -> y", "-> B: x", "A -> : x", "A -> B -> C: x", "A <- B: x")
  expect parse_line(line) fails BadLine.not_a_message
  expect parse_line([0xff]) fails BadLine.not_utf8
}

test "the id is in the last bracketed word before the first arrow" {
  start = each("", "10:00:01 ", "[2027-01-07 10:00] [INFO] ", "[] a#b:\t", "[x]\u{a0}")
  message = Message {
    sender: each("A", "Web App", "a[0]", "[a b]"),
    receiver: "[B]",
    label: "[c] ->",
  }

  expect parse_tagged_line("{start}[r:1] {message.log_line()}") == Tagged { id: "r:1", message }
}

test "an id keeps its case and any inner brackets, but not how an accent is encoded" {
  expect parse_tagged_line("[[Ab]] A->B")?.id == "[Ab]"
  expect parse_tagged_line("[e\u{301}] A->B")?.id == "\u{e9}"
}

test "blank lines and comments need no id" {
  expect parse_tagged_line(each("", " \t", "# [a] A -> B: x", "  # note")) is none
}

test "a line with no id is refused" {
  line =
    each("A -> B", "A -> B: [a]", "[a]A -> B", "[a b] A -> B", "[a] [] A -> B", "x -> [a] A -> B")
  expect parse_tagged_line(line) fails BadLine.no_id
  expect parse_tagged_line(each("[a]", "[a] # note", "[ A -> B")) fails BadLine.no_id
}

test "what follows an id has to be a message, and is never a comment" {
  line = each("[a] -> B", "[a] # A -> B", "[a] note: A -> B", "[a] A -> B -> C", "[a] A ->")
  expect parse_tagged_line(line) fails BadLine.not_a_message
  expect parse_tagged_line("x\r[a] A -> B") fails BadLine.inner_return
  expect parse_tagged_line(concat([[0xff], " [a] A -> B"])) fails BadLine.not_utf8
}

test "an arrow is just \"->\", and a name only has its marks if a space parts them" {
  sender = "A" + each("", "-", "--", "<", " <<", " -", ">")
  receiver = each("", ">", ">> ", "-", "<") + "B"
  (before, after) = (each("", " ", "\u{a0}"), each("", "\t"))
  label = each("", "a --> b ->> c <-> d")
  line = "{sender}{before}->{after}{receiver}: {label}"

  if ["-->", "<->", "->>"].any(arrow => line.cut(':').0.contains(arrow)) {
    expect parse_line(line) fails BadLine.not_a_message
    expect parse_tagged_line("[r] {line}") fails BadLine.not_a_message
  } else {
    message = Message { sender, receiver, label }
    expect parse_line(line) == message
    expect parse_tagged_line("[r] {line}") == Tagged { id: "r", message }
  }
}

test "a line with another kind of arrow is unreadable, and names nobody" with scenarios {
  line = "B {each("-->", "->>", "<->")} A: ok"
  expected = refused("l.log:2: expected a message, such as \"Client -> Server: hello\"")
  expect seqcheck("d.txt l.log", greeting, "A -> B: hi\n{line}\n") == expected
  expect seqcheck("--each d.txt l.log", greeting, "[a] A -> B: hi\n[a] {line}\n") == expected
}
