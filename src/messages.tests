test "spacing doesn't matter" {
  line = each("Web App -> DB: get user", "Web App->DB:get user", " Web  App\t->  DB :  get   user ")
  expect parse_line(line) == Message { sender: "Web App", receiver: "DB", label: "get user" }
}

test "a label may be missing, or hold any punctuation" {
  message = Message { sender: "A", receiver: "B", label: each("", "error: a -> b", "#7", "-1") }
  expect parse_line(message.log_line()) == message
}

test "an accent is the same however it's encoded" {
  expect parse_line("A -> B: caf\u{e9}") == parse_line("A -> B: cafe\u{301}")
}

test "blank lines and comments hold no message" {
  expect parse_line(each("", " \t", "# A -> B: x", "  # note")) is none
}

test "any other line is refused" {
  line = each("hello", "A: x -> y", "-> B: x", "A -> : x", "A -> B -> C: x", "A <- B: x")
  expect parse_line(line) fails BadLine.not_a_message
  expect parse_line([0xff]) fails BadLine.not_utf8
}
