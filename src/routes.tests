fn message(label: Str) -> Message { Message { sender: "A", receiver: "B", label } }
fn arrow(label: Str) -> Step { :arrow(Arrow { message: message(label), line_number: 1 }) }
fn Walk.next_labels(self) -> Text { @next_arrows().map(next => next.message.label).join(" ") }

test "a refused message leaves the walk where it was" {
  var walk = Walk([arrow("a"), arrow("b")])
  expect not walk.accept(message("b"))
  expect walk.accept(message("a")) and not walk.can_end()
  expect walk.accept(message("b")) and walk.can_end()
  expect not walk.accept(message("b")) and walk.can_end()
}

test "branches that begin alike both stay open" {
  var walk = Walk([:go_to([1, 4]), arrow("a"), arrow("b"), :go_to([6]), arrow("a"), arrow("c")])
  expect walk.accept(message("a"))
  expect walk.next_labels() == "b c"
  expect walk.accept(message(each("b", "c"))) and walk.can_end()
}

test "a loop with no arrow in it doesn't hang" {
  expect Walk([:go_to([1, 2]), :go_to([0])]).can_end()
}
