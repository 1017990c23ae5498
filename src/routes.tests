import ./filling { parse_kept }

fn message(label: Str) -> Message { Message { sender: "A", receiver: "B", label } }
fn arrow(label: Str) -> Step { :arrow(Arrow { message: message(label), line_number: 1 }) }
fn Walk.next_labels(self) -> Text { @next_arrows().map(next => next.message.label).join(" ") }

test "a refused message leaves the walk where it was" {
  var walk = Walk([arrow("a"), arrow("b")])
  expect not walk.accept(message("b"))
  expect walk.accept(message("a")) and not walk.can_end()
  expect walk.accept(message("b")) and walk.can_end()
  expect not walk.accept(message("b")) and walk.can_end()
}

test "branches that begin alike both stay open" {
  var walk = Walk([:go_to([1, 4]), arrow("a"), arrow("b"), :go_to([6]), arrow("a"), arrow("c")])
  expect walk.accept(message("a"))
  expect walk.next_labels() == "b c"
  expect walk.accept(message(each("b", "c"))) and walk.can_end()
}

test "a loop with no arrow in it doesn't hang" {
  expect Walk([:go_to([1, 2]), :go_to([0])]).can_end()
}

fn template(label: Str, until: Int = 9) -> Step {
  :template(Arrow { message: message(label), line_number: 1 }, parse_kept(label, until))
}

test "each route has its own values, and each text is shown once, in order of code points" {
  var walk = Walk([template(`{a}-{b}-{c}`), template(`{a}} {d}`), template(`{c}`)])
  expect walk.accept(message("x-y-z-0"))
  expect walk.next_labels() == `x-y} {d} x} {d}`
  expect walk.accept(message("x-y} 1"))
  expect not walk.accept(message("z-0"))
  expect walk.accept(message("0")) and walk.can_end()
}

test "a value is kept until its place, and no further" {
  var walk = Walk([template(`{a}`, until: 2), template(`{a}`), template(`{a}`)])
  expect walk.accept(message("1")) and walk.next_labels() == "1"
  expect walk.accept(message("1")) and walk.next_labels() == `{a}`
}

test "a label that fits isn't enough if the message has other ends" {
  var walk = Walk([template(`{*}`)])
  (sender, receiver) = each(("B", "A"), ("A", "C"), ("C", "B"))
  expect not walk.accept(Message { sender, receiver, label: "" })
}

test "a repeat has the same sender, receiver and label, and was accepted the first time" {
  var walk = Walk([arrow("a"), arrow("b")], retries: true)
  expect walk.accept(message("a"))
  other = each(
    Message { ..message("a"), sender: "C" },
    Message { ..message("a"), receiver: "C" },
    message("A"),
  )

  expect not walk.accept(other) and not walk.accept(other)
  expect walk.accept(message("a")) and walk.next_labels() == "b"
}
