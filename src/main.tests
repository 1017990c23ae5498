// These tests run the real main on a simulated machine.
import random
import server/scenarios { CommandResult }
import ./command { matched, mismatched, refused, seqcheck }

const greeting = """
  A          B
  |--- hi -->|
  |<-- ok ---|
  """

test "a log that follows the diagram matches" with scenarios {
  log = "\u{feff}A -> B: hi\r\n\r\n# later\r\nB -> A: ok"
  expect seqcheck("d.txt l.log", greeting, log) == matched("2 messages")
}

test "only the first unexpected message is shown" with scenarios {
  stdout = """
    mismatch: message 2 is unexpected

    LOG      FOUND       |  DIAGRAM  COULD HAVE COME NEXT
    stdin:3  A -> B: ok  |  d.txt:3  B -> A: ok

    """
  expect seqcheck("d.txt -", greeting, "A -> B: hi\n\nA -> B: ok\nA -> C: no\n")
    == mismatched(stdout)
}

test "a log that stops early doesn't match" with scenarios {
  stdout = """
    mismatch: the log ends too early, after 1 message

    LOG    FOUND               |  DIAGRAM  COULD HAVE COME NEXT
    stdin  (no more messages)  |  d.txt:3  B -> A: ok

    """
  expect seqcheck("d.txt -", greeting, "A -> B: hi\n") == mismatched(stdout)
}

test "a message after the end doesn't match, and can't control the terminal" with scenarios {
  stdout = """
    mismatch: message 3 is unexpected

    LOG      FOUND         |  DIAGRAM  COULD HAVE COME NEXT
    stdin:3  A -> B: \u{fffd}[2J  |  d.txt    (no more messages)

    """
  expect seqcheck("d.txt -", greeting, "A -> B: hi\nB -> A: ok\nA -> B: \u{1b}[2J")
    == mismatched(stdout)
}

test "input that can't be used is neither a match nor a mismatch" with scenarios {
  expect seqcheck("d.txt -", "A  A\n|  |", "")
    == refused("d.txt:1:4: two participants are named \"A\"")
  expect seqcheck("missing -", greeting, "") == refused("missing: no such file or folder")
  expect seqcheck("d.txt missing", greeting, "") == refused("missing: no such file or folder")
  expect seqcheck("d.txt -", greeting, "A -> B: hi\nB -> A: ok\noops")
    == refused("stdin:3: expected a message, such as \"Client -> Server: hello\"")
  expect seqcheck("d.txt", greeting, "").exit_code == 2
}

const shop: Str = embed "../examples/shop.txt"
const good_log: Str = embed "../examples/good.log"
const bad_log: Str = embed "../examples/bad.log"

test "an unexpected message is shown beside every arrow that could have come next" with scenarios {
  stdout = """
    mismatch: message 3 is unexpected

    LOG      FOUND                        |  DIAGRAM   COULD HAVE COME NEXT
    l.log:3  Client -> Server: rate shop  |  d.txt:12  Client -> Server: add item
                                          |  d.txt:18  Client -> Store: rate shop
                                          |  d.txt:21  Client -> Server: logout

    """
  expect seqcheck("d.txt l.log", shop, good_log) == matched("10 messages")
  expect seqcheck("d.txt l.log", shop, bad_log) == mismatched(stdout)
}

test "a condition in brackets may hold what looks like an arrow" with scenarios {
  drawing = """
       A                        B
       |                        |
    +- alt [x < -1] ------------|--+
    |  |--- low --------------->|  |
    +- [p->next] ---------------|--+
    |  |--- more -------------->|  |
    +- else [idle -> busy] -----|--+
    |  |<-- busy ---------------|  |
    +--|------------------------|--+
       |                        |
    """
  stdout = """
    mismatch: message 1 is unexpected

    LOG      FOUND         |  DIAGRAM  COULD HAVE COME NEXT
    stdin:1  A -> B: high  |  d.txt:4  A -> B: low
                           |  d.txt:6  A -> B: more
                           |  d.txt:8  B -> A: busy

    """
  expect seqcheck("d.txt -", drawing, "B -> A: busy\n") == matched("1 message")
  expect seqcheck("d.txt -", drawing, "A -> B: high\n") == mismatched(stdout)
}

test "an arrow between a condition and other brackets is still refused" with scenarios {
  drawing = """
       A           B            C
       |           |            |
    +- opt [a -> b]|--- x[0] -->|--+
    |  |--- go --->|            |  |
    +--|-----------|------------|--+
       |           |            |
    """
  expect seqcheck("d.txt -", drawing, "A -> B: go\n")
    == refused("d.txt:3:4: an arrow can't share a row with a frame's edge")
}

test "a frame with its side on a participant's line is told to move it" with scenarios {
  drawing = """
       A            B         C
       |            |         |
    +- opt ---------+         |
    |  |--- go ---->|         |
    +--|------------+         |
       |            |         |
    """
  expect seqcheck("d.txt -", drawing, "A -> B: go\n")
    == refused("d.txt:3:1: this opt's side is on a participant's line, and has to be moved clear")
}

test "frames that partly overlap are rejected with both positions" with scenarios {
  drawing = """
         A         B
         |         |
    +- loop -------|--+
    |    |-- a --->|  |
    | +- opt ------|--|--+
    | |  |-- b --->|  |  |
    +-|--|---------|--+  |
      |  |-- c --->|     |
      +--|---------|-----+
    """
  expect seqcheck("d.txt -", drawing, "")
    == refused("d.txt:5:3: frames partly overlap: the loop at 3:1 and the opt at 5:3")
}

const lone_return = "a carriage return can't be inside a line; end lines with LF or CRLF"

test "a comment doesn't swallow what follows a carriage return" with scenarios {
  expect seqcheck("d.txt l.log", "A   B\n|   |", "# log\rB -> A: boom\r")
    == refused("l.log:1: {lone_return}")

  drawing = "A          B\n|          |\n|--- go -->|\n# reply\r|<-- ok ---|\n"
  expect seqcheck("d.txt -", drawing, "A -> B: go\n") == refused("d.txt:4:8: {lone_return}")
}

test "a carriage return isn't looked for after the first unexpected message" with scenarios {
  expect seqcheck("d.txt -", greeting, "A -> B: bye\r\n# log\rB -> A: ok\r").exit_code == 1
}

test "a label that begins with # isn't dropped as a comment" with scenarios {
  drawing = "A            B\n|            |\n  #1 hello\n|----------->|\n"
  expect seqcheck("d.txt -", drawing, "A -> B\n") == refused(
    "d.txt:3:3: a comment goes at the left margin, and a label needs the lines drawn beside it"
  )
}

test "a comment may be above the names, in or left of the first line, or in a log" with scenarios {
  drawing = """
          # a title, above the names
       A            B
       |            |
    # at the margin
       # in the column of the first line
       | #1 hello   |
       |----------->|

    """
  expect seqcheck("d.txt -", drawing.replace("\n", "\r\n"), "      # log\r\nA -> B: #1 hello\r\n")
    == matched("1 message")
}

const orders = """
     Client                          Shop                  Pay
       |                               |                    |
       |-- POST /orders/\{id} --------->|                    |
    +- loop [each item] ---------------|--+                 |
    |  |-- add \{item} to \{id} -------->|  |                 |
    |  |<-- added \{item} --------------|  |                 |
    +--|-------------------------------|--+                 |
       |                               |-- charge \{id} ---->|
    +- alt ----------------------------|--------------------|--+
    |  |                               |<-- paid \{id} ------|  |
    +- else ---------------------------|--------------------|--+
    |  |                               |<-- error \{*} ------|  |
    +--|-------------------------------|--------------------|--+
  """

test "a value from before a loop holds in it, and each turn takes its own" with scenarios {
  log = """
    Client -> Shop: POST /orders/17
    Client -> Shop: add tea to 17
    Shop -> Client: added tea
    Client -> Shop: add jam to 17
    Shop -> Client: added jam
    Shop -> Pay: charge 17
    Pay -> Shop: error
    """
  expect seqcheck("--values d.txt l.log", orders, log) == matched("7 messages")
}

test "a wrong value is unexpected, and the right one is shown" with scenarios {
  log = """
    Client -> Shop: POST /orders/17
    Client -> Shop: add tea to 17
    Shop -> Client: added tea
    Client -> Shop: add jam to 18
    """
  stdout = """
    mismatch: message 4 is unexpected

    LOG      FOUND                          |  DIAGRAM  COULD HAVE COME NEXT
    l.log:4  Client -> Shop: add jam to 18  |  d.txt:5  Client -> Shop: add \{item} to 17
                                            |  d.txt:8  Shop -> Pay: charge 17

    """
  expect seqcheck("--values d.txt l.log", orders, log) == mismatched(stdout)
}

test "each way to split a label is shown" with scenarios {
  drawing = """
    A                        B
    |-- put \{a}-\{b} -------->|
    |<-- \{"key": \{a}} \{c} ---|
    """
  log = """
    A -> B: put x-y-z
    B -> A: \{"key": y} 1
    """
  stdout = """
    mismatch: message 2 is unexpected

    LOG      FOUND                 |  DIAGRAM  COULD HAVE COME NEXT
    l.log:2  B -> A: \{"key": y} 1  |  d.txt:3  B -> A: \{"key": x-y} \{c}
                                   |  d.txt:3  B -> A: \{"key": x} \{c}

    """
  expect seqcheck("--values d.txt l.log", drawing, log) == mismatched(stdout)
}

const attempts = """
     A                  B
     |                  |
  +- opt ---------------|--+
  |  |-- try \{x} ------>|  |
  +--|------------------|--+
     |                  |
  +- loop --------------|--+
  |  |-- try \{y} ------>|  |
  +--|------------------|--+
     |<-- use \{x} \{y} --|
     |-- done \{x} ----->|
  """

test "a route that skips an opt takes its value later" with scenarios {
  log = """
    A -> B: try 1
    A -> B: try 2
    B -> A: use 2 9
    A -> B: done 2
    """
  expect seqcheck("--values d.txt l.log", attempts, log) == matched("4 messages")
}

test "an opt's value is kept, and a loop's is forgotten" with scenarios {
  log = """
    A -> B: try 1
    A -> B: try 2
    """
  stdout = """
    mismatch: the log ends too early, after 2 messages

    LOG    FOUND               |  DIAGRAM   COULD HAVE COME NEXT
    l.log  (no more messages)  |  d.txt:8   A -> B: try \{y}
                               |  d.txt:10  B -> A: use 1 \{y}
                               |  d.txt:10  B -> A: use \{x} \{y}

    """
  expect seqcheck("--values d.txt l.log", attempts, log) == mismatched(stdout)
}

test "without --values, braces are plain text" with scenarios {
  drawing = "A               B\n|-- get \{id} -->|"
  expect seqcheck("d.txt -", drawing, `A -> B: get {id}`) == matched("1 message")
  expect seqcheck("d.txt -", drawing, "A -> B: get 7").exit_code == 1
  expect seqcheck("d.txt - --values", drawing, "A -> B: get 7") == matched("1 message")
}

test "each conversation that fails is reported, in the order of their first lines" with scenarios {
  log = """
    # a morning's traffic
    10:00:01 [r1] Client -> Shop: POST /orders/17
    10:00:01 [r2] Client -> Shop: POST /orders/18
    10:00:02 [r3] Client -> Shop: POST /orders/19
    10:00:02 [r4] Client -> Shop: POST /orders/20/items
    10:00:03 [r2] Shop -> Pay: charge 18
    10:00:03 [r3] Shop -> Pay: charge 19
    10:00:04 [r2] Pay -> Shop: paid 19
    10:00:04 [r3] Pay -> Shop: error card was declined
    10:00:05 [r2] Pay -> Shop: paid 18
    """
  stdout = """
    [r1] mismatch: the log ends too early, after 1 message

    LOG    FOUND               |  DIAGRAM  COULD HAVE COME NEXT
    l.log  (no more messages)  |  d.txt:5  Client -> Shop: add \{item} to 17
                               |  d.txt:8  Shop -> Pay: charge 17

    [r2] mismatch: message 3 is unexpected

    LOG      FOUND                 |  DIAGRAM   COULD HAVE COME NEXT
    l.log:8  Pay -> Shop: paid 19  |  d.txt:10  Pay -> Shop: paid 18
                                   |  d.txt:12  Pay -> Shop: error \{*}

    [r4] mismatch: message 1 is unexpected

    LOG      FOUND                                  |  DIAGRAM  COULD HAVE COME NEXT
    l.log:5  Client -> Shop: POST /orders/20/items  |  d.txt:3  Client -> Shop: POST /orders/\{id}

    4 conversations: 1 matched, 3 failed

    """
  expect seqcheck("--values --each d.txt l.log", orders, log) == mismatched(stdout)
}

const lookup = """
  A               B
  |-- get \{id} -->|
  |<-- ok --------|
  """

test "--each works alone, and case matters in an id" with scenarios {
  input = """
    [2027-01-07 10:00] [INFO] [a] A -> B: get \{id}
    [A] A -> B: get 7

    [a] B -> A: ok
    """
  stdout = """
    [A] mismatch: message 1 is unexpected

    LOG      FOUND          |  DIAGRAM  COULD HAVE COME NEXT
    stdin:2  A -> B: get 7  |  d.txt:2  A -> B: get \{id}

    2 conversations: 1 matched, 1 failed

    """
  expect seqcheck("--each d.txt -", lookup, input) == mismatched(stdout)
}

test "with --each, a bad line is refused even after a mismatch, as is an empty log" with scenarios {
  no_id = "expected an id and a message, such as \"[r1] Client -> Server: hello\""
  log = "[a] B -> A: boom\n[b] A -> B: get \{id}\nB -> A: ok [b]\n"
  expect seqcheck("--each d.txt l.log", lookup, log) == refused("l.log:3: {no_id}")
  expect seqcheck("--each d.txt l.log", lookup, "[a] B -> A\n[a] A\r-> B\n")
    == refused("l.log:2: {lone_return}")
  expect seqcheck("--each d.txt l.log", lookup, each("", "# none\n\n"))
    == refused("l.log: the log has no messages")
}

test "if every conversation matches, there's only the count" with scenarios {
  stdout = "1 conversation: 1 matched, 0 failed\n"
  expect seqcheck("--each d.txt l.log", greeting, "[a] A -> B: hi\n[a] B -> A: ok")
    == CommandResult { stdout }
}

test "an id can't control the terminal" with scenarios {
  expect seqcheck("--each d.txt -", greeting, "[\u{1b}[2J] A -> B: hi").stdout
    .starts_with("[\u{fffd}[2J] mismatch: ")
}

test "a conversation gets the report that it would alone, however others are mixed in" (seed: u64)
    with scenarios {
  var rng = random.new(seed)
  script = [
    "Client -> Shop: POST /orders/N",
    "Client -> Shop: add tea to N",
    "Shop -> Client: added tea",
    "Shop -> Pay: charge N",
    "Pay -> Shop: paid N",
  ]

  // Each has the script's lines in turn, but now and then it skips one or has another's value.
  // With --retries, it often repeats one too.
  options = each("--values", "--values --retries")
  var lines = List<(Int, Text)>(), next = [0; 3]
  for _ in 0..1 + rng.below(24) {
    id = rng.below(3)
    value = if rng.below(12) == 0 { rng.below(3) } else { id }
    if script.get(next[id]) is some(line) { lines.push((id, line.replace("N", "{value}"))) }
    if options.contains("--retries") and rng.below(3) == 0 { continue }
    next[id] += if rng.below(12) == 0 { 2 } else { 1 }
  }

  ids = Set.of(lines.map(line => line.0))
  var stdout = "", failed = 0
  for id in ids {
    // The others' lines are left blank, so that the line numbers are the same.
    input = lines.map(((owner, line)) => if owner == id { "{line}\n" } else { "\n" }).join("")
    alone = seqcheck("{options} d.txt -", orders, input)
    if alone.exit_code == 0 { continue }
    stdout += "[{id}] {alone.stdout}\n"
    failed += 1
  }

  stdout += "{ids.size.with_noun("conversation")}: {ids.size - failed} matched, {failed} failed\n"
  mixed = lines.map(((id, line)) => "10:00 [{id}] {line}\n").join("")
  expect seqcheck("{options} --each d.txt -", orders, mixed)
    == CommandResult { exit_code: if failed == 0 { 0 } else { 1 }, stdout }
}

const orders_example: Str = embed "../examples/orders.txt"
const orders_log: Str = embed "../examples/orders.log"

test "the example of both options finds the reply with the wrong id" with scenarios {
  stdout = """
    [r2] mismatch: message 3 is unexpected

    LOG      FOUND                 |  DIAGRAM  COULD HAVE COME NEXT
    l.log:8  Pay -> Shop: paid 17  |  d.txt:8  Pay -> Shop: paid 18 \{*}

    2 conversations: 1 matched, 1 failed

    """
  expect seqcheck("--values --each d.txt l.log", orders_example, orders_log) == mismatched(stdout)
}

const payment = """
  Client           Shop             Pay
    |--- order ---->|                |
    |               |--- charge ---->|
    |               |<-- paid -------|
    |<-- done ------|                |
  """

test "a message may be repeated, whatever its spacing, and even if it's the last" with scenarios {
  log = """
    Client -> Shop: order
    Shop -> Pay: charge
    # no reply yet

    Shop->Pay:   charge
    Shop -> Pay: charge
    Pay -> Shop: paid
    Shop -> Client: done
    Shop -> Client: done
    """
  expect seqcheck("--retries d.txt l.log", payment, log) == matched("7 messages")
}

test "without --retries, a repeat is unexpected" with scenarios {
  log = """
    Client -> Shop: order
    Shop -> Pay: charge
    Shop -> Pay: charge
    Pay -> Shop: paid
    Shop -> Client: done
    """
  stdout = """
    mismatch: message 3 is unexpected

    LOG      FOUND                |  DIAGRAM  COULD HAVE COME NEXT
    l.log:3  Shop -> Pay: charge  |  d.txt:4  Pay -> Shop: paid

    """
  expect seqcheck("d.txt l.log", payment, log) == mismatched(stdout)
}

test "a message that comes back after another isn't a repeat" with scenarios {
  log = """
    Client -> Shop: order
    Client -> Shop: order
    Shop -> Pay: charge
    Pay -> Shop: paid
    Shop -> Pay: charge
    Shop -> Client: done
    """
  stdout = """
    mismatch: message 5 is unexpected

    LOG      FOUND                |  DIAGRAM  COULD HAVE COME NEXT
    l.log:5  Shop -> Pay: charge  |  d.txt:5  Shop -> Client: done

    """
  expect seqcheck("--retries d.txt l.log", payment, log) == mismatched(stdout)
}

test "a repeat is counted in a log that ends too early" with scenarios {
  log = """
    Client -> Shop: order
    Shop -> Pay: charge
    Shop -> Pay: charge
    """
  stdout = """
    mismatch: the log ends too early, after 3 messages

    LOG    FOUND               |  DIAGRAM  COULD HAVE COME NEXT
    l.log  (no more messages)  |  d.txt:4  Pay -> Shop: paid

    """
  expect seqcheck("--retries d.txt l.log", payment, log) == mismatched(stdout)
}

test "an unexpected message is reported the first time, though it's repeated" with scenarios {
  log = """
    Client -> Shop: order
    Pay -> Shop: paid
    Pay -> Shop: paid
    Shop -> Client: done
    """
  stdout = """
    mismatch: message 2 is unexpected

    LOG      FOUND              |  DIAGRAM  COULD HAVE COME NEXT
    l.log:2  Pay -> Shop: paid  |  d.txt:3  Shop -> Pay: charge

    """
  expect seqcheck("--retries d.txt l.log", payment, log) == mismatched(stdout)
}

test "a repeat may take an arrow of its own, and needn't" with scenarios {
  drawing = """
    A           B
    |-- ping -->|
    |-- ping -->|
    |<-- ok ----|
    """
  stdout = """
    mismatch: the log ends too early, after 2 messages

    LOG    FOUND               |  DIAGRAM  COULD HAVE COME NEXT
    l.log  (no more messages)  |  d.txt:3  A -> B: ping
                               |  d.txt:4  B -> A: ok

    """
  ping = "A -> B: ping\n"
  expect seqcheck("--retries d.txt l.log", drawing, ping.repeat(2)) == mismatched(stdout)
  for count in 2..5 {
    log = ping.repeat(count) + "B -> A: ok"
    expect seqcheck("--retries d.txt l.log", drawing, log) == matched("{count + 1} messages")
  }
}

const charge = """
     Shop                 Pay
       |-- charge \{id} --->|
       |                   |
    +- alt ----------------|--+
    |  |<-- paid \{id} -----|  |
    +- else ---------------|--+
    |  |<-- refused \{id} --|  |
    +--|-------------------|--+
  """

test "a message with another value isn't a repeat, though it fits the same arrow" with scenarios {
  log = """
    Shop -> Pay: charge 17
    Shop -> Pay: charge 17
    Shop -> Pay: charge 18
    Pay -> Shop: paid 18
    """
  stdout = """
    mismatch: message 3 is unexpected

    LOG      FOUND                   |  DIAGRAM  COULD HAVE COME NEXT
    l.log:3  Shop -> Pay: charge 18  |  d.txt:5  Pay -> Shop: paid 17
                                     |  d.txt:7  Pay -> Shop: refused 17

    """
  expect seqcheck("--values --retries d.txt l.log", charge, log) == mismatched(stdout)
}

test "with --each, a repeat may be logged at another time" with scenarios {
  log = """
    10:00:01 [r1] Shop -> Pay: charge 17
    10:00:03 [r1] Shop -> Pay: charge 17
    10:00:04 [r1] Pay -> Shop: paid 17
    10:00:05 [r2] Shop -> Pay: charge 18
    10:00:07 [r2] Shop -> Pay: charge 18
    10:00:08 [r2] Pay -> Shop: paid 17
    """
  stdout = """
    [r2] mismatch: message 3 is unexpected

    LOG      FOUND                 |  DIAGRAM  COULD HAVE COME NEXT
    l.log:6  Pay -> Shop: paid 17  |  d.txt:5  Pay -> Shop: paid 18
                                   |  d.txt:7  Pay -> Shop: refused 18

    2 conversations: 1 matched, 1 failed

    """
  expect seqcheck("--values --each --retries d.txt l.log", charge, log) == mismatched(stdout)
}

test "with --each, a repeat is of the last message in its own conversation" with scenarios {
  log = """
    [a] A -> B: hi
    [b] A -> B: hi
    [b] B -> A: ok
    [a] A -> B: hi
    [a] B -> A: ok
    [c] B -> A: ok
    """
  stdout = """
    [c] mismatch: message 1 is unexpected

    LOG      FOUND       |  DIAGRAM  COULD HAVE COME NEXT
    l.log:6  B -> A: ok  |  d.txt:2  A -> B: hi

    3 conversations: 2 matched, 1 failed

    """
  expect seqcheck("--each --retries d.txt l.log", greeting, log) == mismatched(stdout)
}

const retried_log: Str = embed "../examples/retried.log"

test "the example of a retry matches" with scenarios {
  expect seqcheck("--retries d.txt l.log", shop, retried_log) == matched("3 messages")
}

test "a value in a JSON label doesn't run on into the next field" with scenarios {
  drawing = """
    A                        B
    |-- \{*}"id":\{id},\{*} --->|
    |<- ok \{id} -------------|
    """
  log = """
    A -> B: [\{"id":1,"n":5},\{"id":2,"n":6}]
    B -> A: ok 3
    """
  stdout = """
    mismatch: message 2 is unexpected

    LOG      FOUND         |  DIAGRAM  COULD HAVE COME NEXT
    l.log:2  B -> A: ok 3  |  d.txt:3  B -> A: ok 1
                           |  d.txt:3  B -> A: ok 2

    """
  expect seqcheck("--values d.txt l.log", drawing, log) == mismatched(stdout)
}

test "a value may have commas, colons and quotes" with scenarios {
  drawing = """
    A                             B
    |-- \{"key":\{k},"sum":\{s}} --->|
    |<- ok \{k} \{s} ---------------|
    """
  log = """
    A -> B: \{"key":"a:b","sum":1,000}
    B -> A: ok "a:b" 1,000
    """
  expect seqcheck("--values d.txt l.log", drawing, log) == matched("2 messages")
}

test "text that could label a hook or the arrow below it is refused" with scenarios {
  drawing = """
    A           B           C
    |--+        |           |
    |  | check  |           |
    |<-+        |   save    |
    |           |---------->|
    """
  log = each("A -> A: check save\nB -> C\n", "A -> A: check\nB -> C: save\n")
  explanation = "this could label the hook or the arrow below it; move it, or put a row between"
  expect seqcheck("d.txt l.log", drawing, log) == refused("d.txt:4:17: {explanation}")
}

const other_style = `an arrow needs a shaft of "-", "=" or ".", and "<" or ">" as its head`

test "an arrow in another style isn't lost in a frame's title" with scenarios {
  drawing = """
           A           B
           |           |
    +- opt {each("|~~ ping ~~>|", "|—— ping ——>|")}--+
    |      |-- a ----->|  |
    +---------------------+
    """
  expected = refused("d.txt:3:4: an arrow can't share a row with a frame's edge")
  expect seqcheck("d.txt l.log", drawing, "A -> B: a\n") == expected
}

test "an arrow in another style isn't the next arrow's label" with scenarios {
  row = each("|<··· ready ···|", "|--lost--x|", "|--ping--)|", "|──ping──▸|")
  room = row.char_count() - 2
  drawing = "A{" ".repeat(room)}B\n{row}\n|{"-".repeat(room - 1)}>|\n"
  expect seqcheck("d.txt l.log", drawing, "B -> A: ready\nA -> B\n")
    == refused("d.txt:2:2: {other_style}")
}

test "labels and titles that only have angle brackets or dots are read" with scenarios {
  drawing = """
       A                B
       |--+ check       |
       |<-+ the cache   |
       |-- go --------->|
    +- loop while x > 5 ---+
    |  |     <ack>      |  |
    |  |<---------------|  |
    |  |     wait…      |  |
    |  |--------------->|  |
    +----------------------+
    """
  log = "A -> A: check the cache\nA -> B: go\nB -> A: <ack>\nA -> B: wait…\n"
  expect seqcheck("d.txt l.log", drawing, log) == matched("4 messages")
}

test "a zero-width space or a byte-order mark doesn't make two labels differ" with scenarios {
  unseen = each("\u{200b}", "\u{feff}")
  drawing = "A            B\n|-- hi{unseen} ----->|\n|<- ok ------|\n"
  log = "A -> B: hi{unseen}\n\u{feff}B -> A: o\u{200b}k\n"
  expect seqcheck("d.txt l.log", drawing, log) == matched("2 messages")
}

// Puts them anywhere between two characters, or at either end.
fn with_unseen(edit rng: random.Rng, text: Str) -> Text {
  var characters = text.char_list()
  for _ in 0..[1, 5, text.size][rng.below(3)] {
    characters.insert(rng.below(characters.size + 1), ['\u{200b}', '\u{feff}'][rng.below(2)])
  }

  characters.map(character => "{character}").join("")
}

test "zero-width spaces and byte-order marks change nothing, wherever they are" (seed: u64)
    with scenarios {
  var rng = random.new(seed)
  accents = "# a note\r\n\r\nA            B\r\n│── cafe\u{301} ───▶│\r\n"
  (options, drawing, log) = each(
    ("", shop, good_log),
    ("", shop, bad_log),
    ("--retries", shop, retried_log),
    ("--values --each", orders_example, orders_log),
    ("", accents, "\r\n # a note\r\nA -> B: cafe\u{301}\r\n"),
    ("", accents, "A --> B: cafe\u{301}"),
    ("", accents + "  # too far right", ""),
  )

  arguments = "{options} d.txt l.log"
  expect seqcheck(arguments, with_unseen(edit rng, drawing), with_unseen(edit rng, log))
    == seqcheck(arguments, drawing, log)
}

test "a line with another kind of arrow is unreadable, and names nobody" with scenarios {
  line = "B {each("-->", "->>", "<->")} A: ok"
  expected = refused("l.log:2: expected a message, such as \"Client -> Server: hello\"")
  expect seqcheck("d.txt l.log", greeting, "A -> B: hi\n{line}\n") == expected
  expect seqcheck("--each d.txt l.log", greeting, "[a] A -> B: hi\n[a] {line}\n") == expected
}
