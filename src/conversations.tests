// Runs the command with --each.
import random
import server/scenarios { CommandResult }
import ./command { lone_return, mismatched, refused, seqcheck }
import ./samples { greeting, orders }

test "if every conversation matches, there's only the count" with scenarios {
  stdout = "1 conversation: 1 matched, 0 failed\n"
  expect seqcheck("--each d.txt l.log", greeting, "[a] A -> B: hi\n[a] B -> A: ok")
    == CommandResult { stdout }
}

test "each conversation that fails is reported, in the order of their first lines" with scenarios {
  log = """
    # a morning's traffic
    10:00:01 [r1] Client -> Shop: POST /orders/17
    10:00:01 [r2] Client -> Shop: POST /orders/18
    10:00:02 [r3] Client -> Shop: POST /orders/19
    10:00:02 [r4] Client -> Shop: POST /orders/20/items
    10:00:03 [r2] Shop -> Pay: charge 18
    10:00:03 [r3] Shop -> Pay: charge 19
    10:00:04 [r2] Pay -> Shop: paid 19
    10:00:04 [r3] Pay -> Shop: error card was declined
    10:00:05 [r2] Pay -> Shop: paid 18
    """
  stdout = """
    [r1] mismatch: the log ends too early, after 1 message

    LOG    FOUND               |  DIAGRAM  COULD HAVE COME NEXT
    l.log  (no more messages)  |  d.txt:5  Client -> Shop: add \{item} to 17
                               |  d.txt:8  Shop -> Pay: charge 17

    [r2] mismatch: message 3 is unexpected

    LOG      FOUND                 |  DIAGRAM   COULD HAVE COME NEXT
    l.log:8  Pay -> Shop: paid 19  |  d.txt:10  Pay -> Shop: paid 18
                                   |  d.txt:12  Pay -> Shop: error \{*}

    [r4] mismatch: message 1 is unexpected

    LOG      FOUND                                  |  DIAGRAM  COULD HAVE COME NEXT
    l.log:5  Client -> Shop: POST /orders/20/items  |  d.txt:3  Client -> Shop: POST /orders/\{id}

    4 conversations: 1 matched, 3 failed

    """
  expect seqcheck("--values --each d.txt l.log", orders, log) == mismatched(stdout)
}

const lookup = """
  A               B
  |-- get \{id} -->|
  |<-- ok --------|
  """

test "--each works alone, and case matters in an id" with scenarios {
  input = """
    [2027-01-07 10:00] [INFO] [a] A -> B: get \{id}
    [A] A -> B: get 7

    [a] B -> A: ok
    """
  stdout = """
    [A] mismatch: message 1 is unexpected

    LOG      FOUND          |  DIAGRAM  COULD HAVE COME NEXT
    stdin:2  A -> B: get 7  |  d.txt:2  A -> B: get \{id}

    2 conversations: 1 matched, 1 failed

    """
  expect seqcheck("--each d.txt -", lookup, input) == mismatched(stdout)
}

test "with --each, a bad line is refused even after a mismatch, as is an empty log" with scenarios {
  no_id = "expected an id and a message, such as \"[r1] Client -> Server: hello\""
  log = "[a] B -> A: boom\n[b] A -> B: get \{id}\nB -> A: ok [b]\n"
  expect seqcheck("--each d.txt l.log", lookup, log) == refused("l.log:3: {no_id}")
  expect seqcheck("--each d.txt l.log", lookup, "[a] B -> A\n[a] A\r-> B\n")
    == refused("l.log:2: {lone_return}")
  expect seqcheck("--each d.txt l.log", lookup, each("", "# none\n\n"))
    == refused("l.log: the log has no messages")
}

test "an id can't control the terminal" with scenarios {
  expect seqcheck("--each d.txt -", greeting, "[\u{1b}[2J] A -> B: hi").stdout
    .starts_with("[\u{fffd}[2J] mismatch: ")
}

test "a conversation gets the report that it would alone, however others are mixed in" (seed: u64)
    with scenarios {
  var rng = random.new(seed)
  script = [
    "Client -> Shop: POST /orders/N",
    "Client -> Shop: add tea to N",
    "Shop -> Client: added tea",
    "Shop -> Pay: charge N",
    "Pay -> Shop: paid N",
  ]

  // Each has the script's lines in turn, but now and then it skips one or has another's value.
  // With --retries, it often repeats one too.
  options = each("--values", "--values --retries")
  var lines = List<(Int, Text)>(), next = [0; 3]
  for _ in 0..1 + rng.below(24) {
    id = rng.below(3)
    value = if rng.below(12) == 0 { rng.below(3) } else { id }
    if script.get(next[id]) is some(line) { lines.push((id, line.replace("N", "{value}"))) }
    if options.contains("--retries") and rng.below(3) == 0 { continue }
    next[id] += if rng.below(12) == 0 { 2 } else { 1 }
  }

  ids = Set.of(lines.map(line => line.0))
  var stdout = "", failed = 0
  for id in ids {
    // The others' lines are left blank, so that the line numbers are the same.
    input = lines.map(((owner, line)) => if owner == id { "{line}\n" } else { "\n" }).join("")
    alone = seqcheck("{options} d.txt -", orders, input)
    if alone.exit_code == 0 { continue }
    stdout += "[{id}] {alone.stdout}\n"
    failed += 1
  }

  stdout += "{ids.size.with_noun("conversation")}: {ids.size - failed} matched, {failed} failed\n"
  mixed = lines.map(((id, line)) => "10:00 [{id}] {line}\n").join("")
  expect seqcheck("{options} --each d.txt -", orders, mixed)
    == CommandResult { exit_code: if failed == 0 { 0 } else { 1 }, stdout }
}
