// Runs the command with --retries.
import server/scenarios
import ./command { matched, mismatched, seqcheck }
import ./samples { greeting }

const payment = """
  Client           Shop             Pay
    |--- order ---->|                |
    |               |--- charge ---->|
    |               |<-- paid -------|
    |<-- done ------|                |
  """

test "a message may be repeated, whatever its spacing, and even if it's the last" with scenarios {
  log = """
    Client -> Shop: order
    Shop -> Pay: charge
    # no reply yet

    Shop->Pay:   charge
    Shop -> Pay: charge
    Pay -> Shop: paid
    Shop -> Client: done
    Shop -> Client: done
    """
  expect seqcheck("--retries d.txt l.log", payment, log) == matched("7 messages")
}

test "without --retries, a repeat is unexpected" with scenarios {
  log = """
    Client -> Shop: order
    Shop -> Pay: charge
    Shop -> Pay: charge
    Pay -> Shop: paid
    Shop -> Client: done
    """
  stdout = """
    mismatch: message 3 is unexpected

    LOG      FOUND                |  DIAGRAM  COULD HAVE COME NEXT
    l.log:3  Shop -> Pay: charge  |  d.txt:4  Pay -> Shop: paid

    """
  expect seqcheck("d.txt l.log", payment, log) == mismatched(stdout)
}

test "a message that comes back after another isn't a repeat" with scenarios {
  log = """
    Client -> Shop: order
    Client -> Shop: order
    Shop -> Pay: charge
    Pay -> Shop: paid
    Shop -> Pay: charge
    Shop -> Client: done
    """
  stdout = """
    mismatch: message 5 is unexpected

    LOG      FOUND                |  DIAGRAM  COULD HAVE COME NEXT
    l.log:5  Shop -> Pay: charge  |  d.txt:5  Shop -> Client: done

    """
  expect seqcheck("--retries d.txt l.log", payment, log) == mismatched(stdout)
}

test "a repeat is counted in a log that ends too early" with scenarios {
  log = """
    Client -> Shop: order
    Shop -> Pay: charge
    Shop -> Pay: charge
    """
  stdout = """
    mismatch: the log ends too early, after 3 messages

    LOG    FOUND               |  DIAGRAM  COULD HAVE COME NEXT
    l.log  (no more messages)  |  d.txt:4  Pay -> Shop: paid

    """
  expect seqcheck("--retries d.txt l.log", payment, log) == mismatched(stdout)
}

test "an unexpected message is reported the first time, though it's repeated" with scenarios {
  log = """
    Client -> Shop: order
    Pay -> Shop: paid
    Pay -> Shop: paid
    Shop -> Client: done
    """
  stdout = """
    mismatch: message 2 is unexpected

    LOG      FOUND              |  DIAGRAM  COULD HAVE COME NEXT
    l.log:2  Pay -> Shop: paid  |  d.txt:3  Shop -> Pay: charge

    """
  expect seqcheck("--retries d.txt l.log", payment, log) == mismatched(stdout)
}

test "a repeat may take an arrow of its own, and needn't" with scenarios {
  drawing = """
    A           B
    |-- ping -->|
    |-- ping -->|
    |<-- ok ----|
    """
  stdout = """
    mismatch: the log ends too early, after 2 messages

    LOG    FOUND               |  DIAGRAM  COULD HAVE COME NEXT
    l.log  (no more messages)  |  d.txt:3  A -> B: ping
                               |  d.txt:4  B -> A: ok

    """
  ping = "A -> B: ping\n"
  expect seqcheck("--retries d.txt l.log", drawing, ping.repeat(2)) == mismatched(stdout)
  for count in 2..5 {
    log = ping.repeat(count) + "B -> A: ok"
    expect seqcheck("--retries d.txt l.log", drawing, log) == matched("{count + 1} messages")
  }
}

const charge = """
     Shop                 Pay
       |-- charge \{id} --->|
       |                   |
    +- alt ----------------|--+
    |  |<-- paid \{id} -----|  |
    +- else ---------------|--+
    |  |<-- refused \{id} --|  |
    +--|-------------------|--+
  """

test "a message with another value isn't a repeat, though it fits the same arrow" with scenarios {
  log = """
    Shop -> Pay: charge 17
    Shop -> Pay: charge 17
    Shop -> Pay: charge 18
    Pay -> Shop: paid 18
    """
  stdout = """
    mismatch: message 3 is unexpected

    LOG      FOUND                   |  DIAGRAM  COULD HAVE COME NEXT
    l.log:3  Shop -> Pay: charge 18  |  d.txt:5  Pay -> Shop: paid 17
                                     |  d.txt:7  Pay -> Shop: refused 17

    """
  expect seqcheck("--values --retries d.txt l.log", charge, log) == mismatched(stdout)
}

test "with --each, a repeat may be logged at another time" with scenarios {
  log = """
    10:00:01 [r1] Shop -> Pay: charge 17
    10:00:03 [r1] Shop -> Pay: charge 17
    10:00:04 [r1] Pay -> Shop: paid 17
    10:00:05 [r2] Shop -> Pay: charge 18
    10:00:07 [r2] Shop -> Pay: charge 18
    10:00:08 [r2] Pay -> Shop: paid 17
    """
  stdout = """
    [r2] mismatch: message 3 is unexpected

    LOG      FOUND                 |  DIAGRAM  COULD HAVE COME NEXT
    l.log:6  Pay -> Shop: paid 17  |  d.txt:5  Pay -> Shop: paid 18
                                   |  d.txt:7  Pay -> Shop: refused 18

    2 conversations: 1 matched, 1 failed

    """
  expect seqcheck("--values --each --retries d.txt l.log", charge, log) == mismatched(stdout)
}

test "with --each, a repeat is of the last message in its own conversation" with scenarios {
  log = """
    [a] A -> B: hi
    [b] A -> B: hi
    [b] B -> A: ok
    [a] A -> B: hi
    [a] B -> A: ok
    [c] B -> A: ok
    """
  stdout = """
    [c] mismatch: message 1 is unexpected

    LOG      FOUND       |  DIAGRAM  COULD HAVE COME NEXT
    l.log:6  B -> A: ok  |  d.txt:2  A -> B: hi

    3 conversations: 2 matched, 1 failed

    """
  expect seqcheck("--each --retries d.txt l.log", greeting, log) == mismatched(stdout)
}
