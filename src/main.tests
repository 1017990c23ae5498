// Runs the command with no options, for each of its verdicts and exit codes.
import server/scenarios
import ./command { matched, mismatched, refused, seqcheck }
import ./samples { greeting }

test "a log that follows the diagram matches" with scenarios {
  log = "\u{feff}A -> B: hi\r\n\r\n# later\r\nB -> A: ok"
  expect seqcheck("d.txt l.log", greeting, log) == matched("2 messages")
}

test "only the first unexpected message is shown" with scenarios {
  stdout = """
    mismatch: message 2 is unexpected

    LOG      FOUND       |  DIAGRAM  COULD HAVE COME NEXT
    stdin:3  A -> B: ok  |  d.txt:3  B -> A: ok

    """
  expect seqcheck("d.txt -", greeting, "A -> B: hi\n\nA -> B: ok\nA -> C: no\n")
    == mismatched(stdout)
}

test "a line after the first unexpected message needn't be readable" with scenarios {
  stdout = """
    mismatch: message 2 is unexpected

    LOG      FOUND        |  DIAGRAM  COULD HAVE COME NEXT
    stdin:2  A -> B: bye  |  d.txt    (no more messages)

    """
  log = "A -> B: hi\nA -> B: bye\nnot a message\n"
  expect seqcheck("d.txt -", "A          B\n|--- hi -->|\n", log) == mismatched(stdout)
}

test "a log that stops early doesn't match" with scenarios {
  stdout = """
    mismatch: the log ends too early, after 1 message

    LOG    FOUND               |  DIAGRAM  COULD HAVE COME NEXT
    stdin  (no more messages)  |  d.txt:3  B -> A: ok

    """
  expect seqcheck("d.txt -", greeting, "A -> B: hi\n") == mismatched(stdout)
}

test "a message after the end doesn't match, and can't control the terminal" with scenarios {
  stdout = """
    mismatch: message 3 is unexpected

    LOG      FOUND         |  DIAGRAM  COULD HAVE COME NEXT
    stdin:3  A -> B: \u{fffd}[2J  |  d.txt    (no more messages)

    """
  expect seqcheck("d.txt -", greeting, "A -> B: hi\nB -> A: ok\nA -> B: \u{1b}[2J")
    == mismatched(stdout)
}

test "input that can't be used is neither a match nor a mismatch" with scenarios {
  expect seqcheck("d.txt -", "A  A\n|  |", "")
    == refused("d.txt:1:4: two participants are named \"A\"")
  expect seqcheck("missing -", greeting, "") == refused("missing: no such file or folder")
  expect seqcheck("d.txt missing", greeting, "") == refused("missing: no such file or folder")
  expect seqcheck("d.txt -", greeting, "A -> B: hi\nB -> A: ok\noops")
    == refused("stdin:3: expected a message, such as \"Client -> Server: hello\"")
  expect seqcheck("d.txt", greeting, "").exit_code == 2
}
