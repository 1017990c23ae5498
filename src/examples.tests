// Runs the examples that README.md shows.
import server/scenarios
import ./command { matched, mismatched, seqcheck }
import ./samples { bad_log, good_log, orders_example, orders_log, retried_log, shop }

test "an unexpected message is shown beside every arrow that could have come next" with scenarios {
  stdout = """
    mismatch: message 3 is unexpected

    LOG      FOUND                        |  DIAGRAM   COULD HAVE COME NEXT
    l.log:3  Client -> Server: rate shop  |  d.txt:12  Client -> Server: add item
                                          |  d.txt:18  Client -> Store: rate shop
                                          |  d.txt:21  Client -> Server: logout

    """
  expect seqcheck("d.txt l.log", shop, good_log) == matched("10 messages")
  expect seqcheck("d.txt l.log", shop, bad_log) == mismatched(stdout)
}

test "the example of both options finds the reply with the wrong id" with scenarios {
  stdout = """
    [r2] mismatch: message 3 is unexpected

    LOG      FOUND                 |  DIAGRAM  COULD HAVE COME NEXT
    l.log:8  Pay -> Shop: paid 17  |  d.txt:8  Pay -> Shop: paid 18 \{*}

    2 conversations: 1 matched, 1 failed

    """
  expect seqcheck("--values --each d.txt l.log", orders_example, orders_log) == mismatched(stdout)
}

test "the example of a retry matches" with scenarios {
  expect seqcheck("--retries d.txt l.log", shop, retried_log) == matched("3 messages")
}
