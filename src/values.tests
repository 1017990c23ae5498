// Runs the command with --values.
import server/scenarios
import ./command { matched, mismatched, seqcheck }
import ./samples { orders }

test "without --values, braces are plain text" with scenarios {
  drawing = "A               B\n|-- get \{id} -->|"
  expect seqcheck("d.txt -", drawing, `A -> B: get {id}`) == matched("1 message")
  expect seqcheck("d.txt -", drawing, "A -> B: get 7").exit_code == 1
  expect seqcheck("d.txt - --values", drawing, "A -> B: get 7") == matched("1 message")
}

test "a value from before a loop holds in it, and each turn takes its own" with scenarios {
  log = """
    Client -> Shop: POST /orders/17
    Client -> Shop: add tea to 17
    Shop -> Client: added tea
    Client -> Shop: add jam to 17
    Shop -> Client: added jam
    Shop -> Pay: charge 17
    Pay -> Shop: error
    """
  expect seqcheck("--values d.txt l.log", orders, log) == matched("7 messages")
}

test "a wrong value is unexpected, and the right one is shown" with scenarios {
  log = """
    Client -> Shop: POST /orders/17
    Client -> Shop: add tea to 17
    Shop -> Client: added tea
    Client -> Shop: add jam to 18
    """
  stdout = """
    mismatch: message 4 is unexpected

    LOG      FOUND                          |  DIAGRAM  COULD HAVE COME NEXT
    l.log:4  Client -> Shop: add jam to 18  |  d.txt:5  Client -> Shop: add \{item} to 17
                                            |  d.txt:8  Shop -> Pay: charge 17

    """
  expect seqcheck("--values d.txt l.log", orders, log) == mismatched(stdout)
}

const attempts = """
     A                  B
     |                  |
  +- opt ---------------|--+
  |  |-- try \{x} ------>|  |
  +--|------------------|--+
     |                  |
  +- loop --------------|--+
  |  |-- try \{y} ------>|  |
  +--|------------------|--+
     |<-- use \{x} \{y} --|
     |-- done \{x} ----->|
  """

test "a route that skips an opt takes its value later" with scenarios {
  log = """
    A -> B: try 1
    A -> B: try 2
    B -> A: use 2 9
    A -> B: done 2
    """
  expect seqcheck("--values d.txt l.log", attempts, log) == matched("4 messages")
}

test "an opt's value is kept, and a loop's is forgotten" with scenarios {
  log = """
    A -> B: try 1
    A -> B: try 2
    """
  stdout = """
    mismatch: the log ends too early, after 2 messages

    LOG    FOUND               |  DIAGRAM   COULD HAVE COME NEXT
    l.log  (no more messages)  |  d.txt:8   A -> B: try \{y}
                               |  d.txt:10  B -> A: use 1 \{y}
                               |  d.txt:10  B -> A: use \{x} \{y}

    """
  expect seqcheck("--values d.txt l.log", attempts, log) == mismatched(stdout)
}

test "each way to split a label is shown" with scenarios {
  drawing = """
    A                        B
    |-- put \{a}-\{b} -------->|
    |<-- \{"key": \{a}} \{c} ---|
    """
  log = """
    A -> B: put x-y-z
    B -> A: \{"key": y} 1
    """
  stdout = """
    mismatch: message 2 is unexpected

    LOG      FOUND                 |  DIAGRAM  COULD HAVE COME NEXT
    l.log:2  B -> A: \{"key": y} 1  |  d.txt:3  B -> A: \{"key": x-y} \{c}
                                   |  d.txt:3  B -> A: \{"key": x} \{c}

    """
  expect seqcheck("--values d.txt l.log", drawing, log) == mismatched(stdout)
}

test "a name between two stars may take any word, and each value is shown once" with scenarios {
  drawing = """
    A                         B
    |-- \{*} \{id} \{*} done --->|
    |<- ok \{id} --------------|
    """
  log = """
    A -> B: 30 4 x/y 30 done
    B -> A: ok 5
    """
  stdout = """
    mismatch: message 2 is unexpected

    LOG      FOUND         |  DIAGRAM  COULD HAVE COME NEXT
    l.log:2  B -> A: ok 5  |  d.txt:3  B -> A: ok 30
                           |  d.txt:3  B -> A: ok 4

    """
  expect seqcheck("--values d.txt l.log", drawing, log) == mismatched(stdout)
}

test "a value in a JSON label doesn't run on into the next field" with scenarios {
  drawing = """
    A                        B
    |-- \{*}"id":\{id},\{*} --->|
    |<- ok \{id} -------------|
    """
  log = """
    A -> B: [\{"id":1,"n":5},\{"id":2,"n":6}]
    B -> A: ok 3
    """
  stdout = """
    mismatch: message 2 is unexpected

    LOG      FOUND         |  DIAGRAM  COULD HAVE COME NEXT
    l.log:2  B -> A: ok 3  |  d.txt:3  B -> A: ok 1
                           |  d.txt:3  B -> A: ok 2

    """
  expect seqcheck("--values d.txt l.log", drawing, log) == mismatched(stdout)
}

test "a value may have commas, colons and quotes" with scenarios {
  drawing = """
    A                             B
    |-- \{"key":\{k},"sum":\{s}} --->|
    |<- ok \{k} \{s} ---------------|
    """
  log = """
    A -> B: \{"key":"a:b","sum":1,000}
    B -> A: ok "a:b" 1,000
    """
  expect seqcheck("--values d.txt l.log", drawing, log) == matched("2 messages")
}
