# seqcheck

Checks whether a log of messages follows a sequence diagram that's drawn in text.

    stet build -o tmp/seqcheck
    tmp/seqcheck DIAGRAM LOG    # LOG may be - for standard input

It exits with 0 for a match, 1 for a mismatch, 2 for input that it can't use, and 3 if it couldn't
write its report.

## An example
This is examples/shop.txt:

    # A customer signs in and fills a basket.
        Client           Server            Store
          |                |                 |
          |---- login ---->|                 |
          |                |                 |
    +- alt [password is right] --------------|-----+
    |     |                |                 |     |
    |     |<- - token - - -|                 |     |
    |     |                |                 |     |
    |  +- loop [for each item] --------------|--+  |
    |  |  |    add item    |                 |  |  |
    |  |  |--------------->|                 |  |  |
    |  |  |                |--- reserve ---->|  |  |
    |  |  |<- - added - - -|                 |  |  |
    |  +--|----------------|-----------------|--+  |
    |     |                |                 |     |
    |  +- opt -------------|-----------------|--+  |
    |  |  |-- rate shop ---|---------------->|  |  |
    |  +--|----------------|-----------------|--+  |
    |     |                |                 |     |
    |     |---- logout --->|                 |     |
    |     |                |                 |     |
    +- else ---------------|-----------------|-----+
    |     |<- - denied - - |                 |     |
    +-----|----------------|-----------------|-----+
          |                |                 |

The arrow `rate shop` only passes over Server, so a log that sends it there doesn't match:

    $ tmp/seqcheck examples/shop.txt examples/good.log
    match: the log follows the diagram (10 messages)

    $ tmp/seqcheck examples/shop.txt examples/bad.log
    mismatch: message 3 is unexpected

    LOG                 FOUND                        |  DIAGRAM               COULD HAVE COME NEXT
    examples/bad.log:3  Client -> Server: rate shop  |  examples/shop.txt:12  Client -> Server: add item
                                                     |  examples/shop.txt:18  Client -> Store: rate shop
                                                     |  examples/shop.txt:21  Client -> Server: logout

## The log
Each line is `Sender -> Receiver: label`, or `Sender -> Receiver` for an arrow with no label. All
three parts have to equal the arrow's, apart from spacing. The log has to go all the way from the top
of the diagram to the bottom. Both files are UTF-8, and in both, blank lines and lines that begin
with `#` are skipped.

## The drawing
Use ASCII or box-drawing characters, and spaces instead of tabs. What can't be read is rejected with
its line and column.

- **Participants** are named on the first row, in boxes or at least two spaces apart, with a `|`
  below each. The names may be repeated at the bottom.
- **An arrow** has a row to itself, and runs from one line to another: `|--->|`, `|<- - -|`, `|===>|`
  or `|<....|`. Where it passes a line, draw `-`, `|` or `+`.
- **A label** goes in its arrow, or on the row above. If it's in the arrow, and begins or ends with
  punctuation, leave a space around it.
- **A frame** is a box with a `+` at each corner and a keyword in its top edge. Its sides are clear
  of the participants' lines, and enclose every arrow on its rows. Frames can nest, but can't cross
  or share an edge. Words after the keyword are only for readers.

| Keyword | What's in the frame happens |
|-|-|
| `opt` | once or not at all |
| `loop` | any number of times, including none |
| `alt` | in exactly one of its branches, which `+- else -+`, `+- [condition] -+` or `+---+` divide |

A message to oneself is a hook:

    |--+
    |  | check the cache
    |<-+

## What's proved, and what's tested
Proved:
- Once a drawing has been turned into steps, a message is accepted exactly when some route accounts
  for it and all those before it, in order. The log may end exactly when such a route reaches the
  bottom, and the arrows that could come next are exactly those that such routes reach.
- The frames that were found pass the overlap check exactly when each is above, below or wholly
  inside a branch of each other one, or around it. Otherwise the check gives two that do clash.
- The lines that are chosen as a straight arrow's ends are never lines that it passes over.

Only tested: finding the names, arrows and frames in a drawing, turning frames into steps, reading
the log, and the report. The tests compare randomly drawn diagrams with a slow model, damage
drawings, and run a million messages through the built program. That frames reach the overlap check
in order from the top is checked at run time.
