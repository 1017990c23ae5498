# seqcheck

A team often documents how its services talk by drawing a sequence diagram in text. seqcheck reads
such a drawing, with its loops and alternatives, and checks whether a log of real messages follows
it. It reports a match, or shows the first unexpected message beside the arrows that could have come
next.

Build it and run it from the top of this project:

    stet build -o tmp/seqcheck
    tmp/seqcheck [--values] [--each] [--retries] DIAGRAM LOG

LOG may be `-` for standard input. The command exits with 0 for a match, 1 for a mismatch, 2 for
input that it can't use, and 3 if it couldn't write its report.

## An example
This is examples/shop.txt:

    # A customer signs in and fills a basket.
        Client           Server            Store
          |                |                 |
          |---- login ---->|                 |
          |                |                 |
    +- alt [password is right] --------------|-----+
    |     |                |                 |     |
    |     |<- - token - - -|                 |     |
    |     |                |                 |     |
    |  +- loop [for each item] --------------|--+  |
    |  |  |    add item    |                 |  |  |
    |  |  |--------------->|                 |  |  |
    |  |  |                |--- reserve ---->|  |  |
    |  |  |<- - added - - -|                 |  |  |
    |  +--|----------------|-----------------|--+  |
    |     |                |                 |     |
    |  +- opt -------------|-----------------|--+  |
    |  |  |-- rate shop ---|---------------->|  |  |
    |  +--|----------------|-----------------|--+  |
    |     |                |                 |     |
    |     |---- logout --->|                 |     |
    |     |                |                 |     |
    +- else ---------------|-----------------|-----+
    |     |<- - denied - - |                 |     |
    +-----|----------------|-----------------|-----+
          |                |                 |

And this is examples/bad.log:

    Client -> Server: login
    Server -> Client: token
    Client -> Server: rate shop
    Client -> Server: logout

The log in examples/good.log follows the drawing. But the arrow `rate shop` only passes over Server,
so bad.log, which sends it there, doesn't match:

    $ tmp/seqcheck examples/shop.txt examples/good.log
    match: the log follows the diagram (10 messages)

    $ tmp/seqcheck examples/shop.txt examples/bad.log
    mismatch: message 3 is unexpected

    LOG                 FOUND                        |  DIAGRAM               COULD HAVE COME NEXT
    examples/bad.log:3  Client -> Server: rate shop  |  examples/shop.txt:12  Client -> Server: add item
                                                     |  examples/shop.txt:18  Client -> Store: rate shop
                                                     |  examples/shop.txt:21  Client -> Server: logout

## The drawing
Use ASCII or box-drawing characters, and spaces instead of tabs. What can't be read is rejected with
its line and column.

- **Participants** are named on the first row, in boxes or at least two spaces apart, with a `|`
  below each. The names may be repeated at the bottom.
- **An arrow** has a row to itself, and runs from one line to another: `|--->|`, `|<- - -|`,
  `|===>|` or `|<....|`. Where it passes a line, draw `-`, `|` or `+`.
- **A label** goes in its arrow, or on the row above. If it's in the arrow, and begins or ends with
  punctuation, leave a space around it.
- **A comment** is a row that begins with `#`. Put it at the left margin.
- **A frame** is a box with a `+` at each corner and a keyword in its top edge. Its sides are clear
  of the participants' lines, and enclose every arrow on its rows. Frames can nest, but can't cross
  or share an edge. Words after the keyword are only for readers, so `loop 3 times` is any loop.

| Keyword | What's in the frame happens |
|-|-|
| `opt` | once or not at all |
| `loop` | any number of times, including none |
| `alt` | in exactly one of its branches, which `+- else -+`, `+- [condition] -+` or `+---+` divide |

A message to oneself is a hook. Any text on its rows is its label, however far to the right.

    |--+
    |  | check the cache
    |<-+

## The log
Each line is `Sender -> Receiver: label`, or `Sender -> Receiver` for an arrow with no label. All
three parts have to equal the arrow's, apart from spacing. The log has to go all the way from the
top of the diagram to the bottom. A line that begins with `#` is a comment. In both files, comments
and blank lines are skipped.

## Values and conversations
Two options, which work alone or together, are for real logs. This is examples/orders.txt:

       Client                      Shop                Pay
         |-- POST /orders/{id} ----->|                  |
      +- loop [each item] -----------|--+               |
      |  |-- add {item} to {id} ---->|  |               |
      |  |<-- added {item} ----------|  |               |
      +--|---------------------------|--+               |
         |                           |-- charge {id} -->|
         |                           |<- paid {id} {*} -|

And examples/orders.log has two conversations, one of which gets a reply with the wrong id:

    10:00:01 [r1] Client -> Shop: POST /orders/17
    10:00:01 [r2] Client -> Shop: POST /orders/18
    10:00:02 [r1] Client -> Shop: add tea to 17
    10:00:02 [r1] Shop -> Client: added tea
    10:00:03 [r2] Shop -> Pay: charge 18
    10:00:03 [r1] Shop -> Pay: charge 17
    10:00:04 [r1] Pay -> Shop: paid 17 by card
    10:00:04 [r2] Pay -> Shop: paid 17

    $ tmp/seqcheck --values --each examples/orders.txt examples/orders.log
    [r2] mismatch: message 3 is unexpected

    LOG                    FOUND                 |  DIAGRAM                COULD HAVE COME NEXT
    examples/orders.log:8  Pay -> Shop: paid 17  |  examples/orders.txt:8  Pay -> Shop: paid 18 {*}

    2 conversations: 1 matched, 1 failed

**`--values`** allows placeholders in an arrow's label. A message fits the arrow if they can be
filled in to make the two labels equal. Where there are several ways, as with `{a}-{b}` and `x-y-z`,
all count.
- `{name}`, named with ASCII letters, digits and `_`, stands for a value: one or more characters,
  with no space, `/` or `":`, so that it can't run on into the next field of some JSON. `{*}` stands
  for any text, even none, and remembers nothing. Every other brace is plain text, as is all of the
  log.
- Each route has its own values. A name takes its value at its first use, and every later use has to
  agree, even in the same label.
- A value that's taken in a loop is forgotten when that turn of the innermost loop around it ends.
  One that's taken before a loop holds throughout it. Leaving an `opt` or an `alt` forgets nothing.
- The arrows that could have come next are shown with the route's values filled in. If routes give
  an arrow different texts, each is shown once, in order of code points.

**`--each`** judges every conversation on its own, as far as its first unexpected message.
- A line is `anything [id] Sender -> Receiver: label`. The id is in the last word, before the first
  `->`, that begins with `[` and ends with `]`. It can't be empty, and its case matters.
- So **a sender's name can't have a word in square brackets**, as `Shop [eu]` does, since that would
  be taken for the id. `Shop[eu]` is fine. Nor can there be a `->` in the id or before it.
- Each conversation that fails is reported, in the order of their first lines, and then all are
  counted. It exits with 1 if any failed.
- The whole log is read. If a line is unreadable or lacks an id, or there are no messages, it exits
  with 2 and prints no report.

## Retries
**`--retries`** is for services that send a request again when its reply is slow. A message that
repeats the one just before it then needs no arrow of its own, however many times it's repeated.
This is examples/retried.log:

    Client -> Server: login
    # no reply yet
    Client -> Server: login
    Server -> Client: denied

    $ tmp/seqcheck --retries examples/shop.txt examples/retried.log
    match: the log follows the diagram (3 messages)

- A repeat has the same sender, receiver and label, apart from spacing. Comments and blank lines may
  come between the two. Repeats are counted as messages in every report.
- A message that comes back after another isn't a repeat. One that's unexpected is still reported
  the first time.
- A repeat may still take an arrow, if one fits it. The arrows that could have come next are those
  that follow either way, and there's no row for a retry.
- With `--values`, the logged labels have to be the same. So `charge 18` doesn't repeat `charge 17`,
  though both fit `charge {id}`.
- With `--each`, a repeat is of the message just before it in its own conversation, whatever other
  conversations logged in between. What comes before the id is ignored as usual.

## Fine points
Both files are UTF-8, and their lines end in LF or CRLF. A line that has a carriage return with
writing on both sides of it is refused, even if it's a comment. Zero-width spaces (U+200B) and
byte-order marks (U+FEFF) are ignored, wherever they are.

A log's line is unreadable if its `->` has `-` or `<` straight before it, or `>` straight after, as
in `A --> B`, `A <-> B` or `A ->> B`. A label may hold these, and `A- -> B` is from a sender named
`A-`.

Below the names, a comment's `#` has to be in or left of the first participant's line. Any further
right it could be a label, and is refused. So draw the lines beside a label such as `#1 hello`.

If text on a hook's last row is just above an arrow that has no label of its own, it could be
either's, and the drawing is refused at that text. Move the text to another row, or put a row with
just the lines between the two.

An arrowhead on a frame's edge is refused, unless it's in a matched pair of square brackets on the
top or a divider, as in `alt [x < -1]`.

An arrow in another style is refused, even where a label or a title could be. It's known by its
shape: text that runs from one line to another, with a head at an end, and whose shaft begins and
ends with the same symbol twice, as in `|--lost--x|`. A head is another symbol, an `x` or an `o`. If
the only head is `<` or `>`, once is enough, as in `|<· ready ·|`. That's the limit of the rule. An
arrow such as `|-lost-x|` or `|== ping ··>|`, or one that stops short of a line or covers it, can
still be taken for a label or a title. If a real label has that shape, leave two spaces between it
and a line.

Frames that overlap are refused. But an overlap that's also the picture of a good diagram is read as
that diagram, with no warning. For example, `+- else ++ opt -+` is read as one divider and its
title.

NOTES.md has the remaining rules.

## Known limits
These drawings and logs may not be read as you meant them.
- A title only has to begin with a keyword, so `opt-in flow` makes an `opt`. A hook that's labeled
  `+opt` can be refused as a frame.
- A frame that's drawn with `#`, left of the first line, is all comments, with the arrows in it.
- A dashed shaft's dashes can join a label, so `|<- - -token- - -|` has the label `-token-`. So can
  its `+` crossing, as in `|<- - + done - -|`. Leave spaces around the label, and cross with `|`.
- Two spaces between a label and a line that its arrow passes can be refused as too wide a gap.
- An `X` or `...` just above an unlabeled arrow becomes its label.
- With `--values`, `{user-id}` is plain text, since a name has no `-`. A drawn space isn't
  optional, so `{"id":17}` doesn't fit `{"id": {id}}`.
- With `--each`, a line that begins with `[r1] [INFO]` has the id `INFO`. Memory grows with both the
  size of the diagram and the number of conversations.

With `--values`, every set of values that a later arrow could use is kept. So a diagram is slow if
many names at once could each have several values, and are all used again. Even one name that's used
again can be slow, or take gigabytes, if it could have thousands of values:
- **They stay possible through a long loop,** as when `accept {id}` may name any `offer {id}` before
  it. Each later message is tried once for each value, so 8,000 offers take about 15 seconds.
- **Nothing says where a value ends,** as with `{*}{id}{*}` on a long word, or `{*},{id},{*}` on a
  long list with no spaces. Every stretch is then a value.
- **A `{*}` and then a name come after it in its label,** as in `{*} {id} {*} {n} done`. Each value
  is tried at each place where the text between those two fits.

## What's proved, and what's tested
The proofs cover the judging, from the arrows, frames and messages that were read to the verdict.
`stet prove` checks them, and `stet test --scripts` runs the tests. These things are proved:
- **The verdict.** Without `--values` or `--retries`, a log matches exactly when some route through
  the frames accounts for every message in order. With any options, its lines are read in order,
  once each, none that's unreadable is passed over, and a match is only given once all are read.
- **The mismatch.** The unexpected message is the first that no route accounts for, and without
  `--each`, its line number is right. The arrows that could have come next are exactly those that a
  route reaches just before it, in order from the top, with no text given twice for one arrow.
- **What was found in the drawing.** An arrow goes from the nearest line at its tail to the nearest
  at its head, each at most a space away. A straight one never involves a line that it passes over,
  and a hook returns to the line that it left. In an accepted diagram, no frame has a side on a
  line, and of any two frames, one is above the other or wholly inside one of its branches. Two that
  the overlap check picks out do break that rule. Without `--values`, the log is judged against just
  these arrows and frames.
- **`--values`, a part at a time.** A log matches exactly when one route, with its own values,
  accounts for it. Placeholders change no route and lose no arrow. Every way to split a label among
  them counts, and no other: a value has no space, `/` or `":`, and a name that has one fits only
  that. A value lasts for every later use of its name, but if it's taken in a loop, only until that
  turn ends. That the command joins these parts to your arrows and loops is only tested.
- **`--each`.** Nothing is printed until the whole log is read. Each id is one conversation, kept in
  the order of first lines, whose verdict and unexpected message depend on its own messages alone.
  Each is counted once, as failed exactly when no route accounts for it, and the log matches exactly
  when none failed.
- **`--retries`, with any other options.** A log or a conversation matches exactly when leaving out
  some of its repeats, or none, gives one that would match without the option. So sending a message
  again straight away never spoils a match, nor does turning the option on, and a log with no
  repeats matches either way or neither. A mismatch is as above, but a route may take a repeat with
  no arrow. Without the option, every message needs an arrow of its own.

Three things are checked on each run: that frames reach the overlap check in order from the top,
that a frame's dividers are in order between its top and bottom, and that no arrow is on a frame's
edge.

The rest is only tested. So it isn't proved that a good drawing is accepted, or is read in full.
- **Reading the drawing.** Random conversations are drawn in the styles above, read back and
  compared with a slow model. Others are drawn with frames that overlap or lie on a line, which have
  to be found and named, apart from the unclear cases in NOTES.md.
- **That nothing is silently lost.** Drawings are damaged at random, and given second arrows on a
  row, arrows in other styles, arrows and conditions on edges, and text beside hooks. Comments, odd
  line endings, U+200B and U+FEFF are scattered through both files. What isn't refused has to be
  read with nothing lost, and ordinary labels and titles in the same places have to be accepted.
- **Reading the log and printing the answer.** That covers splitting and parsing lines, ids, knowing
  a repeat despite its spacing, the reports with their counts, and the exit codes. With `--each`, a
  conversation's report is compared with the one that it gets alone.
- **Finding placeholders and filling them in,** and that spacing doesn't matter once they are.
  Random labels, drawings and logs are compared with slow models, with `--retries` too.
- **Speed.** The ways to fill in random labels are counted, to see that one name's values don't
  multiply them when only text and `{*}` follow it. A script runs a million messages through the
  built program, as one conversation and as 100,000, with repeats and without.
