# seqcheck

Checks whether a log of messages follows a sequence diagram that's drawn in text.

    stet build -o tmp/seqcheck
    tmp/seqcheck [--values] [--each] [--retries] DIAGRAM LOG    # LOG may be - for standard input

It exits with 0 for a match, 1 for a mismatch, 2 for input that it can't use, and 3 if it couldn't
write its report.

## An example
This is examples/shop.txt:

    # A customer signs in and fills a basket.
        Client           Server            Store
          |                |                 |
          |---- login ---->|                 |
          |                |                 |
    +- alt [password is right] --------------|-----+
    |     |                |                 |     |
    |     |<- - token - - -|                 |     |
    |     |                |                 |     |
    |  +- loop [for each item] --------------|--+  |
    |  |  |    add item    |                 |  |  |
    |  |  |--------------->|                 |  |  |
    |  |  |                |--- reserve ---->|  |  |
    |  |  |<- - added - - -|                 |  |  |
    |  +--|----------------|-----------------|--+  |
    |     |                |                 |     |
    |  +- opt -------------|-----------------|--+  |
    |  |  |-- rate shop ---|---------------->|  |  |
    |  +--|----------------|-----------------|--+  |
    |     |                |                 |     |
    |     |---- logout --->|                 |     |
    |     |                |                 |     |
    +- else ---------------|-----------------|-----+
    |     |<- - denied - - |                 |     |
    +-----|----------------|-----------------|-----+
          |                |                 |

The arrow `rate shop` only passes over Server, so a log that sends it there doesn't match:

    $ tmp/seqcheck examples/shop.txt examples/good.log
    match: the log follows the diagram (10 messages)

    $ tmp/seqcheck examples/shop.txt examples/bad.log
    mismatch: message 3 is unexpected

    LOG                 FOUND                        |  DIAGRAM               COULD HAVE COME NEXT
    examples/bad.log:3  Client -> Server: rate shop  |  examples/shop.txt:12  Client -> Server: add item
                                                     |  examples/shop.txt:18  Client -> Store: rate shop
                                                     |  examples/shop.txt:21  Client -> Server: logout

## The log
Each line is `Sender -> Receiver: label`, or `Sender -> Receiver` for an arrow with no label. All
three parts have to equal the arrow's, apart from spacing. The log has to go all the way from the top
of the diagram to the bottom. A line that begins with `#` is a comment.

A line is unreadable if its `->` has `-` or `<` straight before it, or `>` straight after, as in
`A --> B`, `A <-> B` or `A ->> B`. A label may hold these, and `A- -> B` is from a sender named `A-`.

Both files are UTF-8, and in both, blank lines and comments are skipped. Lines end in LF or CRLF. A
line that has a carriage return with writing on both sides of it is refused, even if it's a comment.
Zero-width spaces (U+200B) and byte-order marks (U+FEFF) are ignored, wherever they are.

## Values and conversations
Two options, which work alone or together, are for real logs. This is examples/orders.txt:

       Client                      Shop                Pay
         |-- POST /orders/{id} ----->|                  |
      +- loop [each item] -----------|--+               |
      |  |-- add {item} to {id} ---->|  |               |
      |  |<-- added {item} ----------|  |               |
      +--|---------------------------|--+               |
         |                           |-- charge {id} -->|
         |                           |<- paid {id} {*} -|

And examples/orders.log has two conversations, one of which gets a reply with the wrong id:

    10:00:01 [r1] Client -> Shop: POST /orders/17
    10:00:01 [r2] Client -> Shop: POST /orders/18
    10:00:02 [r1] Client -> Shop: add tea to 17
    10:00:02 [r1] Shop -> Client: added tea
    10:00:03 [r2] Shop -> Pay: charge 18
    10:00:03 [r1] Shop -> Pay: charge 17
    10:00:04 [r1] Pay -> Shop: paid 17 by card
    10:00:04 [r2] Pay -> Shop: paid 17

    $ tmp/seqcheck --values --each examples/orders.txt examples/orders.log
    [r2] mismatch: message 3 is unexpected

    LOG                    FOUND                 |  DIAGRAM                COULD HAVE COME NEXT
    examples/orders.log:8  Pay -> Shop: paid 17  |  examples/orders.txt:8  Pay -> Shop: paid 18 {*}

    2 conversations: 1 matched, 1 failed

**`--values`** allows placeholders in an arrow's label. A message fits the arrow if they can be
filled in to make the two labels equal. Where there are several ways, as with `{a}-{b}` and `x-y-z`,
all count.
- `{name}`, named with ASCII letters, digits and `_`, stands for a value: one or more characters,
  with no space, `/` or `":`, so that it can't run on into the next field of some JSON. `{*}` stands
  for any text, even none, and remembers nothing. Every other brace is plain text, as is all of the
  log.
- Each route has its own values. A name takes its value at its first use, and every later use has to
  agree, even in the same label.
- A value that's taken in a loop is forgotten when that turn of the innermost loop around it ends.
  One that's taken before a loop holds throughout it. Leaving an `opt` or an `alt` forgets nothing.
- The arrows that could have come next are shown with the route's values filled in. If routes give
  an arrow different texts, each is shown once, in order of code points.

Every set of values that a later arrow could use is kept. So a diagram is slow if many names at once
could each have several values, and are all used again. Even one name that's used again can be slow,
or take gigabytes, if it could have thousands of values:
- **They stay possible through a long loop,** as when `accept {id}` may name any `offer {id}` before
  it. Each later message is tried once for each value, so 8,000 offers take about 15 seconds.
- **Nothing says where a value ends,** as with `{*}{id}{*}` on a long word, or `{*},{id},{*}` on a
  long list with no spaces. Every stretch is then a value.
- **A `{*}` and then a name come after it in its label,** as in `{*} {id} {*} {n} done`. Each value
  is tried at each place where the text between those two fits.

**`--each`** judges every conversation on its own, as far as its first unexpected message.
- A line is `anything [id] Sender -> Receiver: label`. The id is in the last word, before the first
  `->`, that begins with `[` and ends with `]`. It can't be empty, and its case matters.
- So **a sender's name can't have a word in square brackets**, as `Shop [eu]` does, since that would
  be taken for the id. `Shop[eu]` is fine. Nor can there be a `->` in the id or before it.
- Each conversation that fails is reported, in the order of their first lines, and then all are
  counted. It exits with 1 if any failed.
- The whole log is read. If a line is unreadable or lacks an id, or there are no messages, it exits
  with 2 and prints no report.

## Retries
**`--retries`** is for services that send a request again when its reply is slow. A message that
repeats the one just before it then needs no arrow of its own, however many times it's repeated.
This is examples/retried.log:

    Client -> Server: login
    # no reply yet
    Client -> Server: login
    Server -> Client: denied

    $ tmp/seqcheck --retries examples/shop.txt examples/retried.log
    match: the log follows the diagram (3 messages)

- A repeat has the same sender, receiver and label, apart from spacing. Comments and blank lines may
  come between the two. Repeats are counted as messages in every report.
- A message that comes back after another isn't a repeat. One that's unexpected is still reported the
  first time.
- A repeat may still take an arrow, if one fits it. The arrows that could have come next are those
  that follow either way, and there's no row for a retry.
- With `--values`, the logged labels have to be the same. So `charge 18` doesn't repeat `charge 17`,
  though both fit `charge {id}`.
- With `--each`, a repeat is of the message just before it in its own conversation, whatever other
  conversations logged in between. What comes before the id is ignored as usual.

## The drawing
Use ASCII or box-drawing characters, and spaces instead of tabs. What can't be read is rejected with
its line and column.

- **Participants** are named on the first row, in boxes or at least two spaces apart, with a `|`
  below each. The names may be repeated at the bottom.
- **An arrow** has a row to itself, and runs from one line to another: `|--->|`, `|<- - -|`, `|===>|`
  or `|<....|`. Where it passes a line, draw `-`, `|` or `+`.
- **A label** goes in its arrow, or on the row above. If it's in the arrow, and begins or ends with
  punctuation, leave a space around it.
- **A comment** is a row that begins with `#`. Below the names, the `#` has to be in or left of the
  first participant's line. Any further right it could be a label, and is refused. So draw the lines
  beside a label such as `#1 hello`.
- **A frame** is a box with a `+` at each corner and a keyword in its top edge. Its sides are clear
  of the participants' lines, and enclose every arrow on its rows. Frames can nest, but can't cross
  or share an edge. Words after the keyword are only for readers. An arrowhead on an edge is refused,
  unless it's in a matched pair of square brackets on the top or a divider, as in `alt [x < -1]`.

| Keyword | What's in the frame happens |
|-|-|
| `opt` | once or not at all |
| `loop` | any number of times, including none |
| `alt` | in exactly one of its branches, which `+- else -+`, `+- [condition] -+` or `+---+` divide |

**An arrow in another style** is refused, even where a label or a title could be. It's known by its
shape: text that runs from one line to another, with a head at an end, and whose shaft begins and
ends with the same symbol twice, as in `|--lost--x|`. A head is another symbol, an `x` or an `o`. If
the only head is `<` or `>`, once is enough, as in `|<· ready ·|`. That's the limit of the rule. An
arrow such as `|-lost-x|` or `|== ping ··>|`, or one that stops short of a line or covers it, can
still be taken for a label or a title. If a real label has that shape, leave two spaces between it
and a line.

Frames that overlap are refused. But an overlap that's also the picture of a good diagram is read as
that diagram, with no warning. For example, `+- else ++ opt -+` is read as one divider and its title.

A message to oneself is a hook:

    |--+
    |  | check the cache
    |<-+

Any text on a hook's rows is its label, however far to the right. But if text on its last row is
just above an arrow that has no label of its own, it could be either's, and the drawing is refused
at that text. Move the text to another row, or put a row with just the lines between the two.

## Known limits
These drawings and logs may not be read as you meant them.
- A title only has to begin with a keyword, so `opt-in flow` makes an `opt`. A hook that's labeled
  `+opt` can be refused as a frame.
- A frame that's drawn with `#`, left of the first line, is all comments, and so are the arrows in it.
- A dashed shaft's dashes can join a label, so `|<- - -token- - -|` has the label `-token-`. So can
  its `+` crossing, as in `|<- - + done - -|`. Leave spaces around the label, and cross with `|`.
- Two spaces between a label and a line that its arrow passes can be refused as too wide a gap.
- An `X` or `...` just above an unlabeled arrow becomes its label.
- With `--values`, `{user-id}` is plain text, since a name has no `-`. A space can't be left out, so
  `{"id":17}` doesn't fit `{"id": {id}}`.
- With `--each`, a line that begins with `[r1] [INFO]` has the id `INFO`. Memory grows with both the
  size of the diagram and the number of conversations.

## What's proved, and what's tested
The proofs cover the judging, from the arrows, frames and messages that were read to the verdict.
Reading those from your files is mostly only tested, and so is printing the answer, with its counts
and exit code. So it isn't proved that a good drawing is accepted, or that all of it is read.

Proved of the verdict:
- Without `--values` or `--retries`, a log matches exactly when some route through the frames
  accounts for every message in order.
- The log's lines are read in order, once each, and one that can't be read is never passed over. A
  match is only given once the whole log has been read.
- The unexpected message is the first that no route accounts for. Without `--each`, its line number
  is right too.
- The arrows that could have come next are exactly those that a route reaches just before it. They're
  in order from the top, with no text given twice for one arrow.

Proved of the arrows, frames and lines that were found in a drawing:
- An arrow's sender owns the nearest line at its tail, and its receiver the nearest at its head, with
  at most a space between. A hook comes back to the line that it left.
- A straight arrow never involves a participant whose line it passes over.
- A diagram is only accepted if, of any two frames, one is above the other or wholly inside one of its
  branches. When the overlap check picks out two frames, they do break that rule.
- A diagram is only accepted if no frame has a side on a participant's line.
- Without `--values`, the log is judged against just these arrows and frames, with none lost or added.

Proved of `--values`, one part at a time. That the command puts these parts together, with your
diagram's arrows and loops, is only tested.
- A log matches exactly when one route, with its own values, accounts for every message in order.
- Allowing placeholders changes no route, and loses no arrow.
- Every way to split a message's label among an arrow's placeholders counts, and no other way does.
  A value that's taken has no space, `/` or `":`. A name that has a value fits only that value.
- A value lasts for every later use of its name in the same turn of its loop, and is gone when that
  turn ends. One that's taken outside any loop lasts for every later use.

Proved of `--each`:
- The whole log is read before any report is printed.
- Each id is one conversation, and they're kept in the order of their first lines. A conversation's
  verdict and first unexpected message depend on its own messages alone.
- Each conversation is counted once, and as failed exactly when no route accounts for it. The log
  matches exactly when none failed.

Proved of `--retries`, with or without `--values`, and with `--each`, of each conversation:
- A log matches exactly when leaving out some of its repeats, or none, gives one that would match
  without the option.
- Sending a message again, straight after itself, never turns a match into a mismatch.
- A log that matches without the option matches with it. If it never has the same message twice in a
  row, the option doesn't change whether it matches.
- The unexpected message and the arrows that could have come next are as above, except that a route
  may take a repeat without an arrow. Without the option, every message needs an arrow.

Checked on each run: that frames reach the overlap check in order from the top, that a frame's
dividers are in order between its top and bottom, and that no arrow is on a frame's edge.

Only tested:
- Finding the names, lines, arrows, labels and frames in a drawing. Random conversations are drawn in
  the styles above, read back, and compared with a slow model.
- That frames which overlap are found, and named with both positions. Two to four frames of every
  kind are drawn over one another, with arrows and titles across their sides. NOTES.md has the cases
  that the picture leaves unclear.
- That nothing drawn is dropped. If a damaged drawing isn't refused, all the letters outside its
  names and frames' edges have to be in labels, and one slip may not change an arrow's ends, a frame
  or a branch. A second arrow on a row has to be refused.
- That an arrow in another style is refused, within the limit above, and that ordinary labels and
  titles aren't. Shafts and heads are mixed at random, and drawn wherever text may be.
- That a hook never takes the label of the arrow below it. Text is put at every place on its rows.
- That no message, label or arrow is taken for a comment. Lines are ended in every way, and a `#` is
  put on any line of a drawing, at any indent.
- That U+200B and U+FEFF change nothing. They're scattered through both files at random.
- That a condition in brackets never changes a frame, and that an arrow on an edge is refused. Both
  are drawn at random against the participants' lines.
- That a frame with a side on a line is found, and named by its top left corner.
- Finding the placeholders in a label, filling in values for the report, and that spacing doesn't
  matter once a label is filled in. Random labels, and random drawings that have them, are compared
  with a slow model.
- That one name's values don't multiply the work, when only text and `{*}` follow it in its label.
  The ways are counted on random labels, and a script runs 1,000 JSON items and 4,000 words.
- That `--each` prints the report that a conversation would get alone, with the file's line numbers.
  Conversations are mixed at random, and each is also run by itself.
- That spacing, comments and what comes before an id don't hide a repeat, and the reports that
  `--retries` prints, with their counts. Random drawings and logs are also compared with a slow
  model, which tries every way to leave repeats out.
- Splitting the log into lines, parsing one and its id, the report and the exit codes. A script runs
  a million messages through the built program, both as one conversation and as 100,000, with
  repeats and without.
