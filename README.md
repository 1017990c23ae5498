# seqcheck

Checks whether a log of messages follows a sequence diagram that's drawn in text.

    stet build -o tmp/seqcheck
    tmp/seqcheck DIAGRAM LOG    # LOG may be - for standard input

It exits with 0 for a match, 1 for a mismatch, 2 for input that it can't use, and 3 if it couldn't
write its report.

## An example
This is examples/shop.txt:

    # A customer signs in and fills a basket.
        Client           Server            Store
          |                |                 |
          |---- login ---->|                 |
          |                |                 |
    +- alt [password is right] --------------|-----+
    |     |                |                 |     |
    |     |<- - token - - -|                 |     |
    |     |                |                 |     |
    |  +- loop [for each item] --------------|--+  |
    |  |  |    add item    |                 |  |  |
    |  |  |--------------->|                 |  |  |
    |  |  |                |--- reserve ---->|  |  |
    |  |  |<- - added - - -|                 |  |  |
    |  +--|----------------|-----------------|--+  |
    |     |                |                 |     |
    |  +- opt -------------|-----------------|--+  |
    |  |  |-- rate shop ---|---------------->|  |  |
    |  +--|----------------|-----------------|--+  |
    |     |                |                 |     |
    |     |---- logout --->|                 |     |
    |     |                |                 |     |
    +- else ---------------|-----------------|-----+
    |     |<- - denied - - |                 |     |
    +-----|----------------|-----------------|-----+
          |                |                 |

The arrow `rate shop` only passes over Server, so a log that sends it there doesn't match:

    $ tmp/seqcheck examples/shop.txt examples/good.log
    match: the log follows the diagram (10 messages)

    $ tmp/seqcheck examples/shop.txt examples/bad.log
    mismatch: message 3 is unexpected

    LOG                 FOUND                        |  DIAGRAM               COULD HAVE COME NEXT
    examples/bad.log:3  Client -> Server: rate shop  |  examples/shop.txt:12  Client -> Server: add item
                                                     |  examples/shop.txt:18  Client -> Store: rate shop
                                                     |  examples/shop.txt:21  Client -> Server: logout

## The log
Each line is `Sender -> Receiver: label`, or `Sender -> Receiver` for an arrow with no label. All
three parts have to equal the arrow's, apart from spacing. The log has to go all the way from the top
of the diagram to the bottom. A line that begins with `#` is a comment.

Both files are UTF-8, and in both, blank lines and comments are skipped. Lines end in LF or CRLF. A
line that has a carriage return with writing on both sides of it is refused, even if it's a comment.

## The drawing
Use ASCII or box-drawing characters, and spaces instead of tabs. What can't be read is rejected with
its line and column.

- **Participants** are named on the first row, in boxes or at least two spaces apart, with a `|`
  below each. The names may be repeated at the bottom.
- **An arrow** has a row to itself, and runs from one line to another: `|--->|`, `|<- - -|`, `|===>|`
  or `|<....|`. Where it passes a line, draw `-`, `|` or `+`.
- **A label** goes in its arrow, or on the row above. If it's in the arrow, and begins or ends with
  punctuation, leave a space around it.
- **A comment** is a row that begins with `#`. Below the names, the `#` has to be in or left of the
  first participant's line. Any further right it could be a label, and is refused. So draw the lines
  beside a label such as `#1 hello`.
- **A frame** is a box with a `+` at each corner and a keyword in its top edge. Its sides are clear
  of the participants' lines, and enclose every arrow on its rows. Frames can nest, but can't cross
  or share an edge. Words after the keyword are only for readers. An arrowhead on an edge is refused,
  unless it's in a matched pair of square brackets on the top or a divider, as in `alt [x < -1]`.

| Keyword | What's in the frame happens |
|-|-|
| `opt` | once or not at all |
| `loop` | any number of times, including none |
| `alt` | in exactly one of its branches, which `+- else -+`, `+- [condition] -+` or `+---+` divide |

Frames that overlap are refused. But an overlap that's also the picture of a good diagram is read as
that diagram, with no warning. For example, `+- else ++ opt -+` is read as one divider and its title.

A message to oneself is a hook:

    |--+
    |  | check the cache
    |<-+

## What's proved, and what's tested
Proved, for the diagram that was read and the messages that were parsed:
- The verdict is a match exactly when the frames allow the log. `allows`, in src/meaning.stet, says
  what `opt`, `loop` and `alt` mean, and the steps that the matcher follows are proved to agree.
- Each line of the log is parsed once, in order, and one that can't be parsed isn't skipped. Unless a
  message is unexpected, the log is read to its end.
- The unexpected message is the first that no route from the top accounts for, and has its own line
  number. The arrows that could come next are exactly those that routes reach before it.
- Each arrow that's found has its sender's line at its tail and its receiver's at its head: the
  nearest line, with at most a space between. A hook comes back to the line that it left. A straight
  arrow never names a participant whose line it passes over.
- The diagram that's judged has just the arrows and frames that were found, and no arrow is lost on
  the way to the steps.
- A diagram is only accepted if each frame that was found is above, below or wholly inside a branch
  of each other one, or around it. Otherwise the overlap check gives two of them that do clash.
- A diagram is only accepted if no frame that was found has a side on a participant's line.

Checked on each run: that frames reach the overlap check in order from the top, that a frame's
dividers are in order between its top and bottom, and that no arrow is on a frame's edge.

Only tested:
- Finding the names, lines, arrows, labels and frames in a drawing. Random conversations are drawn in
  the styles above, read back, and compared with a slow model.
- That frames which overlap are found, and named with both positions. Two to four frames of every
  kind are drawn over one another, with arrows and titles across their sides. NOTES.md has the cases
  that the picture leaves unclear.
- That nothing drawn is dropped. If a damaged drawing isn't refused, all the letters outside its
  names and frames' edges have to be in labels, and one slip may not change an arrow's ends, a frame
  or a branch. A second arrow on a row has to be refused.
- That no message, label or arrow is taken for a comment. Lines are ended in every way, and a `#` is
  put on any line of a drawing, at any indent.
- That a condition in brackets never changes a frame, and that an arrow on an edge is refused. Both
  are drawn at random against the participants' lines.
- That a frame with a side on a line is found, and named by its top left corner.
- Splitting the log into lines, parsing one, the report and the exit codes. A script runs a million
  messages through the built program.
