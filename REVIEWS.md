# Reviews

## 2027-01-07, at 55d6352

### What was tried
- 20,000 random drawings and logs, with every mix of `--values`, `--each` and `--retries`, against a
  model written for this review. The verdicts, the blamed messages and the next arrows all agreed.
- 150,000 damaged drawings, none of which caused a panic.
- By hand: labels that look like arrows, keywords or comments, and arrows in other styles. Files that
  are cut short, doubled, swapped, linked, piped, in UTF-16 or begin with a byte-order mark. A full
  disk, long labels, and the gaps that README.md and NOTES.md name.

### Bugs
**1. With `--values`, one name in a JSON label takes gigabytes.** The diagram is:

    A                           B
    |-- {*}"id":{id},{*} ------>|
    |<- ok {id} ----------------|

This prints the log, which has two messages:

    python3 - <<'END'
    items = ','.join('{"id":%d,"qty":1}' % i for i in range(1000))
    print('A -> B: {"order":7,"items":[' + items + ']}')
    print('B -> A: ok 7')
    END

It should match, in a moment and in little memory. A request body of 19 KB is ordinary, and README.md
only warns of "many names at once", where this has one. Instead, I had to stop the program as it neared
6 GB, after 3 s. It does match smaller logs.

| First label | Items | Log | Memory |
|-|-|-|-|
| `{*}"id":{id},{*}` | 500 | 9 KB | 1.6 GB |
| `{*}"id":{id},{*}` | 1,000 | 19 KB | stopped near 6 GB |
| `{"order":{id},{*}` | 8,000 | 159 KB | 2.4 GB |
| `{"order":{id},{*}` | 20,000 | 409 KB | stopped near 6 GB |

With `ok {*}` as the reply, the two that were stopped take 0.02 s. `{*}{id}{*}` on 2,000 random hex
digits takes 3.5 GB, and `{*} {id} {*} done` on 4,000 different words takes 3.4 GB.

**2. An arrow in another style, on a frame's top edge, is lost without a word.**

           A           B
           |           |
    +- opt |~~ ping ~~>|--+
    |      |-- a ----->|  |
    +---------------------+

It should be refused with its position, as `|-- ping -->|` is there, and as `|~~ ping ~~>|` is on a
row of its own. README.md says that an arrowhead on an edge is refused, and so do rules 5 and 7 in
NOTES.md. Instead, the log `A -> B: a`, which has no ping, is a match. The same goes for long dashes,
as in `|—— ping ——>|`.

**3. An arrow in another style can become the label of the arrow below it.** These are middle dots:

    A              B
    |<··· ready ···|
    |------------->|

It should be refused with its position, as `|<~~~ ready ~~~|` is. NOTES.md says that a label is
rejected if it runs from line to line and looks like an arrow in some other style. Instead, the log
`B -> A: ready`, `A -> B` is a mismatch at message 1, where `A -> B: <··· ready ···` could have come
next. It takes an arrow with no label just below. The same goes for shafts of `…`, `⎯` or U+2010,
and for `|--lost--x|`, `|--ping--)|` and `|──ping──▸|`.

### For the owner to decide
Each of these was seen, and looks deliberate or can't be told from a good input.
- **A count in a loop's title is ignored.** `loop 3 times` matches no turns, or five.
- **With `--each`, a bracketed word after the id is taken for the id.** `[r1] [INFO] A -> B: hi` and
  `[r2] [INFO] B -> A: ok` are one conversation, which matches though each is half of one. A sender
  named `[eu] Shop` can never match, and its diagram isn't refused.
- **A comment can hide a message.** After a form feed, a vertical tab, U+0085, U+2028 or U+2029, a
  wrong message is still part of the comment, and the log matches. With `--each`, a line whose prefix
  begins with `#`, as in `#2 [r2] B -> A: oops`, is skipped too.
- **A label that touches a dashed arrow takes its dashes.** `|<- - -token- - -|` is read as `-token-`,
  so a log with `token` fails. `|--login-- >|` is read as `login--`. README.md asks for spaces only
  around a label that begins or ends with punctuation.
- **A `|` in a label, on a participant's line, is read as a space.** A log with `a|b` then fails.
- **Some slips are read as good diagrams.** `+- else ++ opt -+` is one divider. A bare edge with a
  title just below it ends one frame and begins another. In `+= opt === a =>===+`, an arrow is read as
  the title, even with its head on a line's column.
- **With `--each --retries`, other conversations may come between a message and its repeat.** That's
  the open question in NOTES.md.

## 2027-01-07, second review, at 0fb5c06
The code hasn't changed since the review above, so its three bugs are still open.

### What was tried
- 80,000 random drawings, most of them tightly packed, with four logs each, against a model written
  for this review. They had hooks, dashed arrows, box-drawing characters, and labels and titles with
  keywords and punctuation in them. All but 114 were read as meant. Those were bug 4, and the first
  two points for the owner.
- Long logs whose values pile up, 500,000 conversations on a wide diagram, and a label of 100 MB.
- By hand: text beside hooks, labels in many scripts, emoji and invisible characters, and odd prefixes
  with `--each`. Misspelled and repeated options, odd file names, a folder for a log, closed input and
  output, and a pipe that stalls for a minute in the middle of a line.

### Bugs
**1. With `--values`, one name between two loops takes minutes on a log of under 1 MB.** This diagram
says that the buyer accepts one of the offers:

       Buyer              Seller
         |                  |
    +- loop ----------------|--+
    |    |<-- offer {*} ----|  |
    +--------------------------+
         |<-- offer {id} ---|
    +- loop ----------------|--+
    |    |<-- offer {*} ----|  |
    +--------------------------+
         |-- accept {id} -->|

This prints the log:

    seq 0 31999 | sed 's/^/Seller -> Buyer: offer /'; echo 'Buyer -> Seller: accept 7'

It should match within seconds. README.md only warns of "many names at once", and this has one. It
does match, but twice the offers take four times as long: 1 s for 2,000, 16 s for 8,000, 66 s for
16,000 and 5 minutes for 32,000. With `accept {*}`, the largest takes 0.03 s. Unlike the first
review's bug 1, the labels are short, and it uses only 26 MB.

**2. A hook takes any text on its rows for its own label, even another arrow's.**

    A           B           C
    |--+        |           |
    |  | check  |           |
    |<-+        |   save    |
    |           |---------->|

`save` is on the row above its arrow, where README.md says that a label may go. So the log
`A -> A: check`, `B -> C: save` should match. Or else the drawing should be refused, since an arrow
"has a row to itself", as it is when a straight arrow is in the hook's place. Instead, that log is a
mismatch at message 1, and `A -> A: check save`, `B -> C` is a match. A remark such as `# see RFC`,
right of C's line on the hook's first row, is joined to the label too.

**3. A zero-width space at the end of a drawn word is dropped, but is kept in the log.** Text that's
pasted from a web page can have one.

    printf 'A            B\n|-- hi\342\200\213 ----->|\n' > diagram
    printf 'A -> B: hi\342\200\213\n' > log

The two labels are the same bytes, so it should match, as it does with U+200B inside a word or before
it. Instead, message 1 is unexpected, and both sides of the report look like `A -> B: hi`. U+FEFF does
the same.

**4. A hook whose label is `+` and a keyword can be refused as a frame.**

    A              B
    |-- +opt --+   |
    |<---------+   |
    |---+          |
    |<--+ go       |

The log `A -> A: +opt`, `A -> A: go` should match, as it does with `+out` in both files. Instead, the
drawing is refused with `2:5: this opt isn't closed`. The first hook is read rightly when it's alone.
Few users will meet this.

### For the owner to decide
Each of these was seen, and looks deliberate or can't be told from a good input.
- **A dashed arrow's `+` crossing can join its label.** With the `+` on a participant's line,
  `|<- - - - + done - - - - |` is read as `+ done`, so a log with `done` fails. README.md allows `+`
  there, and `|` or `┼` in its place works.
- **Two spaces between a label and a line are refused.** `|<- - - - |  done  - - - |` has a gap that's
  "too wide", though NOTES.md only rules out three spaces.
- **A title that only begins like a keyword makes a frame.** A box titled `opt-in flow` is an `opt`,
  so a log without its messages matches. `loop-back` is a `loop`. Other unknown titles are refused.
- **A frame that's drawn with `#`, left of the first line, is all comments.** The arrows in it are
  lost, and a log without them matches.
- **A mark on a line becomes the label of an unlabeled arrow just below it.** That goes for the `X`
  that ends a participant's line, and for `...` between two lines.
- **"Apart from spacing" doesn't cover a missing space.** `{"id":17}` doesn't fit `{"id": {id}}`.
- **A name with `-` isn't a placeholder, and nothing says so at the time.** `{user-id}` is plain text.
- **A byte-order mark after the log's first line is part of the sender's name,** as when two files are
  joined. The mismatch then shows two messages that look the same.
- **With `--each`, memory grows with the diagram as well as the log.** On a loop around an `alt` of 40
  branches, 500,000 conversations of two messages take 2.1 GB, for a log of 22 MB.
