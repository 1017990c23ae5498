# Reviews

## 2027-01-07, at 55d6352

### What was tried
- 20,000 random drawings and logs, with every mix of `--values`, `--each` and `--retries`, against a
  model written for this review. The verdicts, the blamed messages and the next arrows all agreed.
- 150,000 damaged drawings, none of which caused a panic.
- By hand: labels that look like arrows, keywords or comments, and arrows in other styles. Files that
  are cut short, doubled, swapped, linked, piped, in UTF-16 or begin with a byte-order mark. A full
  disk, long labels, and the gaps that README.md and NOTES.md name.

### Bugs
**1. With `--values`, one name in a JSON label takes gigabytes.** The diagram is:

    A                           B
    |-- {*}"id":{id},{*} ------>|
    |<- ok {id} ----------------|

This prints the log, which has two messages:

    python3 - <<'END'
    items = ','.join('{"id":%d,"qty":1}' % i for i in range(1000))
    print('A -> B: {"order":7,"items":[' + items + ']}')
    print('B -> A: ok 7')
    END

It should match, in a moment and in little memory. A request body of 19 KB is ordinary, and README.md
only warns of "many names at once", where this has one. Instead, I had to stop the program as it neared
6 GB, after 3 s. It does match smaller logs.

| First label | Items | Log | Memory |
|-|-|-|-|
| `{*}"id":{id},{*}` | 500 | 9 KB | 1.6 GB |
| `{*}"id":{id},{*}` | 1,000 | 19 KB | stopped near 6 GB |
| `{"order":{id},{*}` | 8,000 | 159 KB | 2.4 GB |
| `{"order":{id},{*}` | 20,000 | 409 KB | stopped near 6 GB |

With `ok {*}` as the reply, the two that were stopped take 0.02 s. `{*}{id}{*}` on 2,000 random hex
digits takes 3.5 GB, and `{*} {id} {*} done` on 4,000 different words takes 3.4 GB.

**2. An arrow in another style, on a frame's top edge, is lost without a word.**

           A           B
           |           |
    +- opt |~~ ping ~~>|--+
    |      |-- a ----->|  |
    +---------------------+

It should be refused with its position, as `|-- ping -->|` is there, and as `|~~ ping ~~>|` is on a
row of its own. README.md says that an arrowhead on an edge is refused, and so do rules 5 and 7 in
NOTES.md. Instead, the log `A -> B: a`, which has no ping, is a match. The same goes for long dashes,
as in `|—— ping ——>|`.

**3. An arrow in another style can become the label of the arrow below it.** These are middle dots:

    A              B
    |<··· ready ···|
    |------------->|

It should be refused with its position, as `|<~~~ ready ~~~|` is. NOTES.md says that a label is
rejected if it runs from line to line and looks like an arrow in some other style. Instead, the log
`B -> A: ready`, `A -> B` is a mismatch at message 1, where `A -> B: <··· ready ···` could have come
next. It takes an arrow with no label just below. The same goes for shafts of `…`, `⎯` or U+2010,
and for `|--lost--x|`, `|--ping--)|` and `|──ping──▸|`.

### For the owner to decide
Each of these was seen, and looks deliberate or can't be told from a good input.
- **A count in a loop's title is ignored.** `loop 3 times` matches no turns, or five.
- **With `--each`, a bracketed word after the id is taken for the id.** `[r1] [INFO] A -> B: hi` and
  `[r2] [INFO] B -> A: ok` are one conversation, which matches though each is half of one. A sender
  named `[eu] Shop` can never match, and its diagram isn't refused.
- **A comment can hide a message.** After a form feed, a vertical tab, U+0085, U+2028 or U+2029, a
  wrong message is still part of the comment, and the log matches. With `--each`, a line whose prefix
  begins with `#`, as in `#2 [r2] B -> A: oops`, is skipped too.
- **A label that touches a dashed arrow takes its dashes.** `|<- - -token- - -|` is read as `-token-`,
  so a log with `token` fails. `|--login-- >|` is read as `login--`. README.md asks for spaces only
  around a label that begins or ends with punctuation.
- **A `|` in a label, on a participant's line, is read as a space.** A log with `a|b` then fails.
- **Some slips are read as good diagrams.** `+- else ++ opt -+` is one divider. A bare edge with a
  title just below it ends one frame and begins another. In `+= opt === a =>===+`, an arrow is read as
  the title, even with its head on a line's column.
- **With `--each --retries`, other conversations may come between a message and its repeat.** That's
  the open question in NOTES.md.
