# Notes

## Rules that must always hold
1. My log passes if, and only if, some route through the frames accounts for every message in order.
   With `--values`, it has to be one route, with values that agree along it. With `--retries`, a
   route may account for a repeat without an arrow.
2. An arrow that passes over a participant's line never involves that participant.
3. Frames that partly overlap are rejected, and I'm told where both of them are. Where the picture
   is unclear, refusing it is enough, and one that's also a good diagram's is read as that diagram.
4. The message that I'm shown is the first that no route explains, and beside it are all the arrows
   that could have come next, and no others.
5. Nothing that I drew is silently dropped. What can't be read is rejected with its position.
6. No message that I logged, and no label or arrow that I drew, is silently taken for a comment.
7. An arrow that I drew on a frame's edge, with its head outside square brackets, is never lost.
   Here and in rule 5, an arrow in another style is only known as far as README.md's rule goes.
8. With `--each`, every conversation is counted once, and gets the verdict that it would get alone,
   however the others are mixed in.
9. With `--retries`, sending a message again, straight after itself, never turns a match into a
   mismatch.
10. Without `--retries`, every message needs an arrow of its own, even a repeat.
11. A hook never silently takes the label of the arrow just below it.
12. Putting U+200B or U+FEFF anywhere in either file never changes the verdict.

## Other rules
- The notation, for the drawing and for the log, is README.md's.
- A loop may run no times, and `loop 3 times` doesn't count to three.
- A log that stops before the diagram does is a mismatch.
- A frame beside another frame, or beside an arrow, is refused, since neither comes first.
- Without `--each`, the log is read only as far as its first unexpected message. An unreadable line
  before that is an error, and isn't skipped.
- A form feed, a vertical tab, U+0085, U+2028 and U+2029 don't end a line, so a comment runs on past
  them.
- A frame's position is its top left corner. Columns are counted as a terminal shows them, from 1.
- An `alt` needs at least two branches, which may be empty. No other frame may have a divider.
- A frame that crosses an `alt`'s divider partly overlaps it, and is rejected with both positions.
- Where frames clash, and share an edge or have corners that touch, the picture may not say which
  corner is whose. A position may then be a column out, or only one may be given. Of three or more
  frames, one that's named may be a neighbor of those at fault.
- A frame with a side on a participant's line is refused at its top left corner, and told to move
  clear. If there's an overlap too, the same refusal gives both of its positions. Where the picture
  is unclear, as when a corner has no `+` or is run through by another frame, the refusal may differ.
- A bare edge with a title below it, in the same columns, ends one frame and begins another, unless a
  side can be seen between them.
- A `+` in a title is text, unless a stroke or a side touches it. So write `loop 1+ ---` and not
  `loop 1+---`, whose `+` may be taken for a corner.
- Outside brackets, a head with one `=` or `.`, as in `x <= 5`, is part of a title. But it's an arrow
  if it points at a line that's drawn there, or if it reaches a line that the edge hides and the same
  stroke begins at another line, as in `|== a =>---+`.
- Brackets in a title may nest. Each `]` matches the nearest `[` before it that's still open.
- Other kinds of frame, such as `par` and `break`, are rejected, as are notes and activation bars.
- Case matters in names and labels, but not in keywords. How an accent is encoded doesn't matter.
- Names are distinct, don't begin with `#`, and don't contain `:` or `->`.
- An arrow may stop one space short of a line. An arrow with two heads, or none, is rejected.
- A drawn label can't contain what looks like a piece of a line, such as `|`, `->` or `---`. Neither
  a label nor an arrow can have a gap of three spaces in it.
- A word at either end of a label, in an arrow, that's made only of that arrow's own stroke is part
  of the arrow. So `cat -` goes above a `--->` arrow, or in a `===>` one.
- On a participant's line, a `+` beside a `-`, or between two dashes, is a crossing and not text. A
  `|` there is always the line, and parts a label's words as a space does.
- Besides README.md's rule for other styles, a label is rejected if it runs from line to line, with
  `<` or `>` at one end and any of `-`, `=`, `.`, `~`, `_` or a long dash at the other, and one of
  those or a space behind the head, as in `|- hello >|`.
- On an edge, an arrow in another style is refused even if the edge hides its lines, unless its
  shaft is of `-`, `=` or `.`, like an edge's own.
- A comment may be indented with tabs, which stop every eight columns.
- With `--values`, spacing still doesn't matter once a label is filled in. So `a {*} b` fits `a b`,
  but not `ab`.
- A placeholder takes whole characters, which are code points once accents are composed. So `{a}{b}`
  doesn't fit `é`, however it's encoded, and no value joins with its neighbor to make one.
- Case matters in a placeholder's name. Braces in a participant's name, or in a value, are text.
- With `--each`, an id is all that's between its word's first and last bracket, and how an accent in
  it is encoded doesn't matter. If that word is `[]`, the line is refused, whatever comes before it.
- With `--each`, what's ignored before an id still has to be UTF-8, with no carriage return. A line
  is a comment only if it begins with `#`, so `[a] # note` is refused.
- With `--retries`, a repeat may still take an arrow of its own, and both readings count. So what
  could have come next has the arrows that follow either, and an arrow drawn twice needs two messages.
- With `--each --retries`, a repeat is of the message just before it in its own conversation. Other
  conversations' lines may come between, and a message never repeats one that has another id.
