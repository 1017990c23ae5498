# Notes

## Rules that must always hold
1. My log passes if, and only if, some route through the frames accounts for every message in order.
   Each message needs an arrow of its own, except that with `--retries` a repeat may go without one.
   With `--values`, it has to be one route, with values that agree along it.
2. An arrow that passes over a participant's line never involves that participant.
3. Frames that partly overlap are rejected, and I'm told where both of them are. Where the picture
   is unclear, refusing it is enough, and one that's also a good diagram's is read as that diagram.
4. The message that I'm shown is the first that no route explains, and beside it are all the arrows
   that could have come next, and no others.
5. Nothing that I drew or logged is silently dropped, and what can't be read is rejected with its
   position. So no message, label or arrow is taken for a comment, no arrow on a frame's edge is
   lost if its head is outside square brackets, and no hook takes the label of the arrow just below
   it. README.md gives the limits of this, such as how far an arrow in another style is known.
6. With `--each`, every conversation is counted once, and gets the verdict that it would get alone,
   however the others are mixed in.
7. With `--retries`, sending a message again, straight after itself, never turns a match into a
   mismatch.
8. Putting U+200B or U+FEFF anywhere in either file never changes the verdict.

## Other rules
### Both files
- Case matters in names and labels, but not in keywords. How an accent is encoded doesn't matter.
- Names are distinct, don't begin with `#`, and don't contain `:` or `->`.
- A form feed, a vertical tab, U+0085, U+2028 and U+2029 don't end a line, so a comment runs on past
  them.
- In a drawing, columns are counted as a terminal shows them, from 1. A comment may be indented with
  tabs, which stop every eight columns.
- Without `--each`, the log is read only as far as its first unexpected message. An unreadable line
  before that is an error, and isn't skipped.

### Arrows and labels
- An arrow may stop one space short of a line. An arrow with two heads, or none, is rejected.
- A drawn label can't contain what looks like a piece of a line, such as `|`, `->` or `---`. Neither
  a label nor an arrow can have a gap of three spaces in it.
- A word at either end of a label, in an arrow, that's made only of that arrow's own stroke is part
  of the arrow. So `cat -` goes above a `--->` arrow, or in a `===>` one.
- On a participant's line, a `+` beside a `-`, or between two dashes, is a crossing and not text. A
  `|` there is always the line, and parts a label's words as a space does.
- Besides README.md's rule for other styles, a label is rejected if it runs from line to line, with
  `<` or `>` at one end and any of `-`, `=`, `.`, `~`, `_` or a long dash at the other, and one of
  those or a space behind the head, as in `|- hello >|`.

### Frames
- Other kinds of frame, such as `par` and `break`, are rejected, as are notes and activation bars.
- An `alt` needs at least two branches, which may be empty. No other frame may have a divider.
- A frame beside another frame, or beside an arrow, is refused, since neither comes first.
- A frame's position is its top left corner. One that crosses an `alt`'s divider partly overlaps it.
- Where frames clash, and share an edge or have corners that touch, the picture may not say which
  corner is whose. A position may then be a column out, or only one may be given. Of three or more
  frames, one that's named may be a neighbor of those at fault.
- A frame with a side on a participant's line is refused at its top left corner, and told to move
  clear. If there's an overlap too, the same refusal gives both of its positions. Where the picture
  is unclear, as when a corner has no `+` or is run through by another frame, the refusal may
  differ.
- A bare edge with a title below it, in the same columns, ends one frame and begins another, unless
  a side can be seen between them.
- A `+` in a title is text, unless a stroke or a side touches it. So write `loop 1+ ---` and not
  `loop 1+---`, whose `+` may be taken for a corner.
- Brackets in a title may nest. Each `]` matches the nearest `[` before it that's still open.
- Outside brackets, a head with one `=` or `.`, as in `x <= 5`, is part of a title. But it's an
  arrow if it points at a line that's drawn there, or if it reaches a line that the edge hides and
  the same stroke begins at another line, as in `|== a =>---+`.
- On an edge, an arrow in another style is refused even if the edge hides its lines, unless its
  shaft is of `-`, `=` or `.`, like an edge's own.

### Options
- With `--values`, spacing doesn't matter once a label is filled in. So `a {*} b` fits `a b`, but
  not `ab`.
- A placeholder takes whole characters, which are code points once accents are composed. So `{a}{b}`
  doesn't fit `é`, however it's encoded, and no value joins with its neighbor to make one.
- Case matters in a placeholder's name. Braces in a participant's name, or in a value, are text.
- With `--each`, an id is all that's between its word's first and last bracket, and how an accent in
  it is encoded doesn't matter. If that word is `[]`, the line is refused, whatever comes before it.
- With `--each`, what's ignored before an id still has to be UTF-8, with no carriage return. A line
  is a comment only if it begins with `#`, so `[a] # note` is refused.
- With `--retries`, an arrow that's drawn twice in a row still needs two messages.
