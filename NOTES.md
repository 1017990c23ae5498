# Notes

## Open questions
- **May a loop run no times?** The spec only says "repeated". Here it runs zero or more times, as
  in UML. Words after the keyword are for readers, so `loop 3 times` doesn't count to three.
- **Does a log pass if it stops before the diagram does?** Here it doesn't: a route runs from the
  top to the bottom, so a conversation that was cut short is a mismatch.
- **What does a frame beside another frame, or beside an arrow, mean?** Reading from top to bottom
  gives them no order, so the diagram is rejected.
- **Which notation?** The spec gives none for the drawing or the log. README.md defines both.
- **May a title hold something like an arrowhead?** Here `alt [x < -1]` and `opt [a -> b]` are
  rejected, so that an arrow on an edge can't be lost. The alternative is to allow it in brackets.
- **Is it enough to reject an overlap whose picture is unclear?** Corners are matched by where they
  are, so frames that share an edge or touch at a corner may be misnamed, as the rules below say.
  The alternative is a notation that marks each corner's frame.

## Rules that must always hold
1. My log passes if, and only if, some route through the frames accounts for every message in order.
2. An arrow that passes over a participant's line never involves that participant.
3. Frames that partly overlap are rejected, and I'm told where both of them are.
4. The message that I'm shown is the first that no route explains, and beside it are all the arrows
   that could have come next, and no others.
5. Nothing that I drew is silently dropped. What can't be read is rejected with its position.

## Other rules
- The log is read only as far as its first unexpected message. An unreadable line before that is an
  error, and isn't skipped.
- A frame's position is its top left corner. Columns are counted as a terminal shows them, from 1.
- An `alt` needs at least two branches, which may be empty. No other frame may have a divider.
- A frame that crosses an `alt`'s divider partly overlaps it, and is rejected with both positions.
- Where frames clash, and share an edge or have corners that touch, the picture may not say which
  corner is whose. A position may then be a column out, or only one may be given. Of three or more
  frames, one that's named may be a neighbor of those at fault.
- A bare edge with a title below it, in the same columns, ends one frame and begins another, unless a
  side can be seen between them.
- A `+` in a title is text, unless a stroke or a side touches it. So write `loop 1+ ---` and not
  `loop 1+---`, whose `+` may be taken for a corner.
- Other kinds of frame, such as `par` and `break`, are rejected, as are notes and activation bars.
- Case matters in names and labels, but not in keywords. How an accent is encoded doesn't matter.
- Names are distinct, don't begin with `#`, and don't contain `:` or `->`.
- An arrow may stop one space short of a line. An arrow with two heads, or none, is rejected.
- A drawn label can't contain what looks like a piece of a line, such as `|`, `->` or `---`. Neither
  a label nor an arrow can have a gap of three spaces in it.
- A word at either end of a label, in an arrow, that's made only of that arrow's own stroke is part
  of the arrow. So `cat -` goes above a `--->` arrow, or in a `===>` one.
- On a participant's line, a `+` beside a `-`, or between two dashes, is a crossing and not text. A
  `|` there is always the line, and parts a label's words as a space does.
- A label is rejected if it runs from one line to another and looks like an arrow in some other
  style, such as `|~~~>|`.
- A row that begins with `#` is a comment even if it's meant as a label, so draw the lines beside one.
