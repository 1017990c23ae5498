# Notes

## Open questions
- **May a loop run no times?** The spec only says "repeated". Here it runs zero or more times, as
  in UML. Words after the keyword are for readers, so `loop 3 times` doesn't count to three.
- **Does a log pass if it stops before the diagram does?** Here it doesn't: a route runs from the
  top to the bottom, so a conversation that was cut short is a mismatch.
- **What does a frame beside another frame, or beside an arrow, mean?** Reading from top to bottom
  gives them no order, so the diagram is rejected.
- **Which notation?** The spec gives none for the drawing or the log. README.md defines both.

## Rules that must always hold
1. My log passes if, and only if, some route through the frames accounts for every message in order.
2. An arrow that passes over a participant's line never involves that participant.
3. Frames that partly overlap are rejected, and I'm told where both of them are.
4. The message that I'm shown is the first that no route explains, and beside it are all the arrows
   that could have come next, and no others.
5. Nothing that I drew is silently dropped. What can't be read is rejected with its position.

## Other rules
- The log is read only as far as its first unexpected message. An unreadable line before that is an
  error, and isn't skipped.
- A frame's position is its top left corner. Columns are counted as a terminal shows them, from 1.
- An `alt` needs at least two branches, which may be empty. No other frame may have a divider.
- A frame that crosses an `alt`'s divider partly overlaps it, and is rejected with both positions.
- Where three or more frames clash and some share an edge, the picture may not say which corner is
  whose. Two frames are still named, but one of them may be a neighbor of those at fault.
- A bare edge with a title right below it, in the same columns, ends one frame and begins another.
- Other kinds of frame, such as `par` and `break`, are rejected, as are notes and activation bars.
- Case matters in names and labels, but not in keywords. How an accent is encoded doesn't matter.
- Names are distinct, don't begin with `#`, and don't contain `:` or `->`.
- An arrow may stop one space short of a line. An arrow with two heads, or none, is rejected.
- A drawn label can't contain what looks like a piece of a line, such as `|`, `->` or `---`. Neither
  a label nor an arrow can have a gap of three spaces in it.
- A word at either end of a label, in an arrow, that's made only of that arrow's own stroke is part
  of the arrow. So `cat -` goes above a `--->` arrow, or in a `===>` one.
- On a participant's line, a `+` beside a `-`, or between two dashes, is a crossing and not text.
