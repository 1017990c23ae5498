# Notes

## Open questions
- **May a loop run no times?** The spec only says "repeated". Here it runs zero or more times, as
  in UML. Words after the keyword are for readers, so `loop 3 times` doesn't count to three.
- **Does a log pass if it stops before the diagram does?** Here it doesn't: a route runs from the
  top to the bottom, so a conversation that was cut short is a mismatch.
- **What does a frame beside another frame, or beside an arrow, mean?** Reading from top to bottom
  gives them no order, so the diagram is rejected.
- **Which notation?** The spec gives none for the drawing or the log. README.md defines both.

## Rules that must always hold
1. My log passes if, and only if, some route through the frames accounts for every message in order.
2. An arrow that passes over a participant's line never involves that participant.
3. Frames that partly overlap are rejected, and I'm told where both of them are.
4. The message that I'm shown is the first that no route explains, and beside it are all the arrows
   that could have come next, and no others.
5. Nothing that I drew is silently dropped. What can't be read is rejected with its position.
