#!/bin/sh
# Runs the built program, $PROGRAM, on long and on awkward input.
set -eu

# repeat COUNT TEXT prints the text that many times.
repeat() { awk -v count="$1" -v text="$2" 'BEGIN { while (count-- > 0) print text }'; }

header='    A         B\n    |         |'
request='| | |-- a --->| | |'

# A million messages, of which only the last is wrong.
repeat 1 "$header\n+- loop ----------+\n|   |-- a --->|   |\n+-----------------+" > loop
{ repeat 999999 'A -> B: a'; echo 'B -> A: a'; } > log
code=0
"$PROGRAM" loop log > out || code=$?
[ "$code" = 1 ]
grep -qx 'mismatch: message 1,000,000 is unexpected' out

# A diagram with 100,000 arrows.
{ repeat 1 "$header"; repeat 100000 '    |-- a --->|'; } > long
repeat 100000 'A -> B: a' | "$PROGRAM" long - > out
grep -qx 'match: the log follows the diagram (100,000 messages)' out

# A loop of 1,000 options that are all alike. Trying one route at a time would never finish.
{
  repeat 1 "$header\n+- loop ----------+"
  repeat 1000 "| +- opt -------+ |\n$request\n| +-------------+ |"
  repeat 1 '+-----------------+\n    |<-- b ---|'
} > ambiguous
code=0
repeat 1000 'A -> B: a' | "$PROGRAM" ambiguous - > out || code=$?
[ "$code" = 1 ]
grep -qx 'mismatch: the log ends too early, after 1,000 messages' out
