#!/bin/sh
# Runs the built program, $PROGRAM, on long and on awkward input.
set -eu

# repeat COUNT TEXT prints the text that many times.
repeat() { awk -v count="$1" -v text="$2" 'BEGIN { while (count-- > 0) print text }'; }

header='    A         B\n    |         |'
request='| | |-- a --->| | |'

# A million messages, of which only the last is wrong.
repeat 1 "$header\n+- loop ----------+\n|   |-- a --->|   |\n+-----------------+" > loop
{ repeat 999999 'A -> B: a'; echo 'B -> A: a'; } > log
code=0
"$PROGRAM" loop log > out || code=$?
[ "$code" = 1 ]
grep -qx 'mismatch: message 1,000,000 is unexpected' out

# A diagram with 100,000 arrows.
{ repeat 1 "$header"; repeat 100000 '    |-- a --->|'; } > long
repeat 100000 'A -> B: a' | "$PROGRAM" long - > out
grep -qx 'match: the log follows the diagram (100,000 messages)' out

# With --retries, a million repeats could have come to any of those arrows.
repeat 1000000 'A -> B: a' | "$PROGRAM" --retries long - > out
grep -qx 'match: the log follows the diagram (1,000,000 messages)' out

# A loop of 1,000 options that are all alike. Trying one route at a time would never finish.
{
  repeat 1 "$header\n+- loop ----------+"
  repeat 1000 "| +- opt -------+ |\n$request\n| +-------------+ |"
  repeat 1 '+-----------------+\n    |<-- b ---|'
} > ambiguous
code=0
repeat 1000 'A -> B: a' | "$PROGRAM" ambiguous - > out || code=$?
[ "$code" = 1 ]
grep -qx 'mismatch: the log ends too early, after 1,000 messages' out

# A million messages in 100,000 conversations, all open at once. One in 100 ends with a wrong id.
cat > orders <<'END'
    A                       B
    |-- open /{id} -------->|
+- loop --------------------|--+
|   |-- add {item} {id} --->|  |
|   |<-- added {item} ------|  |
+---------------------------|--+
    |<-- paid {id} {*} -----|
END
awk 'BEGIN {
  for (turn = 0; turn < 10; turn++) for (id = 0; id < 100000; id++) {
    if (turn == 0) line = "A -> B: open /" id
    else if (turn == 9) line = "B -> A: paid " (id % 100 ? id : id + 1) " in full"
    else line = turn % 2 ? "A -> B: add tea" turn " " id : "B -> A: added tea" (turn - 1)
    print "10:00:0" turn " [r" id "] " line
  }
}' > log
code=0
"$PROGRAM" --values --each orders log > out || code=$?
[ "$code" = 1 ]
[ "$(tail -n 1 out)" = '100,000 conversations: 99,000 matched, 1,000 failed' ]
[ "$(grep -c '] mismatch: message 10 is unexpected$' out)" = 1000 ]

# The same, with each turn's messages all sent twice, so that 99,999 others come before a repeat.
code=0
for turn in 0 1 2 3 4 5 6 7 8 9; do grep "^10:00:0$turn" log; grep "^10:00:0$turn" log; done |
  "$PROGRAM" --values --each --retries orders - > out || code=$?
[ "$code" = 1 ]
[ "$(tail -n 1 out)" = '100,000 conversations: 99,000 matched, 1,000 failed' ]
[ "$(grep -c '] mismatch: message 19 is unexpected$' out)" = 1000 ]

# A label of 200,000 words, which its placeholders can split in billions of ways.
printf 'A                         B\n|-- {*} {a} {*} {b}{*} -->|\n' > stars
{ printf 'A -> B:'; repeat 200000 ' word' | tr -d '\n'; } | "$PROGRAM" --values stars - > out
grep -qx 'match: the log follows the diagram (1 message)' out

# check_id LABEL expects the message in the file "request" to fit that label, with 7 as one of its
# ids. Each takes a few hundredths of a second, so the time limit only stops one that blows up.
check_id() {
  cat > ids <<END
A                              B
|$(printf ' %-29s' "$1")|
|----------------------------->|
|<- ok {id} -------------------|
END
  { cat request; echo 'B -> A: ok 7'; } | timeout 3 "$PROGRAM" --values ids - > out
  grep -qx 'match: the log follows the diagram (2 messages)' out
}

# One name, which could take its value from any of 1,000 items or 4,000 words.
items=$(seq 0 999 | sed 's/.*/{"id":&,"qty":1}/' | paste -sd ,)
echo "A -> B: {\"order\":7,\"items\":[$items]}" > request
check_id '{*}"id":{id},{*}'
check_id '{*}"id":{id},{*}"qty":{*}'
echo "A -> B: $(seq 4000 | paste -sd ' ') done" > request
check_id '{*} {id} {*} done'
check_id '{*} {id} {*} {*} done'
