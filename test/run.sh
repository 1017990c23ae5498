#!/bin/sh
# Tests the output and exit codes of the built program, $PROGRAM. It runs in an empty folder.
set -eu

# check CODE TEXT ARGUMENTS... expects that exit code, and that text in what's printed.
check() {
  expected_code=$1
  expected_text=$2
  shift 2
  code=0
  "$PROGRAM" "$@" > out 2>&1 || code=$?
  if [ "$code" != "$expected_code" ] || ! grep -qF -- "$expected_text" out; then
    echo "$*: expected $expected_code and '$expected_text', but got $code: $(head out)"
    exit 1
  fi
}

printf 'A         B\n|-- hi -->|\n' > flow
echo 'A -> B: hi' > log
check 0 'match: the log follows the diagram (1 message)' flow log
echo 'B -> A: hi' | check 1 'stdin:1  B -> A: hi  |  flow:2   A -> B: hi' flow -
check 2 'no such file or folder' flow missing
check 0 usage --help
check 0 '--retries  let a message that repeats the one just before it' --help
