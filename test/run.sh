#!/bin/sh
# Tests the output and exit codes of the built program, $PROGRAM. It runs in an empty folder.
set -eu

# Runs a command, saves what it prints in the files out and err, and checks its exit code.
expect_exit() {
  expected_code=$1
  shift
  code=0
  "$@" > out 2> err || code=$?
  if [ "$code" != "$expected_code" ]; then
    echo "$*: expected exit code $expected_code, but got $code: $(cat err)"
    exit 1
  fi
}

expect_text() {
  grep -qF -- "$2" "$1" || { echo "expected '$2' in $1, but got: $(cat "$1")"; exit 1; }
}

printf 'Ann: Nan\nBo\n' > names
printf 'Chapter 1\nAnn, Nan and Bo\nChapter 2\nAnna\n' > story
printf 'Chapter,Ann,Bo\n1,2,1\n2,0,0\n' > expected
expect_exit 0 "$PROGRAM" names story --counts
diff expected out

expect_exit 2 "$PROGRAM" names missing
expect_text err 'no such file or folder'

printf 'Chapter 1\nZo\353\n' > latin1
expect_exit 2 "$PROGRAM" names latin1
expect_text err 'UTF-8'

expect_exit 0 "$PROGRAM" --help
expect_text out usage
