#!/bin/sh
# Tests the output and exit codes of the built program, $PROGRAM. It runs in an empty folder.
set -eu

# Runs a command, saves what it prints in the files out and err, and checks its exit code.
expect_exit() {
  expected_code=$1
  shift
  code=0
  "$@" > out 2> err || code=$?
  if [ "$code" != "$expected_code" ]; then
    echo "$*: expected exit code $expected_code, but got $code: $(cat err)"
    exit 1
  fi
}

expect_text() {
  grep -qF -- "$2" "$1" || { echo "expected '$2' in $1, but got: $(cat "$1")"; exit 1; }
}

printf 'in r1\ndiv r2, 1, r1\n' > divide.asm
echo 0 > zero
expect_exit 0 "$PROGRAM" run divide.asm --input zero
expect_text out 'crash divide_by_zero at 1'

mv out dump
expect_exit 0 "$PROGRAM" history divide.asm dump
expect_text out 'r1 = 00000000'

echo 'last r1' > commands
expect_exit 0 "$PROGRAM" step divide.asm dump < commands
expect_text out 'in r1'

sed 's/^registers 0x0 0x0/registers 0x0 0x5/; s/^end .*/end/' dump > false_dump
expect_exit 1 "$PROGRAM" history divide.asm false_dump
expect_text err 'contradiction at step 1'

expect_exit 2 "$PROGRAM" run missing
expect_text err 'no such file or folder'

expect_exit 0 "$PROGRAM" --help
expect_text out usage
