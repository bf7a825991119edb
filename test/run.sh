#!/bin/sh
# Tests the output and exit codes of the built program, $PROGRAM. It runs in an empty folder.
set -eu

# Runs a command, saves what it prints in the files out and err, and checks its exit code.
expect_exit() {
  expected_code=$1
  shift
  code=0
  "$@" > out 2> err || code=$?
  if [ "$code" != "$expected_code" ]; then
    echo "$*: expected exit code $expected_code, but got $code: $(cat err)"
    exit 1
  fi
}

expect_output() {
  printf '%s\n' "$@" | diff - out
}

echo '§ 1. The fee is [-ten-]{+“twenty”+} dollars.' > draft
expect_exit 0 "$PROGRAM" create bill draft
expect_exit 0 "$PROGRAM" show bill
diff draft out

expect_exit 1 "$PROGRAM" show missing
expect_exit 2 "$PROGRAM" show

expect_exit 0 "$PROGRAM" insert bill 'scandalous ' --before fee
expect_exit 0 "$PROGRAM" strike bill dollars
expect_exit 0 "$PROGRAM" delete bill 'scandalous '
expect_exit 1 "$PROGRAM" insert bill "$(printf '\377')"
expect_exit 1 "$PROGRAM" delete bill "$(printf '\377')"
grep -q "isn't UTF-8" err
expect_exit 0 "$PROGRAM" before bill
expect_output '§ 1. The fee is ten dollars.'
expect_exit 0 "$PROGRAM" after bill
expect_output '§ 1. The fee is “twenty” .'

grep -qa scandalous bill
expect_exit 0 "$PROGRAM" clean bill tidy
if grep -qa scandalous tidy; then echo "the clean file has a deleted word"; exit 1; fi
expect_exit 0 "$PROGRAM" show tidy
expect_output '§ 1. The fee is [-ten-]{+“twenty”+} [-dollars-].'
