#!/bin/sh
# Edits a bill that's one blank of five million underscores, by phrases that nearly match everywhere.
set -eu

blank() { head -c "$1" /dev/zero | tr '\0' _; }

{ blank 5000000; echo .; } | "$PROGRAM" create bill
timeout 30 "$PROGRAM" delete bill "$(blank 100000)."
timeout 30 "$PROGRAM" strike bill "$(blank 100000)" --nth 4800000
"$PROGRAM" show bill > out
{ blank 4799999; echo "[-$(blank 100000)-]_"; } | cmp - out
