#!/bin/sh
# Tests the modes of the files that the built program makes, on a real disk.
set -eu

expect_mode() {
  mode=$(stat -c %a "$2")
  if [ "$mode" != "$1" ]; then echo "$2: expected mode $1, but got $mode"; exit 1; fi
}

# Takes the sources' mode, a umask and the mode that each copy should have.
check_copies() (
  chmod "$1" draft bill
  umask "$2"
  for suffix in "" .link; do
    "$PROGRAM" clean "bill$suffix" tidy
    "$PROGRAM" damage "bill$suffix" 1 worn
    "$PROGRAM" create new "draft$suffix"
    "$PROGRAM" salvage "bill$suffix" text
    for copy in tidy worn new text; do expect_mode "$3" "$copy"; done
    rm -f tidy worn new text
  done
)

umask 022
echo 'The fee is [-ten-] dollars.' > draft
"$PROGRAM" create bill draft
ln -s draft draft.link
ln -s bill bill.link

check_copies 600 022 600
check_copies 640 002 600
check_copies 604 000 600
check_copies 400 277 600
check_copies 644 002 664
check_copies 444 022 644
check_copies 777 027 640

# Standard input's mode doesn't count, and an edit keeps the file's own.
chmod 640 draft bill
"$PROGRAM" create typed < draft
expect_mode 644 typed
"$PROGRAM" delete bill fee
expect_mode 640 bill

# A pipe that's named as SOURCE has a mode, like any file.
mkfifo -m 600 pipe
timeout 30 cp draft pipe &
"$PROGRAM" create piped pipe
wait
cmp typed piped
expect_mode 600 piped

# No edit undoes a chmod that comes while it runs.
yes 'The fee is [-ten-]{+twenty+} dollars.' | head -330000 | "$PROGRAM" create omnibus
for command in 'insert big x --before' 'delete big' 'strike big' 'underline big' 'plain big'; do
  cp omnibus big
  "$PROGRAM" $command fee --nth 1 &
  sleep 0.15
  chmod 600 big
  wait $!
  expect_mode 600 big
  rm big
done
