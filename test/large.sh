#!/bin/sh
# Runs each command on an omnibus bill of about 10 million characters, with 80,000 footnotes.
set -eu

sections=${SECTIONS:-80000}

# Prints each section's line, with its number in place of @.
for_each_section() {
  seq "$sections" | awk -v line="$1" '{ split(line, part, "@"); print part[1] $0 part[2] }'
}

words='The “filing fee” for an application under this chapter is'
for_each_section "§ @. $words [-ten-]{+twenty+} dollars, payable on demand.[^Set in 1974.^]" > draft

"$PROGRAM" create bill draft
"$PROGRAM" clean bill original
"$PROGRAM" insert bill 'scandalous[^hush^] ' --before filing --nth "$sections"
"$PROGRAM" strike bill '§ 7. The'
"$PROGRAM" underline bill 1974 --footnote 9
"$PROGRAM" show bill > out
test "$(grep -cF '[-ten-]{+twenty+}' out)" = "$sections"
grep -qF '[-§ 7. The-] “filing' out
grep -qxF '[^9] Set in {+1974+}.' out
grep -qxF "[^$sections] hush" out

# Each section is a changed line, and so is one footnote.
{ head -n "$sections" out | awk '{ print NR ": " $0 }'; echo '[^9] 1: Set in {+1974+}.'; } > lines
"$PROGRAM" changes bill > out
cmp lines out

"$PROGRAM" plain bill '§ 7. The'
"$PROGRAM" plain bill 1974 --footnote 9
"$PROGRAM" delete bill "scandalous[^$sections] "
"$PROGRAM" clean bill tidy
cmp original tidy

"$PROGRAM" before bill > out
test "$(grep -c 'is ten dollars' out)" = "$sections"
"$PROGRAM" after bill > out
test "$(grep -c 'is twenty dollars' out)" = "$sections"

"$PROGRAM" damage tidy 2 worn
"$PROGRAM" inspect worn > out
test "$(grep -c damaged out)" = 1
code=0
"$PROGRAM" show worn > out 2> err || code=$?
test "$code" = 3
test "$(grep -cF '[?ten?]' out)" = 1

"$PROGRAM" salvage bill text
cmp draft text

# Zeroes one sector of the text, and then all that follows it up to the tables.
dd if=/dev/zero of=tidy bs=512 seek=1 count=1 conv=notrunc 2> err
code=0
"$PROGRAM" salvage tidy > out 2> err || code=$?
test "$code" = 3
test "$(cat err)" = 'oldbill: 2 pieces of text are damaged'
tail -n "$((sections - 10))" draft > rest
tail -n "$((sections - 10))" out | cmp rest -

tables_at=$(od -An -tu4 -j8 -N4 tidy)
dd if=/dev/zero of=tidy bs=512 seek=1 count="$((tables_at / 512 - 1))" conv=notrunc 2> err
code=0
"$PROGRAM" salvage tidy > out 2> err || code=$?
test "$code" = 3
pieces=$("$PROGRAM" inspect tidy | grep -c ', damaged$')
test "$(cat err)" = "oldbill: $pieces pieces of text are damaged"
test "$(tr -cd '^' < out | wc -c)" = "$((2 * sections))"
