# Reviews

## 2027-01-08, at 64b9ede
**No bug found.** All of this was tried on the built program:
- 1,200 random files from a separate writer and model, with shuffled pieces, both widths, deleted
  words, spoiled records and pieces, and text that looks like marks. `show`, `before`, `after`,
  `changes` and `salvage` matched after each of about 5,600 edits, and so did the clean copies.
- A file cut at every length, every Unicode character, a million nested marks, and phrases that look
  like options or paths.
- Links, pipes, odd and long names, an output that's the input, a full output, 80 edits at once
  through two names, and ten cleans to one name.
- Bills of ten million characters, in ten shapes. Ordinary text is about as README.md says. Its worst
  case, four seconds and 1.3 GB, is low: with ten million references that are struck and underlined in
  turn, `inspect` took 6.3 s and 2.4 GB, and `delete` 6.3 s and 1.6 GB. No real bill is like that.

### For the owner to decide
These were all seen, and could hurt a user, though they break no rule. You've already ruled on the
first two in general.
1. **Any edit ends the warning of a damaged record, even one that changes nothing.** Two records
   disagree on whether "not " is struck, and the one that strikes it is spoiled. `changes` prints
   `No changes.`, warns and exits with 3. After `insert FILE ''` it prints the same and exits with 0.
   Should `No changes.` be printed at all while a record is damaged?
2. **A private draft can still get a copy with mode 644.** `salvage private.bill | oldbill create new.bill`
   makes one. So does `damage` on a draft that only its folder or an access list protects, and that
   copy has the deleted words.
3. **Words inserted without marks count as existing law.** In `The {+new toll+}.`,
   `insert FILE 'big ' --before toll` makes `before` print `The big .` Should an insertion inside a
   struck or underlined passage warn?
4. **A file whose lines end in a lone CR is one line to `changes`.** For
   `(a) Carts pay.␍(b) The fee is [-ten-].␍(c) Mail is free.␍` it prints the whole bill as line 1.
5. **Brackets that the bill really has can be taken for marks.** `create` accepts
   `Rate [-5, 5] and grade [A-] apply.`, and `after` prints `Rate  apply.` They need backslashes.
6. **A failed salvage in a pipe makes a sound, empty bill.** `salvage junk | oldbill create new.bill`
   prints the refusal, but exits with 0, and `changes new.bill` says `No changes.`
7. **A file that's cut before its formatting table gives nothing back,** even to `salvage`, and even
   if all of its text is there.
8. **An edit doesn't reach another hard link.** After `delete`, `show` on the other name still prints
   the deleted words.
9. **Of a repeated option, the last wins without a warning.** `strike FILE e --nth 1 --nth 2` strikes
   only the second, and exits with 0.

NOTES.md's open question, on listing uncertain lines, is still open. The program does as it says.

## 2027-01-08, at 6f2cbe7
**One small bug.** This review looked where the one above didn't, and found no wrong text or marks.

### Bug: an edit undoes a `chmod 600` that comes while it runs
```console
$ yes 'The fee is [-ten-]{+twenty+} dollars.' | head -330000 | oldbill create big.bill  # Mode 644.
$ oldbill insert big.bill SECRET & sleep 0.15; chmod 600 big.bill; wait
$ stat -c %a big.bill
644
```
- **The right answer** is 600, as it is if either command finishes before the other starts. README.md
  says that an edit keeps the file's mode. NOTES.md says that a file whose mode changes while it's
  read is private if it was so before or after, and that what's made from it is never open (rule 9).
- **What the program did:** each of the five edits opened the draft to everyone again, gave no
  warning and exited with 0. With the `chmod` during a read that strace held up, `insert` gave 644
  on a one-word bill too, where `clean` gave 600.

It's a narrow chance, since an edit takes 7 ms on a bill of 100,000 characters and 0.7 s on this one.
The ticket on private drafts said to leave the edits' modes as they were, but didn't mention this case.

### What else was tried, on the built program
- 1,410 injected errors and kills, at the file calls of `insert`, `create`, `clean` and `salvage`.
  The file was always wholly old or wholly new, and no private one was open to others.
- A file that's replaced, overwritten or removed during an edit, or whose link is moved. An edit
  kept the owner, group and access list.
- Every bit of a fast-saved file flipped in turn (7,832). No wrong answer exited with 0, no deleted
  word came back, and `create` took each damaged salvage once its `[!` and `!]` were removed.
- Every run of three mark-like characters in five formats (614,125), in the body and in a footnote,
  through `salvage` and `create`. All of Unicode in arguments, as text and as phrases.
- Text at the 2 GiB and 4 GiB positions, 2,000 edits of one bill, odd numbers for options, the line
  and column in a refusal, and standard streams that are closed, full or nonblocking.

### More for the owner to decide
These were all seen too, and break no rule. The nine above and NOTES.md's question are still open.
1. **A phrase can match inside a word.** In `Give written notice in 10 days.`, `strike FILE ten` exits
   with 0, and `after` prints `Give writ notice in 10 days.` Should an edit print the line it changed?
2. **Existing law can vanish with no warning.** After `delete FILE 'not '` on
   `Employers shall not sue.`, `before` prints `Employers shall sue.`, and `changes` prints
   `No changes.` Underlining a struck word also takes it out of `before`.
3. **Bytes after the latest tables are ignored, even by `inspect`.** If a save was appended but its
   header never written, `show` and `clean` give the save before, with words that were since deleted,
   and exit with 0. This program can't leave such a file, but the old word processor might have.
4. **Ctrl-C during an edit can leave a hidden copy, with the deleted words.** It's named
   `.FILE.….saving~`. The next edit removes it, but cleaning the draft and removing FILE doesn't.
5. **An edit can exit with 1 though it was made,** if the disk fails as the folder is synced. It says
   only `the system reported an error`, and repeating an `insert` then adds the words twice.
6. **A SOURCE in UTF-16 with no byte-order mark can pass as UTF-8.** From `Pay [-ten-].`, `create`
   makes a bill that's half U+0000 and has no strikeout, so `changes` prints `No changes.`
7. **A draft grows with the square of its edits,** since each appends whole tables. After 2,000
   one-word insertions, 99 KB had become 79 MB. Its clean copy was 275 KB.
