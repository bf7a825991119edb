# Reviews

## 2027-01-08, at 64b9ede
**No bug found.** All of this was tried on the built program:
- 1,200 random files from a separate writer and model, with shuffled pieces, both widths, deleted
  words, spoiled records and pieces, and text that looks like marks. `show`, `before`, `after`,
  `changes` and `salvage` matched after each of about 5,600 edits, and so did the clean copies.
- A file cut at every length, every Unicode character, a million nested marks, and phrases that look
  like options or paths.
- Links, pipes, odd and long names, an output that's the input, a full output, 80 edits at once
  through two names, and ten cleans to one name.
- Bills of ten million characters, in ten shapes. Ordinary text is about as README.md says. Its worst
  case, four seconds and 1.3 GB, is low: with ten million references that are struck and underlined in
  turn, `inspect` took 6.3 s and 2.4 GB, and `delete` 6.3 s and 1.6 GB. No real bill is like that.

### For the owner to decide
These were all seen, and could hurt a user, though they break no rule. You've already ruled on the
first two in general.
1. **Any edit ends the warning of a damaged record, even one that changes nothing.** Two records
   disagree on whether "not " is struck, and the one that strikes it is spoiled. `changes` prints
   `No changes.`, warns and exits with 3. After `insert FILE ''` it prints the same and exits with 0.
   Should `No changes.` be printed at all while a record is damaged?
2. **A private draft can still get a copy with mode 644.** `salvage private.bill | oldbill create new.bill`
   makes one. So does `damage` on a draft that only its folder or an access list protects, and that
   copy has the deleted words.
3. **Words inserted without marks count as existing law.** In `The {+new toll+}.`,
   `insert FILE 'big ' --before toll` makes `before` print `The big .` Should an insertion inside a
   struck or underlined passage warn?
4. **A file whose lines end in a lone CR is one line to `changes`.** For
   `(a) Carts pay.␍(b) The fee is [-ten-].␍(c) Mail is free.␍` it prints the whole bill as line 1.
5. **Brackets that the bill really has can be taken for marks.** `create` accepts
   `Rate [-5, 5] and grade [A-] apply.`, and `after` prints `Rate  apply.` They need backslashes.
6. **A failed salvage in a pipe makes a sound, empty bill.** `salvage junk | oldbill create new.bill`
   prints the refusal, but exits with 0, and `changes new.bill` says `No changes.`
7. **A file that's cut before its formatting table gives nothing back,** even to `salvage`, and even
   if all of its text is there.
8. **An edit doesn't reach another hard link.** After `delete`, `show` on the other name still prints
   the deleted words.
9. **Of a repeated option, the last wins without a warning.** `strike FILE e --nth 1 --nth 2` strikes
   only the second, and exits with 0.

NOTES.md's open question, on listing uncertain lines, is still open. The program does as it says.
