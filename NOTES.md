# Notes

## Rules that must always hold
1. The bill reads in its true order, whatever order its pieces were saved in, and each footnote is
   at its own reference. Every character keeps its exact formatting, across pieces, edits and
   cleaning. `salvage` gives every character of every sound piece in the same way.
2. Struck words remain part of the bill.
3. Words deleted during drafting never appear in a clean file, and nor do their footnotes. `salvage`
   takes no text from outside the pieces, where those words lie.
4. Formatting is never guessed. Damage to the formatting table makes just the passage that's left
   with no believed record uncertain, and it stays so until someone sets its formatting.
5. The wording before amendment has nothing that the bill adds, the wording after has nothing that
   it strikes, and nothing else is left out of either. Words that are both struck and underlined are
   in neither wording.
6. `changes` lists every struck, underlined or uncertain character once, with its own marks, under
   the right line number, and every line of a footnote whose reference is such a character. It gives
   the same list for a draft and for its clean copy.
7. Doubt never exits with 0 from `show`, `before`, `after`, `changes`, `clean` or `salvage`. There's
   doubt if what they give has an uncertain character, or if the file has a damaged formatting record
   (one that's spoiled or cut off), a damaged piece (one whose text fails its checksum) or bytes after
   its last complete save. No command guesses at what those bytes hold.
8. Those commands and the edits refuse a file whose header, piece table, footnote table or live text
   is damaged. The one exception is that `salvage` takes a damaged piece.
9. Damaged text never passes as sound. Every character that `salvage` gives from a damaged piece is
   marked, and `create` and the edits refuse text that still has the marks.
10. From a file that `show` can read, `salvage` and then `create` make the same bytes as `clean`.
11. `create`, `clean` and the edits leave no piece longer than 512 bytes.
12. No command loses what a file already holds: an edit appends, all or nothing, and a new file never
    replaces an old one.
13. A file that's made from a private FILE or SOURCE is never open to other users.
14. Without `--nth`, no edit uses an occurrence that splits a word.

## Other rules that a user would notice
- `before` and `after` drop characters and nothing else, so a plain space on each side of a dropped
  word leaves two spaces.
- A footnote is in the wording before or after only if its reference is, and each wording numbers
  its footnotes from 1. Formatting a reference doesn't format the footnote's text.
- For `changes`, only U+000A ends a line. A lone CR, a form feed or U+2028 doesn't.
- An empty line of a footnote that's listed whole keeps the space after its colon.
- Inserted text has only the formatting of its own marks, and takes none from its neighbors.
- An uncertain passage can't be struck or underlined until `plain` has reset it.
- A phrase is matched exactly, and occurrences that overlap count separately.
- A footnote can't have a footnote.
- An edit follows a symbolic link, but another hard link to the file keeps the old bill.
- A pipe that's named as FILE or SOURCE, even as /dev/stdin, is judged by its mode like any file.
  A shell's pipes are usually private.
- A file whose mode changes while it's read is private if it was so before or after the read.
- A change of owner, group or access list is undone if it comes while an edit is writing its file.
- Typed text is UTF-8. CR LF is read as a line end, and a source's byte-order mark is dropped.
- Printed text ends with a line end. Its brackets, braces and backslashes are escaped, and so are
  U+FEFF, marks that change the text's direction, and control characters other than tabs and line
  ends.
- A file that's cut short inside its formatting table is read, and the lost part is uncertain.
- The number of damaged records is printed without commas.
- `damage` refuses a record that overlaps another, since the other might then be believed.
- The format's positions have 32 bits, so a save whose text would pass 4 GiB is refused.
- A long piece is cut from its start, into pieces that are as long as whole characters allow.
- `salvage` refuses what damage to the text can't explain: a two-byte piece of an odd size, a
  reference in the middle of a pair of bytes, and half a character in a piece whose checksum is right.
- A refusal names `salvage` only if the fault that it reports is a damaged piece. `inspect` never does.
- A bare `[!` or `!]` is reported ahead of any other mistake in the marks of that text or phrase.
- With `--text`, 0 or a negative N is a byte in no piece, so `damage` exits with 1 and not 2.
- `damage --text` takes a piece that's already damaged, so flipping the same byte again mends it.
