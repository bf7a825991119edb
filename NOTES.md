# Notes

## Open questions
- **Words that are both struck and underlined.** The spec doesn't say what they mean. They're taken
  as wording that was proposed and then withdrawn: part of the bill, but in neither the wording
  before amendment nor the wording after it.
- **Damage outside the formatting table.** The spec only covers that table. A file whose header,
  piece table, footnote table or live text is damaged is refused, since the words themselves would
  be a guess.

## Rules that must always hold
1. The bill reads in its true order, whatever order its pieces were saved in.
2. Every character keeps its exact formatting, across pieces, edits and cleaning.
3. Struck words remain part of the bill.
4. Words deleted during drafting never appear in a clean file, and nor do their footnotes.
5. Formatting is never guessed. Damage to the formatting table makes just the affected passage
   uncertain, and it stays so until someone sets its formatting.
6. The wording before amendment has nothing that the bill adds, the wording after has nothing that
   it strikes, and nothing else is left out of either.
7. No command loses what a file already holds: an edit appends, all or nothing, and a new file never
   replaces an old one.
