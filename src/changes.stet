// Finds the lines that a bill changes.
import ./bill { Bill, Character, count_references }

// The line is the characters in start..end of its text, including any line end.
pub data ChangedLine { number: Size, start: Size, end: Size, references_before: Size }

// `footnotes` has a list for each of the bill's footnotes.
pub data Changes { body: List<ChangedLine>, footnotes: List<List<ChangedLine>> }

// An uncertain character may be struck or underlined, so leaving it out would be a guess.
fn may_be_changed(character: Character) -> Bool { character.format is not :plain }

pub fn changes_in(bill: Bill) -> Changes {
  var footnotes = List<List<ChangedLine>>()
  for character in bill.body {
    if character.glyph is not :reference { continue }

    // A footnote comes or goes whole with its reference.
    footnote = bill.footnotes[footnotes.size]
    footnotes.push(changed_lines(footnote, is_all_changed: may_be_changed(character)))
  }

  Changes { body: changed_lines(bill.body, is_all_changed: false), footnotes }
}

fn changed_lines(text: [Character], is_all_changed: Bool) -> List<ChangedLine> {
  var lines = List<ChangedLine>(), number = 1, start = 0, references_before = 0
  for index, character in text {
    end = index + 1
    if character.glyph is not :letter('\n') and end < text.size { continue }
    if is_all_changed or text[start..end].any(may_be_changed) {
      lines.push(ChangedLine { number, start, end, references_before })
    }

    number += 1
    references_before += count_references(text[start..end])
    start = end
  }

  lines
}
