// Finds the lines that a bill changes.
import ./bill { Character, count_references }

// The line is the characters in start..end of its text, including any line end.
pub data ChangedLine { number: Size, start: Size, end: Size, references_before: Size }

// An uncertain character may be struck or underlined, so leaving it out would be a guess.
fn may_be_changed(character: Character) -> Bool { character.format is not :plain }

pub fn changed_lines(text: [Character]) -> List<ChangedLine> {
  var lines = List<ChangedLine>(), number = 1, start = 0, references_before = 0
  for index, character in text {
    end = index + 1
    if character.glyph is not :letter('\n') and end < text.size { continue }
    if text[start..end].any(may_be_changed) {
      lines.push(ChangedLine { number, start, end, references_before })
    }

    number += 1
    references_before += count_references(text[start..end])
    start = end
  }

  lines
}
