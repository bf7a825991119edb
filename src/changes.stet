// Finds the lines that a bill changes.
part proofs/changes

import ./bill { Bill, Character, count_references, has_strikeout, has_underline, reads_alike }
import ./reader
import ./writer

// The line is the characters in start..end of its text, including any line end.
pub data ChangedLine { number: Size, start: Size, end: Size, references_before: Size }

// `footnotes` has a list for each of the bill's footnotes.
pub data Changes { body: List<ChangedLine>, footnotes: List<List<ChangedLine>> }

// An uncertain character may be struck or underlined, so leaving it out would be a guess.
fn may_be_changed(character: Character) -> Bool { character.format is not :plain }

spec fn is_marked(character: Character) -> Bool {
  has_strikeout(character.format)
    or has_underline(character.format)
    or character.format is :uncertain
}

spec fn is_line_end(character: Character) -> Bool { character.glyph is :letter('\n') }

// The number of the line that has the character at `index`.
spec fn line_number_at(text: [Character], index: Int) -> Int {
  1 + text[..index].count(character => is_line_end(character))
}

spec fn ChangedLine.has(self, index: Int) -> Bool { @start <= index < @end }

// It's one whole line, and counts all the lines and references before it.
spec fn ChangedLine.is_line_of(self, text: [Character]) -> Bool {
  @start < @end <= text.size
    and (@start == 0 or is_line_end(text[@start - 1]))
    and (@end == text.size or is_line_end(text[@end - 1]))
    and (every i in @start..@end - 1 { not is_line_end(text[i]) })
    and @number == line_number_at(text, @start)
    and @references_before == count_references(text[..@start])
}

spec fn are_in_order(lines: [ChangedLine]) -> Bool {
  every i in 0..lines.size {
    every j in i + 1..lines.size { lines[i].end <= lines[j].start }
  }
}

// These are lines of the text, in order and with no repeats. Each has a character that calls for
// it, and no such character is left out.
spec fn are_changed_lines(lines: [ChangedLine], text: [Character], is_all_changed: Bool) -> Bool {
  (every line in lines { line.is_line_of(text) })
    and are_in_order(lines)
    and (every line in lines {
      is_all_changed or any i in line.start..line.end { is_marked(text[i]) }
    })
    and every i in 0..text.size {
      if is_all_changed or is_marked(text[i]) {
        any line in lines { line.has(i) }
      }
    }
}

// Whoever writes the digest meets each struck or underlined character once, on the right line.
spec fn lists_each_change_once(lines: [ChangedLine], text: [Character]) -> Bool {
  every i, character in text {
    if has_strikeout(character.format) or has_underline(character.format) {
      lines.count(line => line.has(i)) == 1 and every line in lines {
        if line.has(i) { line.number == line_number_at(text, i) }
      }
    }
  }
}

pub fn changes_in(bill: Bill) -> Changes {
  claim are_changed_lines(result.body, bill.body, false)
  claim result.footnotes.size == bill.footnotes.size
  claim every index, footnote in bill.footnotes {
    every line in result.footnotes[index] { line.is_line_of(footnote) }
  }

  claim every index, character in bill.body {
    if bill.footnote_at(index) is some(footnote) {
      lines = result.footnotes[count_references(bill.body[..index])]
      are_changed_lines(lines, footnote, is_marked(character))
    }
  }

  var footnotes = List<List<ChangedLine>>()
  for index, character in bill.body {
    invariant footnotes.size == count_references(bill.body[..index])

    if character.glyph is not :reference { continue }

    // A footnote comes or goes whole with its reference.
    footnote = bill.footnotes[footnotes.size]
    footnotes.push(changed_lines(footnote, is_all_changed: may_be_changed(character)))
  }

  Changes { body: changed_lines(bill.body, is_all_changed: false), footnotes }
}

fn changed_lines(text: [Character], is_all_changed: Bool) -> List<ChangedLine> {
  claim are_changed_lines(result, text, is_all_changed)

  var lines = List<ChangedLine>(), number = 1, start = 0, references_before = 0
  for index, character in text {
    invariant 0 <= start <= index and (start == index or index < text.size)
    invariant start == 0 or start == text.size or is_line_end(text[start - 1])
    invariant every i in start..index { not is_line_end(text[i]) }
    invariant start == text.size or number == line_number_at(text, start)
    invariant references_before == count_references(text[..start])
    invariant every line in lines { line.is_line_of(text) and line.end <= start }
    invariant are_in_order(lines)
    invariant every line in lines {
      is_all_changed or any i in line.start..line.end { is_marked(text[i]) }
    }

    invariant every i in 0..start {
      if is_all_changed or is_marked(text[i]) {
        any line in lines { line.has(i) }
      }
    }

    end = index + 1
    if character.glyph is not :letter('\n') and end < text.size { continue }
    if is_all_changed or text[start..end].any(may_be_changed) {
      lines.push(ChangedLine { number, start, end, references_before })
    }

    number += 1
    references_before += count_references(text[start..end])
    start = end
  }

  lines
}

pub proof fn no_change_is_missed(bill: Bill) {
  claim lists_each_change_once(changes_in(bill).body, bill.body)
  claim every index, footnote in bill.footnotes {
    lists_each_change_once(changes_in(bill).footnotes[index], footnote)
  }

  changed_lines_list_each_once(changes_in(bill).body, bill.body, false)
  prove every index, footnote in bill.footnotes {
    lists_each_change_once(changes_in(bill).footnotes[index], footnote)
  } by {
    reference = bill.body[reference_position(bill.body, index)]
    changed_lines_list_each_once(changes_in(bill).footnotes[index], footnote, is_marked(reference))
  }
}

pub proof fn clean_copy_has_the_same_changes(draft: Bill) {
  claim if writer.clean_file(draft) returns file {
    changes_in(reader.read_bill(file)) == changes_in(draft)
  }

  if writer.clean_file(draft) returns file {
    like_bills_have_the_same_changes(reader.read_bill(file), draft)
  }
}
