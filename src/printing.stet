// Prints a bill as text with marks. The bill's own brackets and backslashes are escaped, so any
// bare bracket in the output is part of a mark.
import ./bill { Bill, Character, Format, Glyph, count_references, has_strikeout, has_underline }
import ./changes { ChangedLine, changes_in }
import ./marks { Mark }

// Returns the body, and below it the numbered footnotes.
pub fn marked_text(bill: Bill) -> Text {
  var out = ""
  add_passages(edit out, bill.body)
  end_line(edit out)
  if not bill.footnotes.is_empty() { out.add("\n[Footnotes]\n") }
  for index, footnote in bill.footnotes {
    add_reference(edit out, index + 1)
    out.add(" ")
    add_passages(edit out, footnote)
    end_line(edit out)
  }

  out
}

fn add_passages(edit out: Text, text: [Character]) {
  var format = Format.plain, references = 0
  for character in text {
    change_format(edit out, edit format, character.format)
    add_glyph(edit out, edit references, character.glyph)
  }

  close_marks(edit out, format)
}

fn add_glyph(edit out: Text, edit references: Int, glyph: Glyph) {
  match glyph {
    :letter(letter) => add_letter(edit out, letter)
    :reference => {
      references += 1
      add_reference(edit out, references)
    }
  }
}

// Returns the lines that the bill changes, each after its number.
pub fn changes_text(bill: Bill) -> Text {
  changed = changes_in(bill)
  var out = ""
  for line in changed.body { add_changed_line(edit out, bill.body, line) }
  for index, lines in changed.footnotes {
    for line in lines {
      add_reference(edit out, index + 1)
      out.add(" ")
      add_changed_line(edit out, bill.footnotes[index], line)
    }
  }

  if out.is_empty() { "No changes.\n" } else { out }
}

// The line stands alone, so its marks close before the printed line ends.
fn add_changed_line(edit out: Text, text: [Character], line: ChangedLine) {
  proved require line.start <= line.end <= text.size

  out.add("{line.number}: ")
  var format = Format.plain, references: Int = line.references_before
  for character in text[line.start..line.end] {
    change_format(edit out, edit format, character.format)
    if character.glyph is not :letter('\n') {
      add_glyph(edit out, edit references, character.glyph)
    } else if format is not :plain {
      out.add(`\n`)
    }
  }

  close_marks(edit out, format)
  out.add("\n")
}

// Returns the bill as `create` reads it, with each footnote in place. Damaged characters go between
// `[!` and `!]`, which `create` refuses.
pub fn source_text(bill: Bill, is_damaged: fn(Character) -> Bool) -> Text {
  var out = ""
  add_source(edit out, bill.body, bill.footnotes, is_damaged)
  out
}

fn add_source(
  edit out: Text,
  text: [Character],
  footnotes: [List<Character>],
  is_damaged: fn(Character) -> Bool,
) {
  proved require count_references(text) == footnotes.size
  proved require footnotes.all(footnote => count_references(footnote) == 0)

  var format = Format.plain, in_damage = false, references = 0
  for index, character in text {
    invariant references == count_references(text[..index])

    if is_damaged(character) != in_damage {
      change_format(edit out, edit format, :plain)
      out.add(if in_damage { Mark.damage.closing } else { Mark.damage.opening })
      in_damage = not in_damage
    }

    change_format(edit out, edit format, character.format)
    match character.glyph {
      :letter(letter) => add_letter(edit out, letter)
      :reference => {
        out.add(Mark.footnote.opening)
        add_source(edit out, footnotes[references], [], is_damaged)
        out.add(Mark.footnote.closing)
        references += 1
      }
    }
  }

  close_marks(edit out, format)
  if in_damage { out.add(Mark.damage.closing) }
}

fn change_format(edit out: Text, edit current: Format, next: Format) {
  if next == current { return }
  close_marks(edit out, current)
  open_marks(edit out, next)
  current = next
}

fn open_marks(edit out: Text, format: Format) {
  if format is :uncertain { out.add(Mark.uncertain.opening) }
  if has_underline(format) { out.add(Mark.underline.opening) }
  if has_strikeout(format) { out.add(Mark.strikeout.opening) }
}

fn close_marks(edit out: Text, format: Format) {
  if has_strikeout(format) { out.add(Mark.strikeout.closing) }
  if has_underline(format) { out.add(Mark.underline.closing) }
  if format is :uncertain { out.add(Mark.uncertain.closing) }
}

fn add_reference(edit out: Text, number: Int) {
  out.add("{Mark.footnote.opening}{number}{marks.reference_closing}")
}

fn add_letter(edit out: Text, letter: Char) {
  if marks.takes_backslash(letter) {
    out.add("\\{letter}")
  } else if needs_code(letter) {
    out.add("\\u\{{Int(letter).hex(4)}}")
  } else {
    out.push_char(letter)
  }
}

// A bare U+FEFF could be taken for a byte-order mark, and dropped.
fn needs_code(letter: Char) -> Bool {
  letter == '\u{feff}' or (letter.is_unsafe_to_print() and letter is not '\n' | '\t')
}

fn end_line(edit out: Text) {
  if not out.is_empty() and not out.ends_with("\n") { out.add("\n") }
}
