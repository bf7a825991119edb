// Prints a bill as text with marks. The bill's own brackets and backslashes are escaped, so any
// bare bracket in the output is part of a mark.
//
// The functions that run for each character are inline, since printing is slower otherwise.
import ./bill { Bill, Character, Format, Glyph, count_references, has_strikeout, has_underline }
import ./changes { ChangedLine, changes_in }
import ./marks { Mark }

// Returns the body, and below it the numbered footnotes.
pub fn marked_text(bill: Bill) -> Text {
  var out = ""
  add_text(edit out, bill.body, no_damage)
  end_line(edit out)
  if not bill.footnotes.is_empty() { out.add("\n[Footnotes]\n") }
  for index, footnote in bill.footnotes {
    add_reference(edit out, index + 1)
    out.add(" ")
    add_text(edit out, footnote, no_damage)
    end_line(edit out)
  }

  out
}

// Adds the body or a footnote, and numbers any references from 1.
fn add_text(edit out: Text, text: [Character], is_damaged: readonly fn(Character) -> Bool) {
  var references = 0
  add_marked(edit out, text, is_damaged, (printed, character, _) => {
    add_glyph(edit printed, edit references, character.glyph)
  })
}

// Returns the lines that the bill changes, each after its number.
pub fn changes_text(bill: Bill) -> Text {
  changed = changes_in(bill)
  var out = ""
  for line in changed.body { add_changed_line(edit out, bill.body, line) }
  for index, lines in changed.footnotes {
    for line in lines {
      add_reference(edit out, index + 1)
      out.add(" ")
      add_changed_line(edit out, bill.footnotes[index], line)
    }
  }

  if out.is_empty() { "No changes.\n" } else { out }
}

// The line stands alone, so its marks close before the printed line ends.
fn add_changed_line(edit out: Text, text: [Character], line: ChangedLine) {
  proved require line.start <= line.end <= text.size

  out.add("{line.number}: ")
  var references: Int = line.references_before
  add_marked(edit out, text[line.start..line.end], no_damage, (printed, character, _) => {
    if character.glyph is not :letter('\n') {
      add_glyph(edit printed, edit references, character.glyph)
    } else if character.format is not :plain {
      printed.add(`\n`)
    }
  })

  out.add("\n")
}

// Returns the bill as `create` reads it, with each footnote in place. Damaged characters go between
// `[!` and `!]`, which `create` refuses.
pub fn source_text(bill: Bill, is_damaged: readonly fn(Character) -> Bool) -> Text {
  var out = "", references = 0
  add_marked(edit out, bill.body, is_damaged, (printed, character, index) => {
    invariant references == count_references(bill.body[..index])

    match character.glyph {
      :letter(letter) => add_letter(edit printed, letter)
      :reference => {
        printed.add(Mark.footnote.opening)
        add_text(edit printed, bill.footnotes[references], is_damaged)
        printed.add(Mark.footnote.closing)
        references += 1
      }
    }
  })

  out
}

// Adds the marks around each passage, and has `add_character` add what's between them. That gets
// `out`, a character and its index. The marks of damage go outside all others.
inline fn add_marked(
  edit out: Text,
  text: [Character],
  is_damaged: readonly fn(Character) -> Bool,
  add_character: fn(edit Text, Character, Int),
) {
  var format = Format.plain, in_damage = false
  for index, character in text {
    if is_damaged(character) != in_damage {
      change_format(edit out, edit format, :plain)
      out.add(if in_damage { Mark.damage.closing } else { Mark.damage.opening })
      in_damage = not in_damage
    }

    change_format(edit out, edit format, character.format)
    add_character(edit out, character, index)
  }

  close_marks(edit out, format)
  if in_damage { out.add(Mark.damage.closing) }
}

fn no_damage(_character: Character) -> Bool { false }

inline fn change_format(edit out: Text, edit current: Format, next: Format) {
  if next == current { return }
  close_marks(edit out, current)
  open_marks(edit out, next)
  current = next
}

inline fn open_marks(edit out: Text, format: Format) {
  if format is :uncertain { out.add(Mark.uncertain.opening) }
  if has_underline(format) { out.add(Mark.underline.opening) }
  if has_strikeout(format) { out.add(Mark.strikeout.opening) }
}

inline fn close_marks(edit out: Text, format: Format) {
  if has_strikeout(format) { out.add(Mark.strikeout.closing) }
  if has_underline(format) { out.add(Mark.underline.closing) }
  if format is :uncertain { out.add(Mark.uncertain.closing) }
}

inline fn add_glyph(edit out: Text, edit references: Int, glyph: Glyph) {
  match glyph {
    :letter(letter) => add_letter(edit out, letter)
    :reference => {
      references += 1
      add_reference(edit out, references)
    }
  }
}

inline fn add_reference(edit out: Text, number: Int) {
  out.add(Mark.footnote.opening)
  out.add_int(number)
  out.add(marks.reference_closing)
}

inline fn add_letter(edit out: Text, letter: Char) {
  if marks.takes_backslash(letter) {
    out.push('\\')
    out.push_char(letter)
  } else if needs_code(letter) {
    add_code(edit out, letter)
  } else {
    out.push_char(letter)
  }
}

fn add_code(edit out: Text, letter: Char) { out.add("\\u\{{Int(letter).hex(4)}}") }

// A bare U+FEFF could be taken for a byte-order mark, and dropped.
fn needs_code(letter: Char) -> Bool {
  letter == '\u{feff}' or (letter.is_unsafe_to_print() and letter is not '\n' | '\t')
}

fn end_line(edit out: Text) {
  if not out.is_empty() and not out.ends_with("\n") { out.add("\n") }
}
