// Random drafting sessions, saved and read back after each step, against a model that has no file.
import ./anatomy
import ./bill { Bill, Character, Format }
import ./edits { Edit }
import ./foreign { foreign_file }
import ./markup { Symbol }
import ./model_marks { marked, marked_passages }
import ./printing
import ./reader
import ./search { Target }
import ./span
import ./wording { wording }
import ./writer

// Few letters, so that phrases repeat, but some of each size and the reference's own.
table Letter | value: Char {
  a          | 'a'
  section    | '§'
  quote      | '“'
  paired     | '𝐀'
  line_end   | '\n'
  control    | '\u{2}'
}

type Typed = letter(Letter, Format) | footnote(Format, List<(Letter, Format)>)
type Damage = zeroed | changed_byte | cut_short
type Action = insert(List<Typed>) | delete | strike | underline | plain | damage(Damage) | clean
data Step { action: Action, footnote: u8?, at: u8, size: u8 }

// In the model, a footnote's text is inside its reference, which has no letter.
data Cell { letter: Char?, format: Format, note: List<Cell> = [] }

fn cell_of(typed: Typed) -> Cell {
  match typed {
    :letter(letter, format) => Cell { letter: letter.value, format }
    :footnote(format, text) => Cell {
      letter: none,
      format,
      note: text.map(((letter, own)) => Cell { letter: letter.value, format: own }),
    }
  }
}

fn characters_of(cells: [Cell]) -> List<Character> {
  cells.map(cell => Character {
    glyph: if cell.letter is some(letter) { :letter(letter) } else { :reference },
    format: cell.format,
  })
}

fn bill_of(cells: [Cell]) -> Bill {
  Bill(
    characters_of(cells),
    cells.filter(cell => cell.letter is none).map(cell => characters_of(cell.note)),
  )
}

fn has_strikeout(format: Format) -> Bool { format is :struck | :struck_and_underlined }
fn has_underline(format: Format) -> Bool { format is :underlined | :struck_and_underlined }

fn without(cells: [Cell], is_dropped: fn(Format) -> Bool) -> List<Cell> {
  var kept = List<Cell>()
  for cell in cells {
    if is_dropped(cell.format) { continue }
    format: Format = if cell.format is :uncertain { :uncertain } else { :plain }
    kept.push(Cell { letter: cell.letter, format, note: without(cell.note, is_dropped) })
  }

  kept
}

fn escaped(letter: Char) -> Text {
  if letter == '\u{2}' { `\u{0002}` } else { "{letter}" }
}

// The cells as a drafter could type them, with marks around each one.
fn typed_text(cells: [Cell]) -> Text {
  cells
    .map(cell => {
      text = if cell.letter is some(letter) {
        escaped(letter)
      } else {
        "[^{typed_text(cell.note)}^]"
      }

      marked(text, cell.format)
    })
    .join("")
}

// The cells as they're printed, with marks around each passage.
fn printed_passages(cells: [Cell]) -> Text {
  words = List.filled_by(cells.size, index => {
    number = cells[..index + 1].count(cell => cell.letter is none)
    text = if cells[index].letter is some(letter) { escaped(letter) } else { "[^{number}]" }
    (text, cells[index].format)
  })

  marked_passages(words)
}

fn printed_bill(cells: [Cell]) -> Text {
  notes = cells.filter(cell => cell.letter is none)
  var parts = [printed_passages(cells)].list()
  if not notes.is_empty() { parts.push("\n[Footnotes]") }
  for index, cell in notes { parts.push("[^{index + 1}] {printed_passages(cell.note)}") }
  parts.filter(part => not part.is_empty()).map(part => "{part.trim_suffix("\n")}\n").join("")
}

// Each line that `changes` lists of these cells. A cell is on the line after the line ends before
// it.
fn listed_lines(cells: [Cell], is_whole: Bool) -> List<Text> {
  var lines = Map<Int, List<(Text, Format)>>()
  for index, cell in cells {
    text: Text = match cell.letter {
      none => "[^{cells[..index + 1].count(other => other.letter is none)}]"
      some('\n') => if cell.format is :plain { "" } else { `\n` }
      some(letter) => escaped(letter)
    }

    number = 1 + cells[..index].count(other => other.letter == '\n')
    lines.get_or_insert(number, []).push((text, cell.format))
  }

  lines.retain((_, words) => is_whole or words.any(word => word.1 is not :plain))
  lines.map((number, words) => "{number}: {marked_passages(words)}\n")
}

fn listed_changes(cells: [Cell]) -> Text {
  var lines = listed_lines(cells, is_whole: false)
  for index, reference in cells.filter(cell => cell.letter is none) {
    for line in listed_lines(reference.note, is_whole: reference.format is not :plain) {
      lines.push("[^{index + 1}] {line}")
    }
  }

  if lines.is_empty() { "No changes.\n" } else { lines.join("") }
}

// Names these cells as a user would: by their words, and by which occurrence they are.
fn target_of(cells: [Cell], start: Int, end: Int) -> Target {
  symbols = List.filled_by(cells.size, index => {
    if cells[index].letter is some(letter) { return Symbol.letter(letter) }
    Symbol.reference(cells[..index + 1].count(cell => cell.letter is none))
  })

  var nth = 1
  for earlier in 0..start {
    if symbols[earlier..].starts_with(symbols[start..end]) { nth += 1 }
  }

  Target { phrase: symbols[start..end], nth }
}

// Takes the step in the model, and returns the same edit for the program, if there's one to make.
fn edit_cells(edit cells: List<Cell>, step: Step, is_footnote: Bool) -> Edit? {
  if step.action is :insert(typed) {
    inserted = typed.map(cell_of).filter(cell => not is_footnote or cell.letter is not none)
    at = step.at % (cells.size + 1)
    spot: edits.Spot = if at == cells.size { :end } else { :before(target_of(cells, at, at + 1)) }
    cells = cells[..at] + inserted + cells[at..]
    return :insert(bill_of(inserted), spot)
  }

  if cells.is_empty() { return none }
  start = step.at % cells.size
  end = start + 1 + step.size % min(cells.size - start, 6)
  target = target_of(cells, start, end)
  if step.action is :delete {
    cells.remove_range(start, end)
    return :delete(target)
  }

  if step.action is :plain or cells[start..end].any(cell => cell.format is :uncertain) {
    for edit cell in cells[start..end] { cell.format = :plain }
    return :make_plain(target)
  }

  for edit cell in cells[start..end] {
    is_struck = step.action is :strike or has_strikeout(cell.format)
    is_underlined = step.action is :underline or has_underline(cell.format)
    cell.format = if not is_struck {
      :underlined
    } else if is_underlined {
      :struck_and_underlined
    } else {
      :struck
    }
  }

  :add_stroke(if step.action is :strike { :strikeout } else { :underline }, target)
}

type Session { file: List<u8>, model: List<Cell> }

fn Session.references(self) -> List<Int> {
  List.filled_by(@model.size, index => index).filter(index => @model[index].letter is none)
}

fn Session.make_edit(edit self, step: Step) {
  references = @references()
  var number: search.Ordinal? = none, change: Edit? = none
  if step.footnote is some(choice) and not references.is_empty() {
    index = choice % references.size
    number = index + 1
    change = edit_cells(edit @model[references[index]].note, step, is_footnote: true)
  } else {
    change = edit_cells(edit @model, step, is_footnote: false)
  }

  changed = edits.edited_bill(reader.read_bill(@file), change else return, number).bill
  saved = writer.fast_save(@file, changed)
  expect saved[32..].starts_with(@file[32..])
  @file = saved
}

fn lose_formats(edit cells: [Cell], text: [Character], lost: span.Span) {
  for index, character in text {
    if character.stored is some(place) and lost.start <= place.span.start < lost.end {
      cells[index].format = :uncertain
    }
  }
}

// Spoils one formatting record, or cuts the table short inside it.
fn Session.damage(edit self, kind: Damage, choice: u8) {
  tables = reader.read_tables(@file)
  if tables.records.is_empty() { return }
  first = choice % tables.records.size
  lost = tables.records[
    first..if kind is :cut_short { tables.records.size } else { first + 1 }
  ].filter_map(record => record?.span)

  before = reader.read_bill(@file)
  for bytes in lost {
    lose_formats(edit @model, before.body, bytes)
    for number, at in @references() {
      lose_formats(edit @model[at].note, before.footnotes[number], bytes)
    }
  }

  // A record that a lost one contradicted would be believed from now on, so it goes too.
  for index, found in tables.records {
    if index != first and found is some(record) and lost.any(bytes => bytes.overlaps(record.span)) {
      @file[tables.records_start + index * 13..][..13].fill(0)
    }
  }

  position = tables.records_start + first * 13 + choice % 13
  match kind {
    :zeroed => @file = anatomy.with_damaged_record(@file, first + 1)
    // Changing a damaged record might mend it.
    :changed_byte => if not lost.is_empty() { @file[position] ^= max(choice, 1) }
    :cut_short => @file.truncate(position)
  }
}

fn Session.check(self) {
  recovered = reader.read_bill(@file)
  expect recovered.retyped() == bill_of(@model)
  expect printing.marked_text(recovered) == printed_bill(@model)
  expect printing.changes_text(recovered) == listed_changes(@model)
  expect wording(recovered, :before).retyped() == bill_of(without(@model, has_underline))
  expect wording(recovered, :after).retyped() == bill_of(without(@model, has_strikeout))

  // The model has forgotten all that was deleted, so the clean file has to have done so too.
  expect writer.clean_file(recovered) == writer.clean_file(bill_of(@model))
  expect markup.parse_source(printing.source_text(recovered, _ => false)) == bill_of(@model)
}

fn run_session(take session: Session, steps: [Step]) {
  session.check()
  for step in steps {
    match step.action {
      :damage(kind) => session.damage(kind, step.at)
      :clean => session.file = writer.clean_file(reader.read_bill(session.file))
      else => session.make_edit(step)
    }

    session.check()
  }
}

test "typed text is read as the model's bill" (typed: List<Typed>) {
  model = typed.map(cell_of)
  expect markup.parse_bill(typed_text(model)) == bill_of(model)
}

test "a drafting session agrees with the model" (first: List<Typed>, steps: List<Step>) {
  model = first.map(cell_of)
  run_session(Session { file: writer.clean_file(bill_of(model)), model }, steps)
}

test "a drafting session on another program's file agrees with the model" (
  first: List<Typed>,
  seed: u64,
  steps: List<Step>,
) {
  model = first.map(cell_of)
  run_session(Session { file: foreign_file(bill_of(model), seed), model }, steps)
}

// Drawn formats seldom repeat, so this has the long passages that let a record cross several
// pieces.
test "a bill reads the same however it's laid out" {
  bill = markup.parse_bill(
    `§ 1. [-The “old” fee[^was [-𝐀 or-] [?𝐀“b?]^]-] {+is [-now[^^] 𝐀-] due+}[?[^“a”^]“x?]\u{2}.`
  )

  for seed in 0..300 {
    expect reader.read_bill(foreign_file(bill, u64(seed))).retyped() == bill
  }
}
