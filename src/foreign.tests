// Writes a bill as another program might have: in any of the ways that FORMAT.md allows. It shares
// no code with this program's reader and writer.
import crc
import random { Rng }
import ./bill { Bill, Character, Format }

// `number` is the piece's place in the piece table.
data Piece { number: Int, text: List<Character>, is_wide: Bool }

// Some bytes of the file's text. Deleted text has no format.
data Stretch { start: Int, end: Int, format: Format? }

type Spoiling = intact | flipped_bit | moved
data Record { start: Int, end: Int, flags: Int, spoiling: Spoiling = :intact }

// The pieces, footnotes and formatting records are each stored in a random order, with deleted text
// between the pieces. Each uncertain character is made so by some kind of damage.
pub fn foreign_file(bill: Bill, seed: u64) -> List<u8> {
  var rng = random.new(seed), pieces = List<Piece>()
  _ = cut_into_pieces(edit pieces, bill.body, edit rng)
  var footnote_order = List.filled_by(bill.footnotes.size, index => index), counts = List<Int>()
  rng.shuffle(edit footnote_order)
  for index in footnote_order {
    counts.push(cut_into_pieces(edit pieces, bill.footnotes[index], edit rng))
  }

  var file = List.filled(32, u8(0)), stretches = List<Stretch>()
  var piece_entries = List.filled(pieces.size, List<u8>())
  var references = List.filled(pieces.size, List<Int>())
  rng.shuffle(edit pieces)
  for piece in pieces {
    if rng.chance(0.5) { add_deleted_text(edit file, edit stretches, edit rng) }
    start = file.size
    for character in piece.text {
      at = file.size
      if character.glyph is :reference { references[piece.number].push(at) }
      file.extend(bytes_of(character, piece.is_wide))
      stretches.push(Stretch { start: at, end: file.size, format: character.format })
    }

    piece_entries[piece.number] = numbers([start, file.size])
      + [if piece.is_wide { u8(2) } else { 1 }]
      + numbers([crc.crc32(0, file[start..])])
  }

  if rng.chance(0.5) { add_deleted_text(edit file, edit stretches, edit rng) }
  tables_at = file.size
  file.extend(piece_entries.flat_map(entry => entry))
  positions = references.flat_map(in_piece => in_piece)
  for row, index in footnote_order { file.extend(numbers([positions[index], counts[row]])) }
  checksum = crc.crc32(0, file[tables_at..])

  var records = records_for(stretches, edit rng)
  rng.shuffle(edit records)
  for record in records { add_record(edit file, record, edit rng) }

  // The header doesn't count this one, which would contradict all the others.
  if rng.chance(0.5) {
    add_record(edit file, Record { start: 0, end: 1 << 20, flags: 0 }, edit rng)
  }

  fields =
    concat(["OLDBILL1", numbers([tables_at, pieces.size, counts.size, records.size, checksum])])
  fields + numbers([crc.crc32(0, fields)]) + file[32..]
}

// Returns how many pieces it added.
fn cut_into_pieces(edit pieces: List<Piece>, text: [Character], edit rng: Rng) -> Int {
  var start = 0, count = 0
  while start < text.size {
    end = min(start + 1 + rng.below(4), text.size)
    is_wide = rng.chance(0.4) or text[start..end].any(each => Int(letter_of(each)) > 0xff)
    pieces.push(Piece { number: pieces.size, text: text[start..end], is_wide })
    start = end
    count += 1
  }

  count
}

// It may have an odd size, or look like a reference or like half a surrogate pair.
fn add_deleted_text(edit file: List<u8>, edit stretches: List<Stretch>, edit rng: Rng) {
  for _ in 0..1 + rng.below(3) {
    stretches.push(Stretch { start: file.size, end: file.size + 1, format: none })
    file.push([u8('x'), 2, 0xd8][rng.below(3)])
  }
}

// A record may take in the next stretch, whatever piece that's in, if it's deleted or alike.
fn records_for(stretches: [Stretch], edit rng: Rng) -> List<Record> {
  var records = List<Record>(), open: Record? = none
  for stretch in stretches {
    flags = if stretch.format is some(format) { flags_of(format) } else { none }
    if edit open is some(record)
        and (stretch.format is none or flags == record.flags)
        and rng.chance(0.8) {
      record.end = stretch.end
      continue
    }

    if open.take() is some(record) { records.push(record) }
    if stretch.format is some(:uncertain) {
      records.extend(damaged_records(stretch, edit rng))
    } else if flags is not none or rng.chance(0.5) {
      open = Record { start: stretch.start, end: stretch.end, flags: flags else rng.below(4) }
    }
  }

  if open is some(record) { records.push(record) }
  records
}

fn damaged_records(character: Stretch, edit rng: Rng) -> List<Record> {
  whole = Record { start: character.start, end: character.end, flags: rng.below(4) }
  match rng.below(8) {
    0 => []
    1 => [Record { ..whole, spoiling: :flipped_bit }]
    2 => [Record { ..whole, spoiling: :moved }]
    3 => [Record { ..whole, flags: 4 + rng.below(252) }]
    4 => [Record { ..whole, start: whole.end, end: whole.start }]
    5 => [whole, Record { ..whole, flags: rng.below(4) }]
    6 => [Record { ..whole, end: whole.end - 1 }]
    else => if whole.end - whole.start == 1 {
      [whole, whole]
    } else {
      [Record { ..whole, end: whole.start + 1 }, Record { ..whole, start: whole.start + 1 }]
    }
  }
}

fn add_record(edit file: List<u8>, record: Record, edit rng: Rng) {
  position = file.size + if record.spoiling is :moved { 13 } else { 0 }
  var bytes = numbers([record.start, record.end]) + [u8(record.flags)]
  bytes.extend(numbers([crc.crc32(0, numbers([position, 0]) + bytes)]))
  if record.spoiling is :flipped_bit { bytes[rng.below(13)] ^= u8(1) << rng.below(8) }
  file.extend(bytes)
}

fn flags_of(format: Format) -> Int? {
  [Format.plain, :struck, :underlined, :struck_and_underlined].find(format)
}

fn letter_of(character: Character) -> Char {
  if character.glyph is :letter(letter) { letter } else { '\u{2}' }
}

fn bytes_of(character: Character, is_wide: Bool) -> List<u8> {
  if not is_wide { return [u8(Int(letter_of(character)))] }
  var units = List<u16>()
  units.extend_utf16("{letter_of(character)}")
  units.flat_map(unit => [u8.wrap(unit), u8.wrap(unit >> 8)])
}

fn numbers(values: [Int]) -> List<u8> { values.flat_map(value => copy u32(value).le_bytes()[..]) }
