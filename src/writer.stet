// Saves a bill as a file: the text that isn't there yet, and then all three tables.
part proofs/writer

import crc
import ./bill { Bill, Character, count_references, count_stored_at, letter_of }
import ./encoding { Encoding }
import ./footnote_table { Footnote }
import ./format_table { FormatRecord }
import ./header { Header }
import ./layout { Layout, damaged_records_in, end_of_save_in }
import ./piece_table { Piece, holds_letter, is_joined_from }
import ./reader
import ./span { Span, depth }

// File positions have 32 bits.
pub data TooLarge {}

TooLarge is Shown {
  fn text(self) -> LogLine { "the format can't hold more than 4 GiB" }
}

// The bill's text would fit after `size` bytes even if it were all new, at four bytes a character.
pub spec fn has_room(size: Int, bill: Bill) -> Bool {
  size + 4 * (bill.body.size + bill.footnotes.sum(footnote => footnote.size)) < 1 << 32
}

spec fn has_short_pieces(file: [u8]) -> Bool {
  layout.layout_of(file) is some(found)
    and piece_table.are_short(piece_table.pieces_of(found.pieces))
}

// Returns a file that has this bill and no history.
pub fn clean_file(bill: Bill) -> List<u8> {
  claim if succeeds { reader.read_bill(result).reads_like(bill) }
  claim if succeeds {
    damaged_records_in(result) == 0 and end_of_save_in(result) == result.size
  }

  claim if succeeds { has_short_pieces(result) }
  claim if has_room(32, bill) { succeeds }

  fast_save(List.filled(header.size, u8(0)), bill.retyped())
}

// Two bills that read alike have the same clean file, whatever was deleted from either. So a clean
// file can't give away anything that isn't in the bill.
pub proof fn clean_file_has_no_history(a: Bill, b: Bill) {
  require a.reads_like(b)
  claim if clean_file(a) succeeds { clean_file(a) == clean_file(b) }

  prove a.retyped() == b.retyped()
}

// Saves a bill at the end of the file that it was read from, without moving any text that's there.
pub fn fast_save(take file: List<u8>, bill: Bill) -> List<u8> {
  require file.size >= header.size
  proved require bill.is_stored_in(file)
  claim if succeeds { result[header.size..].starts_with((old file)[header.size..]) }
  claim if succeeds { reader.read_bill(result).reads_like(bill) }
  claim if succeeds {
    damaged_records_in(result) == 0 and end_of_save_in(result) == result.size
  }

  claim if succeeds { has_short_pieces(result) }
  claim if has_room(old file.size, bill) { succeeds }

  var records = List<FormatRecord>(), footnotes = List<Footnote>()
  body = store(edit file, edit records, bill.body)
  var pieces = piece_table.joined(body)
  spec var notes = List<List<Piece>>()  // The places of each footnote's characters.
  for index, character in bill.body {
    // Saving a footnote disturbs nothing that was saved before it.
    invariant keeps_text(file, old file) and are_saved(bill, body, notes, file, records)
    invariant has_references(footnotes, bill.body[..index], body)
    invariant has_pieces(pieces, footnotes, body, notes)
    invariant has_each_byte(pieces, records, bill, notes.size, old file.size, file.size)
    invariant records.size
      == bill.body.size + bill.footnotes[..notes.size].sum(footnote => footnote.size)
    invariant pieces.size <= records.size and file.size <= old file.size + 4 * records.size
    invariant piece_table.are_short(pieces)

    if character.glyph is not :reference { continue }
    places = store(edit file, edit records, bill.footnotes[footnotes.size])
    footnote_pieces = piece_table.joined(places)
    footnote = Footnote {
      reference: body[index].span.start,
      piece_count: to_u32(footnote_pieces.size),
    }

    proof one_more_footnote(pieces, footnotes, body, notes, footnote_pieces, footnote, places)
    footnotes.push(footnote)
    pieces.extend(footnote_pieces)
    spec notes += [places]
  }

  proof stored_once(bill, old file, file.size, pieces)
  spec (text, characters) = (file, records)
  saved_records = format_table.records_to_save(records)
  append_tables(edit file, pieces, footnotes, saved_records)
  proof all_stay_saved(bill, body, notes, text, characters, file, characters)
  proof reads_back(bill, file, pieces, footnotes, saved_records, characters, body, notes)
  file
}

// Appends the characters that aren't in the file yet, and returns where each character is. It also
// adds a record for each.
fn store(edit file: List<u8>, edit records: List<FormatRecord>, text: [Character]) -> List<Piece> {
  proved require file.size >= 32 and bill.text_is_in(text, file)
  claim file.starts_with(old file) and records.starts_with(old records)
  claim if succeeds {
    result.size == text.size and records.size == old records.size + text.size
  }

  claim file.size <= old file.size + 4 * text.size and (succeeds or file.size >= 1 << 32)
  claim if succeeds {
    is_saved(text, result, file, records)
      and adds_bytes(result, text, old file.size, file.size, old records, records)
  }

  var places = List<Piece>(), line_encoding: Encoding? = none
  for index, character in text {
    place = character.stored else {
      chosen = line_encoding else encoding_of_new_line(text[index..])
      line_encoding = chosen
      append_character(edit file, character, chosen)
    }

    if character.stored is not none or is_line_end(character) { line_encoding = none }
    places.push(place)
    records.push(FormatRecord { span: place.span, format: character.format })
  }

  places
}

// New text is stored a line at a time, in one byte per character if the whole line allows it.
fn encoding_of_new_line(text: [Character]) -> Encoding {
  for character in text {
    if character.stored is not none or is_line_end(character) { break }
    if not encoding.fits_one_byte(stored_letter(character)) { return :two_bytes }
  }

  :one_byte
}

fn is_line_end(character: Character) -> Bool { character.glyph is :letter('\n') }

fn stored_letter(character: Character) -> Char {
  match character.glyph {
    :letter(letter) => letter
    :reference => footnote_table.reference_letter
  }
}

fn append_character(edit file: List<u8>, character: Character, chosen: Encoding) -> Piece {
  claim file.starts_with(old file)
  claim file.size <= old file.size + 4 and succeeds == (file.size < 1 << 32)
  claim if succeeds {
    result.span.start == old file.size
      and result.span.end == file.size
      and holds_letter(file, result, letter_of(character.glyph))
  }

  letter = stored_letter(character)
  if chosen is :one_byte and not encoding.fits_one_byte(letter) {
    panic("a line's encoding holds all of its letters")
  }

  start = to_u32(file.size)
  encoding.append_letter(edit file, letter, chosen)
  Piece { span: Span { start, end: to_u32(file.size) }, encoding: chosen }
}

// The formatting table goes last, so that a file that's cut short loses formatting before words.
pub fn append_tables(
  edit file: List<u8>,
  pieces: [Piece],
  footnotes: [Footnote],
  records: [FormatRecord],
) {
  require file.size >= header.size
  claim file.size >= old file.size and file[32..].starts_with((old file)[32..])
  claim succeeds
    == [old file.size, pieces.size, footnotes.size, records.size].all(size => size < 1 << 32)
  claim if succeeds and can_be_tables(pieces, records, old file.size) {
    has_tables(file, pieces, footnotes, records)
      and damaged_records_in(file) == 0
      and end_of_save_in(file) == file.size
  }

  tables_at = to_u32(file.size)
  piece_table.append_entries(edit file, pieces)
  spec with_pieces = file
  footnote_table.append_entries(edit file, footnotes)
  spec with_footnotes = file
  checksum = crc.crc32(0, file[tables_at..])
  format_table.append_records(edit file, records)
  spec with_records = file
  head = Header {
    tables_at,
    piece_count: to_u32(pieces.size),
    footnote_count: to_u32(footnotes.size),
    record_count: to_u32(records.size),
    checksum,
  }

  file[..header.size].copy_from(head.bytes())

  // Each table, and the text, is still as it was when it was written.
  prove header.header_in(file) == head
  prove file[tables_at..with_pieces.size] == with_pieces[tables_at..]
  prove file[with_pieces.size..with_footnotes.size] == with_footnotes[with_pieces.size..]
  prove file[with_footnotes.size..] == with_records[with_footnotes.size..]
  prove every piece in pieces {
    if 32 <= piece.span.start and piece.span.end <= tables_at {
      file[piece.span.start..piece.span.end] == (old file)[piece.span.start..piece.span.end]
    }
  }

  prove if can_be_tables(pieces, records, tables_at) {
    has_tables(file, pieces, footnotes, records)
  } by {
    spec entries = layout.present(piece_table.entries_in(with_pieces[tables_at..]))
    prove piece_table.pieces_of(entries) == pieces
    prove entries.map(entry => entry.piece.span) == piece_table.spans_of(pieces)
    prove layout.present(footnotes.map(footnote => some(footnote))) == footnotes
  }
}

fn to_u32(number: Size) -> u32 { u32.of(number) else fail TooLarge {} }
