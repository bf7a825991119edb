// Reconstructs a bill from a file. Damage to the formatting table makes passages uncertain, and
// any other damage that touches the bill is refused.
part proofs/reader

import crc
import ./bill { Bill, Character, count_references, count_stored_at }
import ./encoding
import ./footnote_table { Footnote }
import ./format_table { FormatTable, FormatRecord }
import ./header
import ./layout { Layout, damaged_records_in, has_text, is_text_at, layout_of }
import ./piece_table { Piece, PieceEntry, is_whole_from, pieces_of, places_from, places_in }
import ./span { Span }

// A damaged piece fails its checksum. One with a partial character couldn't be read even as saved.
pub type Unreadable =
  | not_a_bill
  | header
  | tables
  | footnotes
  | damaged_piece(Span)
  | partial_character(Span)

Unreadable is Shown {
  fn text(self) -> LogLine {
    match self {
      :not_a_bill => "it isn't a bill file"
      :header => "the header is damaged"
      :tables => "the piece table or the footnote table is damaged"
      :footnotes => "the footnote table doesn't match the text"
      :damaged_piece(span) | :partial_character(span) =>
        "the text in bytes {span.start}..{span.end} is damaged"
    }
  }
}

// The bytes after the formatting table, which may be a save that never finished. It's not a Span,
// since it can end past 4 GiB.
pub data Trailing { start: Size, end: Size }

pub spec fn is_trailing_in(file: [u8], trailing: Trailing?) -> Bool {
  end_of_save = layout.end_of_save_in(file) else return false
  bytes = trailing else return file.size <= end_of_save
  end_of_save == bytes.start and bytes.start < bytes.end and bytes.end == file.size
}

// The latest save's tables. `records` has the formatting records that the file has room for, with
// none for each that's damaged, and `cut_off_records` counts the rest.
pub data Tables {
  pieces: List<PieceEntry>,
  footnotes: List<Footnote>,
  records_start: Size,
  records: List<FormatRecord?>,
  cut_off_records: Size,
  trailing: Trailing?,
}

pub fn Tables.formats(self) -> FormatTable { FormatTable(@records.filter_map(record => record)) }

fn Tables.damaged_records(self) -> Int {
  @records.count(record => record is none) + @cut_off_records
}

pub fn read_tables(file: [u8]) -> Tables {
  claim if layout_of(file) is some(found) {
    succeeds
      and result.pieces == found.pieces
      and result.footnotes == found.footnotes
      and result.records == found.records
  } else {
    fails
  }

  claim if succeeds { damaged_records_in(file) == result.damaged_records() }
  claim if succeeds { is_trailing_in(file, result.trailing) }

  if not header.has_signature(file) { fail Unreadable.not_a_bill }
  head = header.read(file) else fail Unreadable.header
  start = Int(head.tables_at)
  footnotes_start = start + Int(head.piece_count) * piece_table.entry_size
  records_start = footnotes_start + Int(head.footnote_count) * footnote_table.entry_size
  if start < header.size or records_start > file.size { fail Unreadable.tables }
  if crc.crc32(0, file[start..records_start]) != head.checksum { fail Unreadable.tables }

  pieces = read_pieces(file[start..footnotes_start], start)
  if piece_table.any_overlap(pieces.map(entry => entry.piece)) { fail Unreadable.tables }
  footnotes = read_footnotes(file[footnotes_start..records_start])
  present = min(Int(head.record_count), (file.size - records_start) / format_table.record_size)
  records = List.filled_by(
    present,
    index => format_table.read_record(file, records_start + index * format_table.record_size),
  )

  end = records_start + Int(head.record_count) * format_table.record_size
  trailing = if end < file.size { Trailing { start: end, end: file.size } } else { none }
  Tables {
    pieces,
    footnotes,
    records_start,
    records,
    cut_off_records: head.record_count - present,
    trailing,
  }
}

fn read_pieces(table: [u8], tables_at: Int) -> List<PieceEntry> {
  proved require table.size % 13 == 0
  claim succeeds == piece_table.entries_in(table)
    .all(each => each is some(entry) and layout.lies_in_text(entry, tables_at))
  claim if succeeds { result == layout.present(piece_table.entries_in(table)) }

  var pieces = List<PieceEntry>()
  for index in 0..table.size / piece_table.entry_size {
    invariant pieces.size == index and every i in 0..index {
      piece_table.entries_in(table)[i] == pieces[i] and layout.lies_in_text(pieces[i], tables_at)
    }

    bytes = table.chunk(index, piece_table.entry_size)
    prove piece_table.entries_in(table)[index] == piece_table.entry_in(bytes)
    entry = piece_table.read_entry(bytes) else fail Unreadable.tables
    if entry.piece.span.start < header.size or entry.piece.span.end > tables_at {
      fail Unreadable.tables
    }

    pieces.push(entry)
  }

  pieces
}

fn read_footnotes(table: [u8]) -> List<Footnote> {
  claim succeeds and result == layout.present(footnote_table.footnotes_in(table))

  var footnotes = List<Footnote>()
  for index in 0..table.size / footnote_table.entry_size {
    invariant footnotes.size == index
      and every i in 0..index { footnote_table.footnotes_in(table)[i] == footnotes[i] }

    bytes = table.chunk(index, footnote_table.entry_size)
    footnotes.push(footnote_table.read_entry(bytes) else fail Unreadable.tables)
  }

  footnotes
}

// A bill, and all that's wrong with its file. Any of that puts the bill in doubt, even if none of
// it is uncertain.
pub data Recovered {
  bill: Bill,
  damaged_pieces: Size,  // Their text fails its checksum, so only a salvaged bill has any.
  damaged_records: Int,  // They're spoiled or cut off, and may have contradicted a believed one.
  trailing: Trailing?,   // These bytes may hold later edits.
}

pub fn read_bill(file: [u8]) -> Bill { recover(file).bill }

pub fn recover(file: [u8]) -> Recovered {
  claim succeeds == (layout_of(file) is some(found) and found.is_readable(file))
  claim if succeeds {
    layout_of(file) is some(found) and found.gives_bill(file, result.bill)
  }

  claim if succeeds { result.bill.is_stored_in(file) }
  claim if succeeds { damaged_records_in(file) == result.damaged_records }
  claim if succeeds {
    layout.damaged_pieces_in(file) == 0 and result.damaged_pieces == 0
  }

  claim if succeeds { is_trailing_in(file, result.trailing) }

  tables = read_tables(file)
  recover_with(file, tables)
}

// Takes only the text from the file, and all else from these tables.
pub fn recover_with(file: [u8], take tables: Tables) -> Recovered {
  proved require layout.are_well_placed(tables.pieces, file)
  claim succeeds == (old tables).layout().is_readable(file)
  claim if succeeds { (old tables).layout().gives_bill(file, result.bill) }
  claim if succeeds { result.bill.is_stored_in(file) }
  claim if succeeds { result.damaged_pieces == 0 }
  claim if succeeds { result.damaged_records == (old tables).damaged_records() }
  claim if succeeds { result.trailing == old tables.trailing }
  claim if succeeds {
    every at: u32 {
      result.bill.count_stored_at(at) == entries_at(old tables.pieces, at)
    }
  }

  damaged_records = tables.damaged_records()
  trailing = tables.trailing
  formats = tables.formats()
  (unattached, body_size) = read_footnote_texts(file, tables, formats)
  body = read_text(file, tables.pieces[..body_size], formats)
  proof parts_make_the_bill(file, tables.layout(), body, unattached)
  _ = take tables  // They can be large, so they're freed before the bill is put together.
  Recovered {
    bill: attach_footnotes(body, unattached),
    damaged_pieces: 0,
    damaged_records,
    trailing,
  }
}

// Returns the footnotes by the file positions of their references, and how many pieces are left.
fn read_footnote_texts(
  file: [u8],
  tables: Tables,
  formats: FormatTable,
) -> (Map<u32, List<Character>>, Size) {
  proved require every character: Span {
    formats.format_at(character)
      == format_table.format_from(layout.present(tables.records), character)
  }

  proved require every entry in tables.pieces { entry.piece.span.start >= 32 }
  claim succeeds == can_read_rows(file, tables.layout(), 0)
  claim if succeeds {
    (found, left) = result
    left == tables.layout().first_piece(0)
      and has_rows(found, file, tables.layout(), 0)
      and are_stored_in(found, file, tables.pieces[left..])
  }

  // The footnotes' pieces are at the end of the table, and the body has the rest.
  var end = tables.pieces.size, texts = Map<u32, List<Character>>()
  for row, footnote in reverse tables.footnotes {
    invariant end == tables.layout().first_piece(row) and 0 <= end <= tables.pieces.size

    // The rows so far are readable, and have been read.
    invariant can_read_rows(file, tables.layout(), row)
    invariant has_rows(texts, file, tables.layout(), row)

    first = end - footnote.piece_count
    proof one_more_row(file, tables.layout(), row)
    if first < 0 or texts.has(footnote.reference) { fail Unreadable.footnotes }
    text = read_text(file, tables.pieces[first..end], formats)
    prove tables.layout().gives_text(file, tables.layout().footnote_places(file, row), text)
    proof text_is_stored(text, file, tables.pieces[first..end])

    texts[footnote.reference] = text
    end = first
  }

  (texts, end)
}

// Takes the footnotes by the file positions of their references.
fn attach_footnotes(
  take body: List<Character>,
  take unattached: Map<u32, List<Character>>,
) -> Bill {
  proved require count_references(body) == 0
  proved require every _, text in unattached { count_references(text) == 0 }
  proved require has_distinct_starts(body)
  claim succeeds == every position, _ in old unattached {
    any character in old body { anchor(character) == position }
  }

  claim if succeeds { is_attached(result, old body, old unattached) }
  claim if succeeds { is_made_of(result, old body, old unattached) }

  var footnotes = List<List<Character>>()
  for index in 0..body.size {
    invariant count_references(body) == footnotes.size
    invariant count_references(body[..index]) == footnotes.size
    invariant every _, text in unattached { count_references(text) == 0 }
    invariant every text in footnotes { count_references(text) == 0 }
    invariant body.size == old body.size
      and every i in index..body.size { body[i] == (old body)[i] }
    invariant every position: u32 {
      unattached.get(position)
        == if any i in 0..index { anchor((old body)[i]) == position } {
          none
        } else {
          (old unattached).get(position)
        }
    }

    invariant every i in 0..index {
      was = (old body)[i]
      if anchor(was) is some(position) and (old unattached).get(position) is some(text) {
        body[i] == Character { ..was, glyph: :reference }
          and footnotes.get(count_references(body[..i])) == text
      } else {
        body[i] == was
      }
    }

    invariant every text in footnotes {
      any _, was in old unattached { text == was }
    }

    invariant every at: u32 { count_stored_at(body, at) == count_stored_at(old body, at) }
    invariant every at: u32 {
      footnotes.sum(text => count_stored_at(text, at)) + count_in_texts(unattached, at)
        == count_in_texts(old unattached, at)
    }

    edit character = body[index]
    if character.glyph != :letter(footnote_table.reference_letter) { continue }
    if character.stored is some(place) and unattached.swap_remove(place.span.start) is some(text) {
      character.glyph = :reference
      footnotes.push(text)
    }
  }

  if not unattached.is_empty() { fail Unreadable.footnotes }
  Bill(body, footnotes)
}

fn read_text(file: [u8], pieces: [PieceEntry], formats: FormatTable) -> List<Character> {
  claim succeeds == has_text(file, pieces)
  claim if succeeds { is_text_at(result, file, places_in(file, pieces_of(pieces))) }
  claim if succeeds { is_as_read(result, formats) }

  var text = List<Character>()
  for entry in pieces { read_piece(edit text, file, entry, formats) }
  text
}

// There are no references yet, and a character's format comes from its own bytes, whichever piece
// it's in.
spec fn is_as_read(text: [Character], formats: FormatTable) -> Bool {
  every character in text {
    character.glyph is :letter(_)
      and character.stored is some(place)
      and character.format == formats.format_at(place.span)
  }
}

fn read_piece(edit text: List<Character>, file: [u8], entry: PieceEntry, formats: FormatTable) {
  claim succeeds
    == (entry.is_intact(file) and is_whole_from(file, entry.piece, entry.piece.span.start))
  claim if succeeds {
    text.starts_with(old text)
      and is_text_at(
        text[old text.size..],
        file,
        places_from(file, entry.piece, entry.piece.span.start),
      )
      and is_as_read(text[old text.size..], formats)
  }

  piece = entry.piece
  bytes = entry.text_in(file) else fail Unreadable.damaged_piece(piece.span)
  var start = piece.span.start
  spec var places = List<Piece>()
  while start < piece.span.end {
    invariant is_whole_from(file, piece, start) == is_whole_from(file, piece, piece.span.start)
    invariant places + places_from(file, piece, start) == places_from(file, piece, piece.span.start)
    invariant text.starts_with(old text) and is_text_at(text[old text.size..], file, places)

    prove bytes[start - piece.span.start..] == file[start..piece.span.end]
    decoded = encoding.first_letter(bytes[start - piece.span.start..], piece.encoding)
      else fail Unreadable.partial_character(piece.span)
    span = Span { start, end: start + decoded.size }
    text.push(Character {
      glyph: :letter(decoded.letter),
      format: formats.format_at(span),
      stored: Piece { ..piece, span },
    })

    spec places += [Piece { ..piece, span }]
    start = span.end
  }
}
