// What FORMAT.md says a whole file means. The reader and the writer are both proved against this,
// and neither runs any of it.
import crc
import ./bill { Bill, Character, letter_of }
import ./footnote_table { Footnote }
import ./format_table { FormatRecord }
import ./header
import ./piece_table { Piece, PieceEntry, are_whole, holds_letter, pieces_of, places_in }
import ./span { are_apart }

// The latest save's tables. `records` has none for each formatting record that's damaged.
pub spec data Layout {
  pieces: List<PieceEntry>,
  footnotes: List<Footnote>,
  records: List<FormatRecord?>,
}

// It's none if the header, the piece table or the footnote table is damaged.
pub spec fn layout_of(file: [u8]) -> Layout? {
  opaque
  head = try header.header_in(file)
  start = Int(head.tables_at)
  footnotes_start = start + 13 * head.piece_count
  records_start = footnotes_start + 8 * head.footnote_count
  records_end = min(records_start + 13 * head.record_count, file.size)
  if start < 32 or records_start > file.size { return none }
  if crc.crc32_of(0, file[start..records_start]) != head.checksum { return none }

  entries = piece_table.entries_in(file[start..footnotes_start])
  if not entries.all(each => each is some(entry) and lies_in_text(entry, start)) { return none }
  pieces = present(entries)
  if not are_apart(pieces.map(entry => entry.piece.span)) { return none }
  Layout {
    pieces,
    footnotes: present(footnote_table.footnotes_in(file[footnotes_start..records_start])),
    records: format_table.records_in(file[records_start..records_end], records_start),
  }
}

// Of the formatting records that the header counts, this many aren't there intact.
pub spec fn damaged_records_in(file: [u8]) -> Int? {
  opaque
  counted = (try header.header_in(file)).record_count
  counted - (try layout_of(file)).records.count(record => record is not none)
}

// Where the formatting table that the header gives would end, if none of it were cut off.
pub spec fn end_of_save_in(file: [u8]) -> Int? {
  opaque
  head = try header.header_in(file)
  Int(head.tables_at) + 13 * head.piece_count + 8 * head.footnote_count + 13 * head.record_count
}

// Of the pieces, this many have text that fails its checksum.
pub spec fn damaged_pieces_in(file: [u8]) -> Int? {
  opaque
  (try layout_of(file)).pieces.count(entry => not entry.is_intact(file))
}

pub spec fn lies_in_text(entry: PieceEntry, tables_at: Int) -> Bool {
  32 <= entry.piece.span.start and entry.piece.span.end <= tables_at
}

pub spec fn present<T: Exact>(items: [T?]) -> [T] {
  claim if items.all(item => item is not none) {
    result.size == items.size and every i in 0..items.size { identical(items[i], some(result[i])) }
  }

  items.filter_map(item => item)
}

// Each piece has the right checksum, and is made of whole characters.
pub spec fn has_text(file: [u8], entries: [PieceEntry]) -> Bool {
  (every entry in entries { entry.is_intact(file) }) and are_whole(file, pieces_of(entries))
}

// The text has one character for each place, in order, and it's the one that's stored there.
pub spec fn is_text_at(text: [Character], file: [u8], places: [Piece]) -> Bool {
  text.size == places.size and every i in 0..text.size {
    text[i].stored == places[i] and holds_letter(file, places[i], letter_of(text[i].glyph))
  }
}

// The footnotes' pieces are the last in the table. This is the first that belongs to the footnote
// in this row of the footnote table, or to a later one.
pub spec fn Layout.first_piece(self, row: Int) -> Int {
  @pieces.size
    - @footnotes[row.clamp(0, @footnotes.size)..].sum(footnote => Int(footnote.piece_count))
}

pub spec fn Layout.places(self, file: [u8], first: Int, end: Int) -> [Piece] {
  if 0 <= first <= end <= @pieces.size {
    places_in(file, pieces_of(@pieces[first..end]))
  } else {
    []
  }
}

pub spec fn Layout.body_places(self, file: [u8]) -> [Piece] { @places(file, 0, @first_piece(0)) }

pub spec fn Layout.footnote_places(self, file: [u8], row: Int) -> [Piece] {
  @places(file, @first_piece(row), @first_piece(row + 1))
}

// The text is whole, and each footnote has pieces and a reference of its own. The formatting table
// plays no part, so no damage to it can make a file unreadable.
pub spec fn Layout.is_readable(self, file: [u8]) -> Bool {
  @first_piece(0) >= 0
    and has_text(file, @pieces)
    and (every i in 0..@footnotes.size {
      every j in i + 1..@footnotes.size { @footnotes[i].reference != @footnotes[j].reference }
    })
    and every footnote in @footnotes {
      any place in @body_places(file) {
        place.span.start == footnote.reference and holds_letter(file, place, '\u{2}')
      }
    }
}

// These are the characters in those places, each with the format that the table gives its bytes.
pub spec fn Layout.gives_text(self, file: [u8], places: [Piece], text: [Character]) -> Bool {
  is_text_at(text, file, places) and every i in 0..text.size {
    text[i].format == format_table.format_from(present(@records), places[i].span)
  }
}

// This is the bill that the file holds. A character is a reference just if a footnote is attached
// to its position, and then that's its footnote.
pub spec fn Layout.gives_bill(self, file: [u8], bill: Bill) -> Bool {
  places = @body_places(file)
  @gives_text(file, places, bill.body) and every i, place in places {
    if @footnotes.find_where(footnote => footnote.reference == place.span.start) is some(row) {
      bill.footnote_at(i) is some(text) and @gives_text(file, @footnote_places(file, row), text)
    } else {
      bill.body[i].glyph is not :reference
    }
  }
}

// The pieces lie after the header and inside the file, and none overlaps another.
pub spec fn are_well_placed(entries: [PieceEntry], file: [u8]) -> Bool {
  are_apart(piece_table.spans_of(pieces_of(entries)))
    and every entry in entries { lies_in_text(entry, file.size) }
}

pub proof fn pieces_are_well_placed(file: [u8], found: Layout) {
  require layout_of(file) == found
  claim are_well_placed(found.pieces, file)
}

// No two characters of the body begin at the same position.
pub proof fn body_is_apart(file: [u8], found: Layout) {
  require are_well_placed(found.pieces, file)
    and found.first_piece(0) >= 0
    and are_whole(file, pieces_of(found.pieces))
  claim every i, a in found.body_places(file) {
    every j, b in found.body_places(file) { i == j or a.span.start != b.span.start }
  }

  pieces = pieces_of(found.pieces[..found.first_piece(0)])
  spans = piece_table.spans_of(found.body_places(file))
  prove every at: u32 { span.depth(spans, at) <= 1 } by {
    piece_table.places_fill_pieces(file, pieces, at)
  }

  span.apart_in_pairs(spans)
}
