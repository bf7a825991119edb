// What FORMAT.md says a whole file means. The reader and the writer are both proved against this,
// and neither runs any of it.
import crc
import ./bill { Character, Glyph }
import ./footnote_table { Footnote }
import ./format_table { Run }
import ./header
import ./piece_table { Piece, Record, are_whole, holds_letter, pieces_of, places_in }
import ./span { are_apart }

// The latest save's tables. `runs` has none for each formatting record that's damaged.
pub spec data Layout { pieces: List<Record>, footnotes: List<Footnote>, runs: List<Run?> }

// It's none if the header, the piece table or the footnote table is damaged.
pub spec fn layout_of(file: [u8]) -> Layout? {
  opaque
  head = try header.header_in(file)
  start = Int(head.tables_at)
  footnotes_start = start + 13 * head.piece_count
  runs_start = footnotes_start + 8 * head.footnote_count
  runs_end = min(runs_start + 13 * head.run_count, file.size)
  if start < 32 or runs_start > file.size { return none }
  if crc.crc32_of(0, file[start..runs_start]) != head.checksum { return none }

  records = piece_table.records_in(file[start..footnotes_start])
  if not records.all(each => each is some(record) and lies_in_text(record, start)) { return none }
  pieces = present(records)
  if not are_apart(pieces.map(record => record.piece.span)) { return none }
  Layout {
    pieces,
    footnotes: present(footnote_table.footnotes_in(file[footnotes_start..runs_start])),
    runs: format_table.runs_in(file[runs_start..runs_end], runs_start),
  }
}

pub spec fn lies_in_text(record: Record, tables_at: Int) -> Bool {
  32 <= record.piece.span.start and record.piece.span.end <= tables_at
}

pub spec fn present<T: Exact>(items: [T?]) -> [T] {
  claim if items.all(item => item is not none) {
    result.size == items.size and every i in 0..items.size { identical(items[i], some(result[i])) }
  }

  items.filter_map(item => item)
}

// Each piece has the right checksum, and is made of whole characters.
pub spec fn has_text(file: [u8], records: [Record]) -> Bool {
  (every record in records { record.is_intact(file) }) and are_whole(file, pieces_of(records))
}

pub spec fn letter_of(glyph: Glyph) -> Char {
  if glyph is :letter(letter) { letter } else { '\u{2}' }
}

// The text has one character for each place, in order, and it's the one that's stored there.
pub spec fn is_text_at(text: [Character], file: [u8], places: [Piece]) -> Bool {
  text.size == places.size and every i in 0..text.size {
    text[i].stored == places[i] and holds_letter(file, places[i], letter_of(text[i].glyph))
  }
}
