// Builds files by hand, for tests of tables that this program would never save.
import ./bill { Format }
import ./encoding { Encoding }
import ./footnote_table { Footnote }
import ./format_table { FormatRecord }
import ./header
import ./piece_table { Piece }
import ./span { Span }
import ./writer

pub fn piece(start: u32, end: u32, stored_as: Encoding = :one_byte) -> Piece {
  Piece { span: Span { start, end }, encoding: stored_as }
}

pub fn record(start: u32, end: u32, format: Format) -> FormatRecord {
  FormatRecord { span: Span { start, end }, format }
}

// Makes a file whose text starts at 32, with any tables at all and the right checksums.
pub fn file_of(
  text: [u8],
  pieces: [Piece],
  footnotes: [Footnote] = [],
  records: [FormatRecord] = [],
) -> List<u8> {
  var file = List.filled(header.size, u8(0))
  file.extend(text)
  writer.append_tables(edit file, pieces, footnotes, records)
  file
}
