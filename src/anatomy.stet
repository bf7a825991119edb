// Shows a file's tables, and damages them to make samples.
import ./format_table { FormatTable, FormatRecord }
import ./reader
import ./search { Ordinal }
import ./span { Span }

pub fn listing(file: [u8]) -> Text {
  tables = reader.read_tables(file)
  var out = "Pieces, in reading order\n"
  for index, entry in tables.pieces {
    note = if entry.text_in(file) is none { ", damaged" } else { "" }
    out.add("  {index + 1}: {byte_range(entry.piece.span)}, {entry.piece.encoding.label}{note}\n")
  }

  if not tables.footnotes.is_empty() { out.add("Footnotes, whose pieces come last\n") }
  for index, footnote in tables.footnotes {
    pieces = Int(footnote.piece_count).with_noun("piece", "pieces")
    out.add("  {index + 1}: at byte {footnote.reference}, {pieces}\n")
  }

  out.add("Formatting records\n")
  formats = tables.formats()
  for index, found in tables.records {
    description = if found is some(record) {
      note = if is_disputed(record, formats) { ", but overlaps another" } else { "" }
      "{byte_range(record.span)}, {record.format.label}{note}"
    } else {
      "damaged"
    }

    out.add("  {index + 1}: {description}\n")
  }

  if tables.cut_off_records > 0 { out.add("  and {tables.cut_off_records} cut off\n") }
  if tables.trailing is some(bytes) {
    out.add("After the last complete save: bytes {bytes.start}..{bytes.end}\n")
  }

  _ = reader.read_bill(file) catch e { out.add("Unreadable: {e}\n") }
  out
}

// An intact record gives its bytes their format, unless another overlaps it.
fn is_disputed(record: FormatRecord, formats: FormatTable) -> Bool {
  formats.format_at(record.span) is :uncertain
}

fn byte_range(span: Span) -> Text { "bytes {span.start}..{span.end}" }

pub type Refusal = no_record(Ordinal) | disputed(Ordinal) | no_piece(Int)

Refusal is Shown {
  fn text(self) -> LogLine {
    match self {
      :no_record(number) => "there's no formatting record {number}"
      :disputed(number) => "record {number} overlaps another, which might be believed without it"
      :no_piece(position) => "byte {position} is in no piece"
    }
  }
}

// Zeroes a formatting record, numbered as in the listing.
pub fn with_damaged_record(take file: List<u8>, number: Ordinal) -> List<u8> {
  tables = reader.read_tables(file)
  found = tables.records.get(number - 1) else fail Refusal.no_record(number)
  if found is some(record) and is_disputed(record, tables.formats()) {
    fail Refusal.disputed(number)
  }

  start = tables.records_start + (number - 1) * format_table.record_size
  file[start..start + format_table.record_size].fill(0)
  file
}

// Flips the lowest bit of a byte that's in a piece.
pub fn with_damaged_text(take file: List<u8>, position: Int) -> List<u8> {
  pieces = reader.read_tables(file).pieces
  if not pieces.any(entry => entry.piece.span.start <= position < entry.piece.span.end) {
    fail Refusal.no_piece(position)
  }

  file[position] ^= 1
  file
}
