// The formatting table, which attaches formats to file positions and knows nothing of pieces.
//
// Plain text has records too, and each record has its own checksum. So a record that's damaged or
// lost leaves a gap, which reads as uncertain and can't be taken for plain text.
part proofs/format_table

import crc
import ./bill { Format }
import ./span { Span, are_apart, depth }

pub const record_size = 13
const checked_size = 9

pub data FormatRecord { span: Span, format: Format }

// Bit 0 is the strikeout and bit 1 the underline. Uncertain text has no record.
table flags_of(format: Format) -> u8? {
  :plain                 => 0
  :struck                => 1
  :underlined            => 2
  :struck_and_underlined => 3
  :uncertain             => none
}

// Takes each character's own record, and returns the table's: in file order, with neighbors joined.
pub fn records_to_save(take characters: List<FormatRecord>) -> List<FormatRecord> {
  claim every character in old characters {
    character.format is :uncertain or is_covered(character, result)
  }

  claim every record in result { record.format is not :uncertain }
  claim result.size <= old characters.size

  // Each character reads back with its own format, and so an uncertain one stays uncertain.
  claim if are_apart(spans_of(old characters)) {
    are_apart(spans_of(result)) and every character in old characters {
      format_from(result, character.span) == character.format
    }
  }

  spec all = characters
  characters.retain(record => record.format is not :uncertain)
  characters.sort_by(record => record.span.start)
  records = joined(characters)
  proof formats_read_back(all, records)
  records
}

pub spec fn spans_of(records: [FormatRecord]) -> [Span] { records.map(record => record.span) }

// A record is believed unless another intact one overlaps it.
spec fn is_believed(record: FormatRecord, intact: [FormatRecord]) -> Bool {
  intact.count(other => other.span.overlaps(record.span)) == 1
}

// The format that FORMAT.md gives the character in these bytes.
pub spec fn format_from(intact: [FormatRecord], character: Span) -> Format {
  found =
    intact.find_where(record => record.span.contains(character) and is_believed(record, intact))
  if found is some(index) { intact[index].format } else { :uncertain }
}

spec fn is_covered(part: FormatRecord, records: [FormatRecord]) -> Bool {
  any record in records {
    record.span.contains(part.span) and record.format == part.format
  }
}

fn joined(parts: [FormatRecord]) -> List<FormatRecord> {
  claim result.size <= parts.size
  claim every part in parts { is_covered(part, result) }
  claim every record in result {
    any part in parts { part.format == record.format }
  }

  claim every at: u32 { depth(spans_of(result), at) == depth(spans_of(parts), at) }

  var records = List<FormatRecord>()
  for part in parts {
    if records.last() is some(last)
        and last.span.end == part.span.start
        and last.format == part.format {
      records[records.size - 1] = FormatRecord {
        ..part,
        span: Span { ..part.span, start: last.span.start },
      }
    } else {
      records.push(part)
    }
  }

  records
}

// It covers the record's position too, so a stray copy of an earlier save's record doesn't pass.
fn checksum(position: Size, fields: [u8]) -> u32 {
  claim result == crc.crc32_of(0, u64(position).le_bytes() + fields)

  crc.crc32(crc.crc32(0, u64(position).le_bytes()), fields)
}

// What FORMAT.md says a record means, if it's intact. `position` is where it is in the file.
pub spec fn record_in(bytes: [u8], position: Int) -> FormatRecord? {
  opaque
  if bytes.size != 13 { return none }
  summed = (try u64.of(position)).le_bytes() + bytes[..9]
  if bytes.le32(9) != crc.crc32_of(0, summed) { return none }
  (start, end) = (try bytes.le32(0), try bytes.le32(4))
  format = try [Format.plain, :struck, :underlined, :struck_and_underlined].get(bytes[8])
  if start < end { FormatRecord { span: Span { start, end }, format } } else { none }
}

// The records that `table` has room for, where `start` is its position in the file.
pub spec fn records_in(table: [u8], start: Int) -> [FormatRecord?] {
  range_list(0, table.size / 13).map(i => record_in(table[13 * i..13 * i + 13], start + 13 * i))
}

pub fn append_records(edit file: List<u8>, records: [FormatRecord]) {
  claim file.starts_with(old file)
  claim if records.all(record => record.format is not :uncertain) {
    file.size == old file.size + 13 * records.size
      and records_in(file[old file.size..], old file.size) == records.map(record => some(record))
  }

  for index, record in records {
    invariant if records.all(each => each.format is not :uncertain) {
      file.size == old file.size + 13 * index and every i in 0..index {
        position = old file.size + 13 * i
        record_in(file[position..position + 13], position) == records[i]
      }
    }

    append_record(edit file, record)
  }
}

fn append_record(edit file: List<u8>, record: FormatRecord) {
  claim file.starts_with(old file)
  claim if record.format is not :uncertain {
    file.size == old file.size + 13 and record_in(file[old file.size..], old file.size) == record
  }

  flags = flags_of(record.format) else return
  position = file.size
  file.put_le32(record.span.start)
  file.put_le32(record.span.end)
  file.push(flags)
  file.put_le32(checksum(position, file[position..]))
}

// Returns none if the record is damaged or cut off.
pub fn read_record(file: [u8], position: Size) -> FormatRecord? {
  claim result
    == if position + 13 <= file.size {
      record_in(file[position..position + 13], position)
    } else {
      none
    }

  bytes = try file.slice(position, position + record_size)
  if bytes.le32(checked_size) != checksum(position, bytes[..checked_size]) { return none }
  span = try Span.of(try bytes.le32(0), try bytes.le32(4))
  FormatRecord { span, format: try Format.all.first_where(format => flags_of(format) == bytes[8]) }
}

// The records that can be believed, in the order of their positions.
pub type FormatTable { pub readonly records: List<FormatRecord> }
  claim every i in 0..@records.size {
    every j in i + 1..@records.size { @records[i].span.end <= @records[j].span.start }
  }

// Records that overlap contradict each other, so neither is believed.
pub fn FormatTable.new(intact: [FormatRecord]) -> FormatTable {
  // Nothing is made up, nothing that's contradicted is believed, and nothing else is lost.
  claim every record in result.records { intact.has(record) }
  claim every record in intact { result.records.has(record) == is_believed(record, intact) }
  claim every character: Span {
    result.format_at(character) == format_from(intact, character)
  }

  sorted = intact.sorted_by(record => record.span.start)
  var records = List<FormatRecord>(), reached = u32(0)
  for index, record in sorted {
    invariant every i in 0..index { sorted[i].span.end <= reached }
    invariant reached == 0 or any i in 0..index { sorted[i].span.end == reached }
    invariant every i in 0..index {
      if is_alone(sorted, i) { records.has(sorted[i]) }
    }

    invariant every kept in records { is_believed(kept, sorted) }

    meets_next = sorted.get(index + 1) is some(next) and next.span.start < record.span.end
    if reached <= record.span.start and not meets_next { records.push(record) }
    reached = max(reached, record.span.end)
  }

  FormatTable { records }
}

// Returns the format of the character that's stored in these bytes.
pub fn FormatTable.format_at(self, character: Span) -> Format {
  claim every record in @records {
    if record.span.contains(character) { result == record.format }
  }

  claim result is :uncertain or any record in @records { record.span.contains(character) }

  index = @records.partition_point(record => record.span.end <= character.start)
  if @records.get(index) is some(record) and record.span.contains(character) {
    record.format
  } else {
    :uncertain
  }
}

// Changing any one byte of an intact record spoils it, so it can't give a wrong format.
pub proof fn changed_byte_spoils_record(bytes: [u8], position: Size, at: Int, byte: u8) {
  require record_in(bytes, position) is not none
  require 0 <= at < bytes.size and byte != bytes[at]
  claim record_in(bytes.with_item_at(at, byte), position) is none

  summed = u64(position).le_bytes() + bytes[..9]
  if at < 9 {
    // The proof doesn't need this step, but it's the reason: a CRC-32 shows any one changed byte.
    crc.crc32_shows_change(0, summed, 8 + at, byte)
  }
}

// When records are lost from a table in which none overlap, the characters that they covered become
// uncertain, and every other keeps its format.
pub proof fn damage_stays_in_its_passage(
  whole: [FormatRecord],
  is_lost: fn(FormatRecord) -> Bool,
  character: Span,
) {
  require are_apart(spans_of(whole))
  claim format_from(whole.filter(record => not is_lost(record)), character)
    == if whole.any(record => is_lost(record) and record.span.contains(character)) {
      :uncertain
    } else {
      format_from(whole, character)
    }

  left = whole.filter(record => not is_lost(record))
  all_are_believed(whole)
  all_are_believed(left)
}
