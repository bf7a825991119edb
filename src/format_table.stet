// The formatting table, which attaches formats to file positions and knows nothing of pieces.
//
// Plain text has records too, and each record has its own checksum. So a record that's damaged or
// lost leaves a gap, which reads as uncertain and can't be taken for plain text.
part proofs/format_table

import crc
import ./bill { Format }
import ./span { Span, are_apart, depth }

pub const record_size = 13
const checked_size = 9

pub data Run { span: Span, format: Format }

// Bit 0 is the strikeout and bit 1 the underline. Uncertain text has no record.
table flags_of(format: Format) -> u8? {
  :plain                 => 0
  :struck                => 1
  :underlined            => 2
  :struck_and_underlined => 3
  :uncertain             => none
}

// Takes each character's own run, and returns the table's: in file order, with neighbors joined.
pub fn runs_to_save(take characters: List<Run>) -> List<Run> {
  claim every character in old characters {
    character.format is :uncertain or is_covered(character, result)
  }

  claim every run in result { run.format is not :uncertain }
  claim result.size <= old characters.size

  // Each character reads back with its own format, and so an uncertain one stays uncertain.
  claim if are_apart(spans_of(old characters)) {
    are_apart(spans_of(result)) and every character in old characters {
      format_from(result, character.span) == character.format
    }
  }

  spec all = characters
  characters.retain(run => run.format is not :uncertain)
  characters.sort_by(run => run.span.start)
  runs = joined(characters)
  proof formats_read_back(all, runs)
  runs
}

pub spec fn spans_of(runs: [Run]) -> [Span] { runs.map(run => run.span) }

// A record is believed unless another intact one overlaps it.
spec fn is_believed(run: Run, intact: [Run]) -> Bool {
  intact.count(other => other.span.overlaps(run.span)) == 1
}

// The format that FORMAT.md gives the character in these bytes.
pub spec fn format_from(intact: [Run], character: Span) -> Format {
  found = intact.find_where(run => run.span.contains(character) and is_believed(run, intact))
  if found is some(index) { intact[index].format } else { :uncertain }
}

spec fn is_covered(part: Run, runs: [Run]) -> Bool {
  any run in runs { run.span.contains(part.span) and run.format == part.format }
}

fn joined(parts: [Run]) -> List<Run> {
  claim result.size <= parts.size
  claim every part in parts { is_covered(part, result) }
  claim every run in result {
    any part in parts { part.format == run.format }
  }

  claim every at: u32 { depth(spans_of(result), at) == depth(spans_of(parts), at) }

  var runs = List<Run>()
  for part in parts {
    if runs.last() is some(last)
        and last.span.end == part.span.start
        and last.format == part.format {
      runs[runs.size - 1] = Run { ..part, span: Span { ..part.span, start: last.span.start } }
    } else {
      runs.push(part)
    }
  }

  runs
}

// It covers the record's position too, so a stray copy of an earlier save's record doesn't pass.
fn checksum(position: Size, fields: [u8]) -> u32 {
  claim result == crc.crc32_of(0, u64(position).le_bytes() + fields)

  crc.crc32(crc.crc32(0, u64(position).le_bytes()), fields)
}

// What FORMAT.md says a record means, if it's intact. `position` is where it is in the file.
pub spec fn run_in(record: [u8], position: Int) -> Run? {
  opaque
  if record.size != 13 { return none }
  summed = (try u64.of(position)).le_bytes() + record[..9]
  if record.le32(9) != crc.crc32_of(0, summed) { return none }
  (start, end) = (try record.le32(0), try record.le32(4))
  format = try [Format.plain, :struck, :underlined, :struck_and_underlined].get(record[8])
  if start < end { Run { span: Span { start, end }, format } } else { none }
}

// The records that `table` has room for, where `start` is its position in the file.
pub spec fn runs_in(table: [u8], start: Int) -> [Run?] {
  range_list(0, table.size / 13).map(i => run_in(table[13 * i..13 * i + 13], start + 13 * i))
}

pub fn append_records(edit file: List<u8>, runs: [Run]) {
  claim file.starts_with(old file)
  claim if runs.all(run => run.format is not :uncertain) {
    file.size == old file.size + 13 * runs.size
      and runs_in(file[old file.size..], old file.size) == runs.map(run => some(run))
  }

  for index, run in runs {
    invariant if runs.all(each => each.format is not :uncertain) {
      file.size == old file.size + 13 * index and every i in 0..index {
        position = old file.size + 13 * i
        run_in(file[position..position + 13], position) == runs[i]
      }
    }

    append_record(edit file, run)
  }
}

fn append_record(edit file: List<u8>, run: Run) {
  claim file.starts_with(old file)
  claim if run.format is not :uncertain {
    file.size == old file.size + 13 and run_in(file[old file.size..], old file.size) == run
  }

  flags = flags_of(run.format) else return
  position = file.size
  file.put_le32(run.span.start)
  file.put_le32(run.span.end)
  file.push(flags)
  file.put_le32(checksum(position, file[position..]))
}

// Returns none if the record is damaged or cut off.
pub fn read_record(file: [u8], position: Size) -> Run? {
  claim result
    == if position + 13 <= file.size {
      run_in(file[position..position + 13], position)
    } else {
      none
    }

  record = try file.slice(position, position + record_size)
  if record.le32(checked_size) != checksum(position, record[..checked_size]) { return none }
  span = try Span.of(try record.le32(0), try record.le32(4))
  Run { span, format: try Format.all.first_where(format => flags_of(format) == record[8]) }
}

// The runs that can be believed, in the order of their positions.
pub type FormatTable { pub readonly runs: List<Run> }
  claim every i in 0..@runs.size {
    every j in i + 1..@runs.size { @runs[i].span.end <= @runs[j].span.start }
  }

// Records that overlap contradict each other, so neither is believed.
pub fn FormatTable.new(intact: [Run]) -> FormatTable {
  // Nothing is made up, nothing that's contradicted is believed, and nothing else is lost.
  claim every run in result.runs { intact.has(run) }
  claim every run in intact { result.runs.has(run) == is_believed(run, intact) }
  claim every character: Span {
    result.format_at(character) == format_from(intact, character)
  }

  sorted = intact.sorted_by(run => run.span.start)
  var runs = List<Run>(), reached = u32(0)
  for index, run in sorted {
    invariant every i in 0..index { sorted[i].span.end <= reached }
    invariant reached == 0 or any i in 0..index { sorted[i].span.end == reached }
    invariant every i in 0..index {
      if is_alone(sorted, i) { runs.has(sorted[i]) }
    }

    invariant every kept in runs { is_believed(kept, sorted) }

    meets_next = sorted.get(index + 1) is some(next) and next.span.start < run.span.end
    if reached <= run.span.start and not meets_next { runs.push(run) }
    reached = max(reached, run.span.end)
  }

  FormatTable { runs }
}

// Returns the format of the character that's stored in these bytes.
pub fn FormatTable.format_at(self, character: Span) -> Format {
  claim every run in @runs {
    if run.span.contains(character) { result == run.format }
  }

  claim result is :uncertain or any run in @runs { run.span.contains(character) }

  index = @runs.partition_point(run => run.span.end <= character.start)
  if @runs.get(index) is some(run) and run.span.contains(character) {
    run.format
  } else {
    :uncertain
  }
}

// Changing any one byte of an intact record spoils it, so it can't give a wrong format.
pub proof fn changed_byte_spoils_record(record: [u8], position: Size, at: Int, byte: u8) {
  require run_in(record, position) is not none
  require 0 <= at < record.size and byte != record[at]
  claim run_in(record.with_item_at(at, byte), position) is none

  summed = u64(position).le_bytes() + record[..9]
  if at < 9 {
    // The proof doesn't need this step, but it's the reason: a CRC-32 shows any one changed byte.
    crc.crc32_shows_change(0, summed, 8 + at, byte)
  }
}

// When records are lost from a table in which none overlap, the characters that they covered become
// uncertain, and every other keeps its format.
pub proof fn damage_stays_in_its_passage(whole: [Run], is_lost: fn(Run) -> Bool, character: Span) {
  require are_apart(spans_of(whole))
  claim format_from(whole.filter(run => not is_lost(run)), character)
    == if whole.any(run => is_lost(run) and run.span.contains(character)) {
      :uncertain
    } else {
      format_from(whole, character)
    }

  left = whole.filter(run => not is_lost(run))
  all_are_believed(whole)
  all_are_believed(left)
}
