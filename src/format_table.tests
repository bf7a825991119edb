import ./samples { record }

fn table_of(records: [FormatRecord]) -> List<u8> {
  var file = List<u8>()
  append_records(edit file, records)
  file
}

test "a record reads back, and uncertain text has none" (written: FormatRecord) {
  expected: FormatRecord? = if written.format is :uncertain { none } else { written }
  expect read_record(table_of([written]), 0) == expected
}

test "any flipped bit spoils a record" {
  var file = table_of([record(40, 300, :struck)])
  file[each(0..record_size)] ^= u8(1) << each(0..8)
  expect read_record(file, 0) is none
}

test "flags that the format doesn't define aren't believed, even with the right checksum" {
  formats = [Format.plain, :struck, :underlined, :struck_and_underlined]
  for flags in 0..256 {
    var bytes: List<u8> = [40, 0, 0, 0, 50, 0, 0, 0, u8(flags)]
    bytes.put_le32(crc.crc32(0, concat([[u8(0); 8], bytes])))
    expect read_record(bytes, 0) == formats.get(flags).map(format => record(40, 50, format))
  }
}

test "a record that's moved, zeroed or cut off isn't believed" {
  bytes = table_of([record(40, 300, :struck)])
  expect read_record(bytes + bytes, record_size) is none
  expect read_record([u8(0); record_size], 0) is none
  expect read_record(bytes[..record_size - 1], 0) is none
}

test "a character is uncertain in a gap, in an overlap, or astride two records" {
  formats = FormatTable([
    record(20, 30, :plain),
    record(0, 4, :struck),
    record(4, 8, :underlined),
    record(22, 23, :struck),
    record(25, 26, :struck),
  ])

  found =
    [u32(0), 2, 3, 4, 7, 10, 20, 25].map(start => formats.format_at(Span { start, end: start + 2 }))
  expect found
    == [:struck, :struck, :uncertain, :underlined, :uncertain, :uncertain, :uncertain, :uncertain]
}
