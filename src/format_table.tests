import ./samples { run }

fn records(runs: [Run]) -> List<u8> {
  var file = List<u8>()
  append_records(edit file, runs)
  file
}

test "a record reads back, and uncertain text has none" (written: Run) {
  expected: Run? = if written.format is :uncertain { none } else { written }
  expect read_record(records([written]), 0) == expected
}

test "any flipped bit spoils a record" {
  var file = records([run(40, 300, :struck)])
  file[each(0..record_size)] ^= u8(1) << each(0..8)
  expect read_record(file, 0) is none
}

test "flags that the format doesn't define aren't believed, even with the right checksum" {
  formats = [Format.plain, :struck, :underlined, :struck_and_underlined]
  for flags in 0..256 {
    var record: List<u8> = [40, 0, 0, 0, 50, 0, 0, 0, u8(flags)]
    record.put_le32(crc.crc32(0, concat([[u8(0); 8], record])))
    expect read_record(record, 0) == formats.get(flags).map(format => run(40, 50, format))
  }
}

test "a record that's moved, zeroed or cut off isn't believed" {
  record = records([run(40, 300, :struck)])
  expect read_record(record + record, record_size) is none
  expect read_record([u8(0); record_size], 0) is none
  expect read_record(record[..record_size - 1], 0) is none
}

test "a character is uncertain in a gap, in an overlap, or astride two runs" {
  formats = FormatTable([
    run(20, 30, :plain),
    run(0, 4, :struck),
    run(4, 8, :underlined),
    run(22, 23, :struck),
    run(25, 26, :struck),
  ])

  found =
    [u32(0), 2, 3, 4, 7, 10, 20, 25].map(start => formats.format_at(Span { start, end: start + 2 }))
  expect found
    == [:struck, :struck, :uncertain, :underlined, :uncertain, :uncertain, :uncertain, :uncertain]
}
