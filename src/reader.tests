import ./markup { parse_bill }
import ./printing { marked_text }
import ./samples { file_of, piece, record }
import ./writer

fn shown(file: [u8]) -> Text {
  marked_text(read_bill(file) catch e { return "{e}" })
}

const sample = `§ 1. [-Ten-]{+“Twenty”+}[^See [-𝐀-].^] days.\nIt {+[-may-]+} lapse.[^^]`

test "a clean file reads back" {
  bill = parse_bill(sample)
  expect read_bill(writer.clean_file(bill)).retyped() == bill
}

test "pieces give the order, and a record crosses pieces, encodings and deleted text" {
  pieces = [piece(38, 42, :two_bytes), piece(32, 34), piece(36, 38)]
  records = [record(32, 33, :plain), record(33, 40, :struck), record(40, 42, :underlined)]
  expect shown(file_of("cdXXefa\u{0}b\u{0}", pieces, records: records))
    == `[-a-]{+b+}c[-def-]` + "\n"
}

test "footnotes are numbered in reading order, and not in their table's" {
  pieces = [piece(33, 34), piece(32, 33), piece(34, 35), piece(35, 36)]
  footnotes = [
    Footnote { reference: 32, piece_count: 1 },
    Footnote { reference: 33, piece_count: 1 },
  ]
  expect shown(file_of("\u{2}\u{2}ab", pieces, footnotes, [record(32, 36, :plain)]))
    == "[^1][^2]\n\n[Footnotes]\n[^1] b\n[^2] a\n"
}

test "tables that make no sense are refused, even with the right checksums" {
  damaged = "the piece table or the footnote table is damaged"
  expect shown(file_of("abc", [piece(32, 34), piece(33, 35)])) == damaged
  expect shown(file_of("abc", [piece(31, 34)])) == damaged
  expect shown(file_of("abc", [piece(32, 35, :two_bytes)])) == "the text in bytes 32..35 is damaged"

  footnotes = each<List<Footnote>>(
    [Footnote { reference: 32, piece_count: 0 }],
    [Footnote { reference: 33, piece_count: 2 }],
    [Footnote { reference: 33, piece_count: 0 }, Footnote { reference: 33, piece_count: 0 }],
  )

  expect shown(file_of("a\u{2}", [piece(32, 34)], footnotes))
    == "the footnote table doesn't match the text"
}

test "a piece can't reach into the tables, even with the right checksum" {
  expect shown(file_of("abc", [piece(32, 33), piece(34, 35)])) == "[?ac?]\n"
  expect shown(file_of("abc", [piece(32, 33), piece(each(u32(34), 35), 36)]))
    == "the piece table or the footnote table is damaged"
}

test "a formatting record that the header doesn't count is no part of the table" {
  var file = file_of("ab", [piece(32, 34)], records: [record(32, 33, :plain)])

  // If they were read, one would give the b a format, and the other would put the a in doubt.
  format_table.append_records(edit file, [record(33, 34, :struck), record(32, 33, :underlined)])
  expect shown(file) == "a[?b?]\n"
}

test "a changed byte makes just its record's passage uncertain, or else is refused" {
  passages: List<Text> = ["a", "[-bb-]", "c", `{+“d”+}`, "e"]
  uncertain: List<Text> = ["[?a?]", "[?bb?]", "[?c?]", "[?“d”?]", "[?e?]"]
  whole = writer.clean_file(parse_bill(passages.join("")))
  records_start = whole.size - passages.size * format_table.record_size
  flipped = each(u8(1), 0x80, 0xff)
  for position in 0..whole.size {
    var file = copy whole, expected = copy passages
    file[position] ^= flipped
    if position < records_start {
      expect read_bill(file) fails _
    } else {
      record = (position - records_start) / format_table.record_size
      expected[record] = uncertain[record]
      expect shown(file) == expected.join("") + "\n"
    }
  }
}

test "a file that's cut short loses its formatting first" {
  file = writer.clean_file(parse_bill("a[-b-]c"))
  expect shown(file[..file.size - 1]) == "a[-b-][?c?]\n"
  expect shown(file[..file.size - 39]) == "[?abc?]\n"
  expect shown(file[..file.size - 40]) == "the piece table or the footnote table is damaged"
  expect shown(file[..31]) == "the header is damaged"
  expect shown("") == "it isn't a bill file"
}
