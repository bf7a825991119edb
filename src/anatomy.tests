import ./markup { parse_bill }
import ./writer

test "the listing has each table, and says what's damaged" {
  var file = damaged(writer.clean_file(parse_bill(`a[-b[^n^]-]\n{+€+}`)), 2)
  file[38] = 'm'
  expect listing(file[..file.size - 1]).lines() == [
    "Pieces, in reading order",
    "  1: bytes 32..36, one-byte",
    "  2: bytes 36..38, two-byte",
    "  3: bytes 38..39, one-byte, damaged",
    "Footnotes, whose pieces come last",
    "  1: at byte 34, 1 piece",
    "Formatting records",
    "  1: bytes 32..33, plain",
    "  2: damaged",
    "  3: bytes 35..36, plain",
    "  4: bytes 36..38, underlined",
    "  and 1 cut off",
  ]
}
