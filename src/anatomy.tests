import ./footnote_table { Footnote }
import ./markup { parse_bill }
import ./samples { file_of, piece, run }
import ./writer

test "the listing has each table, and says what's damaged" {
  var file = damaged(writer.clean_file(parse_bill(`a[-b[^n^]-]\n{+€+}`)), 2)
  file[38] = 'm'
  expect listing(file[..file.size - 1]).lines() == [
    "Pieces, in reading order",
    "  1: bytes 32..36, one-byte",
    "  2: bytes 36..38, two-byte",
    "  3: bytes 38..39, one-byte, damaged",
    "Footnotes, whose pieces come last",
    "  1: at byte 34, 1 piece",
    "Formatting records",
    "  1: bytes 32..33, plain",
    "  2: damaged",
    "  3: bytes 35..36, plain",
    "  4: bytes 36..38, underlined",
    "  and 1 cut off",
  ]
}

// Records 2 and 3 disagree on whether "not" is struck.
fn disputed_file() -> List<u8> {
  runs = [run(32, 38, :plain), run(38, 42, :plain), run(38, 42, :struck), run(42, 45, :plain)]
  file_of("shall not pay", [piece(32, 45)], runs: runs)
}

test "the listing says which intact records aren't believed" {
  expect listing(disputed_file()).lines().last_items(4) == [
    "  1: bytes 32..38, plain",
    "  2: bytes 38..42, plain, but overlaps another",
    "  3: bytes 38..42, struck, but overlaps another",
    "  4: bytes 42..45, plain",
  ]
}

test "the listing says why a file with the right checksums can't be read" {
  half_character = file_of("abc", [piece(32, 35, :two_bytes)])
  expect listing(half_character).lines().last() == "Unreadable: the text in bytes 32..35 is damaged"

  stray_footnote = file_of("abc", [piece(32, 35)], [Footnote { reference: 32, piece_count: 0 }])
  expect listing(stray_footnote).lines().last()
    == "Unreadable: the footnote table doesn't match the text"
}
