import ./bill { Format }
import ./encoding { Encoding }
import ./footnote_table { Footnote }
import ./markup { parse_bill }
import ./samples { file_of, piece, record }
import ./writer

test "the listing has each table, and says what's damaged" {
  var file = with_damaged_record(writer.clean_file(parse_bill(`a[-b[^n^]-]\n{+€+}`)), 2)
  file[38] = 'm'
  expect listing(file[..file.size - 1]).lines() == [
    "Pieces, in reading order",
    "  1: bytes 32..36, one-byte",
    "  2: bytes 36..38, two-byte",
    "  3: bytes 38..39, one-byte, damaged",
    "Footnotes, whose pieces come last",
    "  1: at byte 34, 1 piece",
    "Formatting records",
    "  1: bytes 32..33, plain",
    "  2: damaged",
    "  3: bytes 35..36, plain",
    "  4: bytes 36..38, underlined",
    "  and 1 cut off",
    "Unreadable: the text in bytes 38..39 is damaged",
  ]
}

// Records 2 and 3 disagree on whether "not" is struck.
fn disputed_ban_on_paying() -> List<u8> {
  records = [
    record(32, 38, :plain),
    record(38, 42, :plain),
    record(38, 42, :struck),
    record(42, 45, :plain),
  ]
  file_of("shall not pay", [piece(32, 45)], records: records)
}

test "the listing says which intact records aren't believed" {
  expect listing(disputed_ban_on_paying()).lines().last_items(4) == [
    "  1: bytes 32..38, plain",
    "  2: bytes 38..42, plain, but overlaps another",
    "  3: bytes 38..42, struck, but overlaps another",
    "  4: bytes 42..45, plain",
  ]
}

test "the listing says why a file with the right checksums can't be read" {
  half_character = file_of("abc", [piece(32, 35, :two_bytes)])
  expect listing(half_character).lines().last() == "Unreadable: the text in bytes 32..35 is damaged"

  stray_footnote = file_of("abc", [piece(32, 35)], [Footnote { reference: 32, piece_count: 0 }])
  expect listing(stray_footnote).lines().last()
    == "Unreadable: the footnote table doesn't match the text"
}

type Position = u32 where 32 <= it < 48
type Width = u32 where 1 <= it <= 4
data Drawn { start: Position, width: Width, format: Format }

// A file of twenty characters, whose records may overlap or leave gaps.
fn file_with(drawn: [Drawn]) -> List<u8> {
  records = drawn.map(each => record(each.start, each.start + each.width, each.format))
  file_of("x".repeat(20), [piece(32, 52)], records: records)
}

test "the records listed without a remark give just the formats that are read" (
  records: List<Drawn>,
) {
  file = file_with(records)
  lines = listing(file)
  var listed = List.filled(20, Format.uncertain)
  for drawn in records {
    end = drawn.start + drawn.width
    if lines.contains(": bytes {drawn.start}..{end}, {drawn.format.label}\n") {
      listed[drawn.start - 32..end - 32].fill(drawn.format)
    }
  }

  expect listed == reader.read_bill(file).body.map(character => character.format)
}

test "a file is listed as unreadable just when it's refused" (
  text: List<(Bool, Encoding)>,
  references: List<(Position, Bool)>,
) {
  // Each piece has two bytes: a reference's letter, or half of a surrogate pair.
  bytes =
    text.flat_map(((is_half, _)) => if is_half { [u8(0), 0xd8].list() } else { [u8(2), 0].list() })
  pieces = List.filled_by(text.size, i => piece(u32(32 + 2 * i), u32(34 + 2 * i), text[i].1))
  footnotes =
    references.map(((reference, has_text)) => Footnote { reference, piece_count: u32(has_text) })
  file = file_of(bytes, pieces, footnotes)
  if listing(file).contains("Unreadable") {
    expect reader.read_bill(file) fails _
  } else {
    _ = reader.read_bill(file)
  }
}

test "a disputed record isn't spoiled, since its rival would then be believed" {
  expect with_damaged_record(disputed_ban_on_paying(), each(2, 3)) fails Refusal.disputed(_)
}

test "damage makes its record's passage uncertain, and changes nothing else" (
  records: List<Drawn>,
) {
  file = file_with(records)
  was = reader.read_bill(file).body
  for index, drawn in records.filter(each => each.format is not :uncertain) {
    start = Int(drawn.start) - 32
    worn = with_damaged_record(file, index + 1) catch _ {
      expect was[start].format is :uncertain
      continue
    }

    var expected = copy was
    for edit character in expected[start..start + drawn.width] { character.format = :uncertain }
    expect reader.read_bill(worn).body == expected
  }
}

test "damage to the text flips one bit, and only of a byte that's in a piece" {
  file = file_of("XabXXc\u{0}X", [piece(37, 39, :two_bytes), piece(33, 35)])
  for position in -1..=file.size {
    if position is 33 | 34 | 37 | 38 {
      var expected = copy file
      expected[position] ^= 1
      expect with_damaged_text(file, position) == expected
      expect with_damaged_text(expected, position) == file
    } else {
      expect with_damaged_text(file, position) fails Refusal.no_piece(_)
    }
  }
}
