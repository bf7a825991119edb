import codec
import ./markup { parse_bill }
import ./samples

// These bytes were worked out from FORMAT.md, apart from this program.
test "a clean file, byte for byte" {
  expected: List<Text> = [
    "4f4c4442494c4c312700000003000000010000000500000091f484711c4aa4f2",  // the header
    "6162020aac206e",                                                    // the text
    "200000002400000001a8db6e3b",                                        // a one-byte piece
    "240000002600000002d2c10578",                                        // a two-byte piece
    "260000002700000001d2a30878",                                        // the footnote's piece
    "2200000001000000",                                                  // the footnote
    "2000000021000000002b3e9c5a",                                        // plain
    "210000002300000001950e7c8d",                                        // struck
    "2300000024000000006c086622",                                        // plain
    "240000002600000002fbf477c0",                                        // underlined
    "26000000270000000031ed45c3",                                        // plain
  ]

  expect codec.hex(clean_file(parse_bill(`a[-b[^n^]-]\n{+€+}`))) == expected.join("")
}

fn piece_sizes(file: [u8]) -> List<Int> {
  reader.read_tables(file).pieces.map(each => Int(each.piece.span.end) - each.piece.span.start)
}

test "a piece is cut at 512 bytes, but never inside a character" {
  (source, sizes) = each<(Text, List<Int>)>(
    ("a".repeat(512), [512]),
    ("a".repeat(513), [512, 1]),
    ("€".repeat(513), [512, 512, 2]),
    ("€".repeat(254) + "𝐀", [512]),
    ("€".repeat(255) + "𝐀", [510, 4]),
    ("a".repeat(512) + "[^{"n".repeat(600)}^][^m^]", [512, 2, 512, 88, 1]),
  )

  file = clean_file(parse_bill(source))
  expect piece_sizes(file) == sizes
  expect reader.read_bill(file).retyped() == parse_bill(source)
}

test "a longer piece is still read, and the next save cuts it" {
  file = samples.file_of("a".repeat(1100), [samples.piece(32, 1132)])
  was = reader.read_bill(file)
  saved = each(fast_save(file, was), clean_file(was))
  expect piece_sizes(file) == [1100] and piece_sizes(saved) == [512, 512, 76]
  expect reader.read_bill(saved) == was
}
