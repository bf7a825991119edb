import codec
import ./markup { parse_bill }

// These bytes were worked out from FORMAT.md, apart from this program.
test "a clean file, byte for byte" {
  expected: List<Text> = [
    "4f4c4442494c4c312700000003000000010000000500000091f484711c4aa4f2",  // the header
    "6162020aac206e",                                                    // the text
    "200000002400000001a8db6e3b",                                        // a one-byte piece
    "240000002600000002d2c10578",                                        // a two-byte piece
    "260000002700000001d2a30878",                                        // the footnote's piece
    "2200000001000000",                                                  // the footnote
    "2000000021000000002b3e9c5a",                                        // plain
    "210000002300000001950e7c8d",                                        // struck
    "2300000024000000006c086622",                                        // plain
    "240000002600000002fbf477c0",                                        // underlined
    "26000000270000000031ed45c3",                                        // plain
  ]

  expect codec.hex(clean_file(parse_bill(`a[-b[^n^]-]\n{+€+}`))) == expected.join("")
}
