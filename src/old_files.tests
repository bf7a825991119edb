// Damaged files that the owner supplied, spelled out field by field as in FORMAT.md. They keep
// their own checksums, so no byte comes from this program's writer.

const plain = 0
const struck = 1
const underlined = 2

// The second and third pieces are damaged: "twenty" has become "twinty", and the reference has
// become "#". The deleted word SECRET lies between two pieces.
pub fn two_damaged_pieces() -> List<u8> {
  concat([
    header(tables_at: 101, pieces: 4, footnotes: 1, records: 6),
    checksums(of_tables: 0x7a2f6469, of_header: 0x1a045902),
    " dollars.#",    // 32..42
    "Set in 1952.",  // 42..54
    "      ",
    "ntwinty",  // 60..67
    "SECRET  ",
    "The annual toll is te",  // 75..96
    "     ",
    piece(75, 96, width: 1, checksum: 0x112f5521),
    piece(60, 67, width: 1, checksum: 0x62666267),
    piece(32, 42, width: 1, checksum: 0x64656666),
    piece(42, 54, width: 1, checksum: 0x7d05026e),
    footnote(reference: 41, pieces: 1),
    record(72, 94, plain, checksum: 0x380f1359),
    record(32, 42, plain, checksum: 0x1564453f),
    record(61, 69, underlined, checksum: 0x5e781458),
    record(94, 101, struck, checksum: 0x54704270),
    record(60, 61, struck, checksum: 0x2b695537),
    record(42, 57, plain, checksum: 0x6f542f56),
  ])
}

// The footnote's piece is damaged, so that a space has become half of a surrogate pair. The second
// formatting record, which was the footnote's, is cut off.
pub fn damaged_footnote() -> List<u8> {
  concat([
    header(tables_at: 86, pieces: 2, footnotes: 1, records: 2),
    checksums(of_tables: 0x4c6d7068, of_header: 0x362a5c2f),
    " ".repeat(14),
    "Section 50 is repealed.\u{2}",                       // 46..70
    two_bytes("See") + [0x20, 0xd8] + two_bytes("§ 4."),  // 70..86
    piece(46, 70, width: 1, checksum: 0x2e644716),
    piece(70, 86, width: 2, checksum: 0x67656866),
    footnote(reference: 69, pieces: 1),
    record(32, 70, plain, checksum: 0x1e095f1a),
  ])
}

// A complete save, and then the text of another that has no tables.
pub fn unfinished_save() -> List<u8> {
  concat([
    header(tables_at: 88, pieces: 1, footnotes: 0, records: 1),
    checksums(of_tables: 0x49765934, of_header: 0x7c2b1a56),
    "x".repeat(15),
    "Each employer shall not sue.",  // 47..75
    "x".repeat(13),
    piece(47, 75, width: 1, checksum: 0x2815434f),
    record(43, 75, plain, checksum: 0x61233f19),
    " Nor shall a union.",
  ])
}

fn header(tables_at: u32, pieces: u32, footnotes: u32, records: u32) -> List<u8> {
  concat(["OLDBILL1", numbers([tables_at, pieces, footnotes, records])])
}

fn checksums(of_tables: u32, of_header: u32) -> List<u8> { numbers([of_tables, of_header]) }

fn piece(start: u32, end: u32, width: u8, checksum: u32) -> List<u8> {
  numbers([start, end]) + [width] + numbers([checksum])
}

fn footnote(reference: u32, pieces: u32) -> List<u8> { numbers([reference, pieces]) }

fn record(start: u32, end: u32, format: u8, checksum: u32) -> List<u8> {
  numbers([start, end]) + [format] + numbers([checksum])
}

fn numbers(values: [u32]) -> List<u8> { values.flat_map(value => value.le_bytes()) }

fn two_bytes(text: Str) -> List<u8> {
  text.char_list().flat_map(letter => u16(Int(letter)).le_bytes())
}
