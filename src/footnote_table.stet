// The footnote table, which attaches each footnote to the file position of its reference.

pub const record_size = 8

// What's stored for a reference. It's an ordinary character unless a footnote is attached to it.
pub const reference_letter: Char = '\u{2}'

// The piece table has the body's pieces, and then those of each footnote in this table's order.
pub data Footnote { reference: u32, piece_count: u32 }

pub fn append_records(edit file: List<u8>, footnotes: [Footnote]) {
  for footnote in footnotes {
    file.put_le32(footnote.reference)
    file.put_le32(footnote.piece_count)
  }
}

pub fn read_record(record: [u8]) -> Footnote? {
  Footnote { reference: try record.le32(0), piece_count: try record.le32(4) }
}
