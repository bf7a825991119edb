// The footnote table, which attaches each footnote to the file position of its reference.

pub const entry_size = 8

// What's stored for a reference. It's an ordinary character unless a footnote is attached to it.
pub const reference_letter: Char = '\u{2}'

// The piece table has the body's pieces, and then those of each footnote in this table's order.
pub data Footnote { reference: u32, piece_count: u32 }

// What FORMAT.md says an entry means.
pub spec fn footnote_in(entry: [u8]) -> Footnote? {
  Footnote { reference: try entry.le32(0), piece_count: try entry.le32(4) }
}

pub spec fn footnotes_in(table: [u8]) -> [Footnote?] {
  range_list(0, table.size / 8).map(i => footnote_in(table[8 * i..8 * i + 8]))
}

pub fn append_entries(edit file: List<u8>, footnotes: [Footnote]) {
  claim file.starts_with(old file) and file.size == old file.size + 8 * footnotes.size
  claim footnotes_in(file[old file.size..]) == footnotes.map(footnote => some(footnote))

  for index, footnote in footnotes {
    invariant file.starts_with(old file) and file.size == old file.size + 8 * index

    file.put_le32(footnote.reference)
    file.put_le32(footnote.piece_count)
  }
}

pub fn read_entry(entry: [u8]) -> Footnote? {
  claim result == footnote_in(entry)

  Footnote { reference: try entry.le32(0), piece_count: try entry.le32(4) }
}
