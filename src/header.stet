// The header, which says where the latest save's tables are. It's all that a fast save rewrites.
import crc

const signature = "OLDBILL1"
pub const size = 32

// The piece, footnote and formatting tables follow one another from `tables_at`. `checksum` covers
// the first two.
pub data Header {
  tables_at: u32,
  piece_count: u32,
  footnote_count: u32,
  record_count: u32,
  checksum: u32,
}

// What FORMAT.md says the first bytes of a file mean, if they're intact.
pub spec fn header_in(file: [u8]) -> Header? {
  if file.size < 32 or file[..8] != "OLDBILL1" or file.le32(28) != crc.crc32_of(0, file[..28]) {
    return none
  }

  Header {
    tables_at: try file.le32(8),
    piece_count: try file.le32(12),
    footnote_count: try file.le32(16),
    record_count: try file.le32(20),
    checksum: try file.le32(24),
  }
}

pub fn Header.bytes(self) -> List<u8> {
  claim result.size == 32 and header_in(result) == self

  var out = copy signature.bytes
  for field in [@tables_at, @piece_count, @footnote_count, @record_count, @checksum] {
    out.put_le32(field)
  }

  out.put_le32(crc.crc32(0, out))
  out
}

pub fn has_signature(file: [u8]) -> Bool { file.starts_with(signature) }

// Returns none if the header is damaged or cut off.
pub fn read(file: [u8]) -> Header? {
  claim result == header_in(file)

  header = Header {
    tables_at: try file.le32(8),
    piece_count: try file.le32(12),
    footnote_count: try file.le32(16),
    record_count: try file.le32(20),
    checksum: try file.le32(24),
  }

  if file.starts_with(header.bytes()) { header } else { none }
}
