// The header, which says where the latest save's tables are. It's all that a fast save rewrites.
import crc

const signature = "OLDBILL1"
pub const size = 32

// The piece, footnote and formatting tables follow one another from `tables_at`. `checksum` covers
// the first two.
pub data Header {
  tables_at: u32,
  piece_count: u32,
  footnote_count: u32,
  run_count: u32,
  checksum: u32,
}

pub fn Header.bytes(self) -> List<u8> {
  var out = copy signature.bytes
  for field in [@tables_at, @piece_count, @footnote_count, @run_count, @checksum] {
    out.put_le32(field)
  }

  out.put_le32(crc.crc32(0, out))
  out
}
