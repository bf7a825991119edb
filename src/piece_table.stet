// The piece table, which lists stretches of the file in the order that they're read.
import crc
import ./encoding { Encoding }
import ./span { Span }

pub const record_size = 13

pub data Piece { span: Span, encoding: Encoding }

// Joins each piece to the one before it, where it carries on from there in the same encoding.
pub fn joined(parts: [Piece]) -> List<Piece> {
  var pieces = List<Piece>()
  for part in parts {
    if pieces.last() is some(last)
        and last.span.end == part.span.start
        and last.encoding == part.encoding {
      pieces[pieces.size - 1] = Piece { ..part, span: Span { ..part.span, start: last.span.start } }
    } else {
      pieces.push(part)
    }
  }

  pieces
}

// Each record has a checksum of the piece's text, which has to be in the file already.
pub fn append_records(edit file: List<u8>, pieces: [Piece]) {
  for piece in pieces {
    text = file.slice(piece.span.start, piece.span.end) else panic("text is saved before its piece")
    checksum = crc.crc32(0, text)
    file.put_le32(piece.span.start)
    file.put_le32(piece.span.end)
    file.push(piece.encoding.unit_size)
    file.put_le32(checksum)
  }
}

pub data Record { piece: Piece, checksum: u32 }

pub fn read_record(record: [u8]) -> Record? {
  span = try Span.of(try record.le32(0), try record.le32(4))
  encoding = try Encoding.all.first_where(each => record.get(8) == each.unit_size)
  Record { piece: Piece { span, encoding }, checksum: try record.le32(9) }
}

// Returns the piece's bytes, or none if they aren't the ones that were saved.
pub fn Record.text_in(self, file: [u8]) -> [u8]? {
  text = try file.slice(@piece.span.start, @piece.span.end)
  if crc.crc32(0, text) == @checksum { text } else { none }
}

// Formats are attached to file positions, so two characters can't be stored in the same bytes.
pub fn any_overlap(pieces: [Piece]) -> Bool {
  spans = pieces.map(piece => piece.span).sorted_by(span => span.start)
  for index in 1..spans.size {
    if spans[index - 1].overlaps(spans[index]) { return true }
  }

  false
}
