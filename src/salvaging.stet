// Reads what's left of a bill whose text is damaged.
import crc
import ./bill { Character }
import ./mending
import ./reader { Recovered }
import ./span { Span }

// `damaged` has the bytes of each piece whose text fails its checksum, in file order.
pub type Salvaged { pub readonly recovered: Recovered, pub readonly damaged: List<Span> }

pub fn Salvaged.is_damaged(self, character: Character) -> Bool {
  place = character.stored else return false
  index = @damaged.partition_point(span => span.end <= place.span.start)
  @damaged.get(index) is some(span) and span.overlaps(place.span)
}

// The usual reader takes over once the damaged pieces are mended, and refuses any other fault.
pub fn salvage(take file: List<u8>) -> Salvaged {
  var tables = reader.read_tables(file), damaged = List<Span>()
  references = Set.of(tables.footnotes.map(footnote => footnote.reference))
  for edit record in tables.pieces {
    if record.text_in(file) is not none { continue }
    mending.mend(edit file, record.piece, references)
    record.checksum = crc.crc32(0, file[record.piece.span.start..record.piece.span.end])
    damaged.push(record.piece.span)
  }

  damaged.sort_by(span => span.start)
  Salvaged { recovered: reader.recover_with(file, tables), damaged }
}
