// Reads what's left of a bill whose text is damaged.
part proofs/salvaging

import crc
import ./bill { Bill, Character }
import ./layout { Layout, are_well_placed, damaged_records_in, layout_of }
import ./mending
import ./piece_table { PieceEntry, are_whole, pieces_of }
import ./reader { Recovered }
import ./span { Span }

// `damaged` has the bytes of each piece whose text fails its checksum, in file order.
pub type Salvaged { pub readonly recovered: Recovered, pub readonly damaged: List<Span> }
  claim every i in 0..@damaged.size {
    every j in i + 1..@damaged.size { @damaged[i].end <= @damaged[j].start }
  }

pub fn Salvaged.is_damaged(self, character: Character) -> Bool {
  claim result
    == (character.stored is some(place) and @damaged.any(span => span.overlaps(place.span)))

  place = character.stored else return false
  index = @damaged.partition_point(span => span.end <= place.span.start)
  @damaged.get(index) is some(span) and span.overlaps(place.span)
}

spec fn damaged_spans(file: [u8], entries: [PieceEntry]) -> [Span] {
  entries.filter(entry => not entry.is_intact(file)).map(entry => entry.piece.span)
}

spec fn keeps_sound_pieces(mended: [u8], file: [u8], entries: [PieceEntry]) -> Bool {
  mended.size == file.size and every entry in entries {
    Span { start, end } = entry.piece.span
    if entry.is_intact(file) { mended[start..end] == file[start..end] }
  }
}

// The bill is just what FORMAT.md gives for the file's own tables and sound pieces, along with some
// text in place of each damaged piece's.
spec fn is_left_of(bill: Bill, file: [u8], found: Layout) -> Bool {
  any mended: List<u8> {
    keeps_sound_pieces(mended, file, found.pieces)
      and are_whole(mended, pieces_of(found.pieces))
      and found.gives_bill(mended, bill)
  }
}

// The usual reader takes over once the damaged pieces are mended, and refuses any other fault.
pub fn salvage(take file: List<u8>) -> Salvaged {
  claim if succeeds {
    layout_of(old file) is some(found) and is_left_of(result.recovered.bill, old file, found)
  }

  // Each byte of each piece is in one character, and no other byte is in any.
  claim if succeeds and layout_of(old file) is some(found) {
    every at: u32 {
      result.recovered.bill.count_stored_at(at)
        == found.pieces.count(entry => entry.piece.span.has(at))
    }
  }

  // A character counts as damaged just if it has a byte of a piece that fails its checksum.
  claim if succeeds and layout_of(old file) is some(found) {
    every character: Character {
      if character.stored is some(place) {
        result.is_damaged(character) == any entry in found.pieces {
          not entry.is_intact(old file) and entry.piece.span.overlaps(place.span)
        }
      }
    }
  }

  claim if succeeds { reader.is_trailing_in(old file, result.recovered.trailing) }
  claim if succeeds { layout.damaged_pieces_in(old file) == result.damaged.size }
  claim if succeeds {
    layout.damaged_pieces_in(old file) == result.recovered.damaged_pieces
  }

  claim if succeeds {
    damaged_records_in(old file) == result.recovered.damaged_records
  }

  claim if layout_of(old file) is some(found) and found.is_readable(old file) {
    succeeds and found.gives_bill(old file, result.recovered.bill)
  }

  var tables = reader.read_tables(file)
  spec saved = tables.layout()
  proof layout.pieces_are_well_placed(file, saved)
  references = Set.of(tables.footnotes.map(footnote => footnote.reference))
  var damaged = mend_pieces(edit file, edit tables.pieces, references)
  damaged.sort_by(span => span.start)
  proof span.apart_in_pairs(damaged)
  proof sorted_spans_are_the_damage(damaged, old file, saved.pieces)

  spec resummed = tables.layout()
  var recovered = reader.recover_with(file, tables)
  recovered.damaged_pieces = damaged.size  // The reader saw them only once they were mended.
  proof new_checksums_give_the_same_bill(recovered.bill, old file, saved, file, resummed)
  Salvaged { recovered, damaged }
}

// Mends each damaged piece and gives it a checksum to match. Returns those pieces' bytes.
fn mend_pieces(edit file: [u8], edit entries: [PieceEntry], references: Set<u32>) -> List<Span> {
  proved require are_well_placed(entries, file)
  claim pieces_of(entries) == pieces_of(old entries) and are_well_placed(entries, file)
  claim keeps_sound_pieces(file, old file, old entries)
  claim result == damaged_spans(old file, old entries) and span.are_apart(result)
  claim if result.is_empty() { file == old file and entries == old entries }

  proof span.apart_in_pairs(piece_table.spans_of(pieces_of(entries)))
  var damaged = List<Span>()
  for index in 0..entries.size {
    invariant file.size == old file.size and entries.size == old entries.size
    invariant every i in 0..entries.size { entries[i].piece == (old entries)[i].piece }
    invariant every i, entry in old entries {
      Span { start, end } = entry.piece.span
      if i >= index or entry.is_intact(old file) {
        entries[i] == entry and file[start..end] == (old file)[start..end]
      }
    }

    invariant damaged == damaged_spans(old file, (old entries)[..index])
    invariant if damaged.is_empty() { file == old file and entries == old entries }

    edit entry = entries[index]
    if entry.text_in(file) is not none { continue }
    mending.mend(edit file, entry.piece, references)
    entry.checksum = crc.crc32(0, file[entry.piece.span.start..entry.piece.span.end])
    damaged.push(entry.piece.span)
  }

  damaged
}
