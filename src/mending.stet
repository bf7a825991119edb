// Rewrites a damaged piece in memory, so that it can be read like any other. No byte moves, so the
// formats and footnotes that are attached to file positions stay with their characters.
import ./encoding
import ./footnote_table { reference_letter }
import ./piece_table { Piece }

const replacement_character = 0xfffd

// `references` has the positions that the footnote table gives.
pub fn mend(edit file: [u8], piece: Piece, references: Set<u32>) {
  require piece.span.end <= file.size
  claim every at in 0..file.size { piece.span.has(at) or file[at] == (old file)[at] }

  // This comes first, since a reference's bytes may have become half of a surrogate pair.
  restore_references(edit file, piece, references)
  if piece.encoding is :two_bytes { replace_stray_pairs(edit file, piece) }
}

fn restore_references(edit file: [u8], piece: Piece, references: Set<u32>) {
  require piece.span.end <= file.size

  var at = piece.span.start
  while piece.span.end - at >= piece.encoding.unit_size {
    if references.has(at) {
      file[at] = u8(Int(reference_letter))
      if piece.encoding is :two_bytes { file[at + 1] = 0 }
    }

    at += piece.encoding.unit_size
  }
}

// Damage can't change a piece's size, so an odd byte at its end is left for the reader to refuse.
fn replace_stray_pairs(edit file: [u8], piece: Piece) {
  require piece.span.end <= file.size

  var at = piece.span.start
  while piece.span.end - at >= 2 {
    if encoding.first_letter(file[at..piece.span.end], :two_bytes) is some(decoded) {
      at += decoded.size
    } else {
      file.store_le16(at, replacement_character)
      at += 2
    }
  }
}
