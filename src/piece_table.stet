// The piece table, which lists stretches of the file in the order that they're read.
part proofs/piece_table

import crc
import ./encoding { Encoding }
import ./span { Span, are_apart, depth }

pub const entry_size = 13

// One bad byte puts its whole piece in doubt, so no longer piece is saved. Any size is read.
const max_saved_size = 512

pub data Piece { span: Span, encoding: Encoding }

// A character's place is a piece that has just that character.
pub spec fn holds_letter(file: [u8], place: Piece, letter: Char) -> Bool {
  place.span.end <= file.size
    and file[place.span.start..place.span.end] == encoding.bytes_of(letter, place.encoding)
}

// The place of the character that begins at `start`, if a whole one does.
pub spec fn place_at(file: [u8], piece: Piece, start: Int) -> Piece? {
  claim if result is some(place) {
    place.encoding == piece.encoding
      and place.span.start == start
      and piece.span.contains(place.span)
  }

  if not piece.span.start <= start < piece.span.end <= file.size { return none }
  decoded = try encoding.first_letter(file[start..piece.span.end], piece.encoding)
  Piece { ..piece, span: Span { start: u32(start), end: u32(start + decoded.size) } }
}

// From `start` on, the piece is made of whole characters.
pub spec fn is_whole_from(file: [u8], piece: Piece, start: Int) -> Bool {
  decreases piece.span.end - start

  place = place_at(file, piece, start) else return start == piece.span.end
  is_whole_from(file, piece, place.span.end)
}

pub spec fn places_from(file: [u8], piece: Piece, start: Int) -> [Piece] {
  decreases piece.span.end - start

  place = place_at(file, piece, start) else return []
  [place] + places_from(file, piece, place.span.end)
}

pub spec fn are_whole(file: [u8], pieces: [Piece]) -> Bool {
  every piece in pieces { is_whole_from(file, piece, piece.span.start) }
}

// The places of these pieces' characters, in reading order.
pub spec fn places_in(file: [u8], pieces: [Piece]) -> [Piece] {
  pieces.flat_map(piece => places_from(file, piece, piece.span.start))
}

// In any file where these are the places of characters, the pieces read as just those characters.
pub spec fn is_joined_from(pieces: [Piece], places: [Piece]) -> Bool {
  opaque
  every file: List<u8> {
    if places.all(place => is_place(file, place)) {
      are_whole(file, pieces) and places_in(file, pieces) == places
    }
  }
}

pub spec fn is_place(file: [u8], piece: Piece) -> Bool {
  place_at(file, piece, piece.span.start) == piece
}

pub spec fn are_short(pieces: [Piece]) -> Bool {
  every piece in pieces { piece.span.end - piece.span.start <= 512 }
}

// Joins each piece to the one before it, where it carries on from there in the same encoding and
// there's room for all of it.
pub fn joined(parts: [Piece]) -> List<Piece> {
  claim is_joined_from(result, parts) and result.size <= parts.size
  claim every at: u32 { depth(spans_of(result), at) == depth(spans_of(parts), at) }
  claim if are_short(parts) { are_short(result) }

  var pieces = List<Piece>()
  for index, part in parts {
    proof one_more_part(pieces, parts[..index], part)
    if pieces.last() is some(last)
        and last.span.end == part.span.start
        and last.encoding == part.encoding
        and part.span.end - last.span.start <= max_saved_size {
      pieces[pieces.size - 1] = Piece { ..part, span: Span { ..part.span, start: last.span.start } }
    } else {
      pieces.push(part)
    }
  }

  pieces
}

// A piece as the table lists it, with a checksum of its text.
pub data PieceEntry { piece: Piece, checksum: u32 }

// What FORMAT.md says an entry means, if it makes sense.
pub spec fn entry_in(entry: [u8]) -> PieceEntry? {
  opaque
  (start, end) = (try entry.le32(0), try entry.le32(4))
  if start >= end or entry.get(8) is not some(1 | 2) { return none }
  encoding: Encoding = if entry[8] == 1 { :one_byte } else { :two_bytes }
  PieceEntry { piece: Piece { span: Span { start, end }, encoding }, checksum: try entry.le32(9) }
}

pub spec fn entries_in(table: [u8]) -> [PieceEntry?] {
  range_list(0, table.size / 13).map(i => entry_in(table[13 * i..13 * i + 13]))
}

pub spec fn pieces_of(entries: [PieceEntry]) -> [Piece] { entries.map(entry => entry.piece) }

// The file has this piece's text, as it was saved.
pub spec fn PieceEntry.is_intact(self, file: [u8]) -> Bool {
  @piece.span.end <= file.size
    and crc.crc32_of(0, file[@piece.span.start..@piece.span.end]) == @checksum
}

// Each entry has a checksum of the piece's text, which has to be in the file already.
pub fn append_entries(edit file: List<u8>, pieces: [Piece]) {
  claim file.starts_with(old file) and file.size == old file.size + 13 * pieces.size
  claim every i, piece in pieces {
    entries_in(file[old file.size..])[i] is some(entry)
      and entry.piece == piece
      and (piece.span.end > old file.size or entry.is_intact(old file))
  }

  for piece in pieces { append_entry(edit file, piece) }
}

fn append_entry(edit file: List<u8>, piece: Piece) {
  claim file.starts_with(old file) and file.size == old file.size + 13
  claim entry_in(file[old file.size..]) is some(entry)
    and entry.piece == piece
    and entry.is_intact(old file)

  text = file.slice(piece.span.start, piece.span.end) else panic("text is saved before its piece")
  checksum = crc.crc32(0, text)
  file.put_le32(piece.span.start)
  file.put_le32(piece.span.end)
  file.push(piece.encoding.unit_size)
  file.put_le32(checksum)
}

pub fn read_entry(entry: [u8]) -> PieceEntry? {
  claim result == entry_in(entry)

  span = try Span.of(try entry.le32(0), try entry.le32(4))
  encoding = try Encoding.all.first_where(each => entry.get(8) == each.unit_size)
  PieceEntry { piece: Piece { span, encoding }, checksum: try entry.le32(9) }
}

// Returns the piece's bytes, or none if they aren't the ones that were saved.
pub fn PieceEntry.text_in(self, file: [u8]) -> [u8]? {
  text = try file.slice(@piece.span.start, @piece.span.end)
  if crc.crc32(0, text) == @checksum { text } else { none }
}

// Formats are attached to file positions, so two characters can't be stored in the same bytes.
pub fn any_overlap(pieces: [Piece]) -> Bool {
  claim result == not are_apart(spans_of(pieces))

  spans = pieces.map(piece => piece.span).sorted_by(span => span.start)
  proof span.apart_in_pairs(spans)

  for index in 1..spans.size {
    invariant every i in 0..index - 1 { spans[i].end <= spans[i + 1].start }

    if spans[index - 1].overlaps(spans[index]) { return true }
  }

  false
}
