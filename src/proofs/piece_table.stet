// How pieces and the places of their characters fit together.
part of piece_table

pub spec fn spans_of(pieces: [Piece]) -> [Span] { pieces.map(piece => piece.span) }

// The characters of whole pieces have just those pieces' bytes.
pub proof fn places_fill_pieces(file: [u8], pieces: [Piece], at: Int) {
  require are_whole(file, pieces)
  claim depth(spans_of(places_in(file, pieces)), at) == depth(spans_of(pieces), at)

  last = pieces.last() else return
  rest = pieces[..pieces.size - 1]
  places_fill_pieces(file, rest, at)
  places_fill_piece(file, last, last.span.start, at)
  prove pieces == rest + [last]
  prove places_in(file, pieces) == places_in(file, rest) + places_from(file, last, last.span.start)
}

proof fn places_fill_piece(file: [u8], piece: Piece, start: Int, at: Int) {
  decreases piece.span.end - start
  require is_whole_from(file, piece, start)
  claim depth(spans_of(places_from(file, piece, start)), at) == Int(start <= at < piece.span.end)

  if place_at(file, piece, start) is some(place) {
    places_fill_piece(file, piece, place.span.end, at)
  }
}
