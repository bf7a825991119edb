// How pieces and the places of their characters fit together.
part of piece_table

pub spec fn spans_of(pieces: [Piece]) -> [Span] { pieces.map(piece => piece.span) }

// The characters of whole pieces have just those pieces' bytes.
pub proof fn places_fill_pieces(file: [u8], pieces: [Piece], at: Int) {
  require are_whole(file, pieces)
  claim depth(spans_of(places_in(file, pieces)), at) == depth(spans_of(pieces), at)

  last = pieces.last() else return
  rest = pieces[..pieces.size - 1]
  places_fill_pieces(file, rest, at)
  places_fill_piece(file, last, last.span.start, at)
}

proof fn places_fill_piece(file: [u8], piece: Piece, start: Int, at: Int) {
  decreases piece.span.end - start
  require is_whole_from(file, piece, start)
  claim depth(spans_of(places_from(file, piece, start)), at) == Int(start <= at < piece.span.end)

  if place_at(file, piece, start) is some(place) {
    places_fill_piece(file, piece, place.span.end, at)
  }
}

spec fn continues(part: Piece, last: Piece) -> Bool {
  last.span.end == part.span.start and last.encoding == part.encoding
}

spec fn join(last: Piece, part: Piece) -> Piece {
  Piece { ..part, span: Span { ..part.span, start: min(last.span.start, part.span.start) } }
}

proof fn one_more_part(pieces: [Piece], places: [Piece], part: Piece) {
  require is_joined_from(pieces, places)
  claim is_joined_from(pieces + [part], places + [part])
  claim if pieces.last() is some(last) and continues(part, last) {
    is_joined_from(pieces.with_item_at(pieces.size - 1, join(last, part)), places + [part])
  }

  prove every file: List<u8> {
    if (places + [part]).all(place => is_place(file, place)) {
      are_whole(file, pieces)
        and places_in(file, pieces) == places
        and is_whole_from(file, part, part.span.start)
        and places_from(file, part, part.span.start) == [part]
    }
  }

  last = pieces.last() else return
  if not continues(part, last) { return }
  rest = pieces[..pieces.size - 1]
  longer = rest + [join(last, part)]
  prove pieces == rest + [last] and pieces.with_item_at(pieces.size - 1, join(last, part)) == longer
  prove every file: List<u8> {
    if (places + [part]).all(place => is_place(file, place)) {
      are_whole(file, longer) and places_in(file, longer) == places + [part]
    }
  } by {
    one_more_letter(file, last, part, last.span.start)
  }
}

proof fn one_more_letter(file: [u8], last: Piece, part: Piece, start: Int) {
  decreases last.span.end - start
  require continues(part, last) and is_place(file, part) and is_whole_from(file, last, start)
  claim is_whole_from(file, join(last, part), start)
  claim places_from(file, join(last, part), start) == places_from(file, last, start) + [part]

  if place_at(file, last, start) is some(place) {
    one_more_letter(file, last, part, place.span.end)
  }
}

pub proof fn letter_has_a_place(file: [u8], place: Piece, letter: Char) {
  require holds_letter(file, place, letter)
  claim is_place(file, place)
}
