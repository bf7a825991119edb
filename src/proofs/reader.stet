// Why the bill that's put together is the one that the layout gives.
part of reader

pub spec fn Tables.layout(self) -> Layout {
  Layout { pieces: @pieces, footnotes: @footnotes, records: @records }
}

// The footnotes from this row on have their pieces and their text, and no two share a reference.
spec fn can_read_rows(file: [u8], found: Layout, row: Int) -> Bool {
  0 <= row
    and 0 <= found.first_piece(row) <= found.pieces.size
    and has_text(file, found.pieces[found.first_piece(row)..])
    and every i in row..found.footnotes.size {
      every j in i + 1..found.footnotes.size {
        found.footnotes[i].reference != found.footnotes[j].reference
      }
    }
}

// `texts` has the footnotes from this row on, and no others.
spec fn has_rows(texts: Map<u32, List<Character>>, file: [u8], found: Layout, row: Int) -> Bool {
  0 <= row
    and (every i in row..found.footnotes.size {
      texts.get(found.footnotes[i].reference) is some(text)
        and found.gives_text(file, found.footnote_places(file, i), text)
    })
    and every position, text in texts {
      text.all(character => character.glyph is :letter(_))
        and any i in row..found.footnotes.size { found.footnotes[i].reference == position }
    }
}

proof fn one_more_row(file: [u8], found: Layout, row: Int) {
  require 0 <= row < found.footnotes.size and can_read_rows(file, found, row + 1)
  claim found.first_piece(row) == found.first_piece(row + 1) - found.footnotes[row].piece_count
  claim can_read_rows(file, found, row)
    == (found.first_piece(row) >= 0
      and has_text(file, found.pieces[found.first_piece(row)..found.first_piece(row + 1)])
      and every j in row + 1..found.footnotes.size {
        found.footnotes[j].reference != found.footnotes[row].reference
      })

  claim if can_read_rows(file, found, 0) { can_read_rows(file, found, row) }
}

// The position by which a footnote could be attached to this character.
spec fn anchor(character: Character) -> u32? {
  if character.glyph is :letter('\u{2}') { character.stored?.span.start } else { none }
}

spec fn has_distinct_starts(text: [Character]) -> Bool {
  every i in 0..text.size {
    every j in i + 1..text.size {
      anchor(text[i]) is none or anchor(text[i]) != anchor(text[j])
    }
  }
}

spec fn is_attached(bill: Bill, body: [Character], texts: Map<u32, List<Character>>) -> Bool {
  bill.body.size == body.size and every i, was in body {
    if anchor(was) is some(position) and texts.get(position) is some(text) {
      bill.body[i] == Character { ..was, glyph: :reference } and bill.footnote_at(i) == text
    } else {
      bill.body[i] == was
    }
  }
}

proof fn references_are_found(
  file: [u8],
  found: Layout,
  body: [Character],
  texts: Map<u32, List<Character>>,
) {
  require is_text_at(body, file, found.body_places(file))
    and body.all(character => character.glyph is :letter(_))
  require has_rows(texts, file, found, 0)
  claim every i, place in found.body_places(file) {
    anchor(body[i])
      == if piece_table.holds_letter(file, place, '\u{2}') { some(place.span.start) } else { none }
  }

  claim (every position, _ in texts {
    any character in body { anchor(character) == position }
  })
    == every footnote in found.footnotes {
      any place in found.body_places(file) {
        place.span.start == footnote.reference and piece_table.holds_letter(file, place, '\u{2}')
      }
    }
}

proof fn attached_bill_is_given(
  file: [u8],
  found: Layout,
  body: [Character],
  texts: Map<u32, List<Character>>,
  bill: Bill,
) {
  require found.gives_text(file, found.body_places(file), body)
    and body.all(character => character.glyph is :letter(_))
  require has_rows(texts, file, found, 0) and is_attached(bill, body, texts)
  require every position, _ in texts {
    any character in body { anchor(character) == position }
  }

  require every i, a in found.body_places(file) {
    every j, b in found.body_places(file) { i == j or a.span.start != b.span.start }
  }

  claim found.gives_bill(file, bill)

  prove every i, place in found.body_places(file) {
    if texts.has(place.span.start) { anchor(body[i]) == place.span.start }
  }
}

spec fn entries_at(entries: [PieceEntry], at: Int) -> Int {
  claim result == span.depth(piece_table.spans_of(pieces_of(entries)), at)

  entries.count(entry => entry.piece.span.has(at))
}

spec fn count_in_texts(texts: Map<u32, List<Character>>, at: Int) -> Int {
  texts.values().sum(text => count_stored_at(text, at))
}

// These texts are stored in the bytes of these pieces.
spec fn are_stored_in(texts: Map<u32, List<Character>>, file: [u8], entries: [PieceEntry]) -> Bool {
  (every _, text in texts { bill.text_is_in(text, file) })
    and every at: u32 { count_in_texts(texts, at) == entries_at(entries, at) }
}

// The bill has each of these characters once, and no others.
spec fn is_made_of(whole: Bill, body: [Character], texts: Map<u32, List<Character>>) -> Bool {
  (every text in whole.footnotes {
    any _, was in texts { text == was }
  })
    and every at: u32 {
      whole.count_stored_at(at) == count_stored_at(body, at) + count_in_texts(texts, at)
    }
}

proof fn text_is_stored(text: [Character], file: [u8], entries: [PieceEntry]) {
  require has_text(file, entries) and is_text_at(text, file, places_in(file, pieces_of(entries)))
  require every entry in entries { entry.piece.span.start >= 32 }
  claim bill.text_is_in(text, file)
  claim every at: u32 { count_stored_at(text, at) == entries_at(entries, at) }

  places = places_in(file, pieces_of(entries))
  prove every at: u32 {
    span.depth(piece_table.spans_of(places), at) == entries_at(entries, at)
  } by {
    piece_table.places_fill_pieces(file, pieces_of(entries), at)
  }

  prove every place in places { entries_at(entries, place.span.start) >= 1 }
}

// Once the body and the footnotes have been read, all that's left is to attach them.
proof fn parts_make_the_bill(
  file: [u8],
  found: Layout,
  body: [Character],
  texts: Map<u32, List<Character>>,
) {
  require layout.are_well_placed(found.pieces, file)
    and can_read_rows(file, found, 0)
    and has_text(file, found.pieces)
  require found.gives_text(file, found.body_places(file), body)
    and body.all(character => character.glyph is :letter(_))
  require has_rows(texts, file, found, 0)
    and are_stored_in(texts, file, found.pieces[found.first_piece(0)..])
  claim has_distinct_starts(body)
  claim found.is_readable(file) == every position, _ in texts {
    any character in body { anchor(character) == position }
  }

  claim every whole: Bill {
    if found.is_readable(file)
        and is_attached(whole, body, texts)
        and is_made_of(whole, body, texts) {
      found.gives_bill(file, whole)
        and whole.is_stored_in(file)
        and every at: u32 { whole.count_stored_at(at) == entries_at(found.pieces, at) }
    }
  }

  size = found.first_piece(0)
  layout.body_is_apart(file, found)
  references_are_found(file, found, body, texts)
  text_is_stored(body, file, found.pieces[..size])
  prove every at: u32 {
    entries_at(found.pieces[..size], at) + entries_at(found.pieces[size..], at) <= 1
  }

  prove every whole: Bill {
    if found.is_readable(file) and is_attached(whole, body, texts) { found.gives_bill(file, whole) }
  } by {
    attached_bill_is_given(file, found, body, texts, whole)
  }
}
