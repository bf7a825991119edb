// Why a file that has been saved gives the same bill.
part of writer

spec fn can_be_tables(pieces: [Piece], records: [FormatRecord], tables_at: Int) -> Bool {
  span.are_apart(piece_table.spans_of(pieces))
    and pieces.all(piece => 32 <= piece.span.start and piece.span.end <= tables_at)
    and records.all(record => record.format is not :uncertain)
}

spec fn has_tables(
  file: [u8],
  pieces: [Piece],
  footnotes: [Footnote],
  records: [FormatRecord],
) -> Bool {
  layout.layout_of(file) is some(found)
    and piece_table.pieces_of(found.pieces) == pieces
    and found.pieces.all(entry => entry.is_intact(file))
    and found.footnotes == footnotes
    and found.records == records.map(record => some(record))
}

// Nothing after the header has changed, though there may be more.
spec fn keeps_text(file: [u8], earlier: [u8]) -> Bool {
  32 <= earlier.size <= file.size and file[32..].starts_with(earlier[32..])
}

// Each character is in its place, and has a record of its own.
spec fn is_saved(text: [Character], places: [Piece], file: [u8], records: [FormatRecord]) -> Bool {
  places.size == text.size and every i, place in places {
    place.span.start >= 32
      and holds_letter(file, place, letter_of(text[i].glyph))
      and records.has(FormatRecord { span: place.span, format: text[i].format })
  }
}

// The body is saved, and so is each footnote whose places are in `notes`.
spec fn are_saved(
  whole: Bill,
  body: [Piece],
  notes: [List<Piece>],
  file: [u8],
  records: [FormatRecord],
) -> Bool {
  is_saved(whole.body, body, file, records)
    and notes.size <= whole.footnotes.size
    and every row, places in notes { is_saved(whole.footnotes[row], places, file, records) }
}

proof fn all_stay_saved(
  whole: Bill,
  body: [Piece],
  notes: [List<Piece>],
  file: [u8],
  records: [FormatRecord],
  later: [u8],
  more_records: [FormatRecord],
) {
  require are_saved(whole, body, notes, file, records)
    and keeps_text(later, file)
    and more_records.starts_with(records)
  claim are_saved(whole, body, notes, later, more_records)
}

// The places have the bytes that the text had already, and the new ones in start..end. The records
// have gained the same bytes.
spec fn adds_bytes(
  places: [Piece],
  text: [Character],
  start: Int,
  end: Int,
  earlier_records: [FormatRecord],
  records: [FormatRecord],
) -> Bool {
  every at: u32 {
    added = depth(piece_table.spans_of(places), at)
    added == count_stored_at(text, at) + Int(start <= at < end)
      and depth(format_table.spans_of(records), at)
        == depth(format_table.spans_of(earlier_records), at) + added
  }
}

// The same, for the body and the first `count` footnotes together.
spec fn has_each_byte(
  pieces: [Piece],
  records: [FormatRecord],
  whole: Bill,
  count: Int,
  start: Int,
  end: Int,
) -> Bool {
  0 <= count <= whole.footnotes.size and every at: u32 {
    used = depth(piece_table.spans_of(pieces), at)
    used == depth(format_table.spans_of(records), at)
      and used
        == count_stored_at(whole.body, at)
          + whole.footnotes[..count].sum(text => count_stored_at(text, at))
          + Int(start <= at < end)
  }
}

spec fn count_pieces(footnotes: [Footnote]) -> Int {
  footnotes.sum(footnote => Int(footnote.piece_count))
}

// The pieces are the body's and then each footnote's, where `notes` has the footnotes' places.
spec fn has_pieces(
  pieces: [Piece],
  footnotes: [Footnote],
  body: [Piece],
  notes: [List<Piece>],
) -> Bool {
  opaque
  size = pieces.size - count_pieces(footnotes)
  0 <= size <= pieces.size
    and notes.size == footnotes.size
    and is_joined_from(pieces[..size], body)
    and is_joined_from(pieces, body + notes.flat_map(places => places))
    and every row, places in notes {
      first = size + count_pieces(footnotes[..row])
      end = first + footnotes[row].piece_count
      0 <= first <= end <= pieces.size and is_joined_from(pieces[first..end], places)
    }
}

proof fn one_more_footnote(
  pieces: [Piece],
  footnotes: [Footnote],
  body: [Piece],
  notes: [List<Piece>],
  more: [Piece],
  footnote: Footnote,
  places: [Piece],
) {
  require has_pieces(pieces, footnotes, body, notes)
    and is_joined_from(more, places)
    and footnote.piece_count == more.size
  claim has_pieces(pieces + more, footnotes + [footnote], body, notes + [places])
}

// Each footnote is attached to its own reference.
spec fn has_references(footnotes: [Footnote], text: [Character], places: [Piece]) -> Bool {
  text.size <= places.size
    and footnotes.size == count_references(text)
    and (every i, character in text {
      if character.glyph is :reference {
        footnotes.get(count_references(text[..i]))?.reference == places[i].span.start
      }
    })
    and every row in 0..footnotes.size {
      any i, character in text {
        character.glyph is :reference and count_references(text[..i]) == row
      }
    }
}

proof fn stored_once(whole: Bill, file: [u8], size: Int, pieces: [Piece]) {
  require whole.is_stored_in(file) and 32 <= file.size <= size
  require every at: u32 {
    depth(piece_table.spans_of(pieces), at)
      == whole.count_stored_at(at) + Int(file.size <= at < size)
  }

  claim span.are_apart(piece_table.spans_of(pieces))
  claim every piece in pieces { 32 <= piece.span.start and piece.span.end <= size }

  prove every at: u32 { 32 <= at < file.size or whole.count_stored_at(at) == 0 }

  prove every piece in pieces {
    depth(piece_table.spans_of(pieces), piece.span.start) >= 1
      and depth(piece_table.spans_of(pieces), piece.span.end - 1) >= 1
  }
}

proof fn reads_back(
  whole: Bill,
  file: [u8],
  pieces: [Piece],
  footnotes: [Footnote],
  records: [FormatRecord],
  characters: [FormatRecord],
  body: [Piece],
  notes: [List<Piece>],
) {
  require has_tables(file, pieces, footnotes, records)
    and has_pieces(pieces, footnotes, body, notes)
  require has_references(footnotes, whole.body, body) and notes.size == whole.footnotes.size
  require are_saved(whole, body, notes, file, characters)
  require every character in characters {
    format_table.format_from(records, character.span) == character.format
  }

  claim layout.layout_of(file) is some(found) and found.is_readable(file)
  claim every recovered: Bill {
    if layout.layout_of(file) is some(found) and found.gives_bill(file, recovered) {
      recovered.reads_like(whole)
    }
  }

  found = layout.layout_of(file) else return
  places_are_read(whole, file, found, characters, body, notes)
  prove layout.present(found.records) == records
  layout.pieces_are_well_placed(file, found)
  layout.body_is_apart(file, found)
  rows_are_found(footnotes, whole.body, body)
  prove found.is_readable(file)
  prove every recovered: Bill {
    if found.gives_bill(file, recovered) { recovered.reads_like(whole) }
  } by {
    same_bill(recovered, whole, file, found, characters, body, notes)
  }
}

// Looking a character's position up in the footnote table finds its own footnote, if it has one.
spec fn finds_rows(footnotes: [Footnote], text: [Character], places: [Piece]) -> Bool {
  text.size == places.size and every i, place in places {
    row = footnotes.find_where(footnote => footnote.reference == place.span.start)
    if text[i].glyph is :reference { row == count_references(text[..i]) } else { row is none }
  }
}

proof fn rows_are_found(footnotes: [Footnote], text: [Character], places: [Piece]) {
  require has_references(footnotes, text, places) and text.size == places.size
  require every i, a in places {
    every j, b in places { i == j or a.span.start != b.span.start }
  }

  claim finds_rows(footnotes, text, places)

  prove every i, place in places {
    every row, footnote in footnotes {
      (footnote.reference == place.span.start)
        == (text[i].glyph is :reference and count_references(text[..i]) == row)
    }
  }
}

proof fn same_bill(
  recovered: Bill,
  whole: Bill,
  file: [u8],
  found: Layout,
  characters: [FormatRecord],
  body: [Piece],
  notes: [List<Piece>],
) {
  require found.gives_bill(file, recovered)
    and found.body_places(file) == body
    and notes.size == whole.footnotes.size
  require has_references(found.footnotes, whole.body, body)
    and finds_rows(found.footnotes, whole.body, body)
  require is_saved(whole.body, body, file, characters)
  require every row, places in notes {
    found.footnote_places(file, row) == places
      and is_saved(whole.footnotes[row], places, file, characters)
  }

  require every character in characters {
    format_table.format_from(layout.present(found.records), character.span) == character.format
  }

  claim recovered.reads_like(whole)

  same_letters(recovered.body, whole.body, file, found, body, characters)
  prove every i in 0..body.size {
    (recovered.body[i].glyph is :reference) == (whole.body[i].glyph is :reference)
  }

  prove every i in 0..=body.size {
    count_references(recovered.body[..i]) == count_references(whole.body[..i])
  }

  prove recovered.footnotes.size == whole.footnotes.size
  prove every i, character in whole.body {
    if character.glyph is :reference {
      row = count_references(whole.body[..i])
      row < notes.size and found.gives_text(file, notes[row], recovered.footnotes[row])
    }
  }

  // The proof is slow without this step.
  prove every row, places in notes { found.gives_text(file, places, recovered.footnotes[row]) }
  prove every row in 0..notes.size {
    bill.reads_alike(recovered.footnotes[row], whole.footnotes[row])
  } by {
    same_letters(
      recovered.footnotes[row],
      whole.footnotes[row],
      file,
      found,
      notes[row],
      characters,
    )
    same_glyphs(recovered.footnotes[row], whole.footnotes[row])
  }
}

// A reference is stored as a letter, so only text with no references is settled by its letters.
proof fn same_glyphs(a: [Character], b: [Character]) {
  require a.size == b.size and every i in 0..a.size {
    letter_of(a[i].glyph) == letter_of(b[i].glyph) and a[i].format == b[i].format
  }

  require a.count(each => each.glyph is :reference) == 0
    and b.count(each => each.glyph is :reference) == 0
  claim bill.reads_alike(a, b)
}

proof fn places_are_read(
  whole: Bill,
  file: [u8],
  found: Layout,
  characters: [FormatRecord],
  body: [Piece],
  notes: [List<Piece>],
) {
  require has_pieces(piece_table.pieces_of(found.pieces), found.footnotes, body, notes)
    and notes.size == whole.footnotes.size
  require are_saved(whole, body, notes, file, characters)
  claim 0 <= found.first_piece(0) <= found.pieces.size
    and piece_table.are_whole(file, piece_table.pieces_of(found.pieces))
  claim found.body_places(file) == body
  claim every row, places in notes { found.footnote_places(file, row) == places }

  prove every row, places in notes { places.all(place => piece_table.is_place(file, place)) } by {
    prove every i, place in places { piece_table.is_place(file, place) } by {
      piece_table.letter_has_a_place(file, place, letter_of(whole.footnotes[row][i].glyph))
    }
  }

  prove (body + notes.flat_map(places => places)).all(place => piece_table.is_place(file, place))
  prove every row, places in notes { found.footnote_places(file, row) == places }
}

proof fn same_letters(
  recovered: [Character],
  text: [Character],
  file: [u8],
  found: Layout,
  places: [Piece],
  characters: [FormatRecord],
) {
  require found.gives_text(file, places, recovered) and is_saved(text, places, file, characters)
  require every character in characters {
    format_table.format_from(layout.present(found.records), character.span) == character.format
  }

  claim recovered.size == text.size and every i in 0..text.size {
    letter_of(recovered[i].glyph) == letter_of(text[i].glyph)
      and recovered[i].format == text[i].format
  }
}
