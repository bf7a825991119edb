// Why the bill that's read from the mended file is what's left of the damaged one.
part of salvaging

// Checksums decide whether a file is read, but not what it's read as.
proof fn new_checksums_give_the_same_bill(
  bill: Bill,
  file: [u8],
  found: Layout,
  mended: List<u8>,
  resummed: Layout,
) {
  require pieces_of(resummed.pieces) == pieces_of(found.pieces)
    and resummed.footnotes == found.footnotes
    and resummed.records == found.records
  require keeps_sound_pieces(mended, file, found.pieces)
  require are_whole(mended, pieces_of(resummed.pieces)) and resummed.gives_bill(mended, bill)
  claim is_left_of(bill, file, found)

  prove every first: Int, end: Int {
    found.places(mended, first, end) == resummed.places(mended, first, end)
  }

  prove found.gives_bill(mended, bill)
}

proof fn sorted_spans_are_the_damage(spans: [Span], file: [u8], entries: [PieceEntry]) {
  require is_permutation(spans, damaged_spans(file, entries))
  claim spans.size == entries.count(entry => not entry.is_intact(file))
  claim every entry in entries { entry.is_intact(file) or spans.has(entry.piece.span) }
  claim every bytes in spans {
    any entry in entries { not entry.is_intact(file) and entry.piece.span == bytes }
  }
}
