// Why a file that has been saved gives the same bill.
part of writer

spec fn can_be_tables(pieces: [Piece], runs: [Run], tables_at: Int) -> Bool {
  span.are_apart(piece_table.spans_of(pieces))
    and pieces.all(piece => 32 <= piece.span.start and piece.span.end <= tables_at)
    and runs.all(run => run.format is not :uncertain)
}

spec fn has_tables(file: [u8], pieces: [Piece], footnotes: [Footnote], runs: [Run]) -> Bool {
  layout.layout_of(file) is some(found)
    and piece_table.pieces_of(found.pieces) == pieces
    and found.pieces.all(record => record.is_intact(file))
    and found.footnotes == footnotes
    and found.runs == runs.map(run => some(run))
}
