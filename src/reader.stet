// Reconstructs a bill from a file. Damage to the formatting table makes passages uncertain, and
// any other damage that touches the bill is refused.
import crc
import ./bill { Bill, Character, count_references }
import ./encoding
import ./footnote_table { Footnote }
import ./format_table { FormatTable, Run }
import ./header
import ./piece_table { Piece }
import ./span { Span }

pub type Unreadable = not_a_bill | header | tables | footnotes | text(Span)

Unreadable is Shown {
  fn text(self) -> LogLine {
    match self {
      :not_a_bill => "it isn't a bill file"
      :header => "the header is damaged"
      :tables => "the piece table or the footnote table is damaged"
      :footnotes => "the footnote table doesn't match the text"
      :text(span) => "the text in bytes {span.start}..{span.end} is damaged"
    }
  }
}

// The latest save's tables. `runs` has the formatting records that the file has room for, with none
// for each that's damaged, and `lost_runs` counts the rest.
pub data Tables {
  pieces: List<piece_table.Record>,
  footnotes: List<Footnote>,
  runs_start: Size,
  runs: List<Run?>,
  lost_runs: Int,
}

pub fn read_tables(file: [u8]) -> Tables {
  if not header.has_signature(file) { fail Unreadable.not_a_bill }
  head = header.read(file) else fail Unreadable.header
  start = Int(head.tables_at)
  footnotes_start = start + Int(head.piece_count) * piece_table.record_size
  runs_start = footnotes_start + Int(head.footnote_count) * footnote_table.record_size
  if start < header.size or runs_start > file.size { fail Unreadable.tables }
  if crc.crc32(0, file[start..runs_start]) != head.checksum { fail Unreadable.tables }

  var pieces = List<piece_table.Record>(), footnotes = List<Footnote>()
  for bytes in file[start..footnotes_start].chunks(piece_table.record_size) {
    record = piece_table.read_record(bytes) else fail Unreadable.tables
    if record.piece.span.start < header.size or record.piece.span.end > start {
      fail Unreadable.tables
    }

    pieces.push(record)
  }

  if piece_table.any_overlap(pieces.map(record => record.piece)) { fail Unreadable.tables }
  for bytes in file[footnotes_start..runs_start].chunks(footnote_table.record_size) {
    footnotes.push(footnote_table.read_record(bytes) else fail Unreadable.tables)
  }

  present = min(Int(head.run_count), (file.size - runs_start) / format_table.record_size)
  runs = List.filled_by(
    present,
    index => format_table.read_record(file, runs_start + index * format_table.record_size),
  )
  Tables { pieces, footnotes, runs_start, runs, lost_runs: head.run_count - present }
}

pub fn read_bill(file: [u8]) -> Bill {
  tables = read_tables(file)
  formats = FormatTable(tables.runs.filter_map(run => run))

  // The footnotes' pieces are at the end of the table, and the body has the rest.
  var pieces = tables.pieces[..], unattached = Map<u32, List<Character>>()
  for _, footnote in reverse tables.footnotes {
    first = pieces.size - footnote.piece_count
    if first < 0 or unattached.has(footnote.reference) { fail Unreadable.footnotes }
    unattached[footnote.reference] = read_text(file, pieces[first..], formats)
    pieces = pieces[..first]
  }

  attach_footnotes(read_text(file, pieces, formats), unattached)
}

// Takes the footnotes by the file positions of their references.
fn attach_footnotes(
  take body: List<Character>,
  take unattached: Map<u32, List<Character>>,
) -> Bill {
  proved require count_references(body) == 0
  proved require every _, text in unattached { count_references(text) == 0 }

  var footnotes = List<List<Character>>()
  for index in 0..body.size {
    invariant count_references(body) == footnotes.size
    invariant every _, text in unattached { count_references(text) == 0 }
    invariant every text in footnotes { count_references(text) == 0 }

    edit character = body[index]
    if character.glyph != :letter(footnote_table.reference_letter) { continue }
    if character.stored is some(place) and unattached.swap_remove(place.span.start) is some(text) {
      character.glyph = :reference
      footnotes.push(text)
    }
  }

  if not unattached.is_empty() { fail Unreadable.footnotes }
  Bill(body, footnotes)
}

fn read_text(file: [u8], pieces: [piece_table.Record], formats: FormatTable) -> List<Character> {
  claim if succeeds { count_references(result) == 0 }

  // A character's format comes from its own bytes, whichever piece it's in.
  claim if succeeds {
    every character in result {
      character.stored is some(place) and character.format == formats.format_at(place.span)
    }
  }

  var text = List<Character>()
  for record in pieces {
    piece = record.piece
    bytes = record.text_in(file) else fail Unreadable.text(piece.span)
    var start = piece.span.start
    while start < piece.span.end {
      decoded = encoding.first_letter(bytes[start - piece.span.start..], piece.encoding)
        else fail Unreadable.text(piece.span)
      span = Span { start, end: start + decoded.size }
      text.push(Character {
        glyph: :letter(decoded.letter),
        format: formats.format_at(span),
        stored: Piece { ..piece, span },
      })

      start = span.end
    }
  }

  text
}
