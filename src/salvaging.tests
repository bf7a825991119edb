import random
import ./bill { Format }
import ./footnote_table { Footnote }
import ./foreign { foreign_file }
import ./markup { parse_bill }
import ./model_marks { marked_passages }
import ./piece_table { Piece }
import ./printing
import ./samples { file_of, piece, record }
import ./writer

fn salvaged_text(file: [u8]) -> Text {
  salvaged = salvage(file) catch e { return "{e}" }
  printing.source_text(salvaged.recovered.bill, character => salvaged.is_damaged(character))
}

fn flipped(take file: List<u8>, positions: [Int]) -> List<u8> {
  for position in positions { file[position] ^= 1 }
  file
}

test "damaged pieces share their marks only if they're consecutive in one text" {
  pieces = [u32(34), 32, 33, 35, 36, 37, 38].map(start => piece(start, start + 1))
  footnotes = [
    Footnote { reference: 33, piece_count: 2 },
    Footnote { reference: 35, piece_count: 1 },
  ]

  file = file_of("b\u{2}a\u{2}xyz", pieces, footnotes, [record(32, 39, :plain)])
  expect salvaged_text(flipped(file, [32, 34])) == "[!`c!][^xy^][^z^]"
  expect salvaged_text(flipped(file, [33, 34])) == "[!`!]b[![^xy^]!][^z^]"
  expect salvaged_text(flipped(file, [35, 36, 37, 38])) == `ab[^[!yx!]^][![^[!\{!]^]!]`
}

test "a fault that damage to the text can't explain is still refused" {
  odd_size = file_of("abc", [piece(32, 35, :two_bytes)])
  expect salvaged_text(flipped(odd_size, [32])) == "the text in bytes 32..35 is damaged"

  intact_half = file_of(['a', 0, 0xd8], [piece(32, 33), piece(33, 35, :two_bytes)])
  expect salvaged_text(flipped(intact_half, [32])) == "the text in bytes 33..35 is damaged"

  footnotes = each<List<Footnote>>(
    [Footnote { reference: 33, piece_count: 0 }],  // It's in the middle of a pair.
    [Footnote { reference: 36, piece_count: 0 }],  // It's in deleted text.
    [Footnote { reference: 37, piece_count: 1 }],  // It's in its own footnote.
    [Footnote { reference: 32, piece_count: 3 }],
    [Footnote { reference: 32, piece_count: 0 }, Footnote { reference: 32, piece_count: 0 }],
  )

  file = file_of("abcd\u{2}e", [piece(32, 36, :two_bytes), piece(37, 38)], footnotes)
  expect salvaged_text(flipped(file, [32, 37])) == "the footnote table doesn't match the text"
}

// The model knows the file as it was, so it needs no checksums and no footnote table.
data Model { sound: List<u8>, worn: List<u8>, tables: reader.Tables, bill: bill.Bill }
data Cell { printed: Text, format: Format, is_damaged: Bool }

fn Model.has_changed(self, span: Span) -> Bool {
  @sound[span.start..span.end] != @worn[span.start..span.end]
}

fn Model.format_of(self, start: Int, end: Int) -> Format {
  records = @tables.records.filter_map(each => each)
  covering = records.first_where(each => each.span.start <= start and end <= each.span.end)
    else return :uncertain
  if records.count(each => each.span.overlaps(covering.span)) > 1 { return :uncertain }
  covering.format
}

fn printed_letter(code: Int) -> Text {
  letter = Char.of(u32(code)) else '\u{fffd}'
  line = bill.Bill([Character { glyph: :letter(letter) }, Character { glyph: :letter('.') }], [])
  printing.marked_text(line).trim_suffix(".\n")
}

fn Model.cells(self, stored: Piece) -> List<Cell> {
  width = Int(stored.encoding.unit_size)
  references = @bill.body.filter(each => each.glyph is :reference)
  units = @worn[stored.span.start..stored.span.end].chunks(width).map(unit => {
    if width == 1 { Int(unit[0]) } else { Int(unit[0]) + 256 * Int(unit[1]) }
  })

  footnotes = List.filled_by(units.size, index => {
    references.find_where(each => each.stored?.span.start == u32(stored.span.start + width * index))
  })

  starts_pair = List.filled_by(units.size, index => {
    units[index] is 0xd800..=0xdbff
      and units.get(index + 1) is some(0xdc00..=0xdfff)
      and footnotes[index] is none
      and footnotes[index + 1] is none
  })

  var cells = List<Cell>()
  for index, unit in units {
    if index > 0 and starts_pair[index - 1] { continue }
    printed = if footnotes[index] is some(number) {
      "[^{@printed(@bill.footnotes[number])}^]"
    } else if starts_pair[index] {
      printed_letter(0x10000 + (unit - 0xd800) * 1024 + units[index + 1] - 0xdc00)
    } else {
      printed_letter(unit)
    }

    start = stored.span.start + width * index
    format = @format_of(start, start + if starts_pair[index] { 4 } else { width })
    cells.push(Cell { printed, format, is_damaged: @has_changed(stored.span) })
  }

  cells
}

// What has become of the sound file's body, or of one of its footnotes.
fn Model.printed(self, text: [Character]) -> Text {
  cells = @tables.pieces
    .filter(entry => text.any(each => each.stored?.span.start == entry.piece.span.start))
    .flat_map(entry => @cells(entry.piece))
  cells
    .chunks_by(cell => cell.is_damaged)
    .map(part => {
      passages = marked_passages(part.map(cell => (cell.printed, cell.format)))
      if part[0].is_damaged { "[!{passages}!]" } else { passages }
    })
    .join("")
}

// The bytes that are written favor those of references, surrogates and marks.
test "another program's file is salvaged as the model says, whatever its text now holds" {
  draft = parse_bill(
    `§ 1! [-The “old” fee[^was [-𝐀 or-] [?𝐀“b?]^]-] {+is [-now[^^] 𝐀-] due+}[?[^“a”^]“x?]\u{2}𝐀.`
  )

  for seed in 0..1000 {
    sound = foreign_file(draft, u64(seed))
    var rng = random.new(u64(seed)), worn = copy sound
    rate = [0.01, 0.1, 0.5, 1.0][seed % 4]
    for edit byte in worn[32..sound.load_le32(8)] {
      choices = [u8(0), 2, 0xd8, 0xdc, '!', ']', u8(rng.below(256))]
      if rng.chance(rate) { byte = choices[rng.below(choices.size)] }
    }

    model = Model { sound, worn, tables: reader.read_tables(sound), bill: reader.read_bill(sound) }
    expect salvaged_text(worn) == model.printed(model.bill.body)
    expect salvage(worn).recovered.damaged_pieces
      == model.tables.pieces.count(entry => model.has_changed(entry.piece.span))
  }
}

test "a zeroed sector of a clean file's text puts just two pieces in doubt" {
  draft = "The fee for an application is ten dollars.\n".repeat(120)
  sound = writer.clean_file(parse_bill(draft))
  for start in 512..draft.size - 1024 by 512 {
    var worn = copy sound
    worn[start..start + 512].fill(0)
    expect salvaged_text(worn)
      == "{draft[..start - 512]}[!{draft[start - 512..start - 32]}"
        + `\u{0000}`.repeat(512)
        + "{draft[start + 480..start + 512]}!]{draft[start + 512..]}"
  }
}
