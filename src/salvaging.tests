import ./footnote_table { Footnote }
import ./printing
import ./samples { file_of, piece, run }

fn salvaged_text(file: [u8]) -> Text {
  salvaged = salvage(file) catch e { return "{e}" }
  printing.source_text(salvaged.recovered.bill, character => salvaged.is_damaged(character))
}

fn flipped(take file: List<u8>, positions: [Int]) -> List<u8> {
  for position in positions { file[position] ^= 1 }
  file
}

test "damaged pieces share their marks only if they're consecutive in one text" {
  pieces = [u32(34), 32, 33, 35, 36, 37, 38].map(start => piece(start, start + 1))
  footnotes = [
    Footnote { reference: 33, piece_count: 2 },
    Footnote { reference: 35, piece_count: 1 },
  ]

  file = file_of("b\u{2}a\u{2}xyz", pieces, footnotes, [run(32, 39, :plain)])
  expect salvaged_text(flipped(file, [32, 34])) == "[!`c!][^xy^][^z^]"
  expect salvaged_text(flipped(file, [33, 34])) == "[!`!]b[![^xy^]!][^z^]"
  expect salvaged_text(flipped(file, [35, 36, 37, 38])) == `ab[^[!yx!]^][![^[!\{!]^]!]`
}

test "a fault that damage to the text can't explain is still refused" {
  odd_size = file_of("abc", [piece(32, 35, :two_bytes)])
  expect salvaged_text(flipped(odd_size, [32])) == "the text in bytes 32..35 is damaged"

  intact_half = file_of(['a', 0, 0xd8], [piece(32, 33), piece(33, 35, :two_bytes)])
  expect salvaged_text(flipped(intact_half, [32])) == "the text in bytes 33..35 is damaged"

  footnotes = each<List<Footnote>>(
    [Footnote { reference: 33, piece_count: 0 }],  // It's in the middle of a pair.
    [Footnote { reference: 36, piece_count: 0 }],  // It's in deleted text.
    [Footnote { reference: 37, piece_count: 1 }],  // It's in its own footnote.
    [Footnote { reference: 32, piece_count: 3 }],
    [Footnote { reference: 32, piece_count: 0 }, Footnote { reference: 32, piece_count: 0 }],
  )

  file = file_of("abcd\u{2}e", [piece(32, 36, :two_bytes), piece(37, 38)], footnotes)
  expect salvaged_text(flipped(file, [32, 37])) == "the footnote table doesn't match the text"
}
