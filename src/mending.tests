import ./samples { piece }

const high = 0xd835
const low = 0xdc00

// The piece is all of these units but the first and the last.
fn mended_units(units: [u16], references: [u32] = []) -> List<u16> {
  var file = units.flat_map(unit => unit.le_bytes())
  mend(edit file, piece(2, u32(2 * units.size - 2), :two_bytes), Set.of(references))
  List.filled_by(units.size, index => file.load_le16(2 * index))
}

test "half a character becomes U+FFFD, and a whole one is kept" {
  expect mended_units([0, high, high, low, low, 0x61, 0]) == [0, 0xfffd, high, low, 0xfffd, 0x61, 0]
}

test "the bytes beside a piece can't complete its characters" {
  expect mended_units([high, low, high, low]) == [high, 0xfffd, 0xfffd, low]
}

test "a reference is restored even if it now pairs with its neighbor" {
  expect mended_units([0, high, low, 0], references: [2]) == [0, 2, 0xfffd, 0]
  expect mended_units([0, high, low, 0], references: [4]) == [0, 0xfffd, 2, 0]
}

test "no reference is made outside the piece, or in the middle of a pair" {
  expect mended_units([7, 7, 7, 7], references: [0, 1, 3, 5, 6]) == [7, 7, 7, 7]
}

test "a one-byte piece changes only at its references" {
  var file: List<u8> = [9, 0x35, 0xd8, 9, 9]
  mend(edit file, piece(1, 4), Set.of([u32(0), 3, 4]))
  expect file == [9, 0x35, 0xd8, 2, 9]
}
