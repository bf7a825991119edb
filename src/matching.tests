fn symbols(bits: [Bool]) -> List<Symbol> {
  bits.map(bit => Symbol.letter(if bit { 'a' } else { 'b' }))
}

// The text is made of the phrase's own beginnings, so it's full of overlaps and near misses.
test "the search finds the same occurrences as comparing at every position" (
  bits: List<Bool>,
  sizes: List<u8>,
) {
  phrase = symbols(bits)
  text = sizes.flat_map(size => copy phrase[..Int(size) % (phrase.size + 1)])
  expect occurrences(text, phrase) == List
    .filled_by(text.size + 1, start => start)
    .filter(start => text[start..].starts_with(phrase))
}
