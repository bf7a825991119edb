import ./bill { Format, Glyph }

fn found(source: Str, phrase: Str, nth: Ordinal? = none) -> Text {
  target = Target { phrase: markup.parse_phrase(phrase), nth }
  passage = find(markup.parse_bill(source).body, target) catch e { return "{e}" }
  "{passage.start}..{passage.end}"
}

test "a phrase is found whatever its formatting" {
  expect found(`§a[-b-]{+c+}`, "abc") == "1..4"
  expect found("a", "ab") == "the phrase wasn't found"
}

test "a reference has to be named, so no footnote is edited by accident" {
  expect found("a[^x^]b[^y^]c", "bc") == "the phrase wasn't found"
  expect found("a[^x^]b[^y^]c", "b[^2]c") == "2..5"
  expect found("a[^x^]b[^y^]c", "[^1]") == "1..2"
}

test "a phrase that's repeated is never guessed at" {
  expect found("aaa", "aa") == "the phrase occurs 2 times, so pick one with --nth"
  expect found("aaa", "aa", 2) == "1..3"
  expect found("aaa", "aa", 3) == "the phrase occurs only 2 times"
  expect found("aaa", "aaa", 2) == "the phrase occurs only once"
}

// Letters of all five categories, and decimal digits.
const word_letters = "éZǅʰ法𐐀7٣𝟗"

// These include a combining accent, and numbers that aren't decimal digits.
const other_letters = " \n-_'§\u{301}²Ⅳ\u{2}"

// Each has whether it can be part of a word.
fn sample_glyphs() -> List<(Glyph, Bool)> {
  word_letters.char_list().map(letter => (Glyph.letter(letter), true))
    + other_letters.char_list().map(letter => (Glyph.letter(letter), false))
    + [(Glyph.reference, false)]
}

test "an only occurrence is refused just if an end lies between like letters or digits" {
  (own_format, next_format) = (each(Format.all), each(Format.all))
  for (own, is_own_in_word) in sample_glyphs() {
    for (next, is_next_in_word) in sample_glyphs() {
      row = [
        Character { glyph: :letter('#') },
        Character { glyph: own, format: own_format },
        Character { glyph: next, format: next_format },
      ].list()

      for (text, start) in [(row, 0), (row.reversed(), 1)] {
        passage = Passage { start, end: start + 2 }
        phrase = copy symbols_of(text)[start..start + 2]
        expect find(text, Target { phrase, nth: 1 }) == passage
        if is_own_in_word and is_next_in_word and own_format == next_format {
          expect find(text, Target { phrase }) fails _
        } else {
          expect find(text, Target { phrase }) == passage
        }
      }
    }
  }
}

test "an occurrence that splits a word still counts" {
  expect found("written ten", "ten") == "the phrase occurs 2 times, so pick one with --nth"
  expect found("written ten", "ten", 2) == "8..11"
}
