// A bill as a drafter sees it: characters in reading order, each with its own formatting.
import ./piece_table { Piece, holds_letter }

pub table Format        | label: Str {
  plain                 | "plain"
  struck                | "struck"
  underlined            | "underlined"
  struck_and_underlined | "struck and underlined"
  uncertain             | "uncertain"
}

pub fn has_strikeout(format: Format) -> Bool { format is :struck | :struck_and_underlined }
pub fn has_underline(format: Format) -> Bool { format is :underlined | :struck_and_underlined }

pub type Stroke = strikeout | underline

// Adds a stroke and keeps any other. An uncertain format has no answer, since nobody knows what it
// had.
pub table with_stroke(format: Format, stroke: Stroke) -> Format? {
  :uncertain            | _          => none
  :plain or :struck     | :strikeout => :struck
  :plain or :underlined | :underline => :underlined
  _                     | _          => :struck_and_underlined
}

// A reference is the spot in the text that a footnote belongs to.
pub type Glyph = letter(Char) | reference

pub spec fn letter_of(glyph: Glyph) -> Char {
  if glyph is :letter(letter) { letter } else { '\u{2}' }
}

// `stored` is where the bill's file has this character. It's none for one that has just been typed.
pub data Character { glyph: Glyph, format: Format = :plain, stored: Piece? = none }

pub fn count_references(text: [Character]) -> Size {
  claim result == text.size - text.count(character => character.glyph is :letter(_))

  text.count(character => character.glyph is :reference)
}

// How many of these characters are stored in the byte at this position.
pub spec fn count_stored_at(text: [Character], at: Int) -> Int {
  text.count(character => character.stored is some(place) and place.span.has(at))
}

// The body's first reference belongs to the first footnote, and so on.
pub type Bill { pub readonly body: List<Character>, pub readonly footnotes: List<List<Character>> }
  // No footnote outlives its reference, and no reference lacks its footnote.
  claim count_references(@body) == @footnotes.size
  claim every footnote in @footnotes { count_references(footnote) == 0 }

pub fn Bill.new(take body: List<Character>, take footnotes: List<List<Character>>) -> Bill {
  proved require count_references(body) == footnotes.size
  proved require footnotes.all(footnote => count_references(footnote) == 0)

  Bill { body, footnotes }
}

pub spec fn Bill.count_stored_at(self, at: Int) -> Int {
  count_stored_at(@body, at) + @footnotes.sum(footnote => count_stored_at(footnote, at))
}

// None of its characters is in a file yet.
pub spec fn Bill.is_typed(self) -> Bool {
  claim if result {
    every at: u32 { @count_stored_at(at) == 0 }
  }

  is_typed(@body) and every footnote in @footnotes { is_typed(footnote) }
}

pub spec fn is_typed(text: [Character]) -> Bool {
  every character in text { character.stored is none }
}

// Each character that has a place in the file is really there, and has those bytes to itself. A
// fast save relies on this, since it doesn't write those characters again.
pub spec fn Bill.is_stored_in(self, file: [u8]) -> Bool {
  text_is_in(@body, file)
    and (every footnote in @footnotes { text_is_in(footnote, file) })
    and every at: u32 { @count_stored_at(at) <= 1 }
}

pub spec fn text_is_in(text: [Character], file: [u8]) -> Bool {
  every character in text {
    if character.stored is some(place) {
      place.span.start >= 32 and holds_letter(file, place, letter_of(character.glyph))
    }
  }
}

// The footnote that belongs to the body's character at `index`, if that's a reference.
pub spec fn Bill.footnote_at(self, index: Int) -> List<Character>? {
  if not (0 <= index < @body.size and @body[index].glyph is :reference) { return none }
  @footnotes.get(count_references(@body[..index]))
}

// Each character that was kept or inserted still has its own footnote. A bill has no footnote
// without a reference, so those of the characters in start..end are gone.
pub spec fn Bill.has_spliced_footnotes(
  self,
  was: Bill,
  start: Int,
  end: Int,
  inserted: Bill,
) -> Bool {
  shift = start + inserted.body.size - end
  (every i in 0..start { @footnote_at(i) == was.footnote_at(i) })
    and (every i in 0..inserted.body.size { @footnote_at(start + i) == inserted.footnote_at(i) })
    and every i in end..was.body.size { @footnote_at(i + shift) == was.footnote_at(i) }
}

// Replaces part of the body. Footnotes come and go with their references.
pub fn Bill.splice(edit self, start: Size, end: Size, inserted: Bill) {
  require start <= end <= @body.size
  claim @body == old @body[..start] + inserted.body + old @body[end..]
  claim @has_spliced_footnotes(old self, start, end, inserted)
  claim every at: u32 {
    @count_stored_at(at) <= (old self).count_stored_at(at) + inserted.count_stored_at(at)
  }

  claim every file: List<u8> {
    if (old self).is_stored_in(file) and inserted.is_typed() { @is_stored_in(file) }
  }

  footnotes_start = count_references(@body[..start])
  footnotes_end = footnotes_start + count_references(@body[start..end])
  @body = @body[..start] + inserted.body + @body[end..]
  @footnotes = @footnotes[..footnotes_start] + inserted.footnotes + @footnotes[footnotes_end..]

  // Where each character's footnote has moved to. The proof is slow without these steps.
  prove every i in 0..start {
    @body[..i] == (old @body)[..i] and @footnote_at(i) == (old self).footnote_at(i)
  }

  prove every i in 0..inserted.body.size {
    count_references(@body[..start + i]) == footnotes_start + count_references(inserted.body[..i])
  } by {
    prove @body[..start + i] == (old @body)[..start] + inserted.body[..i]
  }

  prove every i in 0..inserted.body.size { @footnote_at(start + i) == inserted.footnote_at(i) }
  spec shift = start + inserted.body.size - end
  prove every i in end..old @body.size {
    count_references(@body[..i + shift])
      == footnotes_start
        + inserted.footnotes.size
        + count_references((old @body)[..i])
        - footnotes_end
  } by {
    prove @body[..i + shift] == (old @body)[..start] + inserted.body + (old @body)[end..i]
  }
}

pub fn Bill.set_format(edit self, index: Size, format: Format) {
  require index < @body.size

  @body[index].format = format
}

pub fn Bill.set_footnote(edit self, index: Size, take text: List<Character>) {
  require index < @footnotes.size
  proved require count_references(text) == 0

  @footnotes[index] = text
}

// Returns the same bill as if it had just been typed, with no trace of where it was stored.
pub fn Bill.retyped(self) -> Bill {
  claim result.reads_like(self) and result.is_typed()

  Bill { body: retyped_text(@body), footnotes: @footnotes.map(footnote => retyped_text(footnote)) }
}

// The same words with the same formatting, wherever they're stored.
pub spec fn Bill.reads_like(self, other: Bill) -> Bool {
  reads_alike(@body, other.body)
    and @footnotes.size == other.footnotes.size
    and every i, footnote in @footnotes { reads_alike(footnote, other.footnotes[i]) }
}

pub spec fn reads_alike(a: [Character], b: [Character]) -> Bool {
  a.size == b.size
    and every i in 0..a.size { a[i].glyph == b[i].glyph and a[i].format == b[i].format }
}

fn retyped_text(text: [Character]) -> List<Character> {
  text.map(character => Character { ..character, stored: none })
}

pub fn Bill.count_uncertain(self) -> Int {
  claim result
    == @body.count(each => each.format is :uncertain)
      + @footnotes.sum(footnote => footnote.count(each => each.format is :uncertain))

  var count = @body.count(is_uncertain)
  for footnote in @footnotes {
    for character in footnote {
      if is_uncertain(character) { count += 1 }
    }
  }

  count
}

fn is_uncertain(character: Character) -> Bool { character.format is :uncertain }
