// The wording of the law before and after a bill amends it.
import ./bill { Bill, Character, Format }

pub type Version = before | after

// An uncertain character may belong to either version, so both keep it, still marked.
table belongs(format: Format, version: Version) -> Bool {
  :plain or :uncertain | _       => true
  :struck              | :before => true
  :underlined          | :after  => true
  _                    | _       => false
}

// A footnote is in a version only if its reference is.
pub fn wording(bill: Bill, version: Version) -> Bill {
  var footnotes = List<List<Character>>(), seen = 0
  for character in bill.body {
    if character.glyph is not :reference { continue }
    if belongs(character.format, version) { footnotes.push(text_in(bill.footnotes[seen], version)) }
    seen += 1
  }

  Bill(text_in(bill.body, version), footnotes)
}

fn text_in(text: [Character], version: Version) -> List<Character> {
  text.filter(character => belongs(character.format, version)).map(unmarked)
}

fn unmarked(character: Character) -> Character {
  Character {
    ..character,
    format: if character.format is :uncertain { :uncertain } else { :plain },
  }
}
