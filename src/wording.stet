// The wording of the law before and after a bill amends it.
part proofs/wording

import ./bill { Bill, Character, Format, count_references, has_strikeout, has_underline }

pub type Version = before | after

// An uncertain character may belong to either version, so both keep it, still marked.
table belongs(format: Format, version: Version) -> Bool {
  :plain or :uncertain | _       => true
  :struck              | :before => true
  :underlined          | :after  => true
  _                    | _       => false
}

// What the bill adds wasn't the law before, and what it strikes isn't the law after.
spec fn is_left_out(format: Format, version: Version) -> Bool {
  if version is :before { has_underline(format) } else { has_strikeout(format) }
}

// All of the source's other characters are there in order, and only the uncertain ones are marked.
spec fn is_wording_of(text: [Character], source: [Character], version: Version) -> Bool {
  kept = source.filter(character => not is_left_out(character.format, version))
  text.size == kept.size and every i in 0..text.size {
    text[i].glyph == kept[i].glyph
      and text[i].format == if kept[i].format is :uncertain { :uncertain } else { :plain }
  }
}

spec fn count_kept(text: [Character], version: Version) -> Int {
  text.count(character => not is_left_out(character.format, version))
}

// A footnote is in a version only if its reference is.
pub fn wording(bill: Bill, version: Version) -> Bill {
  claim is_wording_of(result.body, bill.body, version)

  // Each reference that's kept has the wording of its own footnote.
  claim every index in 0..bill.body.size {
    if bill.footnote_at(index) is some(source)
        and not is_left_out(bill.body[index].format, version) {
      result.footnote_at(count_kept(bill.body[..index], version)) is some(footnote)
        and is_wording_of(footnote, source, version)
    }
  }

  var footnotes = List<List<Character>>(), seen = 0
  for index, character in bill.body {
    invariant seen == count_references(bill.body[..index])
    invariant footnotes.size == count_kept_references(bill.body[..index], version)
    invariant every i in 0..index {
      if bill.footnote_at(i) is some(source) and not is_left_out(bill.body[i].format, version) {
        footnotes.get(count_kept_references(bill.body[..i], version)) is some(footnote)
          and is_wording_of(footnote, source, version)
      }
    }

    if character.glyph is not :reference { continue }
    if belongs(character.format, version) { footnotes.push(text_in(bill.footnotes[seen], version)) }
    seen += 1
  }

  body = text_in(bill.body, version)
  prove every i in 0..bill.body.size {
    if not is_left_out(bill.body[i].format, version) {
      at = count_kept(bill.body[..i], version)
      at < body.size
        and body[at].glyph == bill.body[i].glyph
        and count_references(body[..at]) == count_kept_references(bill.body[..i], version)
    }
  } by {
    proof kept_character_moves_up(body, bill.body, version, i)
  }

  Bill(body, footnotes)
}

fn text_in(text: [Character], version: Version) -> List<Character> {
  claim is_wording_of(result, text, version)

  text.filter(character => belongs(character.format, version)).map(unmarked)
}

fn unmarked(character: Character) -> Character {
  Character {
    ..character,
    format: if character.format is :uncertain { :uncertain } else { :plain },
  }
}
