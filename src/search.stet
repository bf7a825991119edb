// Finds the passage that an edit is about.
import ./bill { Character }
import ./markup { Symbol }

pub type Ordinal = Int where it >= 1, "has to be 1 or more"

// The characters from `start` up to, but not including, `end`.
pub data Passage { start: Size, end: Size } where start <= end

// `nth` picks one occurrence. Without it, the phrase has to occur just once.
pub data Target { phrase: List<Symbol>, nth: Ordinal? = none }

pub data NoSingleMatch { occurrences: Size, nth: Ordinal? }

NoSingleMatch is Shown {
  fn text(self) -> LogLine {
    if @occurrences == 0 { return "the phrase wasn't found" }
    if @nth is none {
      return "the phrase occurs {@occurrences} times, so pick one with --nth"
    }

    if @occurrences == 1 {
      "the phrase occurs only once"
    } else {
      "the phrase occurs only {@occurrences} times"
    }
  }
}

// Occurrences that overlap are counted separately.
pub fn find(text: [Character], target: Target) -> Passage {
  symbols = symbols_of(text)
  size = target.phrase.size
  var occurrences: Size = 0, found: Passage? = none
  for start in 0..=symbols.size - size {
    if symbols[start..start + size] != target.phrase { continue }
    occurrences += 1
    if occurrences == (target.nth else 1) { found = Passage { start, end: start + size } }
  }

  if found is some(passage) and (occurrences == 1 or target.nth is not none) { return passage }
  fail NoSingleMatch { occurrences, nth: target.nth }
}

fn symbols_of(text: [Character]) -> List<Symbol> {
  var symbols = List<Symbol>(), references = 0
  for character in text {
    match character.glyph {
      :letter(letter) => symbols.push(:letter(letter))
      :reference => {
        references += 1
        symbols.push(:reference(references))
      }
    }
  }

  symbols
}
