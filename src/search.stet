// Finds the passage that an edit is about.
import cost
import unicode
import ./bill { Character }
import ./markup { Symbol }
import ./matching

pub type Ordinal = Int where it >= 1, "has to be 1 or more"

// The characters from `start` up to, but not including, `end`.
pub data Passage { start: Size, end: Size } where start <= end

// `nth` picks one occurrence. Without it, the phrase has to occur just once, and split no word.
pub data Target { phrase: List<Symbol>, nth: Ordinal? = none }

pub data NoSingleMatch { occurrences: Size, nth: Ordinal? }

NoSingleMatch is Shown {
  fn text(self) -> LogLine {
    if @occurrences == 0 { return "the phrase wasn't found" }
    if @nth is none {
      return "the phrase occurs {@occurrences} times, so pick one with --nth"
    }

    if @occurrences == 1 {
      "the phrase occurs only once"
    } else {
      "the phrase occurs only {@occurrences} times"
    }
  }
}

pub data SplitsWord {}

SplitsWord is Shown {
  fn text(self) -> LogLine {
    "the phrase's only occurrence splits a word, but --nth 1 picks it anyway"
  }
}

// A letter stands for itself, and a reference is named by its footnote's number.
spec fn is_named(text: [Character], index: Int, symbol: Symbol) -> Bool {
  0 <= index < text.size and match symbol {
    :letter(letter) => text[index].glyph == :letter(letter)
    :reference(number) => text[index].glyph is :reference
      and number == text[..index + 1].count(character => character.glyph is :reference)
  }
}

spec fn occurs_at(text: [Character], phrase: [Symbol], start: Int) -> Bool {
  start + phrase.size <= text.size
    and every i, symbol in phrase { is_named(text, start + i, symbol) }
}

// Where the target begins, or none if it doesn't pick out just one place.
pub spec fn Target.start_in(self, text: [Character]) -> Int? {
  claim if result is some(start) { 0 <= start <= text.size - @phrase.size }

  starts = starts_below(text, @phrase, text.size - @phrase.size + 1)
  if @nth is some(nth) { return starts.get(nth - 1) }
  [only] = starts else return none
  if splits_word(text, only, only + @phrase.size) { none } else { only }
}

// Of two neighbors in one word, just one is in start..end.
spec fn splits_word(text: [Character], start: Int, end: Int) -> Bool {
  any i in 1..text.size {
    (i == start or i == end) and are_in_one_word(text[i - 1], text[i])
  }
}

// A change of formatting ends a word, as in `[-ten-]{+twenty+}`.
fn are_in_one_word(left: Character, right: Character) -> Bool {
  is_letter_or_digit(left) and is_letter_or_digit(right) and left.format == right.format
}

fn is_letter_or_digit(character: Character) -> Bool {
  character.glyph is :letter(letter) and (unicode.is_letter(letter) or unicode.is_digit(letter))
}

spec fn starts_below(text: [Character], phrase: [Symbol], limit: Int) -> [Int] {
  range_list(0, limit).filter(start => occurs_at(text, phrase, start))
}

// Occurrences that overlap are counted separately.
pub fn find(text: [Character], target: Target) -> Passage {
  claim if target.start_in(text) is some(start) {
    succeeds and result.start == start and result.end == start + target.phrase.size
  } else {
    fails
  }

  // No text or phrase makes the work grow faster than they do.
  claim cost.steps() <= 30 * (text.size + target.phrase.size) + 300

  symbols = symbols_of(text)
  starts = matching.occurrences(symbols, target.phrase)
  prove every start in 0..text.size - target.phrase.size + 1 {
    matching.agrees(symbols, target.phrase, start, target.phrase.size)
      == occurs_at(text, target.phrase, start)
  }

  if starts.get((target.nth else 1) - 1) is some(start)
      and (starts.size == 1 or target.nth is not none) {
    end = start + target.phrase.size
    if target.nth is none and (is_inside_word(text, start) or is_inside_word(text, end)) {
      fail SplitsWord {}
    }

    return Passage { start, end }
  }

  fail NoSingleMatch { occurrences: starts.size, nth: target.nth }
}

fn is_inside_word(text: [Character], at: Int) -> Bool {
  0 < at < text.size and are_in_one_word(text[at - 1], text[at])
}

fn symbols_of(text: [Character]) -> List<Symbol> {
  claim result.size == text.size and every i, symbol in result { is_named(text, i, symbol) }

  var symbols = List<Symbol>(), references = 0
  for character in text {
    match character.glyph {
      :letter(letter) => symbols.push(:letter(letter))
      :reference => {
        references += 1
        symbols.push(:reference(references))
      }
    }
  }

  symbols
}
