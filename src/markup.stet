// Reads the text that bills are typed in: `[-struck-]`, `{+underlined+}`, `[?uncertain?]` and
// `[^a footnote^]`, with a backslash before a character that's meant literally.
import scan { Scanner }
import ./bill { Bill, Character, Format, count_references, with_stroke }
import ./marks { Mark }

// The marks of damage are refused before any other is read.
const typed_marks = [Mark.strikeout, :underline, :uncertain, :footnote]

// `numbered` is a footnote's reference as it's printed, such as `[^2]`.
type Token = letter(Char) | open(Mark) | close(Mark) | numbered(Int)

// A mark that isn't closed yet, and the format of the text around it.
data OpenMark { mark: Mark, offset: Size, outer: Format }

pub data NotUtf8 {}

NotUtf8 is Shown {
  fn text(self) -> LogLine { "the text isn't UTF-8" }
}

// Reads the contents of a text file, which may begin with a byte-order mark.
pub fn parse_source(contents: [u8]) -> Bill {
  parse_bill(as_text(contents).trim_prefix("\u{feff}"))
}

pub fn as_text(bytes: [u8]) -> Str { bytes.utf8() else fail NotUtf8 {} }

pub fn parse_bill(source: Str) -> Bill {
  claim if succeeds { result.is_typed() }

  refuse_damage_marks(source)
  var input = scan.new(source)
  var body = List<Character>(), footnotes = List<List<Character>>()
  var open_marks = List<OpenMark>(), format = Format.plain
  var footnote: List<Character>? = none
  loop {
    invariant count_references(body) == footnotes.size + Int(footnote is not none)
    invariant if footnote is some(text) { count_references(text) == 0 }
    invariant footnote is none or any open in open_marks { open.mark is :footnote }

    offset = input.offset()
    token = next_token(edit input) else break
    match token {
      :letter(letter) => {
        character = Character { glyph: :letter(letter), format }
        if edit footnote is some(text) { text.push(character) } else { body.push(character) }
      }
      :open(mark) => {
        if mark is :footnote {
          if footnote is not none {
            fail input.error_at(offset, "a footnote can't have a footnote")
          }

          body.push(Character { glyph: :reference, format })
          footnote = some([])
        }

        if mark is :uncertain and format is :uncertain {
          fail input.error_at(offset, "this passage is already uncertain")
        }

        open_marks.push(OpenMark { mark, offset, outer: format })
        format = format_inside(mark, format)
          else fail input.error_at(offset, "an uncertain passage can't be struck or underlined")
      }
      :close(mark) => {
        open = open_marks.pop() else fail input.error_at(offset, "{mark.closing} closes nothing")
        if open.mark != mark {
          fail input.error_at(offset, "expected {open.mark.closing} before {mark.closing}")
        }

        format = open.outer
        if mark is :footnote and footnote.take() is some(text) { footnotes.push(text) }
      }
      :numbered(_) => fail input.error_at(offset, "write a footnote in place, as [^its text^]")
    }
  }

  if open_marks.last() is some(open) {
    fail input.error_at(open.offset, "{open.mark.opening} is never closed")
  }

  Bill(body, footnotes)
}

// A phrase names a passage by its words alone, and names a reference by its footnote's number.
pub type Symbol = letter(Char) | reference(Int)

pub fn parse_phrase(source: Str) -> List<Symbol> {
  refuse_damage_marks(source)
  var input = scan.new(source), symbols = List<Symbol>()
  loop {
    offset = input.offset()
    match next_token(edit input) else break {
      :letter(letter) => symbols.push(:letter(letter))
      :numbered(number) => symbols.push(:reference(number))
      :open(_) | :close(_) => fail input.error_at(offset, "leave the marks out of a phrase")
    }
  }

  if symbols.is_empty() { fail input.error("a phrase can't be empty") }
  symbols
}

// `salvage` puts damaged text between `[!` and `!]`, and in a file it would pass as sound. This
// looks ahead, so that a mistake in some other mark can't hide the need to proofread.
fn refuse_damage_marks(source: Str) {
  (opening, closing) = (Mark.damage.opening, Mark.damage.closing)
  if not source.contains(opening) and not source.contains(closing) { return }  // This saves time.

  var is_escaped = false
  for offset, byte in source.bytes {
    rest = source.bytes[offset..]
    if not is_escaped and (rest.starts_with(opening) or rest.starts_with(closing)) {
      message =
        "{opening} and {closing} mark damaged text, so proofread the passage and remove the marks"
      fail scan.new(source).error_at(offset, message)
    }

    is_escaped = byte == '\\' and not is_escaped
  }
}

// A footnote's text starts plain. Only its reference has the format of the text around it.
fn format_inside(mark: Mark, outer: Format) -> Format? {
  match mark {
    :strikeout => with_stroke(outer, :strikeout)
    :underline => with_stroke(outer, :underline)
    :uncertain => if outer is :plain { :uncertain } else { none }
    :footnote => :plain
    :damage => outer
  }
}

fn next_token(edit input: Scanner) -> Token? {
  if eat_reference(edit input) is some(number) { return :numbered(number) }
  for mark in typed_marks {
    if input.eat(mark.opening) { return :open(mark) }
    if input.eat(mark.closing) { return :close(mark) }
  }

  if input.eat("\r\n") { return :letter('\n') }
  letter = try input.next()
  :letter(if letter == '\\' { read_escape(edit input) } else { letter })
}

const digits = ascii_set("0123456789")
const hex_digits = ascii_set("0123456789abcdefABCDEF")

fn eat_reference(edit input: Scanner) -> Int? {
  var ahead = input
  if not ahead.eat(Mark.footnote.opening) { return none }
  number = try ahead.eat_while(digits).to_int()
  if not ahead.eat(marks.reference_closing) { return none }
  input = ahead
  number
}

// Reads what follows a backslash.
fn read_escape(edit input: Scanner) -> Char {
  offset = input.offset()
  escaped = match input.next() {
    some('n') => some('\n')
    some('t') => some('\t')
    some('u') => read_code_point(edit input)
    some(letter) if marks.takes_backslash(letter) => some(letter)
    else => none
  }

  escaped else fail input.error_at(offset, `expected one of [ ] { } \ n t u{HEX} after a backslash`)
}

fn read_code_point(edit input: Scanner) -> Char? {
  if not input.eat(`{`) { return none }
  number = try input.eat_while(hex_digits).parse_digits(16)
  if not input.eat("}") { return none }
  Char.of(try u32.of(number))
}
