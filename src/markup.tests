import ./printing { marked_text }

fn reprinted(source: Str) -> Text {
  marked_text(parse_bill(source) catch e { return "{e.line}:{e.column} {e.message}" })
}

test "marks nest in either order" {
  expect reprinted(`a[-b{+c+}-]{+d[-e-]+}[?f?]`) == `a[-b-]{+[-c-]+}{+d+}{+[-e-]+}[?f?]` + "\n"
}

test "a footnote's reference has the format around it, and its text has its own" {
  expect reprinted("[-a[^see [-b-] c^]d-][^12^]")
    == "[-a[^1]d-][^2]\n\n[Footnotes]\n[^1] see [-b-] c\n[^2] 12\n"
}

test "lone brackets and escapes are ordinary characters" {
  expect reprinted(`[sic] \[-a-\] \u{a7}\n`) == `\[sic\] \[-a-\] §` + "\n"
}

expect reprinted("a\r\nb") == "a\nb\n"
expect reprinted(`a\tb`) == "a\tb\n"

test "a byte-order mark is dropped only from the start of a source" {
  expect parse_source("\u{feff}a\u{feff}") == parse_bill(`a\u{feff}`)
}

test "a mistake is reported with its place" {
  expect reprinted("a\nb [-c") == "2:3 [- is never closed"
  expect reprinted("a-]") == "1:2 -] closes nothing"
  expect reprinted(`[-{+a-]+}`) == "1:6 expected +} before -]"
  expect reprinted("[^a[^b^]^]") == "1:4 a footnote can't have a footnote"
  expect reprinted("a[^1]") == "1:2 write a footnote in place, as [^its text^]"
  expect reprinted(each("[-[?a?]-]", `{+[?a?]+}`, "[?[-a-]?]", `[?{+a+}?]`))
    == "1:3 an uncertain passage can't be struck or underlined"
  expect reprinted(each(`\`, `\x`, `\u{d800}`, `\u{110000}`, `\u{41`, `\u41}`))
    .starts_with("1:2 expected one")
}

type Awkward = any_letter(Char) | mark_letter(u8)

// It favors the characters that marks are made of, so that the text often looks like a mark.
fn awkward_text(text: [(Awkward, Format)]) -> List<Character> {
  lookalikes = `[]{}-+?^!\1nu`.char_list() + ['\r', '\n']
  text.map(((choice, format)) => {
    letter = match choice {
      :any_letter(other) => other
      :mark_letter(index) => lookalikes[Int(index) % lookalikes.size]
    }

    Character { glyph: :letter(letter), format }
  })
}

test "printed text reads back as the same characters" (text: List<(Awkward, Format)>) {
  var body = awkward_text(text)
  body.push(Character { glyph: :letter('\n') })
  expect parse_bill(marked_text(Bill(body, []))).body == body
}

test "a bill's source text reads back as the same bill, with its footnote" (
  before: List<(Awkward, Format)>,
  format: Format,
  footnote: List<(Awkward, Format)>,
  after: List<(Awkward, Format)>,
) {
  body = awkward_text(before) + [Character { glyph: :reference, format }] + awkward_text(after)
  bill = Bill(body, [awkward_text(footnote)])
  expect parse_source(printing.source_text(bill, _ => false)) == bill
}

expect parse_phrase(`a[^12]\[`) == [:letter('a'), :reference(12), :letter('[')]
expect parse_phrase("a [-b-]") fails scan.ParseError { column: 3, .. }
expect parse_phrase("") fails scan.ParseError { message: "a phrase can't be empty", .. }

test "a bill's own first character isn't taken for a byte-order mark" {
  bill = parse_bill(`\u{feff}a\n`)
  expect parse_source(marked_text(bill)) == bill
}

test "every character, as it's printed, reads back as a source and as a phrase" {
  set_time_limit(120s)
  for code in u32(0)..=0x10ffff {
    letter = Char.of(code) else continue
    bill = Bill([Character { glyph: :letter(letter) }, Character { glyph: :letter('\n') }], [])
    printed = marked_text(bill)
    expect parse_source(printed) == bill
    expect parse_phrase(printed) == [:letter(letter), :letter('\n')]
  }
}

expect reprinted("[?a[?b?]?]") == "1:4 this passage is already uncertain"

test "a refusal to nest two marks names only the marks that were typed" {
  (outer, inner) = (each(Mark.all), each(Mark.all))
  answer = reprinted("{outer.opening}{inner.opening}a{inner.closing}{outer.closing}")
  if answer.contains("struck") {
    expect [outer, inner].any(mark => mark is :strikeout | :underline)
  }

  if answer.contains("uncertain") { expect [outer, inner].has(:uncertain) }
  if answer.contains("a footnote") { expect [outer, inner].has(:footnote) }
}

fn phrase_refusal(source: Str) -> Text? {
  _ = parse_phrase(source) catch e { return "{e.line}:{e.column} {e.message}" }
  none
}

const proofread = "[! and !] mark damaged text, so proofread the passage and remove the marks"

test "the first mark of damage is refused, ahead of any other mistake" {
  (source, place) = each<(Text, Text)>(
    ("a\n§ [!b!]", "2:3"),
    ("a!] [!", "1:2"),
    ("a[^[!b!]^]", "1:4"),
    ("[-te-][![-n-]!]", "1:7"),
    (`-] \x [!`, "1:7"),
    (`\\[!`, "1:3"),
    (`\[!]`, "1:3"),
  )

  expect reprinted(source) == "{place} {proofread}"
  expect phrase_refusal(source) == "{place} {proofread}"
}

test "an escaped mark of damage is ordinary text" {
  expect reprinted(`\[!a!\] \\\[! [\u{21}] [-!-]`) == `\[!a!\] \\\[! \[!\] [-!-]` + "\n"
  expect parse_phrase(`\[!\]`) == [:letter('['), :letter('!'), :letter(']')]
}
