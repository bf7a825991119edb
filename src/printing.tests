fn letters(text: Str, format: Format = :plain) -> List<Character> {
  text.char_list().map(letter => Character { glyph: :letter(letter), format })
}

test "each format has its own marks" {
  body = letters("a")
    + letters("bc", :struck)
    + letters("d", :underlined)
    + letters("e", :struck_and_underlined)
    + letters("f", :uncertain)
  expect marked_text(Bill(body, [])) == `a[-bc-]{+d+}{+[-e-]+}[?f?]` + "\n"
}

test "footnotes are numbered and listed below the body" {
  body = letters("a")
    + [Character { glyph: :reference }, Character { glyph: :reference, format: :struck }]
  expect marked_text(Bill(body, [letters("one"), letters("two", :struck)]))
    == "a[^1][-[^2]-]\n\n[Footnotes]\n[^1] one\n[^2] [-two-]\n"
}

test "numbers of more than one digit, on footnotes that are empty" {
  lines =
    marked_text(Bill(List.filled(11, Character { glyph: :reference }), List.filled(11, []))).lines()
  expect lines[0].ends_with("[^9][^10][^11]")
  expect lines.last_items(2) == ["[^10] ", "[^11] "]
}

test "the bill's own words can't pass for marks, or drive the terminal" {
  expect marked_text(Bill(letters(`[-a-] {+b+} \`), [])) == `\[-a-\] \{+b+\} \\` + "\n"
  expect marked_text(Bill(letters("\u{1b}\t\u{202e}\n"), []))
    == `\u{001b}` + "\t" + `\u{202e}` + "\n"
}

expect marked_text(Bill([], [])) == ""
