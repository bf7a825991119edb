import ./markup { parse_bill, parse_phrase }

fn words(phrase: Str, nth: Ordinal? = none) -> Target {
  Target { phrase: parse_phrase(phrase), nth }
}

fn applied(source: Str, change: Edit, footnote: Ordinal? = none) -> Bill {
  edited_bill(parse_bill(source), change, footnote).bill
}

test "inserted text has its own formatting, and its footnotes take their turn" {
  source = "[-a[^1^]b-][^2^]"
  inserted = parse_bill(`x{+y[^new^]+}`)
  expect applied(source, :insert(inserted, :before(words("b"))))
    == parse_bill(`[-a[^1^]-]x{+y[^new^]+}[-b-][^2^]`)
  expect applied(source, :insert(inserted, :after(words("a"))))
    == parse_bill(`[-a-]x{+y[^new^]+}[-[^1^]b-][^2^]`)
  expect applied(source, :insert(inserted, :end)) == parse_bill(source + `x{+y[^new^]+}`)
}

test "deleting a reference deletes its footnote" {
  expect applied("a[^x^]b[^y^]c[^z^]", :delete(words("b[^2]"))) == parse_bill("a[^x^]c[^z^]")
}

test "striking keeps the words, and any underline" {
  expect applied(`ab{+cd+}`, :add_stroke(:strikeout, words("bc", nth: 1)))
    == parse_bill(`a[-b{+c+}-]{+d+}`)
  expect applied("a[-b-]", :add_stroke(:underline, words("ab"))) == parse_bill(`{+a[-b-]+}`)
}

test "only a reset settles an uncertain passage" {
  expect applied(
    "a[?bc?]",
    :add_stroke(:strikeout, words("ab", nth: 1)),
  ) fails Refusal.uncertain_passage
  expect applied("[-a-][?bc?]", :make_plain(words("ab", nth: 1))) == parse_bill("ab[?c?]")
}

test "a footnote is edited by its number" {
  source = "a[^a^][^ab^]"
  expect applied(source, :delete(words("a", nth: 1)), 2) == parse_bill("a[^a^][^b^]")
  expect applied(source, :delete(words("a")), 3) fails Refusal.no_footnote(3)
  expect applied(source, :insert(parse_bill("[^x^]"), :end), 1) fails Refusal.footnote_in_footnote
}
