fn found(source: Str, phrase: Str, nth: Ordinal? = none) -> Text {
  target = Target { phrase: markup.parse_phrase(phrase), nth }
  passage = find(markup.parse_bill(source).body, target) catch e { return "{e}" }
  "{passage.start}..{passage.end}"
}

test "a phrase is found whatever its formatting" {
  expect found(`§a[-b-]{+c+}`, "abc") == "1..4"
  expect found("a", "ab") == "the phrase wasn't found"
}

test "a reference has to be named, so no footnote is edited by accident" {
  expect found("a[^x^]b[^y^]c", "bc") == "the phrase wasn't found"
  expect found("a[^x^]b[^y^]c", "b[^2]c") == "2..5"
  expect found("a[^x^]b[^y^]c", "[^1]") == "1..2"
}

test "a phrase that's repeated is never guessed at" {
  expect found("aaa", "aa") == "the phrase occurs 2 times, so pick one with --nth"
  expect found("aaa", "aa", 2) == "1..3"
  expect found("aaa", "aa", 3) == "the phrase occurs only 2 times"
  expect found("aaa", "aaa", 2) == "the phrase occurs only once"
}
