import ./markup
import ./printing

fn listed(source: Str) -> List<Text> {
  text = printing.changes_text(markup.parse_bill(source))
  expect text.ends_with("\n")
  text.lines().map(line => "{line}")
}

test "a bill with no marks has no changes" {
  expect listed(each("", "\n", "a\nb", `\[-a-\]`, "a[^b^]")) == ["No changes."]
}

test "the marks of a passage close on each line, around any line end that it has" {
  source = "(a) Carts pay.\n[-(b) Sheep pay.\n\n(c) Geese -]Ducks pay.\n"
    + "(d) Mail is free.\{+\n+}So are troops.\n\{+(e) Barges pay.+}\n"
  expect listed(source) == [
    `2: [-(b) Sheep pay.\n-]`,
    `3: [-\n-]`,
    `4: [-(c) Geese -]Ducks pay.`,
    `5: (d) Mail is free.{+\n+}`,
    `7: {+(e) Barges pay.+}`,
  ]
}

test "a line end has its own marks, and the last one starts no line" {
  expect listed(`[-a-]{+\n+}b{+[-\n-]+}`) == [`1: [-a-]{+\n+}`, `2: b{+[-\n-]+}`]
}

test "an uncertain character's line is listed, even for a line end" {
  expect listed(`a\n[?b?]\nc[?\n?]d`) == ["2: [?b?]", `3: c[?\n?]`]
}

test "a line has the escapes of show, and no other character ends it" {
  line = `\[a\] \\n\u{000d}\u{000c}\u{0085}\u{2028}[-\\-]`
  expect listed(line) == ["1: {line}"]
}

test "numbers count the lines and references that are left out, and have no commas" {
  expect listed("a[^^]\n".repeat(1233) + "[^^][-[^^]-]") == ["1234: [^1234][-[^1235]-]"]
}

test "the footnotes' lines follow the body's, and each footnote numbers its own" {
  source = `SEC. 1. Fees.[^Added in 1952.^]\n`
    + `(a) The fee is [-ten-]{+twenty+} dollars.[^Set in [-1952-]{+1974+}.^]\n\n`
    + `(b) It is due in March.[^See § 4.\nSee {+also +}§ 9.^]\n`
    + `(c) \[Reserved\]{+[- for “tolls”-]+}`
  expect listed(source) == [
    `2: (a) The fee is [-ten-]{+twenty+} dollars.[^2]`,
    `5: (c) \[Reserved\]{+[- for “tolls”-]+}`,
    `[^2] 1: Set in [-1952-]{+1974+}.`,
    `[^3] 2: See {+also +}§ 9.`,
  ]
}

test "a footnote comes or goes whole with its reference, and an empty one has no lines" {
  source = `One.[^Kept.^]\nTwo.[-[^Old note.\nIts second line.\n^]-]\n`
    + `Three.{+[^^]+}\nFour.{+[^New note.^]+}\n`
  expect listed(source) == [
    "2: Two.[-[^2]-]",
    `3: Three.{+[^3]+}`,
    `4: Four.{+[^4]+}`,
    "[^2] 1: Old note.",
    "[^2] 2: Its second line.",
    "[^4] 1: New note.",
  ]
}

test "a whole footnote keeps its own marks and its empty lines, even under an uncertain reference" {
  reference = each(`{+[-@-]+}`, "[?@?]")
  expect listed(reference.replace("@", `[^a\n\n{+b+}^]`))
    == ["1: " + reference.replace("@", "[^1]"), "[^1] 1: a", "[^1] 2: ", `[^1] 3: {+b+}`]
}

test "a change in a footnote doesn't change its reference's line" {
  expect listed("a[^[-b-]^]") == ["[^1] 1: [-b-]"]
}
