import ./markup
import ./printing

fn listed(source: Str) -> List<Text> {
  text = printing.changes_text(markup.parse_bill(source))
  expect text.ends_with("\n")
  text.lines().map(line => "{line}")
}

test "a bill with no marks has no changes" {
  expect listed(each("", "\n", "a\nb", `\[-a-\]`, "a[^b^]")) == ["No changes."]
}

test "the marks of a passage close on each line, around any line end that it has" {
  source = "(a) Carts pay.\n[-(b) Sheep pay.\n\n(c) Geese -]Ducks pay.\n"
    + "(d) Mail is free.\{+\n+}So are troops.\n\{+(e) Barges pay.+}\n"
  expect listed(source) == [
    `2: [-(b) Sheep pay.\n-]`,
    `3: [-\n-]`,
    `4: [-(c) Geese -]Ducks pay.`,
    `5: (d) Mail is free.{+\n+}`,
    `7: {+(e) Barges pay.+}`,
  ]
}

test "a line end has its own marks, and the last one starts no line" {
  expect listed(`[-a-]{+\n+}b{+[-\n-]+}`) == [`1: [-a-]{+\n+}`, `2: b{+[-\n-]+}`]
}

test "an uncertain character's line is listed, even for a line end" {
  expect listed(`a\n[?b?]\nc[?\n?]d`) == ["2: [?b?]", `3: c[?\n?]`]
}

test "a line has the escapes of show, and no other character ends it" {
  line = `\[a\] \\n\u{000d}\u{000c}\u{0085}\u{2028}[-\\-]`
  expect listed(line) == ["1: {line}"]
}

test "numbers count the lines and references that are left out, and have no commas" {
  expect listed("a[^^]\n".repeat(1233) + "[^^][-[^^]-]") == ["1234: [^1234][-[^1235]-]"]
}
