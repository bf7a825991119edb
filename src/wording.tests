import ./markup { parse_bill }
import ./printing { marked_text }

fn printed(source: Str, version: Version) -> Text {
  marked_text(wording(parse_bill(source), version))
}

test "each format goes to its versions" {
  source = `a [-b-]{+c+}{+[-d-]+} [?e?]`
  expect printed(source, :before) == "a b [?e?]\n"
  expect printed(source, :after) == "a c [?e?]\n"
}

test "a footnote follows its reference, and is renumbered" {
  source = `[-a[^old^]-]{+b[^new^]+}c[^[-x-]{+y+}^][?[^maybe^]?]`
  expect printed(source, :before)
    == "a[^1]c[^2][?[^3]?]\n\n[Footnotes]\n[^1] old\n[^2] x\n[^3] maybe\n"
  expect printed(source, :after)
    == "b[^1]c[^2][?[^3]?]\n\n[Footnotes]\n[^1] new\n[^2] y\n[^3] maybe\n"
}

expect printed("[-repealed[^why^]-]", :after) == ""
