// The five commands that edit a bill.
import server/scenarios {
  CommandResult, check_all_or_nothing, check_concurrent, read_file_bytes, run_command, write_file,
}
import ../bill { Format }
import ../main { bytes_of, edit_bill, with_bill, with_bill_of, with_files }
import ../model_marks { marked }
import ./common { refusal, unmarked }

with scenarios

const splits_a_word = "the phrase's only occurrence splits a word, but --nth 1 picks it anyway"

// A reference's footnote has text with this format.
data Inserted { format: Format, footnote: Format? }

test "each edit is appended, and the text that was there stays put" {
  with_bill(() => {
    original = bytes_of("bill")
    edit_bill("insert bill 'annual ' --before fee")
    edit_bill("insert bill ' “Act”' --after '1.'")
    edit_bill("underline bill annual")
    edit_bill("strike bill '“Act” The'")
    edit_bill("plain bill e --nth 3")
    edit_bill("plain bill ten")
    edit_bill("delete bill twenty")
    edit_bill("delete bill 1974 --footnote 1")
    edit_bill(`insert bill '{+§ 2.+}'`)
    expect run_command("show bill").stdout.lines() == [
      `§ 1. [-“Act” The-] {+annual+} fee is ten dollars.[^1]`,
      `{+§ 2.+}`,
      "",
      "[Footnotes]",
      `[^1] Set in {+1996+}.`,
    ]

    expect bytes_of("bill")[32..].starts_with(original[32..])
  })
}

// The body and both footnotes have the same phrase three times, so only the options tell them
// apart.
test "each edit goes to the occurrence and the footnote that it names" {
  (command, expected) = each<(Text, Text)>(
    ("delete bill X", ""),
    ("strike bill X", `{+[-X-]+}`),
    ("underline bill X", `{+[-X-]+}`),
    ("plain bill X", "X"),
    ("insert bill new --before X", "new@"),
    ("insert bill new --after X", "@new"),
  )

  phrase = if command.starts_with("strike") { `{+X+}` } else { "[-X-]" }
  nth = each(1..4)
  footnote = each(0..3)
  var texts: List<Text> = List.filled(3, "a{phrase}b{phrase}c{phrase}d")
  source = "{texts[0]}[^{texts[1]}^][^{texts[2]}^]"
  var found = List.filled(3, "{phrase}")
  found[nth - 1] = expected.replace("@", phrase)
  texts[footnote] = "a{found[0]}b{found[1]}c{found[2]}d"

  with_bill_of(source, () => {
    edit_bill("{command} --nth {nth}" + if footnote == 0 { "" } else { " --footnote {footnote}" })
    expect run_command("clean bill tidy") == CommandResult {}
    expect run_command("show tidy") == CommandResult {
      stdout: "{texts[0]}[^1][^2]\n\n[Footnotes]\n[^1] {texts[1]}\n[^2] {texts[2]}\n",
    }
  })
}

test "an edit that's refused changes nothing" {
  with_bill(() => {
    original = bytes_of("bill")
    expect run_command("delete bill zebra") == refusal("the phrase wasn't found")
    expect run_command("delete bill en")
      == refusal("the phrase occurs 2 times, so pick one with --nth")
    expect run_command("delete bill en --nth 3") == refusal("the phrase occurs only 2 times")
    expect run_command("strike bill a --footnote 2") == refusal("there's no footnote 2")
    expect run_command("insert bill [^a^] --footnote 1")
      == refusal("a footnote can't have a footnote")
    expect run_command("insert missing a") == refusal(`"missing": no such file or folder`)
    expect run_command("insert draft a") == refusal("it isn't a bill file")
    expect run_command("insert bill a --before fee --after fee").exit_code == 2
    expect run_command("insert bill a --nth 1").exit_code == 2
    expect run_command("delete bill e --nth 0").exit_code == 2
    expect bytes_of("bill") == original and read_file_bytes("missing") is none
  })
}

test "an edit's option that's given twice is a wrong command line" {
  with_bill(() => {
    original = bytes_of("bill")
    (options, name) = each<(Text, Text)>(
      ("--nth 1 --nth 2", "--nth"),
      ("--nth=1 --footnote 1 --nth 1", "--nth"),
      ("--nth 1 --footnote 2 --footnote=1", "--footnote"),
    )

    for (command, repeated) in [
      ("delete bill e {options}", name),
      ("strike bill e {options}", name),
      ("underline bill e {options}", name),
      ("plain bill e {options}", name),
      ("insert bill x --after e {options}", name),
      ("insert bill x --before fee --before The", "--before"),
      ("insert bill x --after fee --after=fee", "--after"),
    ] {
      ran = run_command(command)
      expect ran.exit_code == 2 and ran.stderr.contains("{repeated} was given twice")
      expect bytes_of("bill") == original
    }
  })
}

test "no edit splits a word unless it has --nth" {
  command = each<Text>(
    "strike bill ten",
    "delete bill ten",
    "underline bill writ",
    "plain bill 0",
    "insert bill x --before writ",
    "insert bill x --after ten",
  ) + each("", " --footnote 1")

  words = "Give written notice in 10 days."
  with_bill_of("{words}[^{words}^]", () => {
    original = bytes_of("bill")
    expect run_command(command) == refusal(splits_a_word)
    expect bytes_of("bill") == original
    edit_bill("{command} --nth 1")
  })
}

test "plain words that are put inside an underlined passage get a warning" {
  source = `Give written notice of the unpaid {+new toll+} in [-five-]{+10+} days.` + "\n"
  with_bill_of(source, () => {
    expect run_command("strike bill ten") == refusal(splits_a_word)
    edit_bill("delete bill five")
    edit_bill("strike bill un --nth 1")
    expect run_command("insert bill 'big ' --before toll") == CommandResult { stderr: unmarked }
    expect run_command("show bill") == CommandResult {
      stdout: `Give written notice of the [-un-]paid {+new +}big {+toll+} in {+10+} days.` + "\n",
    }
  })
}

test "an insertion warns just if it puts a plain character between two that share a stroke" (
  inserted: List<Inserted>,
  left: Format,
  right: Format,
  is_in_footnote: Bool,
) {
  (a, b) = (marked("(", left), marked(")", right))
  shares_stroke = ["-]", "+}"].any(mark => a.contains(mark) and b.contains(mark))
  is_unmarked = shares_stroke and inserted.any(each => each.format is :plain)
  var text = ""
  for Inserted { format, footnote } in inserted {
    if footnote is some(own) and not is_in_footnote {
      text.add(marked("[^{marked("x", own)}^]", format))
    } else {
      text.add(marked("x", format))
    }
  }

  with_files([], () => {
    source = if is_in_footnote { "[-([^{a}{b}^])-]" } else { "{a}{b}" }
    scope = if is_in_footnote { "--footnote 1" } else { "" }
    expect run_command("create new", input: source) == CommandResult {}
    for (spot, is_between) in [
      ("--after '('", true),
      ("--before ')'", true),
      ("--before '('", false),
      ("--after ')'", false),
      ("", false),
    ] {
      write_file("bill", bytes_of("new"))
      expect run_command("insert bill '{text}' {spot} {scope}")
        == CommandResult { stderr: if is_between and is_unmarked { unmarked } else { "" } }
    }
  })
}

test "an edit is saved whole or not at all" {
  with_bill(() => check_all_or_nothing("delete bill fee", reads: ["show bill"]))
}

test "two commands at once act as if one ran after the other" {
  other = each("insert bill b", "delete bill fee", "show bill")
  with_bill(() => check_concurrent("insert bill a --after fee", other, reads: ["show bill"]))
}
