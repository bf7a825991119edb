// A simulated machine that runs the real main, for the tests in end_to_end/.
import file_details
import sim
import server/scenarios {
  CommandResult, check_all_or_nothing, check_concurrent, main_host, read_file_bytes, run_command,
  write_file,
}
import ./bill { Format }
import ./end_to_end/common { one_damaged, refusal, unmarked }
import ./model_marks { marked }

pub const draft = `§ 1. The fee is [-ten-]{+twenty+} dollars.[^Set in [-1974-]{+1996+}.^]` + "\n"

pub const shown = `§ 1. The fee is [-ten-]{+twenty+} dollars.[^1]`
  + "\n\n[Footnotes]\n"
  + `[^1] Set in [-1974-]{+1996+}.`
  + "\n"

// Runs the scene on a new machine that has just these files.
pub fn with_files(files: [(Str, [u8])], scene: fn()) {
  scenarios.run(main, autostart: false, files: files, scene)
}

// Runs the scene on a machine where the file `bill` has been made from the file `draft`.
pub fn with_bill(scene: fn()) {
  with_files([], () => {
    create_bill()
    scene()
  })
}

pub fn create_bill() {
  write_file("draft", draft)
  expect run_command("create bill draft") == CommandResult {}
}

// Runs the scene on a machine where the file `bill` has been made from this marked text.
pub fn with_bill_of(source: Str, scene: fn()) {
  with_files([], () => {
    expect run_command("create bill", input: source) == CommandResult {}
    scene()
  })
}

pub fn edit_bill(arguments: Str) { expect run_command(arguments) == CommandResult {} }

// Interrupts `work` before each of its file operations in turn, each time on a new machine. `check`
// gets both results. In the last round there's no operation left to interrupt, so the second is
// none.
pub fn at_each_step<A, B>(
  set_up: fn(),
  work: concurrent fn() -> A,
  interrupt: concurrent fn() -> B,
  check: fn(A, B?),
) {
  for operation in 1..=1000 {
    var is_last = false
    with_files([], () => {
      set_up()
      (worked, interrupted) = sim.pause_at_file_operation(operation, 1m, work, _ => interrupt())
      check(worked, interrupted)
      is_last = interrupted is none
    })

    if is_last { return }
  }

  panic("a command comes to an end")
}

pub fn bytes_of(name: Str) -> List<u8> { read_file_bytes(name) else panic("there's no {name}") }

pub fn fill_disk() {
  main_host().edit_disk(disk => { disk.free_bytes = 0 })
}

pub type Mode = Int where 0 <= it <= 0o7777

pub fn on_machine<T>(work: fn() -> T fails io.Error) -> T {
  main_host().run_function(() => work() catch e { panic("{e}") })
}

pub fn set_mode(name: Path, mode: Mode) { on_machine(() => file_details.chmod(name, mode)) }

pub fn mode_of(name: Path) -> Int? {
  on_machine(() => file_details.metadata(name, follow: true)?.mode)
}

test "a bill is created from a file or standard input, and shown" with scenarios {
  with_bill(() => {
    expect run_command("show bill") == CommandResult { stdout: shown }
    expect run_command("create piped", input: "\u{feff}{draft}") == CommandResult {}
    expect bytes_of("piped") == bytes_of("bill")
  })
}

test "bad input is refused, and makes no file" with scenarios {
  with_bill(() => {
    expect run_command("create new", input: "a [-b")
      == refusal("[- is never closed, on line 1, column 3")
    expect run_command("create new", input: [0xff]) == refusal("the text isn't UTF-8")
    expect run_command("show new") == refusal(`"new": no such file or folder`)
    expect run_command("show draft") == refusal("it isn't a bill file")
    expect run_command("show").exit_code == 2
  })
}

test "create never replaces a file" with scenarios {
  with_bill(() => {
    expect run_command("create bill", input: "other") == refusal(`"bill": it already exists`)
    expect run_command("show bill").stdout == shown
    check_concurrent("create new", "create new draft", reads: ["show new"], first_input: "other")
  })
}

test "a file is created whole or not at all" with scenarios {
  with_bill(() => check_all_or_nothing("create new draft", reads: ["show new"]))
}

test "before and after print the wording, in the body and the footnotes" with scenarios {
  with_bill(() => {
    expect run_command("before bill") == CommandResult {
      stdout: "§ 1. The fee is ten dollars.[^1]\n\n[Footnotes]\n[^1] Set in 1974.\n",
    }

    expect run_command("after bill") == CommandResult {
      stdout: "§ 1. The fee is twenty dollars.[^1]\n\n[Footnotes]\n[^1] Set in 1996.\n",
    }
  })
}

test "each edit is appended, and the text that was there stays put" with scenarios {
  with_bill(() => {
    original = bytes_of("bill")
    edit_bill("insert bill 'annual ' --before fee")
    edit_bill("insert bill ' “Act”' --after '1.'")
    edit_bill("underline bill annual")
    edit_bill("strike bill '“Act” The'")
    edit_bill("plain bill e --nth 3")
    edit_bill("plain bill ten")
    edit_bill("delete bill twenty")
    edit_bill("delete bill 1974 --footnote 1")
    edit_bill(`insert bill '{+§ 2.+}'`)
    expect run_command("show bill").stdout.lines() == [
      `§ 1. [-“Act” The-] {+annual+} fee is ten dollars.[^1]`,
      `{+§ 2.+}`,
      "",
      "[Footnotes]",
      `[^1] Set in {+1996+}.`,
    ]

    expect bytes_of("bill")[32..].starts_with(original[32..])
  })
}

// The body and both footnotes have the same phrase three times, so only the options tell them
// apart.
test "each edit goes to the occurrence and the footnote that it names" with scenarios {
  (command, expected) = each<(Text, Text)>(
    ("delete bill X", ""),
    ("strike bill X", `{+[-X-]+}`),
    ("underline bill X", `{+[-X-]+}`),
    ("plain bill X", "X"),
    ("insert bill new --before X", "new@"),
    ("insert bill new --after X", "@new"),
  )

  phrase = if command.starts_with("strike") { `{+X+}` } else { "[-X-]" }
  nth = each(1..4)
  footnote = each(0..3)
  var texts: List<Text> = List.filled(3, "a{phrase}b{phrase}c{phrase}d")
  source = "{texts[0]}[^{texts[1]}^][^{texts[2]}^]"
  var found = List.filled(3, "{phrase}")
  found[nth - 1] = expected.replace("@", phrase)
  texts[footnote] = "a{found[0]}b{found[1]}c{found[2]}d"

  with_bill_of(source, () => {
    edit_bill("{command} --nth {nth}" + if footnote == 0 { "" } else { " --footnote {footnote}" })
    expect run_command("clean bill tidy") == CommandResult {}
    expect run_command("show tidy") == CommandResult {
      stdout: "{texts[0]}[^1][^2]\n\n[Footnotes]\n[^1] {texts[1]}\n[^2] {texts[2]}\n",
    }
  })
}

test "an edit that's refused changes nothing" with scenarios {
  with_bill(() => {
    original = bytes_of("bill")
    expect run_command("delete bill zebra") == refusal("the phrase wasn't found")
    expect run_command("delete bill en")
      == refusal("the phrase occurs 2 times, so pick one with --nth")
    expect run_command("delete bill en --nth 3") == refusal("the phrase occurs only 2 times")
    expect run_command("strike bill a --footnote 2") == refusal("there's no footnote 2")
    expect run_command("insert bill [^a^] --footnote 1")
      == refusal("a footnote can't have a footnote")
    expect run_command("insert missing a") == refusal(`"missing": no such file or folder`)
    expect run_command("insert draft a") == refusal("it isn't a bill file")
    expect run_command("insert bill a --before fee --after fee").exit_code == 2
    expect run_command("insert bill a --nth 1").exit_code == 2
    expect run_command("delete bill e --nth 0").exit_code == 2
    expect bytes_of("bill") == original and read_file_bytes("missing") is none
  })
}

test "an edit's option that's given twice is a wrong command line" with scenarios {
  with_bill(() => {
    original = bytes_of("bill")
    (options, name) = each<(Text, Text)>(
      ("--nth 1 --nth 2", "--nth"),
      ("--nth=1 --footnote 1 --nth 1", "--nth"),
      ("--nth 1 --footnote 2 --footnote=1", "--footnote"),
    )

    for (command, repeated) in [
      ("delete bill e {options}", name),
      ("strike bill e {options}", name),
      ("underline bill e {options}", name),
      ("plain bill e {options}", name),
      ("insert bill x --after e {options}", name),
      ("insert bill x --before fee --before The", "--before"),
      ("insert bill x --after fee --after=fee", "--after"),
    ] {
      ran = run_command(command)
      expect ran.exit_code == 2 and ran.stderr.contains("{repeated} was given twice")
      expect bytes_of("bill") == original
    }
  })
}

const splits_a_word = "the phrase's only occurrence splits a word, but --nth 1 picks it anyway"

test "no edit splits a word unless it has --nth" with scenarios {
  command = each<Text>(
    "strike bill ten",
    "delete bill ten",
    "underline bill writ",
    "plain bill 0",
    "insert bill x --before writ",
    "insert bill x --after ten",
  ) + each("", " --footnote 1")

  words = "Give written notice in 10 days."
  with_bill_of("{words}[^{words}^]", () => {
    original = bytes_of("bill")
    expect run_command(command) == refusal(splits_a_word)
    expect bytes_of("bill") == original
    edit_bill("{command} --nth 1")
  })
}

test "plain words that are put inside an underlined passage get a warning" with scenarios {
  source = `Give written notice of the unpaid {+new toll+} in [-five-]{+10+} days.` + "\n"
  with_bill_of(source, () => {
    expect run_command("strike bill ten") == refusal(splits_a_word)
    edit_bill("delete bill five")
    edit_bill("strike bill un --nth 1")
    expect run_command("insert bill 'big ' --before toll") == CommandResult { stderr: unmarked }
    expect run_command("show bill") == CommandResult {
      stdout: `Give written notice of the [-un-]paid {+new +}big {+toll+} in {+10+} days.` + "\n",
    }
  })
}

// A reference's footnote has text with this format.
data Inserted { format: Format, footnote: Format? }

test "an insertion warns just if it puts a plain character between two that share a line" (
  inserted: List<Inserted>,
  left: Format,
  right: Format,
  is_in_footnote: Bool,
) with scenarios {
  (a, b) = (marked("(", left), marked(")", right))
  shares_line = ["-]", "+}"].any(mark => a.contains(mark) and b.contains(mark))
  is_unmarked = shares_line and inserted.any(each => each.format is :plain)
  var text = ""
  for Inserted { format, footnote } in inserted {
    if footnote is some(own) and not is_in_footnote {
      text.add(marked("[^{marked("x", own)}^]", format))
    } else {
      text.add(marked("x", format))
    }
  }

  with_files([], () => {
    source = if is_in_footnote { "[-([^{a}{b}^])-]" } else { "{a}{b}" }
    scope = if is_in_footnote { "--footnote 1" } else { "" }
    expect run_command("create new", input: source) == CommandResult {}
    for (spot, is_between) in [
      ("--after '('", true),
      ("--before ')'", true),
      ("--before '('", false),
      ("--after ')'", false),
      ("", false),
    ] {
      write_file("bill", bytes_of("new"))
      expect run_command("insert bill '{text}' {spot} {scope}")
        == CommandResult { stderr: if is_between and is_unmarked { unmarked } else { "" } }
    }
  })
}

test "an edit is saved whole or not at all" with scenarios {
  with_bill(() => check_all_or_nothing("delete bill fee", reads: ["show bill"]))
}

test "two commands at once act as if one ran after the other" with scenarios {
  other = each("insert bill b", "delete bill fee", "show bill")
  with_bill(() => check_concurrent("insert bill a --after fee", other, reads: ["show bill"]))
}

test "a clean file has no trace of what was deleted" with scenarios {
  with_bill(() => {
    original = bytes_of("bill")
    edit_bill("insert bill 'secret[^“hush”^]' --after 'The '")
    edit_bill("delete bill 'secret[^1]'")
    expect bytes_of("bill").contains("secret")
    expect run_command("clean bill tidy") == CommandResult {}
    expect bytes_of("tidy") == original
    expect run_command("clean bill bill") == refusal(`"bill": it already exists`)
  })
}

test "a clean file is written whole or not at all" with scenarios {
  with_bill(() => check_all_or_nothing("clean bill tidy", reads: ["show tidy"]))
}

test "changes lists the same lines for a draft and its clean copy, and leaves them as they are"
    with scenarios {
  lines = [`2: § 1. The fee is [-ten-]{+twenty+} dollars.[^1]`, `[^1] 1: Set in [-1974-]{+1996+}.`]
  with_bill(() => {
    edit_bill(`insert bill 'Title.\n{+Secret.[^hush^]\n+}' --before §`)
    edit_bill(`delete bill 'Secret.[^1]\n'`)
    expect run_command("clean bill tidy") == CommandResult {}
    name = each("bill", "tidy")
    original = bytes_of(name)
    expect run_command("changes {name}") == CommandResult { stdout: lines.join("\n") + "\n" }
    expect bytes_of(name) == original
  })
}

test "a bill that changes nothing isn't a failure" with scenarios {
  source = "The fee is ten dollars.[^Set in 1952.^]\nWrite \\[-so-\\] to strike a word.\n"
  with_bill_of(source, () => {
    expect run_command("changes bill") == CommandResult { stdout: "No changes.\n" }
  })
}

test "a change whose formatting record is lost is still listed, as uncertain" with scenarios {
  with_bill_of("Title.\nDo [-not -]sue.\n", () => {
    expect run_command("damage bill 2 worn") == CommandResult {}
    expect run_command("changes worn") == CommandResult {
      exit_code: 3,
      stdout: "2: Do [?not ?]sue.\n",
      stderr: one_damaged + "oldbill: the formatting of 4 characters is uncertain\n",
    }
  })
}

test "changes is in the help, and refuses what show refuses" with scenarios {
  with_bill(() => {
    expect run_command("--help").stdout.contains("\n  changes FILE ")
    expect run_command("changes").exit_code == 2
    name = each("missing", "draft", ".")
    refused = run_command("show {name}")
    expect refused.exit_code == 1 and run_command("changes {name}") == refused
  })
}
