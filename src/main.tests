// A simulated machine that runs the real main, for the tests in end_to_end/.
import file_details
import sim
import server/scenarios {
  CommandResult, check_all_or_nothing, check_concurrent, main_host, read_file_bytes, run_command,
  write_file,
}
import ./bill { Format }
import ./end_to_end/common {
  DrawnRecord, cut_short, damage_warning, edit_commands, one_damaged, reading_commands, refusal,
  unmarked, worn_file,
}
import ./model_marks { marked }
import ./samples

pub const draft = `§ 1. The fee is [-ten-]{+twenty+} dollars.[^Set in [-1974-]{+1996+}.^]` + "\n"

pub const shown = `§ 1. The fee is [-ten-]{+twenty+} dollars.[^1]`
  + "\n\n[Footnotes]\n"
  + `[^1] Set in [-1974-]{+1996+}.`
  + "\n"

// Runs the scene on a new machine that has just these files.
pub fn with_files(files: [(Str, [u8])], scene: fn()) {
  scenarios.run(main, autostart: false, files: files, scene)
}

// Runs the scene on a machine where the file `bill` has been made from the file `draft`.
pub fn with_bill(scene: fn()) {
  with_files([], () => {
    create_bill()
    scene()
  })
}

pub fn create_bill() {
  write_file("draft", draft)
  expect run_command("create bill draft") == CommandResult {}
}

// Runs the scene on a machine where the file `bill` has been made from this marked text.
pub fn with_bill_of(source: Str, scene: fn()) {
  with_files([], () => {
    expect run_command("create bill", input: source) == CommandResult {}
    scene()
  })
}

pub fn edit_bill(arguments: Str) { expect run_command(arguments) == CommandResult {} }

// Interrupts `work` before each of its file operations in turn, each time on a new machine. `check`
// gets both results. In the last round there's no operation left to interrupt, so the second is
// none.
pub fn at_each_step<A, B>(
  set_up: fn(),
  work: concurrent fn() -> A,
  interrupt: concurrent fn() -> B,
  check: fn(A, B?),
) {
  for operation in 1..=1000 {
    var is_last = false
    with_files([], () => {
      set_up()
      (worked, interrupted) = sim.pause_at_file_operation(operation, 1m, work, _ => interrupt())
      check(worked, interrupted)
      is_last = interrupted is none
    })

    if is_last { return }
  }

  panic("a command comes to an end")
}

pub fn bytes_of(name: Str) -> List<u8> { read_file_bytes(name) else panic("there's no {name}") }

pub fn fill_disk() {
  main_host().edit_disk(disk => { disk.free_bytes = 0 })
}

pub type Mode = Int where 0 <= it <= 0o7777

pub fn on_machine<T>(work: fn() -> T fails io.Error) -> T {
  main_host().run_function(() => work() catch e { panic("{e}") })
}

pub fn set_mode(name: Path, mode: Mode) { on_machine(() => file_details.chmod(name, mode)) }

pub fn mode_of(name: Path) -> Int? {
  on_machine(() => file_details.metadata(name, follow: true)?.mode)
}

test "a bill is created from a file or standard input, and shown" with scenarios {
  with_bill(() => {
    expect run_command("show bill") == CommandResult { stdout: shown }
    expect run_command("create piped", input: "\u{feff}{draft}") == CommandResult {}
    expect bytes_of("piped") == bytes_of("bill")
  })
}

test "bad input is refused, and makes no file" with scenarios {
  with_bill(() => {
    expect run_command("create new", input: "a [-b")
      == refusal("[- is never closed, on line 1, column 3")
    expect run_command("create new", input: [0xff]) == refusal("the text isn't UTF-8")
    expect run_command("show new") == refusal(`"new": no such file or folder`)
    expect run_command("show draft") == refusal("it isn't a bill file")
    expect run_command("show").exit_code == 2
  })
}

test "create never replaces a file" with scenarios {
  with_bill(() => {
    expect run_command("create bill", input: "other") == refusal(`"bill": it already exists`)
    expect run_command("show bill").stdout == shown
    check_concurrent("create new", "create new draft", reads: ["show new"], first_input: "other")
  })
}

test "a damaged formatting table is reported, and the bill is still shown" with scenarios {
  with_bill(() => {
    file = bytes_of("bill")
    write_file("bill", file[..file.size - 14])
    expect run_command("show bill") == CommandResult {
      exit_code: 3,
      stdout: shown.replace(`{+1996+}.`, "[?1996.?]"),
      stderr: "oldbill: 2 formatting records are damaged\n"
        + "oldbill: the formatting of 5 characters is uncertain\n",
    }
  })
}

test "even one uncertain character is reported, in the body or a footnote" with scenarios {
  with_bill(() => {
    edit_bill("insert bill [?x?]" + each("", " --footnote 1"))
    ran = run_command(each(reading_commands).replace("@", "bill"))
    expect ran.exit_code == 3
      and ran.stderr == "oldbill: the formatting of 1 character is uncertain\n"
  })
}

test "a file is created whole or not at all" with scenarios {
  with_bill(() => check_all_or_nothing("create new draft", reads: ["show new"]))
}

test "before and after print the wording, in the body and the footnotes" with scenarios {
  with_bill(() => {
    expect run_command("before bill") == CommandResult {
      stdout: "§ 1. The fee is ten dollars.[^1]\n\n[Footnotes]\n[^1] Set in 1974.\n",
    }

    expect run_command("after bill") == CommandResult {
      stdout: "§ 1. The fee is twenty dollars.[^1]\n\n[Footnotes]\n[^1] Set in 1996.\n",
    }
  })
}

test "each edit is appended, and the text that was there stays put" with scenarios {
  with_bill(() => {
    original = bytes_of("bill")
    edit_bill("insert bill 'annual ' --before fee")
    edit_bill("insert bill ' “Act”' --after '1.'")
    edit_bill("underline bill annual")
    edit_bill("strike bill '“Act” The'")
    edit_bill("plain bill e --nth 3")
    edit_bill("plain bill ten")
    edit_bill("delete bill twenty")
    edit_bill("delete bill 1974 --footnote 1")
    edit_bill(`insert bill '{+§ 2.+}'`)
    expect run_command("show bill").stdout.lines() == [
      `§ 1. [-“Act” The-] {+annual+} fee is ten dollars.[^1]`,
      `{+§ 2.+}`,
      "",
      "[Footnotes]",
      `[^1] Set in {+1996+}.`,
    ]

    expect bytes_of("bill")[32..].starts_with(original[32..])
  })
}

// The body and both footnotes have the same phrase three times, so only the options tell them
// apart.
test "each edit goes to the occurrence and the footnote that it names" with scenarios {
  (command, expected) = each<(Text, Text)>(
    ("delete bill X", ""),
    ("strike bill X", `{+[-X-]+}`),
    ("underline bill X", `{+[-X-]+}`),
    ("plain bill X", "X"),
    ("insert bill new --before X", "new@"),
    ("insert bill new --after X", "@new"),
  )

  phrase = if command.starts_with("strike") { `{+X+}` } else { "[-X-]" }
  nth = each(1..4)
  footnote = each(0..3)
  var texts: List<Text> = List.filled(3, "a{phrase}b{phrase}c{phrase}d")
  source = "{texts[0]}[^{texts[1]}^][^{texts[2]}^]"
  var found = List.filled(3, "{phrase}")
  found[nth - 1] = expected.replace("@", phrase)
  texts[footnote] = "a{found[0]}b{found[1]}c{found[2]}d"

  with_bill_of(source, () => {
    edit_bill("{command} --nth {nth}" + if footnote == 0 { "" } else { " --footnote {footnote}" })
    expect run_command("clean bill tidy") == CommandResult {}
    expect run_command("show tidy") == CommandResult {
      stdout: "{texts[0]}[^1][^2]\n\n[Footnotes]\n[^1] {texts[1]}\n[^2] {texts[2]}\n",
    }
  })
}

test "an edit that's refused changes nothing" with scenarios {
  with_bill(() => {
    original = bytes_of("bill")
    expect run_command("delete bill zebra") == refusal("the phrase wasn't found")
    expect run_command("delete bill en")
      == refusal("the phrase occurs 2 times, so pick one with --nth")
    expect run_command("delete bill en --nth 3") == refusal("the phrase occurs only 2 times")
    expect run_command("strike bill a --footnote 2") == refusal("there's no footnote 2")
    expect run_command("insert bill [^a^] --footnote 1")
      == refusal("a footnote can't have a footnote")
    expect run_command("insert missing a") == refusal(`"missing": no such file or folder`)
    expect run_command("insert draft a") == refusal("it isn't a bill file")
    expect run_command("insert bill a --before fee --after fee").exit_code == 2
    expect run_command("insert bill a --nth 1").exit_code == 2
    expect run_command("delete bill e --nth 0").exit_code == 2
    expect bytes_of("bill") == original and read_file_bytes("missing") is none
  })
}

test "an edit's option that's given twice is a wrong command line" with scenarios {
  with_bill(() => {
    original = bytes_of("bill")
    (options, name) = each<(Text, Text)>(
      ("--nth 1 --nth 2", "--nth"),
      ("--nth=1 --footnote 1 --nth 1", "--nth"),
      ("--nth 1 --footnote 2 --footnote=1", "--footnote"),
    )

    for (command, repeated) in [
      ("delete bill e {options}", name),
      ("strike bill e {options}", name),
      ("underline bill e {options}", name),
      ("plain bill e {options}", name),
      ("insert bill x --after e {options}", name),
      ("insert bill x --before fee --before The", "--before"),
      ("insert bill x --after fee --after=fee", "--after"),
    ] {
      ran = run_command(command)
      expect ran.exit_code == 2 and ran.stderr.contains("{repeated} was given twice")
      expect bytes_of("bill") == original
    }
  })
}

const splits_a_word = "the phrase's only occurrence splits a word, but --nth 1 picks it anyway"

test "no edit splits a word unless it has --nth" with scenarios {
  command = each<Text>(
    "strike bill ten",
    "delete bill ten",
    "underline bill writ",
    "plain bill 0",
    "insert bill x --before writ",
    "insert bill x --after ten",
  ) + each("", " --footnote 1")

  words = "Give written notice in 10 days."
  with_bill_of("{words}[^{words}^]", () => {
    original = bytes_of("bill")
    expect run_command(command) == refusal(splits_a_word)
    expect bytes_of("bill") == original
    edit_bill("{command} --nth 1")
  })
}

test "plain words that are put inside an underlined passage get a warning" with scenarios {
  source = `Give written notice of the unpaid {+new toll+} in [-five-]{+10+} days.` + "\n"
  with_bill_of(source, () => {
    expect run_command("strike bill ten") == refusal(splits_a_word)
    edit_bill("delete bill five")
    edit_bill("strike bill un --nth 1")
    expect run_command("insert bill 'big ' --before toll") == CommandResult { stderr: unmarked }
    expect run_command("show bill") == CommandResult {
      stdout: `Give written notice of the [-un-]paid {+new +}big {+toll+} in {+10+} days.` + "\n",
    }
  })
}

// A reference's footnote has text with this format.
data Inserted { format: Format, footnote: Format? }

test "an insertion warns just if it puts a plain character between two that share a line" (
  inserted: List<Inserted>,
  left: Format,
  right: Format,
  is_in_footnote: Bool,
) with scenarios {
  (a, b) = (marked("(", left), marked(")", right))
  shares_line = ["-]", "+}"].any(mark => a.contains(mark) and b.contains(mark))
  is_unmarked = shares_line and inserted.any(each => each.format is :plain)
  var text = ""
  for Inserted { format, footnote } in inserted {
    if footnote is some(own) and not is_in_footnote {
      text.add(marked("[^{marked("x", own)}^]", format))
    } else {
      text.add(marked("x", format))
    }
  }

  with_files([], () => {
    source = if is_in_footnote { "[-([^{a}{b}^])-]" } else { "{a}{b}" }
    scope = if is_in_footnote { "--footnote 1" } else { "" }
    expect run_command("create new", input: source) == CommandResult {}
    for (spot, is_between) in [
      ("--after '('", true),
      ("--before ')'", true),
      ("--before '('", false),
      ("--after ')'", false),
      ("", false),
    ] {
      write_file("bill", bytes_of("new"))
      expect run_command("insert bill '{text}' {spot} {scope}")
        == CommandResult { stderr: if is_between and is_unmarked { unmarked } else { "" } }
    }
  })
}

test "an edit is saved whole or not at all" with scenarios {
  with_bill(() => check_all_or_nothing("delete bill fee", reads: ["show bill"]))
}

test "two commands at once act as if one ran after the other" with scenarios {
  other = each("insert bill b", "delete bill fee", "show bill")
  with_bill(() => check_concurrent("insert bill a --after fee", other, reads: ["show bill"]))
}

test "a clean file has no trace of what was deleted" with scenarios {
  with_bill(() => {
    original = bytes_of("bill")
    edit_bill("insert bill 'secret[^“hush”^]' --after 'The '")
    edit_bill("delete bill 'secret[^1]'")
    expect bytes_of("bill").contains("secret")
    expect run_command("clean bill tidy") == CommandResult {}
    expect bytes_of("tidy") == original
    expect run_command("clean bill bill") == refusal(`"bill": it already exists`)
  })
}

test "a clean file is written whole or not at all" with scenarios {
  with_bill(() => check_all_or_nothing("clean bill tidy", reads: ["show tidy"]))
}

test "a damaged passage stays uncertain until its formatting is reset" with scenarios {
  with_bill(() => {
    expect run_command("inspect bill").stdout.contains("  2: bytes 48..51, struck\n")
    expect run_command("damage bill 9 worn") == refusal("there's no formatting record 9")
    expect run_command("damage bill 2 worn") == CommandResult {}
    expect run_command("insert worn - --after 'is t' --nth 1")
      == CommandResult { stderr: one_damaged }
    warning = "oldbill: the formatting of 3 characters is uncertain\n"
    expect run_command("clean worn tidy") == CommandResult { exit_code: 3, stderr: warning }
    for (command, words) in [("show", `{+twenty+}`), ("before", ""), ("after", "twenty")] {
      printed = run_command("{command} tidy")
      expect printed.stdout.starts_with("§ 1. The fee is [?t?]-[?en?]{words} dollars.")
      expect printed.exit_code == 3 and printed.stderr == warning
    }

    expect run_command("strike tidy t-en")
      == refusal("that passage's formatting is uncertain, so reset it with `plain` first")
    edit_bill("plain tidy t-en")
    edit_bill("strike tidy t-en")
    edit_bill("delete tidy -")
    expect run_command("show tidy") == CommandResult { stdout: shown }
  })
}

// Two records disagree on whether "not " is struck. The one that says it isn't ends the file.
fn disputed_ban_on_suing() -> List<u8> {
  text = "x".repeat(27) + "Each employer shall not sue." + "x".repeat(14)
  runs = [
    samples.run(57, 79, :plain),
    samples.run(79, 83, :struck),
    samples.run(83, 99, :plain),
    samples.run(79, 83, :plain),
  ]

  samples.file_of(text, [samples.piece(59, 87)], runs: runs)
}

test "records that only overlap are uncertain, and not damaged" with scenarios {
  with_files([("old", disputed_ban_on_suing())], () => {
    expect run_command("after old") == CommandResult {
      exit_code: 3,
      stdout: "Each employer shall [?not ?]sue.\n",
      stderr: "oldbill: the formatting of 4 characters is uncertain\n",
    }
  })
}

test "a spoiled record is reported with nothing uncertain, until it's cleaned" with scenarios {
  var file = disputed_ban_on_suing()
  file[file.size - 13] ^= 1
  with_files([("old", file)], () => {
    expect run_command("after old")
      == CommandResult { exit_code: 3, stdout: "Each employer shall sue.\n", stderr: one_damaged }
    expect run_command("clean old new") == CommandResult { exit_code: 3, stderr: one_damaged }
    expect run_command("show new") == CommandResult { stdout: "Each employer shall [-not -]sue.\n" }
  })
}

test "a record that's cut off is reported until the file is edited" with scenarios {
  file = disputed_ban_on_suing()
  with_files([("old", file[..file.size - 13])], () => {
    words = "Each employer shall not sue.\n"
    expect run_command("before old")
      == CommandResult { exit_code: 3, stdout: words, stderr: one_damaged }
    expect run_command("plain old 'not '") == CommandResult { stderr: one_damaged }
    expect run_command("after old") == CommandResult { stdout: words }
  })
}

test "damaged records add one line and exit code 3 to what the same bill gives without them" (
  records: List<DrawnRecord>,
  cut: u8,
) with scenarios {
  (file, damaged) = worn_file(records, cut)
  sound = writer.clean_file(reader.read_bill(file))
  with_files([("old", file), ("sound", sound)], () => {
    for command in reading_commands {
      usual = run_command(command.replace("@", "sound"))
      expect not usual.stderr.contains("damaged")
      expect run_command(command.replace("@", "old")) == CommandResult {
        exit_code: if damaged > 0 { 3 } else { usual.exit_code },
        stdout: usual.stdout,
        stderr: damage_warning(damaged) + usual.stderr,
      }
    }

    expect bytes_of("old.tidy") == sound
  })
}

test "each edit reports the damaged records, and leaves none" (records: List<DrawnRecord>, cut: u8)
    with scenarios {
  (file, damaged) = worn_file(records, cut)
  with_files([], () => {
    for command in edit_commands {
      write_file("old", file)
      expect run_command(command) == CommandResult { stderr: damage_warning(damaged) }
      edit_bill("insert old y")
    }
  })
}

test "a failure, inspect and damage give no warning of damaged records" with scenarios {
  with_files([("old", cut_short(disputed_ban_on_suing(), 1))], () => {
    expect run_command("clean old old") == refusal(`"old": it already exists`)
    expect run_command("delete old zebra") == refusal("the phrase wasn't found")
    expect run_command("damage old 1 worn") == CommandResult {}
    expect run_command("inspect worn")
      == CommandResult { stdout: anatomy.listing(bytes_of("worn")) }

    fill_disk()
    expect run_command("delete old not") == refusal(`"old": the disk is full`)
    expect run_command("clean old new") == refusal(`"new": the disk is full`)
  })
}

test "an edit that has to start again warns once, of the file that it edited" with scenarios {
  at_each_step(
    set_up: () => write_file("old", cut_short(disputed_ban_on_suing(), 1)),
    work: () => run_command("insert old x"),
    interrupt: () => write_file("old", cut_short(disputed_ban_on_suing(), 2)),
    check: (ran, _) => {
      now = run_command("show old").stdout
      expect ran
        == CommandResult { stderr: damage_warning(if now.contains("?]x") { 2 } else { 1 }) }
    },
  )
}

test "changes lists the same lines for a draft and its clean copy, and leaves them as they are"
    with scenarios {
  lines = [`2: § 1. The fee is [-ten-]{+twenty+} dollars.[^1]`, `[^1] 1: Set in [-1974-]{+1996+}.`]
  with_bill(() => {
    edit_bill(`insert bill 'Title.\n{+Secret.[^hush^]\n+}' --before §`)
    edit_bill(`delete bill 'Secret.[^1]\n'`)
    expect run_command("clean bill tidy") == CommandResult {}
    name = each("bill", "tidy")
    original = bytes_of(name)
    expect run_command("changes {name}") == CommandResult { stdout: lines.join("\n") + "\n" }
    expect bytes_of(name) == original
  })
}

test "a bill that changes nothing isn't a failure" with scenarios {
  source = "The fee is ten dollars.[^Set in 1952.^]\nWrite \\[-so-\\] to strike a word.\n"
  with_bill_of(source, () => {
    expect run_command("changes bill") == CommandResult { stdout: "No changes.\n" }
  })
}

test "a change whose formatting record is lost is still listed, as uncertain" with scenarios {
  with_bill_of("Title.\nDo [-not -]sue.\n", () => {
    expect run_command("damage bill 2 worn") == CommandResult {}
    expect run_command("changes worn") == CommandResult {
      exit_code: 3,
      stdout: "2: Do [?not ?]sue.\n",
      stderr: one_damaged + "oldbill: the formatting of 4 characters is uncertain\n",
    }
  })
}

test "changes is in the help, and refuses what show refuses" with scenarios {
  with_bill(() => {
    expect run_command("--help").stdout.contains("\n  changes FILE ")
    expect run_command("changes").exit_code == 2
    name = each("missing", "draft", ".")
    refused = run_command("show {name}")
    expect refused.exit_code == 1 and run_command("changes {name}") == refused
  })
}
