// A simulated machine that runs the real main, for the tests in end_to_end/.
import file_details
import sim
import server/scenarios {
  CommandResult, check_all_or_nothing, check_concurrent, main_host, read_file_bytes, run_command,
  write_file,
}
import ./end_to_end/common { one_damaged, refusal }

pub const draft = `§ 1. The fee is [-ten-]{+twenty+} dollars.[^Set in [-1974-]{+1996+}.^]` + "\n"

pub const shown = `§ 1. The fee is [-ten-]{+twenty+} dollars.[^1]`
  + "\n\n[Footnotes]\n"
  + `[^1] Set in [-1974-]{+1996+}.`
  + "\n"

// Runs the scene on a new machine that has just these files.
pub fn with_files(files: [(Str, [u8])], scene: fn()) {
  scenarios.run(main, autostart: false, files: files, scene)
}

// Runs the scene on a machine where the file `bill` has been made from the file `draft`.
pub fn with_bill(scene: fn()) {
  with_files([], () => {
    create_bill()
    scene()
  })
}

pub fn create_bill() {
  write_file("draft", draft)
  expect run_command("create bill draft") == CommandResult {}
}

// Runs the scene on a machine where the file `bill` has been made from this marked text.
pub fn with_bill_of(source: Str, scene: fn()) {
  with_files([], () => {
    expect run_command("create bill", input: source) == CommandResult {}
    scene()
  })
}

pub fn edit_bill(arguments: Str) { expect run_command(arguments) == CommandResult {} }

// Interrupts `work` before each of its file operations in turn, each time on a new machine. `check`
// gets both results. In the last round there's no operation left to interrupt, so the second is
// none.
pub fn at_each_step<A, B>(
  set_up: fn(),
  work: concurrent fn() -> A,
  interrupt: concurrent fn() -> B,
  check: fn(A, B?),
) {
  for operation in 1..=1000 {
    var is_last = false
    with_files([], () => {
      set_up()
      (worked, interrupted) = sim.pause_at_file_operation(operation, 1m, work, _ => interrupt())
      check(worked, interrupted)
      is_last = interrupted is none
    })

    if is_last { return }
  }

  panic("a command comes to an end")
}

pub fn bytes_of(name: Str) -> List<u8> { read_file_bytes(name) else panic("there's no {name}") }

pub fn fill_disk() {
  main_host().edit_disk(disk => { disk.free_bytes = 0 })
}

pub type Mode = Int where 0 <= it <= 0o7777

pub fn on_machine<T>(work: fn() -> T fails io.Error) -> T {
  main_host().run_function(() => work() catch e { panic("{e}") })
}

pub fn set_mode(name: Path, mode: Mode) { on_machine(() => file_details.chmod(name, mode)) }

pub fn mode_of(name: Path) -> Int? {
  on_machine(() => file_details.metadata(name, follow: true)?.mode)
}

test "a bill is created from a file or standard input, and shown" with scenarios {
  with_bill(() => {
    expect run_command("show bill") == CommandResult { stdout: shown }
    expect run_command("create piped", input: "\u{feff}{draft}") == CommandResult {}
    expect bytes_of("piped") == bytes_of("bill")
  })
}

test "bad input is refused, and makes no file" with scenarios {
  with_bill(() => {
    expect run_command("create new", input: "a [-b")
      == refusal("[- is never closed, on line 1, column 3")
    expect run_command("create new", input: [0xff]) == refusal("the text isn't UTF-8")
    expect run_command("show new") == refusal(`"new": no such file or folder`)
    expect run_command("show draft") == refusal("it isn't a bill file")
    expect run_command("show").exit_code == 2
  })
}

test "create never replaces a file" with scenarios {
  with_bill(() => {
    expect run_command("create bill", input: "other") == refusal(`"bill": it already exists`)
    expect run_command("show bill").stdout == shown
    check_concurrent("create new", "create new draft", reads: ["show new"], first_input: "other")
  })
}

test "a file is created whole or not at all" with scenarios {
  with_bill(() => check_all_or_nothing("create new draft", reads: ["show new"]))
}

test "before and after print the wording, in the body and the footnotes" with scenarios {
  with_bill(() => {
    expect run_command("before bill") == CommandResult {
      stdout: "§ 1. The fee is ten dollars.[^1]\n\n[Footnotes]\n[^1] Set in 1974.\n",
    }

    expect run_command("after bill") == CommandResult {
      stdout: "§ 1. The fee is twenty dollars.[^1]\n\n[Footnotes]\n[^1] Set in 1996.\n",
    }
  })
}

test "a clean file has no trace of what was deleted" with scenarios {
  with_bill(() => {
    original = bytes_of("bill")
    edit_bill("insert bill 'secret[^“hush”^]' --after 'The '")
    edit_bill("delete bill 'secret[^1]'")
    expect bytes_of("bill").contains("secret")
    expect run_command("clean bill tidy") == CommandResult {}
    expect bytes_of("tidy") == original
    expect run_command("clean bill bill") == refusal(`"bill": it already exists`)
  })
}

test "a clean file is written whole or not at all" with scenarios {
  with_bill(() => check_all_or_nothing("clean bill tidy", reads: ["show tidy"]))
}

test "changes lists the same lines for a draft and its clean copy, and leaves them as they are"
    with scenarios {
  lines = [`2: § 1. The fee is [-ten-]{+twenty+} dollars.[^1]`, `[^1] 1: Set in [-1974-]{+1996+}.`]
  with_bill(() => {
    edit_bill(`insert bill 'Title.\n{+Secret.[^hush^]\n+}' --before §`)
    edit_bill(`delete bill 'Secret.[^1]\n'`)
    expect run_command("clean bill tidy") == CommandResult {}
    name = each("bill", "tidy")
    original = bytes_of(name)
    expect run_command("changes {name}") == CommandResult { stdout: lines.join("\n") + "\n" }
    expect bytes_of(name) == original
  })
}

test "a bill that changes nothing isn't a failure" with scenarios {
  source = "The fee is ten dollars.[^Set in 1952.^]\nWrite \\[-so-\\] to strike a word.\n"
  with_bill_of(source, () => {
    expect run_command("changes bill") == CommandResult { stdout: "No changes.\n" }
  })
}

test "a change whose formatting record is lost is still listed, as uncertain" with scenarios {
  with_bill_of("Title.\nDo [-not -]sue.\n", () => {
    expect run_command("damage bill 2 worn") == CommandResult {}
    expect run_command("changes worn") == CommandResult {
      exit_code: 3,
      stdout: "2: Do [?not ?]sue.\n",
      stderr: one_damaged + "oldbill: the formatting of 4 characters is uncertain\n",
    }
  })
}

test "changes is in the help, and refuses what show refuses" with scenarios {
  with_bill(() => {
    expect run_command("--help").stdout.contains("\n  changes FILE ")
    expect run_command("changes").exit_code == 2
    name = each("missing", "draft", ".")
    refused = run_command("show {name}")
    expect refused.exit_code == 1 and run_command("changes {name}") == refused
  })
}
