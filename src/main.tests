// These tests run the real main on a simulated machine.
import server/scenarios {
  CommandResult, check_all_or_nothing, check_concurrent, read_file_bytes, run_command, write_file,
}

const draft = `§ 1. The fee is [-ten-]{+twenty+} dollars.[^Set in [-1974-]{+1996+}.^]` + "\n"

const shown = `§ 1. The fee is [-ten-]{+twenty+} dollars.[^1]`
  + "\n\n[Footnotes]\n"
  + `[^1] Set in [-1974-]{+1996+}.`
  + "\n"

// Runs the scene on a machine where the file `bill` has been made from the draft.
fn with_bill(scene: fn()) {
  scenarios.run(main, autostart: false, files: [("draft", draft)], () => {
    expect run_command("create bill draft") == CommandResult {}
    scene()
  })
}

fn bytes_of(name: Str) -> List<u8> { read_file_bytes(name) else panic("there's no {name}") }

fn refusal(message: Str) -> CommandResult {
  CommandResult { exit_code: 1, stderr: "oldbill: {message}\n" }
}

test "a bill is created from a file or standard input, and shown" with scenarios {
  with_bill(() => {
    expect run_command("show bill") == CommandResult { stdout: shown }
    expect run_command("create piped", input: "\u{feff}{draft}") == CommandResult {}
    expect bytes_of("piped") == bytes_of("bill")
  })
}

test "bad input is refused, and makes no file" with scenarios {
  with_bill(() => {
    expect run_command("create new", input: "a [-b")
      == refusal("[- is never closed, on line 1, column 3")
    expect run_command("create new", input: [0xff]) == refusal("the text isn't UTF-8")
    expect run_command("show new") == refusal(`"new": no such file or folder`)
    expect run_command("show draft") == refusal("it isn't a bill file")
    expect run_command("show").exit_code == 2
  })
}

test "create never replaces a file" with scenarios {
  with_bill(() => {
    expect run_command("create bill", input: "other") == refusal(`"bill": it already exists`)
    expect run_command("show bill").stdout == shown
    check_concurrent("create new", "create new draft", reads: ["show new"], first_input: "other")
  })
}

test "a damaged formatting table is reported, and the bill is still shown" with scenarios {
  with_bill(() => {
    file = bytes_of("bill")
    write_file("bill", file[..file.size - 14])
    expect run_command("show bill") == CommandResult {
      exit_code: 3,
      stdout: shown.replace(`{+1996+}.`, "[?1996.?]"),
      stderr: "oldbill: the formatting of 5 characters is uncertain\n",
    }
  })
}

test "a file is created whole or not at all" with scenarios {
  with_bill(() => check_all_or_nothing("create new draft", reads: ["show new"]))
}

test "the wording before and after amendment" with scenarios {
  with_bill(() => {
    expect run_command("before bill") == CommandResult {
      stdout: "§ 1. The fee is ten dollars.[^1]\n\n[Footnotes]\n[^1] Set in 1974.\n",
    }

    expect run_command("after bill") == CommandResult {
      stdout: "§ 1. The fee is twenty dollars.[^1]\n\n[Footnotes]\n[^1] Set in 1996.\n",
    }
  })
}
