// Creating a bill, printing it in each way, and writing its clean file.
import server/scenarios { CommandResult, check_all_or_nothing, check_concurrent, run_command }
import ../main { bytes_of, draft, edit_bill, shown, with_bill, with_bill_of }
import ./common { one_damaged, refusal }

with scenarios

test "a bill is created from a file or standard input, and shown" {
  with_bill(() => {
    expect run_command("show bill") == CommandResult { stdout: shown }
    expect run_command("create piped", input: "\u{feff}{draft}") == CommandResult {}
    expect bytes_of("piped") == bytes_of("bill")
  })
}

test "bad input is refused, and makes no file" {
  with_bill(() => {
    expect run_command("create new", input: "a [-b")
      == refusal("[- is never closed, on line 1, column 3")
    expect run_command("create new", input: [0xff]) == refusal("the text isn't UTF-8")
    expect run_command("show new") == refusal(`"new": no such file or folder`)
    expect run_command("show draft") == refusal("it isn't a bill file")
    expect run_command("show").exit_code == 2
  })
}

test "create never replaces a file" {
  with_bill(() => {
    expect run_command("create bill", input: "other") == refusal(`"bill": it already exists`)
    expect run_command("show bill").stdout == shown
    check_concurrent("create new", "create new draft", reads: ["show new"], first_input: "other")
  })
}

test "a file is created whole or not at all" {
  with_bill(() => check_all_or_nothing("create new draft", reads: ["show new"]))
}

test "before and after print the wording, in the body and the footnotes" {
  with_bill(() => {
    expect run_command("before bill") == CommandResult {
      stdout: "§ 1. The fee is ten dollars.[^1]\n\n[Footnotes]\n[^1] Set in 1974.\n",
    }

    expect run_command("after bill") == CommandResult {
      stdout: "§ 1. The fee is twenty dollars.[^1]\n\n[Footnotes]\n[^1] Set in 1996.\n",
    }
  })
}

test "a clean file has no trace of what was deleted" {
  with_bill(() => {
    original = bytes_of("bill")
    edit_bill("insert bill 'secret[^“hush”^]' --after 'The '")
    edit_bill("delete bill 'secret[^1]'")
    expect bytes_of("bill").contains("secret")
    expect run_command("clean bill tidy") == CommandResult {}
    expect bytes_of("tidy") == original
    expect run_command("clean bill bill") == refusal(`"bill": it already exists`)
  })
}

test "a clean file is written whole or not at all" {
  with_bill(() => check_all_or_nothing("clean bill tidy", reads: ["show tidy"]))
}

test "changes lists the same lines for a draft and its clean copy, and leaves them as they are" {
  lines = [`2: § 1. The fee is [-ten-]{+twenty+} dollars.[^1]`, `[^1] 1: Set in [-1974-]{+1996+}.`]
  with_bill(() => {
    edit_bill(`insert bill 'Title.\n{+Secret.[^hush^]\n+}' --before §`)
    edit_bill(`delete bill 'Secret.[^1]\n'`)
    expect run_command("clean bill tidy") == CommandResult {}
    name = each("bill", "tidy")
    original = bytes_of(name)
    expect run_command("changes {name}") == CommandResult { stdout: lines.join("\n") + "\n" }
    expect bytes_of(name) == original
  })
}

test "a bill that changes nothing isn't a failure" {
  source = "The fee is ten dollars.[^Set in 1952.^]\nWrite \\[-so-\\] to strike a word.\n"
  with_bill_of(source, () => {
    expect run_command("changes bill") == CommandResult { stdout: "No changes.\n" }
  })
}

test "a change whose formatting record is lost is still listed, as uncertain" {
  with_bill_of("Title.\nDo [-not -]sue.\n", () => {
    expect run_command("damage bill 2 worn") == CommandResult {}
    expect run_command("changes worn") == CommandResult {
      exit_code: 3,
      stdout: "2: Do [?not ?]sue.\n",
      stderr: one_damaged + "oldbill: the formatting of 4 characters is uncertain\n",
    }
  })
}

test "changes is in the help, and refuses what show refuses" {
  with_bill(() => {
    expect run_command("--help").stdout.contains("\n  changes FILE ")
    expect run_command("changes").exit_code == 2
    name = each("missing", "draft", ".")
    refused = run_command("show {name}")
    expect refused.exit_code == 1 and run_command("changes {name}") == refused
  })
}
