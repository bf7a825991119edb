// Damaged formatting records, and the passages that they leave uncertain.
import server/scenarios { CommandResult, run_command, write_file }
import ../anatomy
import ../main { at_each_step, bytes_of, edit_bill, fill_disk, shown, with_bill, with_files }
import ../reader
import ../samples
import ../writer
import ./common {
  DrawnRecord, cut_short, damage_warning, edit_commands, one_damaged, reading_commands, refusal,
  worn_file,
}

with scenarios

// Two records disagree on whether "not " is struck. The one that says it isn't ends the file.
fn disputed_ban_on_suing() -> List<u8> {
  text = "x".repeat(27) + "Each employer shall not sue." + "x".repeat(14)
  records = [
    samples.record(57, 79, :plain),
    samples.record(79, 83, :struck),
    samples.record(83, 99, :plain),
    samples.record(79, 83, :plain),
  ]

  samples.file_of(text, [samples.piece(59, 87)], records: records)
}

test "a damaged formatting table is reported, and the bill is still shown" {
  with_bill(() => {
    file = bytes_of("bill")
    write_file("bill", file[..file.size - 14])
    expect run_command("show bill") == CommandResult {
      exit_code: 3,
      stdout: shown.replace(`{+1996+}.`, "[?1996.?]"),
      stderr: "oldbill: 2 formatting records are damaged\n"
        + "oldbill: the formatting of 5 characters is uncertain\n",
    }
  })
}

test "even one uncertain character is reported, in the body or a footnote" {
  with_bill(() => {
    edit_bill("insert bill [?x?]" + each("", " --footnote 1"))
    ran = run_command(each(reading_commands).replace("@", "bill"))
    expect ran.exit_code == 3
      and ran.stderr == "oldbill: the formatting of 1 character is uncertain\n"
  })
}

test "a damaged passage stays uncertain until its formatting is reset" {
  with_bill(() => {
    expect run_command("inspect bill").stdout.contains("  2: bytes 48..51, struck\n")
    expect run_command("damage bill 9 worn") == refusal("there's no formatting record 9")
    expect run_command("damage bill 2 worn") == CommandResult {}
    expect run_command("insert worn - --after 'is t' --nth 1")
      == CommandResult { stderr: one_damaged }
    warning = "oldbill: the formatting of 3 characters is uncertain\n"
    expect run_command("clean worn tidy") == CommandResult { exit_code: 3, stderr: warning }
    for (command, words) in [("show", `{+twenty+}`), ("before", ""), ("after", "twenty")] {
      printed = run_command("{command} tidy")
      expect printed.stdout.starts_with("§ 1. The fee is [?t?]-[?en?]{words} dollars.")
      expect printed.exit_code == 3 and printed.stderr == warning
    }

    expect run_command("strike tidy t-en")
      == refusal("that passage's formatting is uncertain, so reset it with `plain` first")
    edit_bill("plain tidy t-en")
    edit_bill("strike tidy t-en")
    edit_bill("delete tidy -")
    expect run_command("show tidy") == CommandResult { stdout: shown }
  })
}

test "records that only overlap are uncertain, and not damaged" {
  with_files([("old", disputed_ban_on_suing())], () => {
    expect run_command("after old") == CommandResult {
      exit_code: 3,
      stdout: "Each employer shall [?not ?]sue.\n",
      stderr: "oldbill: the formatting of 4 characters is uncertain\n",
    }
  })
}

test "a spoiled record is reported with nothing uncertain, until it's cleaned" {
  var file = disputed_ban_on_suing()
  file[file.size - 13] ^= 1
  with_files([("old", file)], () => {
    expect run_command("after old")
      == CommandResult { exit_code: 3, stdout: "Each employer shall sue.\n", stderr: one_damaged }
    expect run_command("clean old new") == CommandResult { exit_code: 3, stderr: one_damaged }
    expect run_command("show new") == CommandResult { stdout: "Each employer shall [-not -]sue.\n" }
  })
}

test "a record that's cut off is reported until the file is edited" {
  file = disputed_ban_on_suing()
  with_files([("old", file[..file.size - 13])], () => {
    words = "Each employer shall not sue.\n"
    expect run_command("before old")
      == CommandResult { exit_code: 3, stdout: words, stderr: one_damaged }
    expect run_command("plain old 'not '") == CommandResult { stderr: one_damaged }
    expect run_command("after old") == CommandResult { stdout: words }
  })
}

test "damaged records add one line and exit code 3 to what the same bill gives without them" (
  records: List<DrawnRecord>,
  cut: u8,
) {
  (file, damaged) = worn_file(records, cut)
  sound = writer.clean_file(reader.read_bill(file))
  with_files([("old", file), ("sound", sound)], () => {
    for command in reading_commands {
      usual = run_command(command.replace("@", "sound"))
      expect not usual.stderr.contains("damaged")
      expect run_command(command.replace("@", "old")) == CommandResult {
        exit_code: if damaged > 0 { 3 } else { usual.exit_code },
        stdout: usual.stdout,
        stderr: damage_warning(damaged) + usual.stderr,
      }
    }

    expect bytes_of("old.tidy") == sound
  })
}

test "each edit reports the damaged records, and leaves none" (
  records: List<DrawnRecord>,
  cut: u8,
) {
  (file, damaged) = worn_file(records, cut)
  with_files([], () => {
    for command in edit_commands {
      write_file("old", file)
      expect run_command(command) == CommandResult { stderr: damage_warning(damaged) }
      edit_bill("insert old y")
    }
  })
}

test "a failure, inspect and damage give no warning of damaged records" {
  with_files([("old", cut_short(disputed_ban_on_suing(), 1))], () => {
    expect run_command("clean old old") == refusal(`"old": it already exists`)
    expect run_command("delete old zebra") == refusal("the phrase wasn't found")
    expect run_command("damage old 1 worn") == CommandResult {}
    expect run_command("inspect worn")
      == CommandResult { stdout: anatomy.listing(bytes_of("worn")) }

    fill_disk()
    expect run_command("delete old not") == refusal(`"old": the disk is full`)
    expect run_command("clean old new") == refusal(`"new": the disk is full`)
  })
}

test "an edit that has to start again warns once, of the file that it edited" {
  at_each_step(
    set_up: () => write_file("old", cut_short(disputed_ban_on_suing(), 1)),
    work: () => run_command("insert old x"),
    interrupt: () => write_file("old", cut_short(disputed_ban_on_suing(), 2)),
    check: (ran, _) => {
      now = run_command("show old").stdout
      expect ran
        == CommandResult { stderr: damage_warning(if now.contains("?]x") { 2 } else { 1 }) }
    },
  )
}

test "a bill that's edited and then damaged keeps its pieces, and all but one format" {
  source = "\u{feff}The fee is [-ten-] dollars.[^Set in 1952.^]\r\nIt is due in May.\r\n"
  with_files([("fee.txt", source)], () => {
    expect run_command("create fee fee.txt") == CommandResult {}
    edit_bill(`insert fee {+“twenty”+} --after ten`)
    edit_bill("underline fee 1952 --footnote 1")
    expect run_command("damage fee 2 worn") == CommandResult {}
    expect run_command("clean fee worn") == refusal(`"worn": it already exists`)
    expect run_command("strike worn ten")
      == refusal("that passage's formatting is uncertain, so reset it with `plain` first")

    listing = """
      Pieces, in reading order
        1: bytes 32..46, one-byte
        2: bytes 160..176, two-byte
        3: bytes 46..75, one-byte
        4: bytes 75..87, one-byte
      Footnotes, whose pieces come last
        1: at byte 55, 1 piece
      Formatting records
        1: bytes 32..43, plain
        2: damaged
        3: bytes 46..82, plain
        4: bytes 82..86, underlined
        5: bytes 86..87, plain
        6: bytes 160..176, underlined
      """
    expect run_command("inspect worn") == CommandResult { stdout: listing + "\n" }
    expect run_command("show worn") == CommandResult {
      exit_code: 3,
      stdout: "The fee is [?ten?]\{+“twenty”+} dollars.[^1]\nIt is due in May.\n"
        + "\n[Footnotes]\n[^1] Set in \{+1952+}.\n",
      stderr: one_damaged + "oldbill: the formatting of 3 characters is uncertain\n",
    }
  })
}
