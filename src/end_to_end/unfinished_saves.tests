// Files that have bytes after their last complete save.
import server/scenarios { CommandResult, read_file_bytes, run_command, write_file }
import ../anatomy
import ../main { bytes_of, edit_bill, fill_disk, shown, with_bill, with_bill_of, with_files }
import ../markup
import ../old_files
import ../writer
import ./common {
  DrawnRecord, damage_warning, edit_commands, one_damaged, reading_commands, refusal, unmarked,
  worn_file,
}

with scenarios

fn unfinished_warning(start: Int, end: Int) -> Text {
  "oldbill: bytes {start}..{end} follow the last complete save, so later edits may be missing\n"
}

type Tail = List<u8> where it.size > 0

test "a bill whose last save never finished doesn't pass as the latest" {
  with_bill_of("Employers shall not sue.\n", () => {
    earlier = bytes_of("bill")
    edit_bill("strike bill 'not '")
    write_file("bill", earlier[..32] + bytes_of("bill")[32..])
    expect run_command("changes bill") == CommandResult {
      exit_code: 3,
      stdout: "No changes.\n",
      stderr: unfinished_warning(83, 135),
    }

    expect run_command("inspect bill").stdout.lines().last_items(2)
      == ["  1: bytes 32..57, plain", "After the last complete save: bytes 83..135"]
  })
}

test "a bill whose last save has text but no tables doesn't pass as the latest" {
  file = old_files.unfinished_save()

  with_files([("old", file)], () => {
    expect run_command("changes old") == CommandResult {
      exit_code: 3,
      stdout: "No changes.\n",
      stderr: unfinished_warning(114, 133),
    }
  })
}

test "bytes after the last save add a first warning and exit code 3, unless the command fails" (
  records: List<DrawnRecord>,
  has_damaged_text: Bool,
  tail: Tail,
) {
  var whole = worn_file(records, 0).0
  if has_damaged_text { whole[33] ^= 1 }
  file = whole + tail
  with_files([("old", file), ("whole", whole)], () => {
    for command in reading_commands {
      var expected = run_command(command.replace("@", "whole"))
      expect not expected.stderr.contains("complete save")
      if expected.exit_code != 1 {
        expected.exit_code = 3
        expected.stderr = unfinished_warning(whole.size, file.size) + expected.stderr
      }

      expect run_command(command.replace("@", "old")) == expected
    }

    expect bytes_of("old.text") == bytes_of("whole.text")
    expect read_file_bytes("old.tidy") == read_file_bytes("whole.tidy")
    expect run_command("salvage old whole") == refusal(`"whole": it already exists`)

    listing = run_command("inspect whole").stdout
    at = listing.find_bytes("Unreadable") else listing.size
    line = "After the last complete save: bytes {whole.size}..{file.size}\n"
    expect run_command("inspect old")
      == CommandResult { stdout: listing[..at] + line + listing[at..] }
  })
}

test "even one byte of padding puts a sound bill in doubt, until it's cleaned" {
  with_bill(() => {
    size = bytes_of("bill").size
    write_file("bill", bytes_of("bill") + [0])
    for command in reading_commands {
      ran = run_command(command.replace("@", "bill"))
      expect ran.exit_code == 3 and ran.stderr == unfinished_warning(size, size + 1)
    }

    expect run_command("show bill.tidy") == CommandResult { stdout: shown }
  })
}

test "each edit warns of bytes after the last save, keeps them, and ends the warning" (
  records: List<DrawnRecord>,
  tail: Tail,
) {
  (whole, damaged) = worn_file(records, 0)
  file = whole + tail
  with_files([], () => {
    for command in edit_commands {
      write_file("old", whole)
      _ = run_command(command)
      usual = run_command("show old")

      write_file("old", file)
      expect run_command(command) == CommandResult {
        stderr: unfinished_warning(whole.size, file.size) + damage_warning(damaged),
      }

      expect run_command("show old") == usual and bytes_of("old")[32..].starts_with(file[32..])
    }
  })
}

test "a failure and damage give no warning of bytes after the last save" {
  with_bill(() => {
    write_file("bill", bytes_of("bill") + [0])
    expect run_command("delete bill zebra") == refusal("the phrase wasn't found")
    expect run_command("damage bill 1 worn") == CommandResult {}

    fill_disk()
    expect run_command("delete bill fee") == refusal(`"bill": the disk is full`)
    expect run_command("clean bill new") == refusal(`"new": the disk is full`)
  })
}

test "the warning of unmarked text comes last, and only once the edit is saved" {
  whole = anatomy.with_damaged_record(writer.clean_file(markup.parse_bill("The [-old toll-].")), 1)
  with_files([("old", whole + [0])], () => {
    expect run_command("insert old 'big ' --before toll") == CommandResult {
      stderr: unfinished_warning(whole.size, whole.size + 1) + one_damaged + unmarked,
    }

    fill_disk()
    expect run_command("insert old er --after old") == refusal(`"old": the disk is full`)
  })
}
