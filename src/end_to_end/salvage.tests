// Damage outside the formatting table, and what `salvage` makes of it.
import server/scenarios {
  CommandResult, check_all_or_nothing, read_file_bytes, run_command, write_file,
}
import ../anatomy
import ../main { bytes_of, draft, edit_bill, with_bill, with_files }
import ../markup
import ../old_files
import ../samples
import ../writer
import ./common { cut_short, edit_commands, one_damaged, refusal, strict_commands }

with scenarios

const one_piece = "oldbill: 1 piece of text is damaged\n"

test "damage outside the formatting table is refused, with no other message" {
  var file = cut_short(writer.clean_file(markup.parse_bill("a[^b^]")), 1)
  (position, message) = each<(Int, Text)>(
    (8, "the header is damaged"),
    (32, "the text in bytes 32..34 is damaged, so use `salvage` to get what's left"),
    (34, "the text in bytes 34..35 is damaged, so use `salvage` to get what's left"),
    (35, "the piece table or the footnote table is damaged"),
    (file.size - 1, "the piece table or the footnote table is damaged"),
  )

  file[position] ^= 1
  with_files([("old", file)], () => {
    for command in edit_commands + strict_commands {
      expect run_command(command.replace("@", "old")) == refusal(message)
    }

    expect bytes_of("old") == file and read_file_bytes("old.tidy") is none
  })
}

test "damage counts bytes with --text, and records without it" {
  with_bill(() => {
    expect run_command("damage bill 49 worn --text") == CommandResult {}
    expect bytes_of("worn") == bytes_of("bill").replace("is ten", "is tdn")
    for position in [0, 31, bytes_of("bill").size, (1 << 32) + 49] {
      expect run_command("damage bill {position} new --text")
        == refusal("byte {position} is in no piece")
    }

    expect run_command("damage bill 0 new").exit_code == 2
    expect read_file_bytes("new") is none
  })
}

test "a repeated --text drops nothing, so it's allowed" {
  with_bill(() => {
    expect run_command("damage bill 49 worn --text --text") == CommandResult {}
    expect bytes_of("worn") == bytes_of("bill").replace("is ten", "is tdn")
  })
}

test "text that still has the marks of damage can't get into a file" {
  advice = "[! and !] mark damaged text, so proofread the passage and remove the marks"
  with_bill(() => {
    original = bytes_of("bill")
    write_file("salvaged", "The fee is\n[![-tdn-]!] dollars.\n")
    expect run_command("create new salvaged") == refusal("{advice}, on line 2, column 1")
    for command in [
      "insert bill",
      "insert bill x --before",
      "insert bill x --after",
      "delete bill",
      "strike bill",
      "underline bill",
      "plain bill",
    ] {
      expect run_command("{command} 'fee!]'") == refusal("{advice}, on line 1, column 4")
    }

    expect bytes_of("bill") == original and read_file_bytes("new") is none
  })
}

test "salvage prints or saves text from which create makes the clean file" {
  with_bill(() => {
    edit_bill(`delete bill '\n'`)
    expect run_command("salvage bill") == CommandResult { stdout: draft.trim_suffix("\n") }
    expect run_command("salvage bill text") == CommandResult {}
    expect bytes_of("text") == draft.trim_suffix("\n").bytes
    expect run_command("create new text") == CommandResult {}
    expect run_command("clean bill tidy") == CommandResult {}
    expect bytes_of("new") == bytes_of("tidy")
  })
}

test "salvage never replaces a file" {
  with_bill(() => {
    name = each("bill", "draft")
    original = bytes_of(name)
    expect run_command("salvage bill {name}") == refusal("\"{name}\": it already exists")
    expect bytes_of(name) == original
  })
}

test "salvaged text is written whole or not at all" {
  with_bill(() => check_all_or_nothing("salvage bill text"))
}

test "a damaged piece is salvaged between marks, and its footnote is still sound" {
  fee = `The fee is [-ten-]{+twenty+} dollars.[^Set in [-1974-]{+1981+}.^]` + "\n"
  with_files([], () => {
    expect run_command("create fee", input: fee) == CommandResult {}
    expect run_command("salvage fee") == CommandResult { stdout: fee }
    expect run_command("damage fee 44 worn --text") == CommandResult {}

    text = "[!{fee.replace("ten", "tdn")}!]"
    expect run_command("salvage worn")
      == CommandResult { exit_code: 3, stdout: text, stderr: one_piece }
    expect run_command("salvage worn text") == CommandResult { exit_code: 3, stderr: one_piece }
    expect bytes_of("text") == text.bytes
    expect run_command("salvage worn text") == refusal(`"text": it already exists`)
  })
}

test "consecutive damaged pieces share their marks, and formatting closes around them" {
  file = old_files.two_damaged_pieces()

  with_files([("old", file)], () => {
    expect run_command("salvage old") == CommandResult {
      exit_code: 3,
      stdout: `The annual toll is [-te-][![-n-]{+twinty+} dollars.[^Set in 1952.^]!]`,
      stderr: "oldbill: 2 pieces of text are damaged\n",
    }
  })
}

test "salvage warns of damaged pieces, then damaged records, then uncertainty" {
  file = old_files.damaged_footnote()

  with_files([("old", file), ("cut", cut_short(file, 1))], () => {
    expect run_command("salvage old") == CommandResult {
      exit_code: 3,
      stdout: "Section 50 is repealed.[^[![?See\u{fffd}§ 4.?]!]^]",
      stderr: one_piece + one_damaged + "oldbill: the formatting of 8 characters is uncertain\n",
    }

    expect run_command("salvage cut").stdout
      == "[?Section 50 is repealed.[^[![?See\u{fffd}§ 4.?]!]^]?]"
  })
}

test "salvage refuses all but a damaged piece as show does, and writes nothing" {
  sound = writer.clean_file(markup.parse_bill("a[^b^]"))
  var file = anatomy.with_damaged_text(sound, 32)
  match each(0..5) {
    0 => file[0] ^= 1
    1 => file[8] ^= 1
    2 => file[35] ^= 1
    3 => file[35 + 2 * 13] ^= 1
    else => file = samples.file_of([0, 0xd8], [samples.piece(32, 34, :two_bytes)])
  }

  with_files([("old", file)], () => {
    refused = run_command("show old")
    expect refused.exit_code == 1
      and refused.stdout == ""
      and not refused.stderr.contains("salvage")
    expect run_command("salvage old") == refused and run_command("salvage old text") == refused
    expect read_file_bytes("text") is none
  })
}
