// The modes of files that are made from other files.
import file_details
import io
import server/scenarios {
  CommandResult, check_all_or_nothing, check_concurrent, run_command, write_file,
}
import ../main { at_each_step, bytes_of, create_bill, on_machine, set_mode, with_bill }
import ./common { refusal }

with scenarios

// The modes of all that's in the folder `copies`, hidden files too.
fn modes_of_copies() -> List<Int> {
  on_machine(() => {
    names = io.list_names("copies")
    names.filter_map(name => file_details.metadata("copies/{name}", follow: false)?.mode)
  })
}

// Each command that makes the file `copies/new` from another, with that other file.
fn each_copier() -> (Text, Path) {
  each<(Text, Path)>(
    ("clean bill copies/new", "bill"),
    ("salvage bill copies/new", "bill"),
    ("damage bill 1 copies/new", "bill"),
    ("damage bill 32 copies/new --text", "bill"),
    ("create copies/new draft", "draft"),
  )
}

fn make_copies_folder() { on_machine(() => io.make_folders("copies")) }

fn with_each_copier(scene: fn(Str, Path)) {
  (command, source) = each_copier()
  with_bill(() => {
    make_copies_folder()
    scene(command, source)
  })
}

test "a copy is private unless both the group and everyone else may read its source" {
  with_each_copier((command, source) => {
    for group in 0..8 {
      for others in 0..8 {
        set_mode(source, 0o600 + 8 * group + others)
        expect run_command(command) == CommandResult {}
        expect modes_of_copies() == [if group >= 4 and others >= 4 { 0o644 } else { 0o600 }]
        scenarios.remove_file("copies/new")
      }
    }
  })
}

test "a private copy is private at every step, under any name" {
  (command, source) = each_copier()
  at_each_step(
    set_up: () => {
      create_bill()
      make_copies_folder()
      set_mode(source, 0o640)
    },
    work: () => run_command(command),
    interrupt: () => modes_of_copies(),
    check: (ran, modes) => {
      if modes is some(seen) { expect seen.all(mode => mode == 0o600) }
      expect ran == CommandResult {} and modes_of_copies() == [0o600]
    },
  )
}

test "a source that's replaced meanwhile is judged by the file that was read" {
  (first, second) = each<(Path, Path)>(("public", "private"), ("private", "public"))
  at_each_step(
    set_up: () => {
      write_file("public", "news")
      write_file("private", "secret")
      set_mode("private", 0o600)
      make_copies_folder()
      on_machine(() => io.rename(first, "draft"))
    },
    work: () => run_command("create copies/new draft"),
    interrupt: () => on_machine(() => io.rename(second, "draft")),
    check: (ran, _) => {
      expect ran == CommandResult {}
      expect modes_of_copies()
        == [if bytes_of("copies/new").contains("secret") { 0o600 } else { 0o644 }]
    },
  )
}

test "a source that's made private and rewritten meanwhile gives a private copy" {
  at_each_step(
    set_up: () => {
      write_file("draft", "news")
      make_copies_folder()
    },
    work: () => run_command("create copies/new draft"),
    interrupt: () => {
      set_mode("draft", 0o600)
      on_machine(() => io.open_to_write("draft").write_at(0, "secret"))
    },
    check: (ran, _) => {
      expect ran == CommandResult {}
      if bytes_of("copies/new").contains("secret") { expect modes_of_copies() == [0o600] }
    },
  )
}

test "a private copy is written whole or not at all" {
  with_each_copier((command, source) => {
    set_mode(source, 0o600)
    check_all_or_nothing(command, reads: ["show copies/new"])
  })
}

test "a private copy never replaces a file" {
  with_each_copier((command, source) => {
    set_mode(source, 0o600)
    write_file("copies/new", "other")
    expect run_command(command) == refusal(`"copies/new": it already exists`)
    expect bytes_of("copies/new") == "other".bytes and modes_of_copies() == [0o644]

    scenarios.remove_file("copies/new")
    check_concurrent(
      command,
      "create copies/new",
      reads: ["show copies/new"],
      second_input: "other",
    )
  })
}
