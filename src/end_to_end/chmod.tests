// A chmod that comes while an edit runs.
import file_details
import tasks
import server/scenarios { CommandResult, main_host, run_command, write_file }
import ../main { Mode, at_each_step, bytes_of, mode_of, on_machine, set_mode }
import ./common { edit_commands }

with scenarios

// Makes the bill `old` with this mode, and `link`, which leads to it.
fn create_linked_bill(mode: Mode) {
  on_machine(() => file_details.make_symlink("old", "link"))
  expect run_command("create old", input: "a") == CommandResult {}
  set_mode("old", mode)
}

test "a draft that's made private at any step of an edit stays private" {
  command = each(edit_commands + ["insert link x"])
  at_each_step(
    set_up: () => {
      create_linked_bill(0o644)
      write_file("original", bytes_of("old"))
    },
    work: () => run_command(command),
    interrupt: () => set_mode("old", 0o600),
    check: (ran, chmod) => {
      expect ran == CommandResult {} and bytes_of("old") != bytes_of("original")
      expect mode_of("old") == if chmod is none { 0o644 } else { 0o600 }
    },
  )
}

test "a draft that's made private while two edits run at once stays private" {
  at_each_step(
    set_up: () => create_linked_bill(0o644),
    work: () => tasks.all(() => run_command("insert old x"), () => run_command("insert link x")),
    interrupt: () => set_mode("old", 0o600),
    check: (ran, chmod) => {
      expect ran == (CommandResult {}, CommandResult {})
      expect run_command("show old").stdout == "axx\n"
      expect mode_of("old") == if chmod is none { 0o644 } else { 0o600 }
    },
  )
}

test "no edit gives back any permission that a chmod took away" {
  (was, now) = each<(Mode, Mode)>((0o666, 0o664), (0o640, 0o600), (0o644, 0o660), (0o600, 0o644))
  at_each_step(
    set_up: () => create_linked_bill(was),
    work: () => run_command("insert old x"),
    interrupt: () => set_mode("old", now),
    check: (ran, chmod) => {
      expect ran == CommandResult {} and run_command("show old").stdout == "ax\n"
      if chmod is not none { expect mode_of("old") == now or mode_of("old") == was & now }
    },
  )
}

test "if the disk fails after a chmod, the draft is private or else the edit says so" {
  changes_left = each(0..8)
  at_each_step(
    set_up: () => create_linked_bill(0o644),
    work: () => run_command("insert old x"),
    interrupt: () => {
      set_mode("old", 0o600)
      main_host().edit_disk(disk => { disk.failing_changes = [changes_left] })
    },
    check: (ran, chmod) => {
      main_host().edit_disk(disk => { disk.failing_changes = [] })
      if chmod is not none and mode_of("old") != 0o600 {
        expect ran.exit_code == 1
          and ran.stderr.contains("the edit was saved, but may have undone a chmod")
      }
    },
  )
}
