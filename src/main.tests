// A simulated machine that runs the real main, for the tests in end_to_end/.
import file_details
import sim
import server/scenarios { CommandResult, main_host, read_file_bytes, run_command, write_file }

pub const draft = `§ 1. The fee is [-ten-]{+twenty+} dollars.[^Set in [-1974-]{+1996+}.^]` + "\n"

pub const shown = `§ 1. The fee is [-ten-]{+twenty+} dollars.[^1]`
  + "\n\n[Footnotes]\n"
  + `[^1] Set in [-1974-]{+1996+}.`
  + "\n"

// Runs the scene on a new machine that has just these files.
pub fn with_files(files: [(Str, [u8])], scene: fn()) {
  scenarios.run(main, autostart: false, files: files, scene)
}

// Runs the scene on a machine where the file `bill` has been made from the file `draft`.
pub fn with_bill(scene: fn()) {
  with_files([], () => {
    create_bill()
    scene()
  })
}

pub fn create_bill() {
  write_file("draft", draft)
  expect run_command("create bill draft") == CommandResult {}
}

// Runs the scene on a machine where the file `bill` has been made from this marked text.
pub fn with_bill_of(source: Str, scene: fn()) {
  with_files([], () => {
    expect run_command("create bill", input: source) == CommandResult {}
    scene()
  })
}

pub fn edit_bill(arguments: Str) { expect run_command(arguments) == CommandResult {} }

// Interrupts `work` before each of its file operations in turn, each time on a new machine. `check`
// gets both results. In the last round there's no operation left to interrupt, so the second is
// none.
pub fn at_each_step<A, B>(
  set_up: fn(),
  work: concurrent fn() -> A,
  interrupt: concurrent fn() -> B,
  check: fn(A, B?),
) {
  for operation in 1..=1000 {
    var is_last = false
    with_files([], () => {
      set_up()
      (worked, interrupted) = sim.pause_at_file_operation(operation, 1m, work, _ => interrupt())
      check(worked, interrupted)
      is_last = interrupted is none
    })

    if is_last { return }
  }

  panic("a command comes to an end")
}

pub fn bytes_of(name: Str) -> List<u8> { read_file_bytes(name) else panic("there's no {name}") }

pub fn fill_disk() {
  main_host().edit_disk(disk => { disk.free_bytes = 0 })
}

pub type Mode = Int where 0 <= it <= 0o7777

pub fn on_machine<T>(work: fn() -> T fails io.Error) -> T {
  main_host().run_function(() => work() catch e { panic("{e}") })
}

pub fn set_mode(name: Path, mode: Mode) { on_machine(() => file_details.chmod(name, mode)) }

pub fn mode_of(name: Path) -> Int? {
  on_machine(() => file_details.metadata(name, follow: true)?.mode)
}
