// The command line. This is the only module that touches files.
import cli
import io
import system
import ./bill { Bill }
import ./markup
import ./printing
import ./reader
import ./wording { wording }
import ./writer

// Recovers bills from fast-saved files. Text is marked as [-struck-], {+underlined+} or
// [?uncertain?], and a footnote is typed as [^its text^].
type Command =
  | create(file: cli.File, source: cli.File?)  // make a file from marked text (or standard input)
  | show(file: cli.File)                       // print the bill with its marks
  | before(file: cli.File)                     // print the wording before amendment
  | after(file: cli.File)                      // print the wording after amendment

Command is cli.Cli

table Outcome | exit_code: u8 {
  done        | 0
  refused     | 1
  uncertain   | 3
}

fn main() -> u8 {
  command = cli.read<Command>("oldbill") catch e { return cli.report(e) }
  outcome = run(command) catch e { report(:refused, "{e}") }
  outcome.exit_code
}

fn run(command: Command) -> Outcome {
  match command {
    :create(file, source) => create(file.path(), source?.path())
    :show(file) => print_bill(load(file.path()))
    :before(file) => print_bill(wording(load(file.path()), :before))
    :after(file) => print_bill(wording(load(file.path()), :after))
  }
}

fn create(file: Path, source: Path?) -> Outcome {
  typed = if source is some(path) { io.read(path) } else { io.read_stdin() }
  io.save_new(file, writer.clean_file(markup.parse_source(typed)))
  :done
}

fn load(file: Path) -> Bill { reader.read_bill(io.read(file)) }

fn print_bill(bill: Bill) -> Outcome {
  io.with_stdout(print => print(printing.marked_text(bill)))
  report_uncertainty(bill)
}

fn report_uncertainty(bill: Bill) -> Outcome {
  count = bill.count_uncertain()
  if count == 0 { return :done }
  report(:uncertain, "the formatting of {count.with_noun("character", "characters")} is uncertain")
}

fn report(outcome: Outcome, message: Str) -> Outcome {
  io.print_error("oldbill: {message}")
  outcome
}
