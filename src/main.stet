// The command line. This is the only module that touches files.
must only panic explicitly

part main/copying, main/updating

import cli
import file_details
import io
import unix { Metadata, ProcessControl }
import ./anatomy
import ./command_line { Command, Site, site, spot, target, typed_bill }
import ./edits { Edit }
import ./layout { damaged_pieces_in, damaged_records_in }
import ./markup
import ./printing
import ./reader { Recovered }
import ./reporting { Outcome, is_outcome_for, report, report_doubts }
import ./salvaging
import ./search { Ordinal }
import ./wording { Version, wording }
import ./writer

// Only an edit changes a file that's already there, and then just the file that it names.
claim never uses files except [
  read_input,
  io.save_new,
  io.save_new_private,
  io.update,
  io.open,
  file_details.metadata,
  file_details.metadata_of,
  remove_permissions,
]

claim before io.update(path, _, _, _) { is_file_to_edit(path) }
claim before remove_permissions(path, _) { is_file_to_edit(path) }

spec fn is_file_to_edit(path: Path) -> Bool {
  any cli.read<Command>(_, _, _, _, _) returned command {
    command is :insert(file, ..)
        | :delete(file, ..)
        | :strike(file, ..)
        | :underline(file, ..)
        | :plain(file, ..)
      and path == file.path()
  }
}

// A new file gets the usual mode only if all that was read was open to everyone already.
claim before io.save_new(_, _, _) { io.update never called and has_seen_only_public_files() }

spec fn has_seen_only_public_files() -> Bool {
  every file_details.metadata_of(_) returned details {
    details.mode & 0o040 != 0 and details.mode & 0o004 != 0
  }
}

fn main() -> u8 {
  // No command that recovers a bill passes a damaged formatting record or piece as sound, or a save
  // as the latest when bytes follow it.
  claim after cli.read<Command>(_, _, _, _, _) returned command {
    if result == 0
        and command is :show(file)
          | :before(file)
          | :after(file)
          | :changes(file)
          | :clean(file, _)
          | :salvage(file, _) {
      any read_input(from) returned input {
        from == file.path()
          and damaged_records_in(input.contents) == 0
          and damaged_pieces_in(input.contents) == 0
          and layout.end_of_save_in(input.contents) is some(end)
          and input.contents.size <= end
      }
    }
  }

  command = cli.read<Command>("oldbill", reject_repeats: true) catch e { return cli.report(e) }
  outcome = run(command) catch e {
    match e {
      cli.Error(mistake) => return cli.report(mistake)
      reader.Unreadable(:damaged_piece(_)) => report("{e}, so use `salvage` to get what's left")
      else => report("{e}")
    }

    :refused
  }

  outcome.exit_code
}

fn run(command: Command) -> Outcome {
  match command {
    :create(file, source) => create(file.path(), source?.path())
    :show(file) => print_bill(load(file.path()))
    :before(file) => print_wording(load(file.path()), :before)
    :after(file) => print_wording(load(file.path()), :after)
    :changes(file) => print_changes(load(file.path()))
    :clean(file, out) => clean(file.path(), out.path())
    :salvage(file, out) => salvage(file.path(), out?.path())
    :inspect(file) => inspect(file.path())
    :damage(file, number, out, options) => damage(file.path(), site(number, options), out.path())
    :insert(file, text, options) =>
      edit_file(file.path(), :insert(typed_bill(text), spot(options)), options.footnote)
    :delete(file, phrase, scope) =>
      edit_file(file.path(), :delete(target(phrase, scope.nth)), scope.footnote)
    :strike(file, phrase, scope) =>
      edit_file(file.path(), :add_stroke(:strikeout, target(phrase, scope.nth)), scope.footnote)
    :underline(file, phrase, scope) =>
      edit_file(file.path(), :add_stroke(:underline, target(phrase, scope.nth)), scope.footnote)
    :plain(file, phrase, scope) =>
      edit_file(file.path(), :make_plain(target(phrase, scope.nth)), scope.footnote)
  }
}

fn edit_file(file: Path, change: Edit, footnote: Ordinal?) -> Outcome {
  proved require change.is_typed()

  // It may start again or fail, so the warnings wait until it's saved.
  warnings = update_file(file, saved => edited_bytes(saved, change, footnote))
  for warning in warnings { report(warning) }
  :done
}

data EditedBytes { bytes: List<u8>, warnings: List<Text> }

fn edited_bytes(saved: [u8], change: Edit, footnote: Ordinal?) -> EditedBytes {
  proved require change.is_typed()

  // An edit loses nothing that the file held, and the file then reads as the edited bill.
  claim if succeeds { result.bytes[32..].starts_with(saved[32..]) }
  claim if succeeds and reader.read_bill(result.bytes) returns now {
    now.reads_like(edits.edited_bill(reader.read_bill(saved), change, footnote).bill)
  }

  recovered = reader.recover(saved)
  var warnings = reporting.file_warnings(recovered)
  edited = edits.edited_bill(take recovered.bill, change, footnote)
  if edited.adds_unmarked_text { warnings.push(reporting.unmarked_text_warning) }

  EditedBytes { bytes: writer.fast_save(saved, edited.bill), warnings }
}

fn create(file: Path, source: Path?) -> Outcome {
  typed = if source is some(path) {
    read_input(path)
  } else {
    Input { contents: io.read_stdin(), is_private: false }
  }

  save_new(file, writer.clean_file(markup.parse_source(typed.contents)), typed.is_private)
  :done
}

fn clean(file: Path, out: Path) -> Outcome {
  // Nothing but the clean file is written, so no deleted word can be.
  claim before io.save_new(path, saved, _) { path == out and is_clean_file_of(file, saved) }
  claim before io.save_new_private(path, saved, _) { path == out and is_clean_file_of(file, saved) }

  claim if succeeds {
    (io.save_new returned _ or io.save_new_private returned _)
      and any read_input(from) returned input {
        from == file and is_outcome_for(result, reader.recover(input.contents))
      }
  }

  Input { contents, is_private } = read_input(file)
  recovered = reader.recover(contents)
  save_new(out, writer.clean_file(recovered.bill), is_private)
  report_doubts(recovered)
}

spec fn is_clean_file_of(file: Path, saved: [u8]) -> Bool {
  any read_input(from) returned input {
    from == file and saved == writer.clean_file(reader.read_bill(input.contents))
  }
}

fn salvage(file: Path, out: Path?) -> Outcome {
  Input { contents, is_private } = read_input(file)
  salvaged = salvaging.salvage(contents)
  text = printing.source_text(salvaged.recovered.bill, each => salvaged.is_damaged(each))
  if out is some(path) {
    save_new(path, text, is_private)
  } else {
    io.with_stdout(print => print(text))
  }

  report_doubts(salvaged.recovered)
}

fn inspect(file: Path) -> Outcome {
  listing = anatomy.listing(read_input(file).contents)
  io.with_stdout(print => print(listing))
  :done
}

fn damage(file: Path, site: Site, out: Path) -> Outcome {
  Input { contents, is_private } = read_input(file)
  worn = match site {
    :record(number) => anatomy.with_damaged_record(contents, number)
    :text_byte(position) => anatomy.with_damaged_text(contents, position)
  }

  save_new(out, worn, is_private)
  :done
}

fn load(file: Path) -> Recovered { reader.recover(read_input(file).contents) }

fn print_wording(recovered: Recovered, version: Version) -> Outcome {
  print_bill(Recovered { ..recovered, bill: wording(recovered.bill, version) })
}

fn print_bill(recovered: Recovered) -> Outcome {
  claim if succeeds { is_outcome_for(result, recovered) }

  io.with_stdout(print => print(printing.marked_text(recovered.bill)))
  report_doubts(recovered)
}

fn print_changes(recovered: Recovered) -> Outcome {
  claim if succeeds { is_outcome_for(result, recovered) }

  io.with_stdout(print => print(printing.changes_text(recovered.bill)))
  report_doubts(recovered)
}
