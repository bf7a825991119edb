// Where the program starts, and the claims about all that it does to files. Only this module, with
// its parts in main/, may touch them.
must only panic explicitly

part main/commands, main/copying, main/updating

import cli
import file_details
import io
import unix { Metadata, ProcessControl }
import ./anatomy
import ./command_line { Command, Site, site, spot, target, typed_bill }
import ./edits { Edit }
import ./layout { damaged_pieces_in, damaged_records_in }
import ./markup
import ./printing
import ./reader { Recovered }
import ./reporting { Outcome, is_outcome_for, report, report_doubts }
import ./salvaging
import ./search { Ordinal }
import ./wording { Version, wording }
import ./writer

// Only an edit changes a file that's already there, and then just the file that it names.
claim never uses files except [
  read_input,
  io.save_new,
  io.save_new_private,
  io.update,
  io.open,
  file_details.metadata,
  file_details.metadata_of,
  remove_permissions,
]

claim before io.update(path, _, _, _) { is_file_to_edit(path) }
claim before remove_permissions(path, _) { is_file_to_edit(path) }

spec fn is_file_to_edit(path: Path) -> Bool {
  any cli.read<Command>(_, _, _, _, _) returned command {
    command is :insert(file, ..)
        | :delete(file, ..)
        | :strike(file, ..)
        | :underline(file, ..)
        | :plain(file, ..)
      and path == file.path()
  }
}

// A new file gets the usual mode only if all that was read was open to everyone already.
claim before io.save_new(_, _, _) { io.update never called and has_seen_only_public_files() }

spec fn has_seen_only_public_files() -> Bool {
  every file_details.metadata_of(_) returned details {
    details.mode & 0o040 != 0 and details.mode & 0o004 != 0
  }
}

fn main() -> u8 {
  // No command that recovers a bill passes a damaged formatting record or piece as sound, or a save
  // as the latest when bytes follow it.
  claim after cli.read<Command>(_, _, _, _, _) returned command {
    if result == 0
        and command is :show(file)
          | :before(file)
          | :after(file)
          | :changes(file)
          | :clean(file, _)
          | :salvage(file, _) {
      any read_input(from) returned input {
        from == file.path()
          and damaged_records_in(input.contents) == 0
          and damaged_pieces_in(input.contents) == 0
          and layout.end_of_save_in(input.contents) is some(end)
          and input.contents.size <= end
      }
    }
  }

  command = cli.read<Command>("oldbill", reject_repeats: true) catch e { return cli.report(e) }
  outcome = run(command) catch e {
    match e {
      cli.Error(mistake) => return cli.report(mistake)
      reader.Unreadable(:damaged_piece(_)) => report("{e}, so use `salvage` to get what's left")
      else => report("{e}")
    }

    :refused
  }

  outcome.exit_code
}
