// Reads files and saves new ones, so that what's made from a private file is private too.
part of main

// What was read from a FILE, a SOURCE or standard input.
data Input { contents: List<u8>, is_private: Bool }

// It takes the mode from the open file, since the name may come to mean another. It looks before
// and after reading, since the mode may change too.
fn read_input(path: Path) -> Input {
  claim never uses files except [io.open, io.File.read_all, file_details.metadata_of]
  claim before io.open(opened) { opened == path and io.open never called }
  claim if succeeds {
    any io.File.read_all(_, _) returned contents { contents == result.contents }
  }

  claim if succeeds {
    file_details.metadata_of returned _ and result.is_private != has_seen_only_public_files()
  }

  file = io.open(path)
  was_private = has_private_mode(file)
  contents = file.read_all()
  Input { contents, is_private: was_private or has_private_mode(file) }
}

const group_and_others_read = 0o044

fn has_private_mode(file: io.File) -> Bool {
  file_details.metadata_of(file).mode & group_and_others_read != group_and_others_read
}

fn save_new(path: Path, contents: [u8], is_private: Bool) {
  if is_private {
    _ = ProcessControl.umask(0o077)  // The user's own could take bits away from 600.
    io.save_new_private(path, contents)
  } else {
    io.save_new(path, contents)
  }
}
