// Replaces a file's contents without undoing a chmod that comes meanwhile.
part of main

// Since the file was opened, it has been removed, replaced or written to, or its mode or other
// metadata has changed.
data FileChanged {}

data ModeLost { cause: io.Error }

ModeLost is Shown {
  fn text(self) -> LogLine { "the edit was saved, but may have undone a chmod: {@cause}" }
}

// Starts again whenever the file changes, so it may call `rewrite` more than once. Returns the
// warnings of the call whose bytes were saved.
fn update_file<E>(path: Path, rewrite: readonly fn([u8]) -> EditedBytes fails E) -> List<Text> {
  loop {
    return update_unless_changed(path, rewrite) catch FileChanged {} { continue }
  }
}

// `io.update` gives the new file the mode that the old one had at the start. So after a chmod this
// fails with `FileChanged`, or if it's too late for that, repeats the chmod.
fn update_unless_changed<E>(
  path: Path,
  rewrite: readonly fn([u8]) -> EditedBytes fails E,
) -> List<Text> {
  original = io.open(path)
  seen = file_details.metadata_of(original)
  var warnings = List<Text>()
  io.update(path, contents => {
    fail_if_changed(path, seen)  // It may have waited for another edit, so this saves work.
    saved = contents else fail io.error(path, :missing)
    edited = rewrite(saved)
    fail_if_changed(path, seen)
    warnings = edited.warnings
    take edited.bytes
  }) catch io.Error(failure) {
    // It may have failed after it replaced the file. Only the first failure is reported.
    repeat_chmod(path, original, seen) catch _ {}
    fail failure
  }

  repeat_chmod(path, original, seen) catch cause { fail ModeLost { cause } }
  warnings
}

fn fail_if_changed(path: Path, seen: Metadata) {
  now = file_details.metadata(path, follow: true) else fail FileChanged {}
  if not now.is_same_file(seen) or now.mode != seen.mode or now.changed != seen.changed {
    fail FileChanged {}
  }
}

// The file that was replaced is still open, so it shows any chmod that came before then.
fn repeat_chmod(path: Path, original: io.File, seen: Metadata) {
  removed = seen.mode & ~file_details.metadata_of(original).mode
  if removed != 0 { remove_permissions(path, removed) }
}

// It never adds one, since that could undo a later chmod.
fn remove_permissions(path: Path, permissions: Int) {
  claim never uses files except [
    io.open_to_write,
    io.File.sync,
    file_details.metadata,
    file_details.metadata_of,
    file_details.set_metadata,
  ]
  claim before io.open_to_write(opened, _, _) { opened == path }

  loop {
    file = io.open_to_write(path, create: false)
    was = file_details.metadata_of(file)
    file_details.set_metadata(file, mode: was.mode & ~permissions & 0o7777)
    file.sync()

    // Another edit may have replaced it already, and copied the wrong mode.
    now = file_details.metadata(path, follow: true) else return
    if now.is_same_file(was) { return }
  }
}
