// What each command does.
part of main

fn run(command: Command) -> Outcome {
  match command {
    :create(file, source) => create(file.path(), source?.path())
    :show(file) => print_bill(load(file.path()))
    :before(file) => print_wording(load(file.path()), :before)
    :after(file) => print_wording(load(file.path()), :after)
    :changes(file) => print_changes(load(file.path()))
    :clean(file, out) => clean(file.path(), out.path())
    :salvage(file, out) => salvage(file.path(), out?.path())
    :inspect(file) => inspect(file.path())
    :damage(file, number, out, options) => damage(file.path(), site(number, options), out.path())
    :insert(file, text, options) =>
      edit_file(file.path(), :insert(typed_bill(text), spot(options)), options.footnote)
    :delete(file, phrase, scope) =>
      edit_file(file.path(), :delete(target(phrase, scope.nth)), scope.footnote)
    :strike(file, phrase, scope) =>
      edit_file(file.path(), :add_stroke(:strikeout, target(phrase, scope.nth)), scope.footnote)
    :underline(file, phrase, scope) =>
      edit_file(file.path(), :add_stroke(:underline, target(phrase, scope.nth)), scope.footnote)
    :plain(file, phrase, scope) =>
      edit_file(file.path(), :make_plain(target(phrase, scope.nth)), scope.footnote)
  }
}

fn load(file: Path) -> Recovered { reader.recover(read_input(file).contents) }

fn print_bill(recovered: Recovered) -> Outcome {
  claim if succeeds { is_outcome_for(result, recovered) }

  io.with_stdout(print => print(printing.marked_text(recovered.bill)))
  report_doubts(recovered)
}

fn print_wording(recovered: Recovered, version: Version) -> Outcome {
  print_bill(Recovered { ..recovered, bill: wording(recovered.bill, version) })
}

fn print_changes(recovered: Recovered) -> Outcome {
  claim if succeeds { is_outcome_for(result, recovered) }

  io.with_stdout(print => print(printing.changes_text(recovered.bill)))
  report_doubts(recovered)
}

fn clean(file: Path, out: Path) -> Outcome {
  // Nothing but the clean file is written, so no deleted word can be.
  claim before io.save_new(path, saved, _) { path == out and is_clean_file_of(file, saved) }
  claim before io.save_new_private(path, saved, _) { path == out and is_clean_file_of(file, saved) }

  claim if succeeds {
    (io.save_new returned _ or io.save_new_private returned _)
      and any read_input(from) returned input {
        from == file and is_outcome_for(result, reader.recover(input.contents))
      }
  }

  Input { contents, is_private } = read_input(file)
  recovered = reader.recover(contents)
  save_new(out, writer.clean_file(recovered.bill), is_private)
  report_doubts(recovered)
}

spec fn is_clean_file_of(file: Path, saved: [u8]) -> Bool {
  any read_input(from) returned input {
    from == file and saved == writer.clean_file(reader.read_bill(input.contents))
  }
}

fn salvage(file: Path, out: Path?) -> Outcome {
  Input { contents, is_private } = read_input(file)
  salvaged = salvaging.salvage(contents)
  text = printing.source_text(salvaged.recovered.bill, each => salvaged.is_damaged(each))
  if out is some(path) {
    save_new(path, text, is_private)
  } else {
    io.with_stdout(print => print(text))
  }

  report_doubts(salvaged.recovered)
}

fn create(file: Path, source: Path?) -> Outcome {
  typed = if source is some(path) {
    read_input(path)
  } else {
    Input { contents: io.read_stdin(), is_private: false }
  }

  save_new(file, writer.clean_file(markup.parse_source(typed.contents)), typed.is_private)
  :done
}

fn edit_file(file: Path, change: Edit, footnote: Ordinal?) -> Outcome {
  proved require change.is_typed()

  // It may start again or fail, so the warnings wait until it's saved.
  warnings = update_file(file, saved => edited_bytes(saved, change, footnote))
  for warning in warnings { report(warning) }
  :done
}

data EditedBytes { bytes: List<u8>, warnings: List<Text> }

fn edited_bytes(saved: [u8], change: Edit, footnote: Ordinal?) -> EditedBytes {
  proved require change.is_typed()

  // An edit loses nothing that the file held, and the file then reads as the edited bill.
  claim if succeeds { result.bytes[32..].starts_with(saved[32..]) }
  claim if succeeds and reader.read_bill(result.bytes) returns now {
    now.reads_like(edits.edited_bill(reader.read_bill(saved), change, footnote).bill)
  }

  recovered = reader.recover(saved)
  var warnings = reporting.file_warnings(recovered)
  edited = edits.edited_bill(take recovered.bill, change, footnote)
  if edited.adds_unmarked_text { warnings.push(reporting.unmarked_text_warning) }

  EditedBytes { bytes: writer.fast_save(saved, edited.bill), warnings }
}

fn inspect(file: Path) -> Outcome {
  listing = anatomy.listing(read_input(file).contents)
  io.with_stdout(print => print(listing))
  :done
}

fn damage(file: Path, site: Site, out: Path) -> Outcome {
  Input { contents, is_private } = read_input(file)
  worn = match site {
    :record(number) => anatomy.with_damaged_record(contents, number)
    :text_byte(position) => anatomy.with_damaged_text(contents, position)
  }

  save_new(out, worn, is_private)
  :done
}
