// Why a table that has been saved gives each character its own format.
part of format_table

spec fn is_alone(runs: [Run], index: Int) -> Bool {
  0 <= index < runs.size
    and every i, other in runs { i == index or not other.span.overlaps(runs[index].span) }
}

proof fn all_are_believed(runs: [Run]) {
  require are_apart(spans_of(runs))
  claim every i, run in runs { is_alone(runs, i) and is_believed(run, runs) }

  span.apart_in_pairs(spans_of(runs))
}

proof fn formats_read_back(characters: [Run], runs: [Run]) {
  require every character in characters {
    character.format is :uncertain or is_covered(character, runs)
  }

  require every at: u32 {
    depth(spans_of(runs), at)
      == characters.count(run => run.format is not :uncertain and run.span.has(at))
  }

  claim if are_apart(spans_of(characters)) {
    are_apart(spans_of(runs))
      and every character in characters { format_from(runs, character.span) == character.format }
  }

  if not are_apart(spans_of(characters)) { return }
  prove every at: u32 { depth(spans_of(runs), at) <= depth(spans_of(characters), at) }
  all_are_believed(runs)
  prove every character in characters {
    if character.format is :uncertain { depth(spans_of(runs), character.span.start) == 0 }
  }
}
