// Why a table that has been saved gives each character its own format.
part of format_table

spec fn is_alone(records: [FormatRecord], index: Int) -> Bool {
  0 <= index < records.size
    and every i, other in records { i == index or not other.span.overlaps(records[index].span) }
}

proof fn all_are_believed(records: [FormatRecord]) {
  require are_apart(spans_of(records))
  claim every i, record in records { is_alone(records, i) and is_believed(record, records) }

  span.apart_in_pairs(spans_of(records))
}

proof fn formats_read_back(characters: [FormatRecord], records: [FormatRecord]) {
  require every character in characters {
    character.format is :uncertain or is_covered(character, records)
  }

  require every at: u32 {
    depth(spans_of(records), at)
      == characters.count(record => record.format is not :uncertain and record.span.has(at))
  }

  claim if are_apart(spans_of(characters)) {
    are_apart(spans_of(records))
      and every character in characters { format_from(records, character.span) == character.format }
  }

  if not are_apart(spans_of(characters)) { return }
  prove every at: u32 {
    depth(spans_of(records), at) <= depth(spans_of(characters), at)
  }

  all_are_believed(records)
  prove every character in characters {
    if character.format is :uncertain { depth(spans_of(records), character.span.start) == 0 }
  }
}
