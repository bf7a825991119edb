// Why the changed lines have each change once, and depend only on how a bill reads.
part of changes

// Where the text has the reference to the footnote at `index`.
spec fn reference_position(text: [Character], index: Int) -> Int {
  require 0 <= index < count_references(text)
  claim 0 <= result < text.size and text[result].glyph is :reference
  claim count_references(text[..result]) == index

  last = text.size - 1
  if count_references(text[..last]) == index {
    last
  } else {
    reference_position(text[..last], index)
  }
}

proof fn changed_lines_list_each_once(
  lines: [ChangedLine],
  text: [Character],
  is_all_changed: Bool,
) {
  require are_changed_lines(lines, text, is_all_changed)
  claim lists_each_change_once(lines, text)
}

proof fn like_bills_have_the_same_changes(a: Bill, b: Bill) {
  require a.reads_like(b)
  claim changes_in(a) == changes_in(b)

  like_texts_have_the_same_lines(changes_in(a).body, a.body, changes_in(b).body, b.body, false)
  prove every i in 0..a.footnotes.size {
    changes_in(a).footnotes[i] == changes_in(b).footnotes[i]
  } by {
    at = reference_position(a.body, i)
    prove count_references(b.body[..at]) == i
    like_texts_have_the_same_lines(
      changes_in(a).footnotes[i],
      a.footnotes[i],
      changes_in(b).footnotes[i],
      b.footnotes[i],
      is_marked(a.body[at]),
    )
  }
}

proof fn like_texts_have_the_same_lines(
  lines: [ChangedLine],
  text: [Character],
  other_lines: [ChangedLine],
  other_text: [Character],
  is_all_changed: Bool,
) {
  require reads_alike(text, other_text)
  require are_changed_lines(lines, text, is_all_changed)
  require are_changed_lines(other_lines, other_text, is_all_changed)
  claim lines == other_lines

  prove every line in other_lines { line.is_line_of(text) }
  prove are_changed_lines(other_lines, text, is_all_changed)
  prove every line in lines { other_lines.has(line) } by {
    changed_line_is_listed(line, other_lines, text, is_all_changed)
  }

  prove every line in other_lines { lines.has(line) } by {
    // The same holds the other way around.
    changed_line_is_listed(line, lines, text, is_all_changed)
  }

  // Both lists have the same lines, and both are in order.
  same_members_sorted(lines, other_lines, (a, b) => a.start < b.start)
}

proof fn changed_line_is_listed(
  line: ChangedLine,
  lines: [ChangedLine],
  text: [Character],
  is_all_changed: Bool,
) {
  require are_changed_lines(lines, text, is_all_changed) and line.is_line_of(text)
  require is_all_changed or any i in line.start..line.end { is_marked(text[i]) }
  claim lines.has(line)
}
