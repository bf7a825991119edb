// What a drafter can do to a bill.
import ./bill { Bill, Character, Format, Stroke, has_strikeout, has_underline, with_stroke }
import ./search { Ordinal, Passage, Target }

pub type Spot = before(Target) | after(Target) | end

pub type Edit =
  | insert(Bill, Spot)
  | delete(Target)
  | add_stroke(Stroke, Target)
  | make_plain(Target)

pub type Refusal = uncertain_passage | no_footnote(Ordinal) | footnote_in_footnote

Refusal is Shown {
  fn text(self) -> LogLine {
    match self {
      :uncertain_passage => "that passage's formatting is uncertain, so reset it with `plain` first"
      :no_footnote(number) => "there's no footnote {number}"
      :footnote_in_footnote => "a footnote can't have a footnote"
    }
  }
}

pub spec fn Edit.is_typed(self) -> Bool {
  if self is :insert(inserted, _) { inserted.is_typed() } else { true }
}

// The characters that an edit is about, or for an insertion the empty place where it goes. It's
// none if the edit's phrase doesn't pick out one place.
spec data Extent { start: Int, end: Int }

spec fn extent_of(change: Edit, text: [Character]) -> Extent? {
  claim if result is some(extent) { 0 <= extent.start <= extent.end <= text.size }

  match change {
    :insert(_, :end) => Extent { start: text.size, end: text.size }
    :insert(_, :before(target)) => {
      start = try target.start_in(text)
      Extent { start, end: start }
    }
    :insert(_, :after(target)) => {
      end = (try target.start_in(text)) + target.phrase.size
      Extent { start: end, end }
    }
    :delete(target) | :add_stroke(_, target) | :make_plain(target) => {
      start = try target.start_in(text)
      Extent { start, end: start + target.phrase.size }
    }
  }
}

spec fn can_make(change: Edit, text: [Character]) -> Bool {
  extent = extent_of(change, text) else return false
  change is not :add_stroke(..)
    or every i in extent.start..extent.end { text[i].format is not :uncertain }
}

// What each edit does to the text that it's made in.
spec fn is_edited_text(now: [Character], was: [Character], change: Edit) -> Bool {
  extent = extent_of(change, was) else return false
  match change {
    :insert(inserted, _) => now == was[..extent.start] + inserted.body + was[extent.end..]
    :delete(_) => now == was[..extent.start] + was[extent.end..]
    :add_stroke(stroke, _) => is_reformatted(now, was, extent.start, extent.end)
      and every i in extent.start..extent.end { has_gained(now[i].format, was[i].format, stroke) }
    :make_plain(_) => is_reformatted(now, was, extent.start, extent.end)
      and every i in extent.start..extent.end { now[i].format is :plain }
  }
}

// Nothing has changed but the formats in start..end.
spec fn is_reformatted(now: [Character], was: [Character], start: Int, end: Int) -> Bool {
  now.size == was.size and every i in 0..was.size {
    now[i].glyph == was[i].glyph
      and now[i].stored == was[i].stored
      and (start <= i < end or now[i].format == was[i].format)
  }
}

spec fn has_gained(now: Format, was: Format, stroke: Stroke) -> Bool {
  (now is :uncertain) == (was is :uncertain)
    and has_strikeout(now) == (has_strikeout(was) or stroke is :strikeout)
    and has_underline(now) == (has_underline(was) or stroke is :underline)
}

// What an edit of the body does to the footnotes.
spec fn has_edited_footnotes(now: Bill, was: Bill, change: Edit) -> Bool {
  extent = extent_of(change, was.body) else return false
  match change {
    :insert(inserted, _) => now.has_spliced_footnotes(was, extent.start, extent.end, inserted)
    :delete(_) => now.has_spliced_footnotes(was, extent.start, extent.end, Bill([], []))
    :add_stroke(..) | :make_plain(_) => now.footnotes == was.footnotes
  }
}

// `adds_unmarked_text` means that a plain character was put inside a struck or underlined passage,
// where it counts as existing law.
pub data EditedBill { bill: Bill, adds_unmarked_text: Bool = false }

// Edits the footnote with this number, or else the body.
pub fn edited_bill(take bill: Bill, change: Edit, footnote: Ordinal?) -> EditedBill {
  claim if footnote is none {
    succeeds == can_make(change, old bill.body)
      and if succeeds {
        is_edited_text(result.bill.body, old bill.body, change)
          and has_edited_footnotes(result.bill, old bill, change)
      }
  }

  claim if footnote is some(number) {
    succeeds
      == ((old bill.footnotes).get(number - 1) is some(text)
        and can_make(change, text)
        and not (change is :insert(inserted, _) and inserted.footnotes.size > 0))
  }

  claim if succeeds and footnote is some(number) {
    result.bill.body == old bill.body
      and result.bill.footnotes.size == old bill.footnotes.size
      and every i, was in old bill.footnotes {
        if i == number - 1 {
          is_edited_text(result.bill.footnotes[i], was, change)
        } else {
          result.bill.footnotes[i] == was
        }
      }
  }

  claim every file: List<u8> {
    if succeeds and (old bill).is_stored_in(file) and change.is_typed() {
      result.bill.is_stored_in(file)
    }
  }

  number = footnote else return with_body_edited(bill, change)
  text = bill.footnotes.get(number - 1) else fail Refusal.no_footnote(number)
  changed = with_body_edited(Bill(text, []), change)
  if not changed.bill.footnotes.is_empty() { fail Refusal.footnote_in_footnote }
  bill.set_footnote(number - 1, changed.bill.body)
  EditedBill { bill, adds_unmarked_text: changed.adds_unmarked_text }
}

fn with_body_edited(take bill: Bill, change: Edit) -> EditedBill {
  claim succeeds == can_make(change, old bill.body)
  claim if succeeds { is_edited_text(result.bill.body, old bill.body, change) }
  claim if succeeds { has_edited_footnotes(result.bill, old bill, change) }
  claim every at: u32 {
    if succeeds and change.is_typed() {
      result.bill.count_stored_at(at) <= (old bill).count_stored_at(at)
    }
  }

  claim every file: List<u8> {
    if succeeds and (old bill).is_stored_in(file) and change.is_typed() {
      result.bill.is_stored_in(file)
    }
  }

  match change {
    :insert(inserted, spot) => {
      at = match spot {
        :before(target) => search.find(bill.body, target).start
        :after(target) => search.find(bill.body, target).end
        :end => bill.body.size
      }

      adds_unmarked_text =
        is_inside_change(bill.body, at) and inserted.body.any(each => each.format is :plain)
      bill.splice(at, at, inserted)
      return EditedBill { bill, adds_unmarked_text }
    }
    :delete(target) => {
      passage = search.find(bill.body, target)
      bill.splice(passage.start, passage.end, Bill([], []))
    }
    :add_stroke(stroke, target) => {
      passage = search.find(bill.body, target)
      add_stroke(edit bill, passage, stroke)
    }
    :make_plain(target) => {
      passage = search.find(bill.body, target)
      make_plain(edit bill, passage)
    }
  }

  EditedBill { bill }
}

// The characters on both sides of `at` are struck, or both are underlined.
fn is_inside_change(text: [Character], at: Size) -> Bool {
  if at == 0 or at >= text.size { return false }
  (left, right) = (text[at - 1].format, text[at].format)
  (has_strikeout(left) and has_strikeout(right)) or (has_underline(left) and has_underline(right))
}

fn add_stroke(edit bill: Bill, passage: Passage, stroke: Stroke) {
  require passage.end <= bill.body.size
  claim fails == old bill.body[passage.start..passage.end].any(each => each.format is :uncertain)
  claim bill.footnotes == old bill.footnotes and bill.body.size == old bill.body.size
  claim is_reformatted(bill.body, old bill.body, passage.start, passage.end)
  claim if succeeds {
    every i in passage.start..passage.end {
      has_gained(bill.body[i].format, (old bill.body)[i].format, stroke)
    }
  }

  for index in passage.start..passage.end {
    format = with_stroke(bill.body[index].format, stroke) else fail Refusal.uncertain_passage
    bill.set_format(index, format)
  }
}

fn make_plain(edit bill: Bill, passage: Passage) {
  require passage.end <= bill.body.size
  claim bill.footnotes == old bill.footnotes
  claim is_reformatted(bill.body, old bill.body, passage.start, passage.end)
  claim every i in passage.start..passage.end { bill.body[i].format is :plain }

  for index in passage.start..passage.end { bill.set_format(index, :plain) }
}
