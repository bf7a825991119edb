// What a drafter can do to a bill.
import ./bill { Bill, Line, has_strikeout, has_underline, with_line }
import ./search { Ordinal, Passage, Target }

pub type Spot = before(Target) | after(Target) | end

pub type Edit = insert(Bill, Spot) | delete(Target) | add_line(Line, Target) | make_plain(Target)

pub type Refusal = uncertain_passage | no_footnote(Ordinal) | footnote_in_footnote

Refusal is Shown {
  fn text(self) -> LogLine {
    match self {
      :uncertain_passage => "that passage's formatting is uncertain, so reset it with `plain` first"
      :no_footnote(number) => "there's no footnote {number}"
      :footnote_in_footnote => "a footnote can't have a footnote"
    }
  }
}

// Edits the footnote with this number, or else the body.
pub fn edited(take bill: Bill, change: Edit, footnote: Ordinal?) -> Bill {
  number = footnote else return with_body_edited(bill, change)
  text = bill.footnotes.get(number - 1) else fail Refusal.no_footnote(number)
  changed = with_body_edited(Bill(text, []), change)
  if not changed.footnotes.is_empty() { fail Refusal.footnote_in_footnote }
  bill.set_footnote(number - 1, changed.body)
  bill
}

fn with_body_edited(take bill: Bill, change: Edit) -> Bill {
  match change {
    :insert(inserted, spot) => {
      at = match spot {
        :before(target) => search.find(bill.body, target).start
        :after(target) => search.find(bill.body, target).end
        :end => bill.body.size
      }

      bill.splice(at, at, inserted)
    }
    :delete(target) => {
      passage = search.find(bill.body, target)
      bill.splice(passage.start, passage.end, Bill([], []))
    }
    :add_line(line, target) => {
      passage = search.find(bill.body, target)
      add_line(edit bill, passage, line)
    }
    :make_plain(target) => {
      passage = search.find(bill.body, target)
      for index in passage.start..passage.end { bill.set_format(index, :plain) }
    }
  }

  bill
}

fn add_line(edit bill: Bill, passage: Passage, line: Line) {
  require passage.end <= bill.body.size
  claim fails == old bill.body[passage.start..passage.end].any(each => each.format is :uncertain)
  claim bill.footnotes == old bill.footnotes and bill.body.size == old bill.body.size
  claim if succeeds {
    every i, was in old bill.body {
      now = bill.body[i]
      is_inside = passage.start <= i < passage.end
      now.glyph == was.glyph
        and (now.format is :uncertain) == (was.format is :uncertain)
        and has_strikeout(now.format)
          == (has_strikeout(was.format) or (is_inside and line is :strikeout))
        and has_underline(now.format)
          == (has_underline(was.format) or (is_inside and line is :underline))
    }
  }

  for index in passage.start..passage.end {
    format = with_line(bill.body[index].format, line) else fail Refusal.uncertain_passage
    bill.set_format(index, format)
  }
}
