// How a command ends: the words of its warnings, and its exit code.
import io
import ./reader { Recovered, Trailing }

pub table Outcome | exit_code: u8 {
  done            | 0
  refused         | 1
  in_doubt        | 3
}

// Even one damaged piece, damaged record, trailing byte or uncertain character keeps a command from
// passing as a plain success.
pub spec fn is_outcome_for(outcome: Outcome, recovered: Recovered) -> Bool {
  has_doubt = recovered.damaged_pieces != 0
    or recovered.damaged_records != 0
    or recovered.trailing is not none
    or recovered.bill.body.any(each => each.format is :uncertain)
    or recovered.bill.footnotes.any(footnote => footnote.any(each => each.format is :uncertain))
  outcome == if has_doubt { :in_doubt } else { :done }
}

pub fn report_doubts(recovered: Recovered) -> Outcome {
  claim is_outcome_for(result, recovered)

  var warnings = file_warnings(recovered)
  uncertain = recovered.bill.count_uncertain()
  if uncertain > 0 {
    warnings.push("the formatting of {uncertain.with_noun("character", "characters")} is uncertain")
  }

  for warning in warnings { report(warning) }
  if warnings.is_empty() { :done } else { :in_doubt }
}

// What's wrong with the file that a bill was read from.
pub fn file_warnings(recovered: Recovered) -> List<Text> {
  var warnings = List<Text>()
  if recovered.trailing is some(Trailing { start, end }) {
    warnings.push(
      "bytes {start}..{end} follow the last complete save, so later edits may be missing"
    )
  }

  match recovered.damaged_pieces {
    0 => {}
    1 => warnings.push("1 piece of text is damaged")
    else => warnings.push("{recovered.damaged_pieces} pieces of text are damaged")
  }

  match recovered.damaged_records {
    0 => {}
    1 => warnings.push("1 formatting record is damaged")
    else => warnings.push("{recovered.damaged_records} formatting records are damaged")
  }

  warnings
}

pub const unmarked_text_warning = "some of the new text has no marks, so it counts as existing law"

pub fn report(message: Str) { io.print_error("oldbill: {message}") }
