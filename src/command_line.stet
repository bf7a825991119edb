// The commands and their options, and what their arguments mean. The comments on `Command` and its
// options are the text of --help.
import cli
import system
import ./bill { Bill }
import ./edits { Spot }
import ./markup
import ./search { Ordinal, Target }

// Recovers bills from fast-saved files. Text is marked as [-struck-], {+underlined+} or
// [?uncertain?], and a footnote is typed as [^its text^].
pub type Command =
  | create(file: cli.File, source: cli.File?)  // make a file from marked text (or standard input)
  | show(file: cli.File)  // print the bill with its marks
  | before(file: cli.File)  // print the wording before amendment
  | after(file: cli.File)  // print the wording after amendment
  | changes(file: cli.File)  // print the lines that the bill changes
  | clean(file: cli.File, out: cli.File)  // write a new file without the drafting history
  | salvage(file: cli.File, out: cli.File?)  // give the bill as text for create, even if damaged
  | insert(file: cli.File, text: Text, Insertion)  // add marked text, at the end unless told where
  | delete(file: cli.File, phrase: Text, Scope)  // take words out of the draft altogether
  | strike(file: cli.File, phrase: Text, Scope)  // strike words, which stay in the bill
  | underline(file: cli.File, phrase: Text, Scope)  // underline words
  | plain(file: cli.File, phrase: Text, Scope)  // make words plain, even if they were uncertain
  | inspect(file: cli.File)  // list the file's pieces, footnotes and formatting records
  | damage(file: cli.File, n: Int, out: cli.File, Damage)  // copy it, spoiling formatting record N

pub data Scope {
  nth: Ordinal?,       // use the phrase's Nth occurrence
  footnote: Ordinal?,  // edit footnote N instead of the body
}

pub data Insertion {
  before: Text?,       // insert before this phrase
  after: Text?,        // insert after this phrase
  nth: Ordinal?,       // use the phrase's Nth occurrence
  footnote: Ordinal?,  // edit footnote N instead of the body
}
  where before is none or after is none, "give --before or --after, but not both",
    nth is none or before is not none or after is not none, "--nth needs --before or --after"

pub data Damage {
  text: Bool,  // flip the lowest bit of the text's byte at position N instead
}

pub Command is cli.Cli
Scope is cli.Cli { nth as "--nth N", footnote as "--footnote N" }

Insertion is cli.Cli {
  before as "--before PHRASE",
  after as "--after PHRASE",
  nth as "--nth N",
  footnote as "--footnote N"
}

// Bytes that aren't UTF-8 arrive as stand-in characters, which mustn't end up in a bill.
fn argument_text(argument: Str) -> Text { markup.as_text(system.raw_name_bytes(argument)) }

pub fn typed_bill(text: Str) -> Bill {
  claim if succeeds { result.is_typed() }

  markup.parse_bill(argument_text(text))
}

pub fn target(phrase: Str, nth: Ordinal?) -> Target {
  Target { phrase: markup.parse_phrase(argument_text(phrase)), nth }
}

pub fn spot(options: Insertion) -> Spot {
  if options.before is some(phrase) { return :before(target(phrase, options.nth)) }
  if options.after is some(phrase) { return :after(target(phrase, options.nth)) }
  :end
}

// What `damage` spoils.
pub type Site = record(Ordinal) | text_byte(Int)

pub fn site(number: Int, options: Damage) -> Site {
  if options.text { return :text_byte(number) }
  :record(Ordinal.of(number) else fail cli.invalid("oldbill", "N: has to be 1 or more"))
}
