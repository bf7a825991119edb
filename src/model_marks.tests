// How the tests put marks around text. It shares no code with the program's printer or parser.
import ./bill { Format }

pub fn marked(text: Str, format: Format) -> Text {
  match format {
    :plain => text
    :struck => "[-{text}-]"
    :underlined => "\{+{text}+}"
    :struck_and_underlined => "\{+[-{text}-]+}"
    :uncertain => "[?{text}?]"
  }
}

// Neighbors with the same format share their marks.
pub fn marked_passages(words: [(Text, Format)]) -> Text {
  words
    .chunks_by(word => word.1)
    .map(passage => marked(passage.map(word => word.0).join(""), passage[0].1))
    .join("")
}
