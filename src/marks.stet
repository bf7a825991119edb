// How marked text is spelled, both when it's typed and when it's printed.

pub table Mark | opening: Str | closing: Str {
  strikeout    | "[-"         | "-]"
  underline    | `{+`         | "+}"
  uncertain    | "[?"         | "?]"
  footnote     | "[^"         | "^]"
  damage       | "[!"         | "!]"
}

// A numbered reference, such as `[^2]`, opens as a footnote does.
pub const reference_closing = "]"

// A backslash before one of these makes it part of the bill, and not of a mark or an escape.
pub fn takes_backslash(letter: Char) -> Bool { letter is '[' | ']' | '{' | '}' | '\\' }
