// The marks that e-mail puts before the lines that it quotes or forwards.
import unicode
import ./prose

fn is_mark(char: Char) -> Bool { char is '>' | '|' }

// It can be in the margin of a quoted line.
pub fn is_margin(char: Char) -> Bool {
  is_mark(char) or (char.is_space() and not prose.is_line_break(char))
}

// Drops the marks at both ends of a sentence, with the plain spacing among them.
pub fn trimmed(sentence: Str) -> Str {
  unicode.trim_where(sentence, char => is_mark(char) or char is ' ' | '\t' | '\r' | '\n')
}
