// Recognizes the tick boxes of a questionnaire.
import unicode
import ./prose { Span }

// Says whether brackets have nothing but this span between them.
pub fn is_in_box(text: Str, span: Span) -> Bool {
  text.bytes[..span.start].trim_end().last() is some('(' | '[')
    and text.bytes[span.end..].trim_start().first() is some(')' | ']')
}

// A box may be drawn with brackets, as in "[x]" and "( )", or be a symbol such as ☐.
pub fn starts_with_box(sentence: Str) -> Bool {
  (first, size) = sentence.bytes.decode_char(0) else return false
  if first is not '(' | '[' { return unicode.category(first) is :other_symbol }

  (inside, rest) = unicode.split_prefix_where(sentence[size..], char => char is not ')' | ']')
  not rest.is_empty() and inside.trim().char_count() <= 1
}

// A letter that ticks a box, as in "[x]", isn't one of a sentence's words.
pub fn is_tick(text: Str, span: Span) -> Bool {
  is_in_box(text, span) and span.text_in(text).char_count() == 1
}
