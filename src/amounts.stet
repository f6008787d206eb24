// Says which marks are a part of an amount, so that "-5", "5%" and "1.5" aren't taken for "5" or
// "1 5". Those are compared as symbols, while other punctuation is ignored.
import unicode
import ./prose { Span }
import ./quoting

// Says whether `char`, which is at `span`, is a part of an amount.
pub fn is_part(text: Str, span: Span, char: Char) -> Bool {
  is_per_cent(char)
    or is_numeral(char)
    or is_between_digits(text, span, char)
    or is_minus(text, span)
    or is_more_than(text, span)
}

// Returns the one form in which every minus, or every per cent sign, is compared. It's none for any
// other word.
pub fn plain_sign(text: Str, span: Span) -> Str? {
  if is_minus(text, span) { return "-" }
  if starts_with(span.text_in(text), is_per_cent) { "%" } else { none }
}

fn is_per_cent(char: Char) -> Bool { char is '%' | '％' | '﹪' | '٪' }

// It stands for a number but isn't a digit, as ¼, ① and Ⅳ do.
fn is_numeral(char: Char) -> Bool { unicode.category(char) is :other_number | :letter_number }

fn is_dash(char: Char) -> Bool { char == '−' or unicode.category(char) is :dash_punctuation }

// An apostrophe between digits is inside a word, so it has to match already.
fn is_between_digits(text: Str, span: Span, char: Char) -> Bool {
  starts_with(text[span.end..], unicode.is_digit)
    and ends_with(text[..span.start], unicode.is_digit)
    and unicode.is_punctuation_or_symbol(char)
    and not prose.is_joiner(span.text_in(text))
}

// After a letter it's a hyphen, as in "Option-2".
fn is_minus(text: Str, span: Span) -> Bool {
  starts_with(span.text_in(text), is_dash)
    and starts_with_amount(text[span.end..])
    and not ends_with(
      text[..span.start],
      char => prose.is_word_char(char) and not unicode.is_digit(char),
    )
}

fn is_more_than(text: Str, span: Span) -> Bool {
  if span.text_in(text) != ">" { return false }

  amount = without_first(past_spacing(text[span.end..].trim_prefix("=")), is_dash)
  if not starts_with_amount(amount) { return false }

  (before, _) = unicode.split_suffix_where(text[..span.start], quoting.is_margin)
  not before.is_empty() and not ends_with(before, prose.is_line_break)
}

// An amount is a number, which may have a currency sign before it.
fn starts_with_amount(text: Str) -> Bool {
  rest = without_first(text, char => unicode.category(char) is :currency_symbol)
  number = if rest.size < text.size { without_first(past_spacing(rest), is_dash) } else { text }
  starts_with(number.trim_prefix("."), char => unicode.is_digit(char) or is_numeral(char))
}

// Passes over spaces, and over one line break with the marks that begin a quoted line.
fn past_spacing(text: Str) -> Str {
  (gap, rest) = unicode.split_prefix_where(text, char => char.is_space())
  match prose.lines(gap).size {
    1 => rest
    2 => unicode.split_prefix_where(rest, quoting.is_margin).1
    else => text
  }
}

fn without_first(text: Str, is_wanted: fn(Char) -> Bool) -> Str {
  if text.bytes.decode_char(0) is some((char, size)) and is_wanted(char) {
    text[size..]
  } else {
    text
  }
}

fn starts_with(text: Str, is_wanted: fn(Char) -> Bool) -> Bool {
  without_first(text, is_wanted).size < text.size
}

fn ends_with(text: Str, is_wanted: fn(Char) -> Bool) -> Bool {
  not unicode.split_suffix_where(text, is_wanted).1.is_empty()
}
