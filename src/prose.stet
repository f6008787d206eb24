// Finds the sentences and words of a text, as positions in it, so that nothing is ever retyped.
import text_search
import unicode

// The bytes of a text from `start` up to, but not including, `end`.
pub data Span { start: Size, end: Size } where start < end

pub fn Span.overlaps(self, other: Span) -> Bool { @start < other.end and other.start < @end }

// Returns the shortest span that covers both.
pub fn Span.joined(self, other: Span) -> Span {
  Span { start: min(@start, other.start), end: max(@end, other.end) }
}

pub fn Span.text_in(self, text: Str) -> Str {
  claim result.bytes == text.bytes[@start..@end]

  text.slice(@start, @end) else panic("a span is only used with the text that it was found in")
}

// Returns each line with its line break. The last has none, and may be empty.
pub fn lines(text: Str) -> List<Str> {
  var found = List<Str>(), start = 0
  for (at, char) in unicode.char_indices(text) {
    if is_line_break(char) and not text[at..].starts_with("\r\n") {
      found.push(text[start..(at + char.utf8_size())])
      start = at + char.utf8_size()
    }
  }

  found.push(text[start..])
  found
}

// Word processors and old mail programs use those other than LF.
fn is_line_break(char: Char) -> Bool {
  char is '\n' | '\r' | '\x0b' | '\x0c' | '\u{85}' | '\u{2028}' | '\u{2029}'
}

const abbreviations: List<Str> = ["mr", "mrs", "ms", "dr", "prof", "st", "e.g", "i.e", "cf", "vs"]

// Every character but whitespace is in exactly one sentence. E-mail is often wrapped in the middle
// of a sentence, so a line break only ends one if a blank line follows. But a short line right
// after a question is an answer, which may have no full stop.
pub fn sentences(text: Str) -> List<Span> {
  var spans = List<Span>(), is_open = false, follows_question = false, offset = 0
  for line in lines(text) {
    trimmed = unicode.trim(line)
    stands_alone = trimmed.is_empty() or (follows_question and is_short(line, words(line)))
    if stands_alone { is_open = false }
    for token in tokens(line) {
      span = Span { start: offset + token.start, end: offset + token.end }
      if is_open and edit spans.last() is some(sentence) {
        sentence = sentence.joined(span)
      } else {
        spans.push(span)
      }

      is_open = not ends_sentence(token.text_in(line))
    }

    if stands_alone { is_open = false }
    follows_question = is_question(trimmed)
    offset += line.size
  }

  spans
}

// Splits a text at whitespace, and after the full stops that are written with no space.
fn tokens(text: Str) -> List<Span> {
  var spans = List<Span>(), start = 0
  for (at, char) in unicode.char_indices(text) {
    next = at + char.utf8_size()
    if char.is_space() {
      if start < at { spans.push(Span { start, end: at }) }
      start = next
    } else if is_wide_stop(char) {
      spans.push(Span { start, end: next })
      start = next
    }
  }

  if start < text.size { spans.push(Span { start, end: text.size }) }
  spans
}

fn is_wide_stop(char: Char) -> Bool { char is '。' | '！' | '？' }

// This ignores case, so that a copy in capitals or in lower case is divided in the same places.
fn ends_sentence(token: Str) -> Bool {
  bare = unicode.trim_where(token, is_enclosing)
  if bare.strip_suffix(".") is some(word) {
    is_initial = word.size == 1 and word[0].is_letter()
    return not is_initial and not abbreviations.any(short => word.equals_no_case_ascii(short))
  }

  (_, stops) = unicode.split_suffix_where(bare, is_stop)
  not stops.is_empty()
}

fn is_enclosing(char: Char) -> Bool {
  char is '"' | '\'' | '“' | '”' | '‘' | '’' | '«' | '»' | '(' | ')'
}

// These always end a sentence, which a period doesn't.
fn is_stop(char: Char) -> Bool { char is '!' | '?' | '…' | '؟' | '।' or is_wide_stop(char) }

pub fn is_question(sentence: Str) -> Bool {
  (_, ending) = unicode.split_suffix_where(sentence, char => is_stop(char) or is_enclosing(char))
  ending.char_list().any(char => char is '?' | '？' | '؟')
}

// A word is a run of letters and digits, which may have apostrophes inside it. Chinese and Japanese
// have no spaces, so there each character stands for a word. So does each symbol, `with_symbols`.
pub fn words(text: Str, with_symbols: Bool = false) -> List<Span> {
  var spans = List<Span>(), can_continue = false
  for (at, char) in unicode.char_indices(text) {
    span = Span { start: at, end: at + char.utf8_size() }
    is_sign = with_symbols and (is_symbol(char) or is_symbol_here(text, span, char))
    if not is_sign and not is_word_char(char) { continue }

    stands_alone = is_sign or (Int(char) > 127 and unicode.script(char) is :han | :hiragana)
    if can_continue
        and not stands_alone
        and edit spans.last() is some(word)
        and is_joiner(text[word.end..at]) {
      word = word.joined(span)
    } else {
      spans.push(span)
    }

    can_continue = not stands_alone
  }

  spans
}

fn is_word_char(char: Char) -> Bool {
  if Int(char) < 128 { return char is 'a'..='z' | 'A'..='Z' | '0'..='9' }

  unicode.is_letter(char)
    or unicode.category(char) is :decimal_number | :nonspacing_mark | :spacing_mark
}

// This leaves out > and |, which e-mail puts before quoted lines.
fn is_symbol(char: Char) -> Bool {
  if Int(char) < 128 { return char is '$' | '%' | '+' | '<' | '=' }

  is_per_cent(char)
    or is_numeral(char)
    or unicode.category(char) is :other_symbol | :currency_symbol | :math_symbol
}

fn is_per_cent(char: Char) -> Bool { char is '%' | '％' | '﹪' | '٪' }

// It stands for a number but isn't a digit, as ¼, ① and Ⅳ do.
fn is_numeral(char: Char) -> Bool { unicode.category(char) is :other_number | :letter_number }

fn is_dash(char: Char) -> Bool { char == '−' or unicode.category(char) is :dash_punctuation }

// Punctuation is a symbol too when it's alone in a box, as in "[*]", or is a part of an amount.
fn is_symbol_here(text: Str, span: Span, char: Char) -> Bool {
  if char.is_space() or is_word_char(char) { return false }

  // An apostrophe between digits is inside a word, so it has to match already.
  is_between_digits = starts_with(text[span.end..], unicode.is_digit)
    and ends_with(text[..span.start], unicode.is_digit)
    and unicode.is_punctuation_or_symbol(char)
    and not is_joiner(span.text_in(text))
  is_between_digits or is_minus(text, span) or is_more_than(text, span) or is_in_box(text, span)
}

// After a letter it's a hyphen, as in "Option-2".
fn is_minus(text: Str, span: Span) -> Bool {
  starts_with(span.text_in(text), is_dash)
    and starts_with_amount(text[span.end..])
    and not ends_with(text[..span.start], char => is_word_char(char) and not unicode.is_digit(char))
}

fn is_more_than(text: Str, span: Span) -> Bool {
  if span.text_in(text) != ">" { return false }

  amount = without_first(past_spacing(text[span.end..].trim_prefix("=")), is_dash)
  if not starts_with_amount(amount) { return false }

  (before, _) = unicode.split_suffix_where(text[..span.start], is_quoting)
  not before.is_empty() and not ends_with(before, is_line_break)
}

// An amount is a number, which may have a currency sign before it.
fn starts_with_amount(text: Str) -> Bool {
  rest = without_first(text, char => unicode.category(char) is :currency_symbol)
  number = if rest.size < text.size { without_first(past_spacing(rest), is_dash) } else { text }
  starts_with(number.trim_prefix("."), char => unicode.is_digit(char) or is_numeral(char))
}

// Passes over spaces, and over one line break with the marks that begin a quoted line.
fn past_spacing(text: Str) -> Str {
  (gap, rest) = unicode.split_prefix_where(text, char => char.is_space())
  match lines(gap).size {
    1 => rest
    2 => unicode.split_prefix_where(rest, is_quoting).1
    else => text
  }
}

fn is_quoting(char: Char) -> Bool {
  char is '>' | '|' or (char.is_space() and not is_line_break(char))
}

fn without_first(text: Str, is_wanted: fn(Char) -> Bool) -> Str {
  if text.bytes.decode_char(0) is some((char, size)) and is_wanted(char) {
    text[size..]
  } else {
    text
  }
}

fn starts_with(text: Str, is_wanted: fn(Char) -> Bool) -> Bool {
  without_first(text, is_wanted).size < text.size
}

fn ends_with(text: Str, is_wanted: fn(Char) -> Bool) -> Bool {
  not unicode.split_suffix_where(text, is_wanted).1.is_empty()
}

fn is_in_box(text: Str, span: Span) -> Bool {
  text.bytes[..span.start].trim_end().last() is some('(' | '[')
    and text.bytes[span.end..].trim_start().first() is some(')' | ']')
}

// A box may be drawn with brackets, as in "[x]" and "( )", or be a symbol such as ☐.
pub fn starts_with_box(sentence: Str) -> Bool {
  (first, size) = sentence.bytes.decode_char(0) else return false
  if first is not '(' | '[' { return unicode.category(first) is :other_symbol }

  (inside, rest) = unicode.split_prefix_where(sentence[size..], char => char is not ')' | ']')
  not rest.is_empty() and inside.trim().char_count() <= 1
}

// Says whether these have at most four words among them, which allows for "Neither agree nor
// disagree". Symbols don't count, and nor does a letter that ticks a box.
pub fn is_short(text: Str, spans: [Span]) -> Bool {
  var count = 0
  for span in spans {
    word = span.text_in(text)
    is_tick = is_in_box(text, span) and word.char_count() == 1
    if starts_with(word, is_word_char) and not is_tick { count += 1 }
    if count > 4 { return false }
  }

  true
}

fn is_joiner(gap: Str) -> Bool { gap.is_empty() or gap == "'" or gap == "’" }

pub fn plain_words(text: Str, with_symbols: Bool = false) -> List<Text> {
  words(text, with_symbols).map(span => plain_word(text, span))
}

// Returns a word in the form in which it's compared, so that its case and the kind of apostrophe,
// dash or per cent sign don't tell two letters apart.
pub fn plain_word(text: Str, span: Span) -> Text {
  word = span.text_in(text)
  if word.is_ascii() { return word.lower_ascii() }
  if is_minus(text, span) { return "-" }
  if starts_with(word, is_per_cent) { "%" } else { unicode.name_key(word).replace("’", "'") }
}

pub const phrase_words = 4

// Returns the phrase that starts at each word, for as long as there are enough words left.
pub fn phrases(plain: [Text]) -> List<Text> {
  List.filled_by(
    max(plain.size - phrase_words + 1, 0),
    at => plain[at..(at + phrase_words)].join(" "),
  )
}

// Returns where a text first has the query, apart from case, accents, spacing and the kind of
// apostrophe.
pub fn find(text: Str, query: Str) -> Size? {
  searched = as_typed(text)
  found = try text_search.find_all(searched, as_typed(query)).first()

  // Both texts have as many characters, other than whitespace, before that place.
  skipped = searched[..found.start].char_list().count(char => not char.is_space())
  unicode.char_indices(text).filter(((_, char)) => not char.is_space())[skipped].0
}

fn as_typed(text: Str) -> Text { unicode.words(text).join(" ").replace("’", "'") }
