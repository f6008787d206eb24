// Finds the sentences and words of a text, as positions in it, so that nothing is ever retyped.
import unicode
import ./amounts
import ./boxes

// The bytes of a text from `start` up to, but not including, `end`.
pub data Span { start: Size, end: Size } where start < end

pub fn Span.overlaps(self, other: Span) -> Bool { @start < other.end and other.start < @end }

// Returns the shortest span that covers both.
pub fn Span.joined(self, other: Span) -> Span {
  Span { start: min(@start, other.start), end: max(@end, other.end) }
}

pub fn Span.text_in(self, text: Str) -> Str {
  claim result.bytes == text.bytes[@start..@end]

  text.slice(@start, @end) else panic("a span is only used with the text that it was found in")
}

// Returns each line with its line break. The last has none, and may be empty.
pub fn lines(text: Str) -> List<Str> {
  var found = List<Str>(), start = 0
  for (at, char) in unicode.char_indices(text) {
    if is_line_break(char) and not text[at..].starts_with("\r\n") {
      found.push(text[start..(at + char.utf8_size())])
      start = at + char.utf8_size()
    }
  }

  found.push(text[start..])
  found
}

// Word processors and old mail programs use those other than LF.
pub fn is_line_break(char: Char) -> Bool {
  char is '\n' | '\r' | '\x0b' | '\x0c' | '\u{85}' | '\u{2028}' | '\u{2029}'
}

const abbreviations: List<Str> = ["mr", "mrs", "ms", "dr", "prof", "st", "e.g", "i.e", "cf", "vs"]

// Every character but whitespace is in exactly one sentence. E-mail is often wrapped in the middle
// of a sentence, so a line break only ends one if a blank line follows. But a short line right
// after a question is an answer, which may have no full stop.
pub fn sentences(text: Str) -> List<Span> {
  var spans = List<Span>(), is_open = false, follows_question = false, offset = 0
  for line in lines(text) {
    trimmed = unicode.trim(line)
    stands_alone = trimmed.is_empty() or (follows_question and is_short(line, words(line)))
    if stands_alone { is_open = false }
    for token in tokens(line) {
      span = Span { start: offset + token.start, end: offset + token.end }
      if is_open and edit spans.last() is some(sentence) {
        sentence = sentence.joined(span)
      } else {
        spans.push(span)
      }

      is_open = not ends_sentence(token.text_in(line))
    }

    if stands_alone { is_open = false }
    follows_question = is_question(trimmed)
    offset += line.size
  }

  spans
}

// Splits a text at whitespace, and after the full stops that are written with no space.
fn tokens(text: Str) -> List<Span> {
  var spans = List<Span>(), start = 0
  for (at, char) in unicode.char_indices(text) {
    next = at + char.utf8_size()
    if char.is_space() {
      if start < at { spans.push(Span { start, end: at }) }
      start = next
    } else if is_wide_stop(char) {
      spans.push(Span { start, end: next })
      start = next
    }
  }

  if start < text.size { spans.push(Span { start, end: text.size }) }
  spans
}

fn is_wide_stop(char: Char) -> Bool { char is '。' | '！' | '？' }

// This ignores case, so that a copy in capitals or in lower case is divided in the same places.
fn ends_sentence(token: Str) -> Bool {
  bare = unicode.trim_where(token, is_enclosing)
  if bare.strip_suffix(".") is some(word) {
    is_initial = word.size == 1 and word[0].is_letter()
    return not is_initial and not abbreviations.any(short => word.equals_no_case_ascii(short))
  }

  (_, stops) = unicode.split_suffix_where(bare, is_stop)
  not stops.is_empty()
}

fn is_enclosing(char: Char) -> Bool {
  char is '"' | '\'' | '“' | '”' | '‘' | '’' | '«' | '»' | '(' | ')'
}

// These always end a sentence, which a period doesn't.
fn is_stop(char: Char) -> Bool { char is '!' | '?' | '…' | '؟' | '।' or is_wide_stop(char) }

pub fn is_question(sentence: Str) -> Bool {
  (_, ending) = unicode.split_suffix_where(sentence, char => is_stop(char) or is_enclosing(char))
  ending.char_list().any(char => char is '?' | '？' | '؟')
}

// A word is a run of letters and digits, which may have apostrophes inside it. Chinese and Japanese
// have no spaces, so there each character stands for a word. So does each symbol, `with_symbols`.
pub fn words(text: Str, with_symbols: Bool = false) -> List<Span> {
  var spans = List<Span>(), can_continue = false
  for (at, char) in unicode.char_indices(text) {
    span = Span { start: at, end: at + char.utf8_size() }
    is_sign = with_symbols and is_symbol(text, span, char)
    if not is_sign and not is_word_char(char) { continue }

    stands_alone = is_sign or (Int(char) > 127 and unicode.script(char) is :han | :hiragana)
    if can_continue
        and not stands_alone
        and edit spans.last() is some(word)
        and is_joiner(text[word.end..at]) {
      word = word.joined(span)
    } else {
      spans.push(span)
    }

    can_continue = not stands_alone
  }

  spans
}

pub fn is_word_char(char: Char) -> Bool {
  if Int(char) < 128 { return char is 'a'..='z' | 'A'..='Z' | '0'..='9' }

  unicode.is_letter(char)
    or unicode.category(char) is :decimal_number | :nonspacing_mark | :spacing_mark
}

// Punctuation is a symbol too when it's alone in a box, as in "[*]", or is a part of an amount.
// That's the only time that > and | are, since e-mail quotes with them.
fn is_symbol(text: Str, span: Span, char: Char) -> Bool {
  if Int(char) < 128 {
    if char is '$' | '+' | '<' | '=' { return true }
  } else if unicode.category(char) is :other_symbol | :currency_symbol | :math_symbol {
    return true
  }

  if char.is_space() or is_word_char(char) { return false }

  amounts.is_part(text, span, char) or boxes.is_in_box(text, span)
}

// This allows for "Neither agree nor disagree".
pub const max_short_words = 4

// Says whether these make a short sentence. Symbols don't count, and nor does a tick.
pub fn is_short(text: Str, spans: [Span]) -> Bool {
  var count = 0
  for span in spans {
    is_word = span.text_in(text).bytes.decode_char(0) is some((first, _)) and is_word_char(first)
    if is_word and not boxes.is_tick(text, span) { count += 1 }
    if count > max_short_words { return false }
  }

  true
}

// Only these can come between two letters of a word.
pub fn is_joiner(gap: Str) -> Bool { gap.is_empty() or gap == "'" or gap == "’" }

pub fn plain_words(text: Str, with_symbols: Bool = false) -> List<Text> {
  words(text, with_symbols).map(span => plain_word(text, span))
}

// Returns a word in the form in which it's compared, so that its case and the kind of apostrophe,
// dash or per cent sign don't tell two letters apart.
pub fn plain_word(text: Str, span: Span) -> Text {
  word = span.text_in(text)
  if word.is_ascii() { return word.lower_ascii() }
  if amounts.plain_sign(text, span) is some(sign) { return sign }

  unicode.name_key(word).replace("’", "'")
}

pub const phrase_words = 4

// Returns the phrase that starts at each word, for as long as there are enough words left.
pub fn phrases(plain: [Text]) -> List<Text> {
  List.filled_by(
    max(plain.size - phrase_words + 1, 0),
    at => plain[at..(at + phrase_words)].join(" "),
  )
}
