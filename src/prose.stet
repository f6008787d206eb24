// Finds the sentences and words of a text, as positions in it, so that nothing is ever retyped.
import unicode
import extra/ucd/breaks

// The bytes of a text from `start` up to, but not including, `end`.
pub data Span { start: Size, end: Size } where start < end

pub fn Span.overlaps(self, other: Span) -> Bool { @start < other.end and other.start < @end }

// Returns the shortest span that covers both.
pub fn Span.joined(self, other: Span) -> Span {
  Span { start: min(@start, other.start), end: max(@end, other.end) }
}

pub fn Span.text_in(self, text: Str) -> Str {
  claim result.bytes == text.bytes[@start..@end]

  text.slice(@start, @end) else panic("a span is only used with the text that it was found in")
}

// Every character but whitespace is in exactly one sentence.
pub fn sentences(text: Str) -> List<Span> {
  var spans = List<Span>(), offset = 0
  flowed = without_line_wraps(text)
  for sentence in breaks.sentences(flowed) {
    (indent, rest) = unicode.split_prefix_where(sentence, char => char.is_space())
    start = offset + indent.size
    end = start + unicode.trim(rest).size
    if start < end { spans.push(Span { start, end }) }
    offset += sentence.size
  }

  spans
}

pub fn words(text: Str) -> List<Span> {
  breaks.words(text).map(word => Span { start: word.offset, end: word.offset + word.text.size })
}

// E-mail is often wrapped in the middle of a sentence, so only a blank line should end one. This
// turns the other line breaks into spaces, which leaves every position as it was.
fn without_line_wraps(text: Str) -> Text {
  var flowed = ""
  for index, line in text.split('\n') {
    if index > 0 {
      flowed.push(if line.is_blank() { '\n' } else { ' ' })
    }

    flowed.add(line.replace("\r", " "))
  }

  flowed
}

// Returns the words in the form in which they're compared, so that case, spacing, punctuation and
// the kind of apostrophe don't tell two letters apart.
pub fn plain_words(text: Str) -> List<Text> {
  breaks.words(text).map(word => {
    if word.text.is_ascii() {
      word.text.lower_ascii()
    } else {
      unicode.name_key(word.text).replace("’", "'")
    }
  })
}

pub const phrase_words = 4

// Returns the phrase that starts at each word, for as long as there are enough words left.
pub fn phrases(plain: [Text]) -> List<Text> {
  List.filled_by(
    max(plain.size - phrase_words + 1, 0),
    at => plain[at..(at + phrase_words)].join(" "),
  )
}
