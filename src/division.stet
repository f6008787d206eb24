// Divides all the copies of a form letter into sentences at the same places.
//
// A web form may drop the blank lines, and a mail program may add some. So wherever copies have the
// same words, they all follow what most of them do.
import unicode
import ./prose { Span }
import ./responses { Response, Word }

pub data Piece { span: Span, words: List<Word> }

// The space before a word. The sender's name doesn't count as words here.
data Gap {
  // Copies have the same gap if they have the same two words on each side of it.
  before: Text,
  around: Text,
  // Where the copy's own punctuation starts a sentence in it.
  starts: List<Size>,
  next_word: Size,
  // It begins with a period, which may have been taken for that of an initial.
  has_period: Bool,
}

// `ending` is what follows the last word.
data Layout { words: List<Word>, gaps: List<Gap>, ending: Gap }

fn Layout.new(response: Response) -> Layout {
  words = response.words()
  unsigned = words.filter(word => not word.is_name)
  plain = unsigned.map(word => word.plain[..])
  own = prose.sentences(response.text).map(span => span.start)
  var gaps = List.filled_by(unsigned.size + 1, at => {
    from = if at == 0 { 0 } else { unsigned[at - 1].span.end }
    next_word = unsigned.get(at)?.span.start else response.text.size
    later = own[own.partition_point(start => start < from)..]
    before = plain[..at].last_items(2).join(" ")
    Gap {
      before,
      around: "{before}|{plain[at..].first_items(2).join(" ")}",
      starts: later[..later.partition_point(start => start <= next_word)],
      next_word,
      has_period: response.text[from..next_word].bytes is ['.', ' ' | '\r' | '\n', ..],
    }
  })

  ending = gaps.remove(unsigned.size)
  Layout { words, gaps, ending }
}

// How many more times a sentence ends than goes on, by the words around a gap and those before it.
type Votes { around: Map<Text, Int> = Map(), before: Map<Text, Int> = Map() }

fn Votes.new(layouts: [Layout]) -> Votes {
  var votes = Votes {}
  for layout in layouts {
    for gap in layout.gaps {
      vote = if gap.starts.is_empty() { -1 } else { 1 }
      votes.around.get_or_insert(gap.around, 0) += vote
      votes.before.get_or_insert(gap.before, 0) += vote
    }

    votes.before.increment(layout.ending.before)
  }

  votes
}

// Returns where sentences start in a gap.
fn Votes.starts_in(self, gap: Gap) -> List<Size> {
  if @around[gap.around] < 0 and not (gap.has_period and @before[gap.before] > 0) { return [] }
  if gap.starts.is_empty() { [gap.next_word] } else { gap.starts }
}

fn Layout.pieces(self, text: Str, votes: Votes) -> List<Piece> {
  starts = @gaps.flat_map(gap => votes.starts_in(gap)) + @ending.starts
  List.filled_by(starts.size, at => {
    (start, next) = (starts[at], starts.get(at + 1) else text.size)
    first_word = @words.partition_point(word => word.span.start < start)
    words = @words[first_word..@words.partition_point(word => word.span.start < next)]
    Piece { span: Span { start, end: start + unicode.trim(text[start..next]).size }, words }
  })
}

// Returns the sentences of each of the copies. Every character but whitespace is in exactly one.
pub fn sentences(responses: [Response], copies: [Size]) -> List<List<Piece>> {
  layouts = copies.map(at => Layout.new(responses[at]))
  votes = Votes.new(layouts)
  List.filled_by(copies.size, at => layouts[at].pieces(responses[copies[at]].text, votes))
}
