// Decides which sentences of a form letter's copies say the same thing.
import ./division
import ./prose { Span }
import ./responses { Respondent, Response, Word }

// Two sentences say the same thing if they have the same `words`.
pub data Comparable { span: Span, words: Text }

data Line { span: Span, words: Text, is_question: Bool }

// Who sent each sentence.
type Senders { all: Set<Respondent> = Set(), of: Map<Text, Set<Respondent>> = Map() }

fn Senders.add(edit self, sender: Respondent, words: Text) {
  @all.add(sender)
  @of.get_or_insert(words, Set()).add(sender)
}

fn Senders.most_have(self, words: Text) -> Bool {
  @of.get(words) is some(senders) and senders.size * 2 > @all.size
}

// Returns the sentences of each of the copies, apart from any that's only a signature.
pub fn sentences(responses: [Response], copies: [Size]) -> List<List<Comparable>> {
  unsigned_lines(responses, copies).map(lines => with_questions(lines))
}

// Leaves out the sender's full name, since signing a form letter doesn't add anything to it. But a
// name that most senders have in that sentence is a part of the letter.
fn unsigned_lines(responses: [Response], copies: [Size]) -> List<List<Line>> {
  divided = division.sentences(responses, copies)
  var signed = Senders {}
  for index, at in copies {
    for piece in divided[index] { signed.add(responses[at].respondent, joined(piece.words)) }
  }

  List.filled_by(copies.size, index => divided[index].filter_map(piece => {
    text = piece.span.text_in(responses[copies[index]].text)
    words: Text = if piece.words.is_empty() {
      text.trim_chars(quoting)
    } else if signed.most_have(joined(piece.words)) {
      joined(piece.words)
    } else {
      joined(piece.words.filter(word => not word.is_name))
    }

    if words.is_empty() { return none }
    Line { span: piece.span, words, is_question: prose.is_question(text) }
  }))
}

// E-mail puts these before the lines that it forwards.
const quoting = ascii_set(">| \t\r\n")

// This keeps symbols, since a ticked box or an emoji may be all that tells two answers apart.
fn joined(words: [Word]) -> Text { words.map(word => word.plain[..]).join(" ") }

// Filled-in questionnaires are nearly identical too, and there "Yes." means nothing by itself. So a
// sentence that follows a question is compared together with it.
fn with_questions(lines: [Line]) -> List<Comparable> {
  var found = List<Comparable>(), question = ""
  for line in lines {
    found.push(Comparable { span: line.span, words: question + line.words })
    question = if line.is_question { "{line.words}? " } else { "" }
  }

  found
}
