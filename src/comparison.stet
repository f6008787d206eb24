// Decides which sentences of a form letter's copies say the same thing.
import ./division
import ./prose { Span }
import ./responses { Respondent, Response, Word }

// Two sentences say the same thing if they have the same `words`.
pub data Comparable { span: Span, words: Text }

// A sentence by itself, whatever it follows.
data Line { sender: Respondent, span: Span, words: Text, is_question: Bool }

// Who sent each sentence.
type Senders { total: Size, of: Map<Text, Set<Respondent>> = Map() }

fn Senders.add(edit self, sender: Respondent, words: Text) {
  @of.get_or_insert(words, Set()).add(sender)
}

fn Senders.count(self, words: Text) -> Size { @of.get(words)?.size else 0 }

fn Senders.most_have(self, words: Text) -> Bool { @count(words) * 2 > @total }

// Returns the sentences of each of the copies, apart from any that's only a signature.
pub fn sentences(responses: [Response], copies: [Size]) -> List<List<Comparable>> {
  total = Set.of(copies.map(at => responses[at].respondent)).size
  var letters = unsigned_lines(responses, copies, total)
  var senders = Senders { total }, askers = Senders { total }
  for lines in letters {
    for line in lines {
      senders.add(line.sender, line.words)
      if line.is_question { askers.add(line.sender, line.words) }
    }
  }

  // A question mark is punctuation, so the copies have to agree on it too.
  for edit lines in letters {
    for edit line in lines {
      line.is_question = askers.count(line.words) * 2 >= senders.count(line.words)
    }
  }

  with_questions(letters, senders)
}

// Leaves out the sender's full name, since signing a form letter doesn't add anything to it. But a
// name that most senders have in that sentence is a part of the letter.
fn unsigned_lines(responses: [Response], copies: [Size], total: Size) -> List<List<Line>> {
  divided = division.sentences(responses, copies)
  var signed = Senders { total }
  for index, at in copies {
    for piece in divided[index] { signed.add(responses[at].respondent, joined(piece.words)) }
  }

  List.filled_by(copies.size, index => divided[index].filter_map(piece => {
    response = responses[copies[index]]
    text = piece.span.text_in(response.text)
    words: Text = if piece.words.is_empty() {
      text.trim_chars(quoting)
    } else if signed.most_have(joined(piece.words)) {
      joined(piece.words)
    } else {
      joined(piece.words.filter(word => not word.is_name))
    }

    if words.is_empty() { return none }
    Line {
      sender: response.respondent,
      span: piece.span,
      words,
      is_question: prose.is_question(text),
    }
  }))
}

// E-mail puts these before the lines that it forwards.
const quoting = ascii_set(">| \t\r\n")

// This keeps symbols, since a ticked box or an emoji may be all that tells two answers apart.
fn joined(words: [Word]) -> Text { words.map(word => word.plain[..]).join(" ") }

// Returns the position of what each line follows, if the writer's own statements are passed over.
fn leads(lines: [Line], senders: Senders) -> List<Size?> {
  var found = List<Size?>(), lead: Size? = none
  for at, line in lines {
    found.push(lead)
    if line.is_question or senders.count(line.words) > 1 { lead = at }
  }

  found
}

// Filled-in questionnaires are nearly identical too, and there "Yes." means nothing by itself. So a
// sentence that follows a question is compared together with it, unless most of those who sent that
// sentence have no question before it.
fn with_questions(letters: [List<Line>], senders: Senders) -> List<List<Comparable>> {
  var unasked = Senders { total: senders.total }
  for lines in letters {
    for at, line in lines {
      if at == 0 or line.is_question or not lines[at - 1].is_question {
        unasked.add(line.sender, line.words)
      }
    }
  }

  letters.map(lines => {
    lead_of = leads(lines, senders)
    List.filled_by(lines.size, at => {
      Line { span, words, .. } = lines[at]
      if lead_of[at] is some(lead)
          and lines[lead].is_question
          and unasked.count(words) * 2 <= senders.count(words) {
        return Comparable { span, words: "{lines[lead].words}? {words}" }
      }

      Comparable { span, words }
    })
  })
}
