// Decides which sentences of a form letter's copies say the same thing.
import ./division { Piece }
import ./prose { Span }
import ./responses { Response }

// Two sentences say the same thing if they have the same `words`.
pub data Comparable { span: Span, words: Text }

// Returns the sentences of each of the copies, apart from any that's only a signature.
pub fn sentences(responses: [Response], copies: [Size]) -> List<List<Comparable>> {
  divided = division.sentences(responses, copies)
  List.filled_by(copies.size, at => with_questions(responses[copies[at]].text, divided[at]))
}

// Filled-in questionnaires are nearly identical too, and there "Yes." means nothing by itself. So a
// sentence that follows a question is compared together with it.
fn with_questions(text: Str, pieces: [Piece]) -> List<Comparable> {
  var found = List<Comparable>(), question = ""
  for piece in pieces {
    words = unsigned(piece, text)
    if words.is_empty() { continue }

    found.push(Comparable { span: piece.span, words: question + words })
    question = if prose.is_question(piece.span.text_in(text)) { "{words}? " } else { "" }
  }

  found
}

// E-mail puts these before the lines that it forwards.
const quoting = ascii_set(">| \t\r\n")

// Leaves out the sender's full name, since signing a form letter doesn't add anything to it. It
// keeps symbols, since a ticked box or an emoji may be all that tells two answers apart.
fn unsigned(piece: Piece, text: Str) -> Text {
  if piece.words.is_empty() { return piece.span.text_in(text).trim_chars(quoting) }

  piece.words.filter_map(word => if word.is_name { none } else { word.plain[..] }).join(" ")
}
