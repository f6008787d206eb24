// Filled-in questionnaires for the tests to send.
import ./form_letters { FormLetters }
import ./letters { filler, sent }
import ./outline { Passage }
import ./prose { Span }
import ./responses { Response }

// One of three things, such as the answers to a question.
pub type Pick = Int where 0 <= it < 3

// Each sender's answers to four questions.
pub type Picks = List<[Pick; 4]> where 2 <= it.size <= 6

pub const replies: List<Str> = ["Agree", "Strongly disagree.", "Neither agree nor disagree"]

// A sentence of a questionnaire. An answer has the number of the question that it was given to.
pub data Printed { text: Text, question: Int? = none }

// It's long enough that the copies are found, whatever their answers.
pub fn statement(number: Int, ending: Str = ".", size: Int = 60) -> Printed {
  Printed { text: "{filler("item{number}x", 0, size)}{ending}" }
}

// Returns a response for each sheet, with `gap` between its sentences.
pub fn filled_in(sheets: [List<Printed>], gap: Str = "\n\n") -> List<Response> {
  sent(sheets.map(sheet => sheet.map(printed => printed.text).join(gap)))
}

// Returns whom each answer counts for, and who really gave it to that question.
pub fn counted_and_right(
  sheets: [List<Printed>],
  gap: Str = "\n\n",
) -> List<(List<Size>, List<Size>)> {
  forms = FormLetters.find(filled_in(sheets, gap))
  var found = List<(List<Size>, List<Size>)>()
  for response, sheet in sheets {
    var start = 0
    for printed in sheet {
      span = Span { start, end: start + printed.text.size }
      start = span.end + gap.size
      if printed.question is none { continue }

      right = List.filled_by(sheets.size, at => Size(at)).filter(at => sheets[at].has(printed))
      found.push((forms.responses_with(Passage { response, span }), right))
    }
  }

  found
}

// Three statements, each with a town merged into it, and the reply to each.
pub data Sheet { towns: [Pick; 3], answers: [Pick; 3] }

// If they're `is_plain`, every statement has the same town.
pub fn questionnaires(sheets: [Sheet], ending: Str, is_plain: Bool = false) -> List<Response> {
  filled_in(sheets.map(sheet => [0, 1, 2].flat_map(at => [
    statement(at, " town{if is_plain { 0 } else { sheet.towns[at] }}{ending}", size: 30),
    Printed { text: replies[sheet.answers[at]], question: at },
  ])))
}
