import ./analyst { Analyst }
import ./letters { close_question, csv_of, letter_a, sunday_question }

// Files one sentence, and returns it, the count with and without the copies, and who's unfiled.
fn filing(texts: [Text], response: Size, sentence: Size) -> (Text, Text, Text) {
  var analyst = Analyst.new(csv_of(texts.map(text => text[..])))
  analyst.file(response, sentence)
  (analyst.selected_text(), analyst.count(), analyst.ids(:unfiled))
}

test "a ticked box counts only under its own question" {
  (prompt, prompts) = each(("", 0), (" Please tick one box only.", 1))
  (yes, no) = ("☒ Yes. ☐ No.", "☐ Yes. ☒ No.")
  texts = ([(no, yes)] + List.filled(4, (yes, no)) + [(no, no)]).map(
    ((first, second)) => "{close_question}{prompt} {first} {sunday_question}{prompt} {second}"
  )
  expect filing(texts, 0, 2 + prompts) == ("☒ No.", "2/1", "R2 R3 R4 R5")
  expect filing(texts, 1, 5 + 2 * prompts) == ("☒ No.", "5/1", "R1")
}

const keep_question = "Which of the branches should the council keep open next year?"
const shut_question = "Which of the branches should the council close for good?"

test "a choice counts only in its own list, whatever comes before it there" {
  (two, one) = ("Ashby. Kirkby.", "Northgate.")
  texts = ([(two, one)] + List.filled(4, (one, two)) + [("Kirkby.", one)]).map(
    ((kept, shut)) => "{keep_question} {kept} {shut_question} {shut}"
  )
  expect filing(texts, 0, 2) == ("Kirkby.", "2/1", "R2 R3 R4 R5")
}

test "leaving out or rewording the longer sentence doesn't move a short one" {
  texts = List.filled(4, "{letter_a}") + [
    letter_a.replace(" The nearest other branch is two buses away.", ""),
    letter_a.replace("two buses", "three buses"),
  ]
  expect filing(texts, 0, 3) == ("Please withdraw the proposal.", "6/1", "")
}
