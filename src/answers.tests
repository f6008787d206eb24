import ./analyst { filing }
import ./form_letters { FormLetters }
import ./letters {
  campaign, close_question, demand, objection, passage_of, reason, remark, rival_campaign, sent,
  sunday_question,
}
import ./outline { Passage }
import ./questionnaires { Pick, Picks, Printed, counted_and_right, filled_in, replies, statement }

test "an answer counts only for those who gave it to the same question" {
  mark = each("?", "？", "؟", "?”", "?)", "?!")
  first = "Do you agree that the branch on Mill Road should close at the end of the year{mark}"
  second = "Do you agree that the central library should stay open later on weekdays{mark}"
  usual = "{first} Yes. {second} No."
  received = sent([usual, usual, "{first} No. {second} Yes."])
  forms = FormLetters.find(received)
  expect forms.letters[0].copies == [0, 1, 2]
  expect forms.responses_with(passage_of(received, 0, each("Yes.", "year{mark} Yes."))) == [0, 1]
}

test "agreeing with one statement isn't agreeing with another" {
  usual = "{objection}\n\nAgree\n\n{demand}\n\nDisagree\n\n{reason}"
  received = sent([usual, usual, "{objection}\n\nDisagree\n\n{demand}\n\nAgree\n\n{reason}"])
  passage = passage_of(received, 0, each("Agree", "{objection}\n\nAgree"))
  expect FormLetters.find(received).responses_with(passage) == [0, 1]
}

type Sheets = List<[Pick; 3]> where 2 <= it.size <= 6

const prompt_endings: List<Str> = [
  "?",
  ".",
  ":",
  "",
  "? Tick one.",
  ". Please tick only one of the boxes.",
]

test "an answer counts for exactly those who gave it there, however the form asks" (
  sheets: Sheets,
  ending: u8,
) {
  prompts =
    [0, 1, 2].map(at => statement(at, prompt_endings[ending % prompt_endings.size], size: 30))
  received = filled_in(sheets.map(sheet => [0, 1, 2].flat_map(at => {
    [prompts[at], Printed { text: replies[sheet[at]], question: at }]
  })))

  forms = FormLetters.find(received)
  for at, prompt in prompts {
    reply = replies[sheets[0][at]]
    whole = passage_of(received, 0, "{prompt.text}\n\n{reply}")
    answer = Passage {
      response: 0,
      span: Span { start: whole.span.end - reply.size, end: whole.span.end },
    }

    alike = List
      .filled_by(sheets.size, other => Size(other))
      .filter(other => sheets[other][at] == sheets[0][at])
    expect forms.responses_with(whole) == alike and forms.responses_with(answer) == alike
  }
}

test "short sentences aren't answers for being in another order, or for following a cut" {
  usual = "{campaign} {rival_campaign} Shame on you. Think again."
  other = each(
    "{campaign} {rival_campaign} Think again. Shame on you.",
    usual.replace(" One modern building will cost far less to heat.", ""),
  )
  received = sent([usual, usual, other])
  expect FormLetters.find(received).added_sentences(2).is_empty()
}

test "a long sentence is an answer once two senders have it in two places" {
  (yes, no) = ("I agree with this part.", "I cannot agree with that.")
  texts = [(yes, no), (no, yes), (yes, yes), (yes, yes)].map(
    ((first, second)) => "{campaign} {first} {rival_campaign} {second}"
  )
  received = sent(texts)
  expect FormLetters.find(received).responses_with(passage_of(received, 0, yes)) == [0, 2, 3]
}

test "a writer who repeats a sentence doesn't change whom it counts for" {
  reworded = campaign.replace("our branch", "the branch")
  received = sent([campaign, campaign, reworded, "{campaign} {reason}"])
  expect FormLetters.find(received).responses_with(passage_of(received, 0, reason)) == [0, 1, 2, 3]
}

test "a remark beside a question doesn't cost its writer the next sentence" {
  (usual, other) = each(
    (reason, "{reason} Have you ever been there?"),
    ("Where will they go?", "Where will they go? {remark}"),
    ("Where will they go?", "Where will they go."),
  )
  (letter, changed) = ("{objection} {usual} {demand}", "{objection} {other} {demand}")
  received =
    sent(["{letter} {rival_campaign}", "{letter} {rival_campaign}", "{changed} {rival_campaign}"])
  expect FormLetters.find(received).responses_with(passage_of(received, 0, demand)) == [0, 1, 2]
}

test "an answer on a line of its own counts without a full stop, and can be selected alone" {
  line_break = each("\n", "\r\n")
  texts = ["Yes", "Yes", "No", "No", "No"].map(
    first => [close_question, first, sunday_question, "No"].join(line_break)
  )
  expect filing(texts, 0, 3) == ("No", "5/1", "")
  expect filing(texts, 0, 1) == ("Yes", "2/1", "R3 R4 R5")
}

test "an answer on the line after its question counts for exactly those who gave it there" (
  drawn: Picks,
  is_quoted: Bool,
) {
  bare: List<Str> = ["Yes", "No", "☒ Neither agree nor disagree"]
  sheets = drawn.map(sheet => [0, 1, 2, 3].flat_map(number => {
    [statement(number, "?"), Printed { text: bare[sheet[number]], question: number }]
  }))

  for (counted, right) in counted_and_right(sheets, if is_quoted { "\r\n> " } else { "\n" }) {
    expect counted == right
  }
}
