import ./form_letters { FormLetters }
import ./letters {
  address_letters, campaign, passage_of, reason, remark, rival_campaign, sent, town_letters,
}
import ./outline { Passage }
import ./prose
import ./questionnaires { Sheet, questionnaires }
import ./responses { Response }

type Wording = Int where 0 <= it < 6
type Step = join(Wording, Wording) | part(Wording)

test "joining and parting agree with a plain table of which wordings are one" (steps: List<Step>) {
  var joins = Joins {}, rows = List.filled_by(6, at => Set.of([Int(at)]))
  for step in steps {
    match step {
      :join(first, second) => {
        joins.join(["{first}", "{second}"])
        both = rows[first].union(rows[second])
        for at in both { rows[at] = both }
      }
      :part(wording) => {
        joins.part(["{wording}"])
        for at in copy rows[wording] { rows[at] = Set.of([at]) }
      }
    }

    for first, row in rows {
      expect joins.rows_of(["{first}"]) == Set.of(row.map(at => "{at}"))
      for second in 0..rows.size {
        expect (joins.name_of("{first}") == joins.name_of("{second}")) == row.has(second)
      }
    }
  }
}

// Joins the sentences that have these words, each in its response.
fn joining(received: [Response], places: [(Size, Str)], take joins: Joins = Joins {}) -> Joins {
  forms = FormLetters.find(received, joins: joins)
  joins.join(places.map(((at, words)) => {
    forms.copies[at].sentences_in(passage_of(received, at, words).span)[0].compared.wording
  }))

  joins
}

fn forms_joining(received: [Response], places: [(Size, Str)]) -> FormLetters {
  FormLetters.find(received, joins: joining(received, places))
}

test "joined wordings count for each other, and are form once most senders have them" {
  received = sent(town_letters())
  forms = forms_joining(received, [(0, "Ashby"), (4, "Northgate")])
  expect forms.responses_with(passage_of(received, 4, "oppose")) == [0, 1, 4]
  expect forms.added_sentences(0).size == 1

  all = forms_joining(received, [(0, "Ashby"), (2, "Kirkby"), (4, "Northgate")])
  expect all.responses_with(passage_of(received, 0, "oppose")) == [0, 1, 2, 3, 4]
  expect all.summary(0, Set()) == "6 copies from 6 respondents, 1 with additions"
}

test "a joined wording is nobody's own words, once two senders have it" {
  received = sent(address_letters())
  forms = forms_joining(received, [(0, "Larch"), (1, "Elm")])
  expect forms.source_of(passage_of(received, 0, "Larch")) == 0
  expect forms.source_of(passage_of(received, 2, "Oak")) is none

  twice = sent(["{campaign} {remark} Shame on you.", campaign])
  expect forms_joining(twice, [(0, remark), (0, "Shame")]).source_of(passage_of(twice, 0, remark))
    is none
}

test "any of the form's joined wordings can be reworded" {
  endings: List<Str> = [remark, "Shame on you.", "Our reading group has met upstairs for years."]
  reworded = each(remark.replace("father", "mother"), "Shame upon you.")
  texts = (endings + [reworded]).map(ending => "{campaign} {ending}")
  received = sent(texts)
  passage = passage_of(received, 3, reworded)
  expect FormLetters.find(received).source_of(passage) is none

  forms = forms_joining(received, [(0, remark), (1, "Shame"), (2, "group")])
  expect forms.source_of(passage) == 0 and forms.responses_with(passage) == [3]
}

test "a join holds in every letter" {
  texts = [campaign, rival_campaign].flat_map(text => ["{text} {remark}", "{text} Shame on you."])
  received = sent(texts)
  forms = forms_joining(received, [(0, remark), (1, "Shame")])
  expect forms.responses_with(passage_of(received, 2, remark)) == [2, 3]
}

type MergedSheets = List<Sheet> where 2 <= it.size <= 6

test "once its wordings are joined, a prompt's answers count for exactly those who gave them there" (
  sheets: MergedSheets,
  is_question: Bool,
) {
  ending = if is_question { "?" } else { "." }
  received = questionnaires(sheets, ending)
  var joins = Joins {}
  for prompt in ["item0", "item1", "item2"] {
    joins = joining(received, List.filled_by(sheets.size, at => (Size(at), prompt)), joins)
  }

  forms = FormLetters.find(received, joins: joins)
  plain = FormLetters.find(questionnaires(sheets, ending, is_plain: true))
  for writer, sheet in sheets {
    expect forms.added_sentences(writer) == plain.added_sentences(writer)
    spans = prose.sentences(received[writer].text)
    for at, given in sheet.answers {
      alike = List
        .filled_by(sheets.size, other => Size(other))
        .filter(other => sheets[other].answers[at] == given)
      answer = spans[2 * at + 1]
      for span in [answer, answer.joined(spans[2 * at])] {
        expect forms.responses_with(Passage { response: writer, span }) == alike
      }
    }
  }
}

test "an answer moves to its own statement, once that's joined with another sender's" {
  received = questionnaires(
    [
      Sheet { towns: [1, 0, 0], answers: [1, 0, 1] },
      Sheet { towns: [1, 1, 0], answers: [1, 0, 1] },
      Sheet { towns: [1, 1, 0], answers: [1, 1, 1] },
    ],
    ".",
  )
  forms = forms_joining(received, [(0, "item1"), (1, "item1")])
  expect forms.responses_with(passage_of(received, 0, "Agree")) == [0, 1]
}

type Places = List<(u8, u8)> where it.size <= 8

test "any of a questionnaire's sentences are one once they're joined, even prompts and answers" (
  sheets: MergedSheets,
  is_question: Bool,
  places: Places,
) {
  received = questionnaires(sheets, if is_question { "?" } else { "." })
  before = FormLetters.find(received)
  chosen = places.map(((copy_at, at)) => (Size(copy_at % sheets.size), at % 6))
  var joins = Joins {}
  joins.join(chosen.map(((response, at)) => before.copies[response].sentences[at].compared.wording))
  after = FormLetters.find(received, joins: joins)
  expect Set.of(
    chosen.map(((response, at)) => after.copies[response].sentences[at].compared.row)
  ).size <= 1
}

test "an answer moves to its own statement, though the answer that it passed for is joined" {
  received = questionnaires(
    [
      Sheet { towns: [0, 0, 0], answers: [1, 0, 1] },
      Sheet { towns: [0, 1, 0], answers: [0, 0, 0] },
      Sheet { towns: [0, 1, 0], answers: [2, 0, 0] },
    ],
    ".",
  )
  replies = joining(received, [(1, "Agree"), (2, "Neither")])
  forms =
    FormLetters.find(received, joins: joining(received, [(0, "item1"), (1, "item1")], replies))
  expect forms.responses_with(passage_of(received, 1, "Agree")) == [1, 2]
  expect forms.responses_with(passage_of(received, 0, "Agree")) == [0, 1, 2]
}

fn asked(town: Str, first: Str, second: Str) -> Text {
  "{campaign} Do you use the branch in {town}? {first} Would you travel to the next one? {second}"
}

test "joined answers are one under their own question, in any of its wordings" {
  received = sent([
    asked("Ashby", "Yes.", "No."),
    asked("Ashby", "Often.", "Yes."),
    asked("Kirkby", "Yes.", "Often."),
    asked("Kirkby", "Often.", "No."),
    asked("Kirkby", "No.", "Yes."),
  ])
  replies = joining(received, [(0, "Yes"), (1, "Often")])
  expect FormLetters.find(received, joins: replies).responses_with(passage_of(received, 0, "Yes"))
    == [0, 1]

  towns: List<(Size, Str)> = [(0, "Ashby"), (2, "Kirkby")]
  both = joining(received, if each(true, false) { towns } else { towns.reversed() }, replies)
  forms = FormLetters.find(received, joins: both)
  expect forms.responses_with(passage_of(received, 0, "Yes")) == [0, 1, 2, 3]
  expect forms.responses_with(passage_of(received, 1, "Yes")) == [1, 4]
}

test "two of the form's own sentences can be joined" {
  received = sent(List.filled(2, "{campaign} {rival_campaign}"))
  sentences = forms_joining(received, [(0, reason), (0, "modern")]).copies[0].sentences
  expect sentences[1].compared.row == sentences[4].compared.row
}
