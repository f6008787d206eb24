import ./letters {
  campaign, demand, filler, letter_a, letter_b, objection, passage_of, reason, remark, sent,
}

// Returns the added sentences and the own words of a text that's sent after three plain copies.
fn additions(text: Str) -> (List<Text>, List<Text>) {
  compared = FormLetters.find(sent([campaign, campaign, campaign, text])).copies[3]
  added = compared.sentences.filter(sentence => sentence.is_added)
  (
    added.map(sentence => "{sentence.compared.span.text_in(text)}"),
    compared.own_words.map(span => "{span.text_in(text)}"),
  )
}

test "an added remark is the writer's own, wherever it is and however short" {
  added = each(remark, "I disagree.", "👎")
  expect additions("{campaign} {added}") == ([added], [added])
  expect additions("{objection}\n\n{added}\n\n{reason} {demand}") == ([added], [added])
}

test "a signature isn't a remark" { expect additions("{campaign}\nWriter Number3") == ([], []) }

test "a reworded sentence is there to be filed, but isn't the writer's own" {
  reworded = reason.replace("every single", "each")
  expect additions("{objection} {reworded} {demand}") == ([reworded], [])
}

test "a short sentence is reworded too, if it takes the place of the form's" {
  usual = "{campaign} Please keep our library open."
  reworded = "Please keep the library open."
  received = sent([usual, usual, usual, "{campaign} {reworded}", "{campaign} Please shut it down."])
  forms = FormLetters.find(received)
  expect forms.source_of(passage_of(received, 3, reworded)) == 0
  expect forms.source_of(passage_of(received, 4, "shut")) is none

  beside = sent([usual, usual, "{usual} {reworded}"])
  expect FormLetters.find(beside).source_of(passage_of(beside, 2, reworded)) is none
}

test "a remark that continues a copied sentence is the writer's own" {
  longer = demand.replace(".", ", as you promised us last May.")
  expect additions("{objection} {reason} {longer}") == ([longer], ["as you promised us last May"])
}

test "five new words in a row are a remark, and four are a rewording" {
  longer = demand.replace(".", ", as you promised us.")
  expect additions("{objection} {reason} {longer}").1.is_empty()
  expect additions("{objection} {reason} {longer.replace("us.", "us all.")}").1
    == ["as you promised us all"]
}

test "a short sentence with half of its words new is the writer's own" {
  usual = "{campaign} Please keep it open."
  received = sent([usual, usual, "{campaign} Please shut it down."])
  expect FormLetters.find(received).source_of(passage_of(received, 2, "shut")) is none
}

type Length = Int where 0 <= it <= 6

test "a remark is all its writer's own, whatever it quotes from a sentence that the copy has too" (
  before: Length,
  after: Length,
  first: u8,
  quoted: Length,
  is_second_letter: Bool,
) {
  source = if is_second_letter { letter_b } else { letter_a }
  words = prose.plain_words(prose.sentences(source)[first % 2].text_in(source))
  quotation = words[(first % (words.size - 3))..].first_items(4 + quoted).join(" ")
  added = "Mine {"before ".repeat(before)}{quotation}{" after".repeat(after)}."
  received =
    sent(["{letter_a} {letter_b} {added}", letter_a, letter_a, letter_a, letter_b, letter_b])
  expect FormLetters.find(received).copies[0].own_words == [passage_of(received, 0, added).span]
}

test "a sentence with any one word changed is a rewording, though the letter repeats its phrases" (
  changed: u8,
) {
  sentence = each("I oppose the plan to close the Mill Road library", "Save the Mill Road library")
  usual = "{sentence}. We all need the Mill Road library. {reason} {demand}"
  var words = sentence.split(' ').list()
  words[changed % words.size] = "other"
  received = sent([usual, usual, usual.replace(sentence, words.join(" "))])
  expect FormLetters.find(received).copies[2].own_words.is_empty()
}

type Questions = List<Bool> where 1 <= it.size <= 3

fn ended(words: Str, is_question: Bool) -> Text { "{words}{if is_question { "?" } else { "." }}" }

test "a remark anywhere is just an addition, and its writer counts for all of the letter" (
  form: [Bool; 5],
  remarks: Questions,
  place: u8,
) {
  lines = List.filled_by(form.size, at => {
    ended(filler("form{at}x", 0, if at % 2 == 0 { 14 } else { 3 }), form[at])
  })

  at = place % (lines.size + 1)

  // Between a question and its answer, nobody could tell which question is answered.
  may_ask = at == 0 or not form[at - 1]
  added = List.filled_by(remarks.size, own => ended("Mine{own}", may_ask and remarks[own]))
  usual = lines.join(" ")
  received = sent([usual, usual, (lines[..at] + added + lines[at..]).join(" ")])
  forms = FormLetters.find(received)
  expect forms.added_sentences(2) == added.map(own => passage_of(received, 2, own).span)
  expect forms.responses_with(passage_of(received, 0, usual)) == [0, 1, 2]
}
