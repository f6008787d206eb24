import ./letters {
  campaign, demand, filler, letter_a, letter_b, objection, passage_of, reason, remark,
  rival_campaign, sent,
}

// Returns the added sentences and the own words of a text that's sent after three plain copies.
fn additions(text: Str) -> (List<Text>, List<Text>) {
  compared = FormLetters.find(sent([campaign, campaign, campaign, text])).copies[3]
  added = compared.sentences.filter(sentence => sentence.is_added)
  (
    added.map(sentence => "{sentence.compared.span.text_in(text)}"),
    compared.own_words.map(span => "{span.text_in(text)}"),
  )
}

test "form letters are labeled, and their senders are counted once each" {
  var received = sent([rival_campaign, rival_campaign, campaign, campaign, campaign, remark])
  received[4].respondent = 2
  expect FormLetters.find(received).letters == [
    FormLetter { label: "A", copies: [2, 3, 4], respondent_count: 2 },
    FormLetter { label: "B", copies: [0, 1], respondent_count: 2 },
  ]
  expect [0, 25, 26, 701, 702].map(at => label(at)) == ["A", "Z", "AA", "ZZ", "AAA"]
}

test "no two form letters have one label" {
  expect Set.of(List.filled_by(20_000, at => label(at))).size == 20_000
}

test "an added remark is the writer's own, wherever it is and however short" {
  added = each(remark, "I disagree.", "👎")
  expect additions("{campaign} {added}") == ([added], [added])
  expect additions("{objection}\n\n{added}\n\n{reason} {demand}") == ([added], [added])
}

test "a signature isn't a remark" { expect additions("{campaign}\nWriter Number3") == ([], []) }

test "a reworded sentence is there to be filed, but isn't the writer's own" {
  reworded = reason.replace("every single", "each")
  expect additions("{objection} {reworded} {demand}") == ([reworded], [])
}

test "a short sentence is reworded too, if it takes the place of the form's" {
  usual = "{campaign} Please keep our library open."
  reworded = "Please keep the library open."
  received = sent([usual, usual, usual, "{campaign} {reworded}", "{campaign} Please shut it down."])
  forms = FormLetters.find(received)
  expect forms.source_of(passage_of(received, 3, reworded)) == 0
  expect forms.source_of(passage_of(received, 4, "shut")) is none

  beside = sent([usual, usual, "{usual} {reworded}"])
  expect FormLetters.find(beside).source_of(passage_of(beside, 2, reworded)) is none
}

test "a remark that continues a copied sentence is the writer's own" {
  longer = demand.replace(".", ", as you promised us last May.")
  expect additions("{objection} {reason} {longer}") == ([longer], ["as you promised us last May"])
}

test "five new words in a row are a remark, and four are a rewording" {
  longer = demand.replace(".", ", as you promised us.")
  expect additions("{objection} {reason} {longer}").1.is_empty()
  expect additions("{objection} {reason} {longer.replace("us.", "us all.")}").1
    == ["as you promised us all"]
}

test "a short sentence with half of its words new is the writer's own" {
  usual = "{campaign} Please keep it open."
  received = sent([usual, usual, "{campaign} Please shut it down."])
  expect FormLetters.find(received).source_of(passage_of(received, 2, "shut")) is none
}

type Length = Int where 0 <= it <= 6

test "a remark is all its writer's own, whatever it quotes from a sentence that the copy has too" (
  before: Length,
  after: Length,
  first: u8,
  quoted: Length,
  is_second_letter: Bool,
) {
  source = if is_second_letter { letter_b } else { letter_a }
  words = prose.plain_words(prose.sentences(source)[first % 2].text_in(source))
  quotation = words[(first % (words.size - 3))..].first_items(4 + quoted).join(" ")
  added = "Mine {"before ".repeat(before)}{quotation}{" after".repeat(after)}."
  received =
    sent(["{letter_a} {letter_b} {added}", letter_a, letter_a, letter_a, letter_b, letter_b])
  expect FormLetters.find(received).copies[0].own_words == [passage_of(received, 0, added).span]
}

test "a sentence with any one word changed is a rewording, though the letter repeats its phrases" (
  changed: u8,
) {
  sentence = each("I oppose the plan to close the Mill Road library", "Save the Mill Road library")
  usual = "{sentence}. We all need the Mill Road library. {reason} {demand}"
  var words = sentence.split(' ').list()
  words[changed % words.size] = "other"
  received = sent([usual, usual, usual.replace(sentence, words.join(" "))])
  expect FormLetters.find(received).copies[2].own_words.is_empty()
}

test "a remark that several senders share is a copy too" {
  longer = "{campaign} {remark}"
  received = sent([campaign, campaign, campaign, longer, longer])
  forms = FormLetters.find(received)
  passage = passage_of(received, 3, remark)
  expect forms.source_of(passage) == 0 and forms.responses_with(passage) == [3, 4]
}

test "a passage counts only for the copies that have its sentences" {
  turned = campaign.replace("I oppose", "I do not oppose")
  received = sent([campaign, campaign.upper_ascii(), turned, "{remark} {campaign}", objection])
  forms = FormLetters.find(received)
  expect forms.responses_with(passage_of(received, 0, "oppose the closure")) == [0, 1, 3]
  expect forms.responses_with(passage_of(received, 2, "oppose the closure")) == [2]
  expect forms.responses_with(passage_of(received, 0, reason)) == [0, 1, 2, 3]
  expect forms.responses_with(passage_of(received, 0, campaign)) == [0, 1, 3]
  expect forms.responses_with(passage_of(received, 3, "{remark} {objection}")) == [3]
  expect forms.responses_with(passage_of(received, 4, objection)) == [4]

  expect forms.places_in(3, passage_of(received, 0, "homework"))
    == [passage_of(received, 3, reason).span]
  expect forms.places_in(2, passage_of(received, 0, objection)).is_empty()
}

type Part = first | second | third | fourth | shared_remark | own_remark | signature
type Parts = List<Part> where it.size <= 12

const form_parts: List<Part> = [:first, :second, :third, :fourth]

fn written(parts: [Part], writer: Size) -> Text {
  parts
    .map(part => match part {
      :signature => "Writer Number{writer}."
      :own_remark => "Speaking for household{writer} and nobody else."
      else => "{filler(part.name.replace("_", ""), 0, 30)}."
    })
    .join(" ")
}

// Tries every way of passing over remarks and signatures.
fn begins_with(parts: [Part], wanted: [Part]) -> Bool {
  if wanted.is_empty() { return true }

  next = parts.first() else return false
  (next == wanted[0] and begins_with(parts[1..], wanted[1..]))
    or (not form_parts.has(next) and begins_with(parts[1..], wanted))
}

test "an excerpt counts for exactly the copies that have its sentences together and in order" (
  first_parts: Parts,
  other_parts: Parts,
) {
  filed = Set.of(first_parts + form_parts).keys()
  other = other_parts + form_parts.filter(part => not other_parts.has(part))
  sheets = [filed, other, form_parts, form_parts, form_parts]
  texts = List.filled_by(sheets.size, at => written(sheets[at], at))
  received = sent(texts)
  forms = FormLetters.find(received)
  for from in 0..filed.size {
    for to in (from + 1)..=filed.size {
      counted = forms.responses_with(passage_of(received, 0, written(filed[from..to], 0)))
      wanted = filed[from..to].filter(part => part != :signature)
      is_shared = not wanted.is_empty() and not wanted.has(:own_remark)
      for at in 1..sheets.size {
        tails = List.filled_by(sheets[at].size, start => sheets[at][start..])
        expect counted.has(at) == (is_shared and tails.any(tail => begins_with(tail, wanted)))
      }
    }
  }
}

type Questions = List<Bool> where 1 <= it.size <= 3

fn ended(words: Str, is_question: Bool) -> Text { "{words}{if is_question { "?" } else { "." }}" }

test "a remark anywhere is just an addition, and its writer counts for all of the letter" (
  form: [Bool; 5],
  remarks: Questions,
  place: u8,
) {
  lines = List.filled_by(form.size, at => {
    ended(filler("form{at}x", 0, if at % 2 == 0 { 14 } else { 3 }), form[at])
  })

  at = place % (lines.size + 1)

  // Between a question and its answer, nobody could tell which question is answered.
  may_ask = at == 0 or not form[at - 1]
  added = List.filled_by(remarks.size, own => ended("Mine{own}", may_ask and remarks[own]))
  usual = lines.join(" ")
  received = sent([usual, usual, (lines[..at] + added + lines[at..]).join(" ")])
  forms = FormLetters.find(received)
  expect forms.added_sentences(2) == added.map(own => passage_of(received, 2, own).span)
  expect forms.responses_with(passage_of(received, 0, usual)) == [0, 1, 2]
}

// A response that has all of letter A, and perhaps B and C. `moves` shuffles its sentences.
data Holder {
  has_letter: [Bool; 2],
  reworded: Set<u8>,
  has_remark: Bool,
  is_signed: Bool,
  moves: Map<u8, u8>,
}

type Holders = List<Holder> where it.size <= 3
type Origin = letter(Size) | writer | signature

fn sentences_of_letter(letter: Size) -> List<Text> {
  List.filled_by(2, at => "{filler("l{letter}s{at}w", 0, 30)}.")
    + ["Save{letter} it{letter} now{letter}."]
}

// Every letter has this greeting, so in these responses it's the largest letter's.
const greeting = "Dear Minister."

fn Holder.sentences(self, writer: Size) -> List<(Text, Origin)> {
  var sentences: List<(Text, Origin)> = [(greeting, :letter(0))]
  for letter in 0..3 {
    if letter > 0 and not @has_letter[letter - 1] { continue }
    for sentence in sentences_of_letter(letter) {
      is_reworded = @reworded.has(u8(sentences.size))
      sentences.push(
        (if is_reworded { sentence.replace(".", " please.") } else { sentence }, :letter(letter))
      )
    }
  }

  if @has_remark { sentences.push(("Mine{writer}.", :writer)) }
  if @is_signed { sentences.push(("Writer Number{writer}.", :signature)) }
  for from, to in @moves { sentences.swap(from % sentences.size, to % sentences.size) }
  sentences
}

test "an excerpt is a copy of the largest letter that it touches, unless its writer had a hand in it" (
  holders: Holders,
) {
  written = List.filled_by(holders.size, at => holders[at].sentences(at))
  var texts = written.map(sentences => sentences.map(((text, _)) => text).join(" "))
  for letter, senders in [8, 3, 2] {
    texts += List.filled(senders, "{greeting} {sentences_of_letter(letter).join(" ")}")
  }

  received = sent(texts)
  forms = FormLetters.find(received)
  for smaller in [1, 2] {
    expect forms.letters[smaller].also_in == List
      .filled_by(holders.size, at => Size(at))
      .filter(at => holders[at].has_letter[smaller - 1])
  }

  for at, sentences in written {
    for from in 0..sentences.size {
      for to in (from + 1)..=sentences.size {
        touched = sentences[from..to]
        passage = passage_of(received, at, touched.map(((text, _)) => text).join(" "))
        largest =
          touched.filter_map(((_, origin)) => if origin is :letter(n) { n } else { none }).min()
        is_own = touched.any(((_, origin)) => origin is :writer)
        expect forms.source_of(passage) == if is_own { none } else { some(largest else 0) }
        expect forms.responses_with(passage).all(other => forms.letters[0].copies.has(other))
      }
    }
  }
}

// The first two responses hold both letters, and each has its ending after letter B.
fn with_two_letters(endings: [Str; 2], others: [Text] = []) -> List<Response> {
  texts = endings.map(ending => "{letter_a}\n\n{letter_b} {ending}")
  sent(texts + List.filled(7, letter_a) + [letter_b, letter_b] + others)
}

test "a second letter's excerpt counts for no copy of that letter, and waits as an addition" {
  received = with_two_letters(["", remark])
  forms = FormLetters.find(received)
  expect forms.responses_with(passage_of(received, 0, letter_b)) == [0, 1]
  expect forms.responses_with(passage_of(received, 9, letter_b)) == [9, 10]
  expect forms.added_sentences(0).size == 3
}

test "a remark that's shared beside two letters stays with the larger, even if it echoes the other" {
  shared = each(remark, "My late father drove its weekly round of farms for thirty years.")
  received = with_two_letters([shared, shared])
  expect FormLetters.find(received).source_of(passage_of(received, 0, shared)) == 0
}

test "a remark that the smaller letter's senders share is a copy of that letter" {
  longer = "{letter_b} {remark}"
  received = with_two_letters([remark, ""], [longer, longer])
  expect FormLetters.find(received).source_of(passage_of(received, 0, remark)) == 1
}

test "a remark that continues a second letter's sentence is the writer's own" {
  longer = letter_b.replace("budget.", "budget, as you told us last May.")
  received = sent(["{letter_a} {longer}", letter_a, letter_a, letter_a, letter_b, letter_b])
  forms = FormLetters.find(received)
  expect forms.source_of(passage_of(received, 0, "one per cent")) == 1
  expect forms.source_of(passage_of(received, 0, "budget, as you")) is none
}

test "two letters that run together in one sentence aren't their sender's own words" {
  joined = "{campaign.trim_suffix(".")}\n{letter_b}"
  received = sent([joined, campaign, campaign, campaign, campaign, letter_b, letter_b])
  forms = FormLetters.find(received)
  expect forms.source_of(passage_of(received, 0, joined)) == 0
  expect forms.source_of(passage_of(received, 0, "weekly round")) == 1
}
