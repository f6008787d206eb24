import ./letters {
  address_letters, town_letters, campaign, demand, filler, letter_a, letter_b, objection,
  passage_of, reason, remark, rival_campaign, sent,
}

// Returns the added sentences and the own words of a text that's sent after three plain copies.
fn additions(text: Str) -> (List<Text>, List<Text>) {
  compared = FormLetters.find(sent([campaign, campaign, campaign, text])).copies[3]
  added = compared.sentences.filter(sentence => sentence.is_added)
  (
    added.map(sentence => "{sentence.compared.span.text_in(text)}"),
    compared.own_words.map(span => "{span.text_in(text)}"),
  )
}

test "form letters are labeled, and their senders are counted once each" {
  var received = sent([rival_campaign, rival_campaign, campaign, campaign, campaign, remark])
  received[4].respondent = 2
  expect FormLetters.find(received).letters == [
    FormLetter { label: "A", copies: [2, 3, 4], respondent_count: 2 },
    FormLetter { label: "B", copies: [0, 1], respondent_count: 2 },
  ]
  expect [0, 25, 26, 701, 702].map(at => label(at)) == ["A", "Z", "AA", "ZZ", "AAA"]
}

test "no two form letters have one label" {
  expect Set.of(List.filled_by(20_000, at => label(at))).size == 20_000
}

test "an added remark is the writer's own, wherever it is and however short" {
  added = each(remark, "I disagree.", "👎")
  expect additions("{campaign} {added}") == ([added], [added])
  expect additions("{objection}\n\n{added}\n\n{reason} {demand}") == ([added], [added])
}

test "a signature isn't a remark" { expect additions("{campaign}\nWriter Number3") == ([], []) }

test "a reworded sentence is there to be filed, but isn't the writer's own" {
  reworded = reason.replace("every single", "each")
  expect additions("{objection} {reworded} {demand}") == ([reworded], [])
}

test "a short sentence is reworded too, if it takes the place of the form's" {
  usual = "{campaign} Please keep our library open."
  reworded = "Please keep the library open."
  received = sent([usual, usual, usual, "{campaign} {reworded}", "{campaign} Please shut it down."])
  forms = FormLetters.find(received)
  expect forms.source_of(passage_of(received, 3, reworded)) == 0
  expect forms.source_of(passage_of(received, 4, "shut")) is none

  beside = sent([usual, usual, "{usual} {reworded}"])
  expect FormLetters.find(beside).source_of(passage_of(beside, 2, reworded)) is none
}

test "a remark that continues a copied sentence is the writer's own" {
  longer = demand.replace(".", ", as you promised us last May.")
  expect additions("{objection} {reason} {longer}") == ([longer], ["as you promised us last May"])
}

test "five new words in a row are a remark, and four are a rewording" {
  longer = demand.replace(".", ", as you promised us.")
  expect additions("{objection} {reason} {longer}").1.is_empty()
  expect additions("{objection} {reason} {longer.replace("us.", "us all.")}").1
    == ["as you promised us all"]
}

test "a short sentence with half of its words new is the writer's own" {
  usual = "{campaign} Please keep it open."
  received = sent([usual, usual, "{campaign} Please shut it down."])
  expect FormLetters.find(received).source_of(passage_of(received, 2, "shut")) is none
}

type Length = Int where 0 <= it <= 6

test "a remark is all its writer's own, whatever it quotes from a sentence that the copy has too" (
  before: Length,
  after: Length,
  first: u8,
  quoted: Length,
  is_second_letter: Bool,
) {
  source = if is_second_letter { letter_b } else { letter_a }
  words = prose.plain_words(prose.sentences(source)[first % 2].text_in(source))
  quotation = words[(first % (words.size - 3))..].first_items(4 + quoted).join(" ")
  added = "Mine {"before ".repeat(before)}{quotation}{" after".repeat(after)}."
  received =
    sent(["{letter_a} {letter_b} {added}", letter_a, letter_a, letter_a, letter_b, letter_b])
  expect FormLetters.find(received).copies[0].own_words == [passage_of(received, 0, added).span]
}

test "a sentence with any one word changed is a rewording, though the letter repeats its phrases" (
  changed: u8,
) {
  sentence = each("I oppose the plan to close the Mill Road library", "Save the Mill Road library")
  usual = "{sentence}. We all need the Mill Road library. {reason} {demand}"
  var words = sentence.split(' ').list()
  words[changed % words.size] = "other"
  received = sent([usual, usual, usual.replace(sentence, words.join(" "))])
  expect FormLetters.find(received).copies[2].own_words.is_empty()
}

test "only a whole full name is left out, and not words that look like a part of it" {
  (name, usual, other) =
    each(("No", "Thanks.", "No thanks."), ("Ed Not", "I agre with it.", "I agreed not with it."))
  var received = sent(["{campaign} {usual}", "{campaign} {usual}", "{campaign} {other}"])
  received[2].name = name
  expect FormLetters.find(received).responses_with(passage_of(received, 0, usual)) == [0, 1]
}

test "a sender whom the letter names is counted like any other" {
  sentence = "I stand with Friends of Mill Road."
  usual = "{campaign} {sentence}"
  var received = sent([usual, usual, "{usual}\n\nFriends of Mill Road"])
  received[2].name = "Friends of Mill Road"
  forms = FormLetters.find(received)
  expect forms.responses_with(passage_of(received, 0, sentence)) == [0, 1, 2]
  expect forms.added_sentences(2).is_empty()
}

test "an exact copy counts for every sentence, whatever its sender is called" (
  first: u8,
  size: u8,
) {
  words = prose.plain_words(campaign)
  var received = sent([campaign, campaign, campaign])
  received[2].name = words[(first % words.size)..].first_items(size % 12).join(" ")
  forms = FormLetters.find(received)
  expect forms.added_sentences(2).is_empty()
  for sentence in [objection, reason, demand] {
    expect forms.responses_with(passage_of(received, 0, sentence)) == [0, 1, 2]
  }
}

test "a remark that several senders share is a copy too" {
  longer = "{campaign} {remark}"
  received = sent([campaign, campaign, campaign, longer, longer])
  forms = FormLetters.find(received)
  passage = passage_of(received, 3, remark)
  expect forms.source_of(passage) == 0 and forms.responses_with(passage) == [3, 4]
}

test "a passage counts only for the copies that have its sentences" {
  turned = campaign.replace("I oppose", "I do not oppose")
  received = sent([campaign, campaign.upper_ascii(), turned, "{remark} {campaign}", objection])
  forms = FormLetters.find(received)
  expect forms.responses_with(passage_of(received, 0, "oppose the closure")) == [0, 1, 3]
  expect forms.responses_with(passage_of(received, 2, "oppose the closure")) == [2]
  expect forms.responses_with(passage_of(received, 0, reason)) == [0, 1, 2, 3]
  expect forms.responses_with(passage_of(received, 0, campaign)) == [0, 1, 3]
  expect forms.responses_with(passage_of(received, 3, "{remark} {objection}")) == [3]
  expect forms.responses_with(passage_of(received, 4, objection)) == [4]

  expect forms.places_in(3, passage_of(received, 0, "homework"))
    == [passage_of(received, 3, reason).span]
  expect forms.places_in(2, passage_of(received, 0, objection)).is_empty()
}

test "an answer counts only for those who gave it to the same question" {
  mark = each("?", "？", "؟", "?”", "?)", "?!")
  first = "Do you agree that the branch on Mill Road should close at the end of the year{mark}"
  second = "Do you agree that the central library should stay open later on weekdays{mark}"
  usual = "{first} Yes. {second} No."
  received = sent([usual, usual, "{first} No. {second} Yes."])
  forms = FormLetters.find(received)
  expect forms.letters[0].copies == [0, 1, 2]
  expect forms.responses_with(passage_of(received, 0, each("Yes.", "year{mark} Yes."))) == [0, 1]
}

test "agreeing with one statement isn't agreeing with another" {
  usual = "{objection}\n\nAgree\n\n{demand}\n\nDisagree\n\n{reason}"
  received = sent([usual, usual, "{objection}\n\nDisagree\n\n{demand}\n\nAgree\n\n{reason}"])
  passage = passage_of(received, 0, each("Agree", "{objection}\n\nAgree"))
  expect FormLetters.find(received).responses_with(passage) == [0, 1]
}

type Answer = Int where 0 <= it < 3
type Sheets = List<[Answer; 3]> where 2 <= it.size <= 6

const answers: List<Str> = ["Agree", "Strongly disagree.", "Neither agree nor disagree"]

const prompt_endings: List<Str> = [
  "?",
  ".",
  ":",
  "",
  "? Tick one.",
  ". Please tick only one of the boxes.",
]

test "an answer counts for exactly those who gave it there, however the form asks" (
  sheets: Sheets,
  ending: u8,
) {
  prompts = List.filled_by(3, at => {
    words = filler("item{at}x", 0, 30)
    "{words}{prompt_endings[ending % prompt_endings.size]}\n\n"
  })

  texts =
    sheets.map(sheet => List.filled_by(3, at => prompts[at] + answers[sheet[at]]).join("\n\n"))
  received = sent(texts)
  forms = FormLetters.find(received)
  for at, prompt in prompts {
    whole = passage_of(received, 0, prompt + answers[sheets[0][at]])
    answer = Passage {
      response: 0,
      span: Span { start: whole.span.start + prompt.size, end: whole.span.end },
    }

    alike = List
      .filled_by(sheets.size, other => Size(other))
      .filter(other => sheets[other][at] == sheets[0][at])
    expect forms.responses_with(whole) == alike and forms.responses_with(answer) == alike
  }
}

test "short sentences aren't answers for being in another order, or for following a cut" {
  usual = "{campaign} {rival_campaign} Shame on you. Think again."
  other = each(
    "{campaign} {rival_campaign} Think again. Shame on you.",
    usual.replace(" One modern building will cost far less to heat.", ""),
  )
  received = sent([usual, usual, other])
  expect FormLetters.find(received).added_sentences(2).is_empty()
}

test "a long sentence is an answer once two senders have it in two places" {
  (yes, no) = ("I agree with this part.", "I cannot agree with that.")
  texts = [(yes, no), (no, yes), (yes, yes), (yes, yes)].map(
    ((first, second)) => "{campaign} {first} {rival_campaign} {second}"
  )
  received = sent(texts)
  expect FormLetters.find(received).responses_with(passage_of(received, 0, yes)) == [0, 2, 3]
}

test "a writer who repeats a sentence doesn't change whom it counts for" {
  reworded = campaign.replace("our branch", "the branch")
  received = sent([campaign, campaign, reworded, "{campaign} {reason}"])
  expect FormLetters.find(received).responses_with(passage_of(received, 0, reason)) == [0, 1, 2, 3]
}

type Part = first | second | third | fourth | shared_remark | own_remark | signature
type Parts = List<Part> where it.size <= 12

const form_parts: List<Part> = [:first, :second, :third, :fourth]

fn written(parts: [Part], writer: Size) -> Text {
  parts
    .map(part => match part {
      :signature => "Writer Number{writer}."
      :own_remark => "Speaking for household{writer} and nobody else."
      else => "{filler(part.name.replace("_", ""), 0, 30)}."
    })
    .join(" ")
}

// Tries every way of passing over remarks and signatures.
fn begins_with(parts: [Part], wanted: [Part]) -> Bool {
  if wanted.is_empty() { return true }

  next = parts.first() else return false
  (next == wanted[0] and begins_with(parts[1..], wanted[1..]))
    or (not form_parts.has(next) and begins_with(parts[1..], wanted))
}

test "an excerpt counts for exactly the copies that have its sentences together and in order" (
  first_parts: Parts,
  other_parts: Parts,
) {
  filed = Set.of(first_parts + form_parts).keys()
  other = other_parts + form_parts.filter(part => not other_parts.has(part))
  sheets = [filed, other, form_parts, form_parts, form_parts]
  texts = List.filled_by(sheets.size, at => written(sheets[at], at))
  received = sent(texts)
  forms = FormLetters.find(received)
  for from in 0..filed.size {
    for to in (from + 1)..=filed.size {
      counted = forms.responses_with(passage_of(received, 0, written(filed[from..to], 0)))
      wanted = filed[from..to].filter(part => part != :signature)
      is_shared = not wanted.is_empty() and not wanted.has(:own_remark)
      for at in 1..sheets.size {
        tails = List.filled_by(sheets[at].size, start => sheets[at][start..])
        expect counted.has(at) == (is_shared and tails.any(tail => begins_with(tail, wanted)))
      }
    }
  }
}

test "a remark beside a question doesn't cost its writer the next sentence" {
  (usual, other) = each(
    (reason, "{reason} Have you ever been there?"),
    ("Where will they go?", "Where will they go? {remark}"),
    ("Where will they go?", "Where will they go."),
  )
  (letter, changed) = ("{objection} {usual} {demand}", "{objection} {other} {demand}")
  received =
    sent(["{letter} {rival_campaign}", "{letter} {rival_campaign}", "{changed} {rival_campaign}"])
  expect FormLetters.find(received).responses_with(passage_of(received, 0, demand)) == [0, 1, 2]
}

type Questions = List<Bool> where 1 <= it.size <= 3

fn ended(words: Str, is_question: Bool) -> Text { "{words}{if is_question { "?" } else { "." }}" }

test "a remark anywhere is just an addition, and its writer counts for all of the letter" (
  form: [Bool; 5],
  remarks: Questions,
  place: u8,
) {
  lines = List.filled_by(form.size, at => {
    ended(filler("form{at}x", 0, if at % 2 == 0 { 14 } else { 3 }), form[at])
  })

  at = place % (lines.size + 1)

  // Between a question and its answer, nobody could tell which question is answered.
  may_ask = at == 0 or not form[at - 1]
  added = List.filled_by(remarks.size, own => ended("Mine{own}", may_ask and remarks[own]))
  usual = lines.join(" ")
  received = sent([usual, usual, (lines[..at] + added + lines[at..]).join(" ")])
  forms = FormLetters.find(received)
  expect forms.added_sentences(2) == added.map(own => passage_of(received, 2, own).span)
  expect forms.responses_with(passage_of(received, 0, usual)) == [0, 1, 2]
}

test "an answer that differs only in a symbol is another answer" {
  (usual, other) = each(
    ("☑ Keep it ☐ Close it", "☐ Keep it ☑ Close it"),
    ("Closure 👎", "Closure 👍"),
    ("Change it by -5%.", "Change it by +5%."),
    ("Change it by -5%.", "Change it by 5%."),
    ("(*) Keep it ( ) Close it", "( ) Keep it (*) Close it"),
  )
  received = sent(["{campaign} {usual}", "{campaign} {usual}", "{campaign} {other}"])
  forms = FormLetters.find(received)
  expect forms.responses_with(passage_of(received, 0, usual)) == [0, 1]
  expect forms.added_sentences(2) == [passage_of(received, 2, other).span]
}

test "a box can be ticked with any mark" (mark: Char) {
  if mark.is_space() { return }

  box = each("({mark})", "[{mark}]", "[ {mark} ]")
  (usual, other) = ("{box} Keep it [ ] Close it", "[ ] Keep it {box} Close it")
  received = sent(["{campaign} {usual}", "{campaign} {usual}", "{campaign} {other}"])
  expect FormLetters.find(received).responses_with(passage_of(received, 0, usual)) == [0, 1]
}

test "the marks of a forwarded e-mail don't change a copy" {
  expect additions("> {campaign.replace(" the ", "\n> the ")}") == ([], [])
}

test "a copy that lost its blank lines is still counted" {
  usual = "Dear Minister,\n\n{campaign}"
  other = each(usual.replace("\n\n", "\n"), "> {usual.replace("\n", "\n> ")}\n>")
  received = sent([usual, usual, other])
  forms = FormLetters.find(received)
  expect forms.responses_with(passage_of(received, 0, objection)) == [0, 1, 2]
  expect forms.added_sentences(2).is_empty()
}

test "a remark can follow a sentence that seems to end in an initial" {
  usual = "{campaign} I want option B."
  received = sent([usual, usual, "{usual} {remark}"])
  forms = FormLetters.find(received)
  expect forms.responses_with(passage_of(received, 0, "option B")) == [0, 1, 2]
  expect forms.added_sentences(2) == [passage_of(received, 2, remark).span]
}

test "a whole signed letter counts for the copies that aren't signed" {
  signed = "{campaign}\n\nWriter Number0"
  received = sent([signed, campaign])
  expect FormLetters.find(received).responses_with(passage_of(received, 0, signed)) == [0, 1]
}

const gaps: List<Str> = [" ", "\n", "\r\n\r\n", "\n>\n> ", ", ", ". ", ".", "! ", "? ", "” (", "。"]

// Most gaps between the words are a space, and the others are drawn.
data Layout { gaps: Map<u8, u8>, is_signed: Bool }
type Layouts = List<Layout> where it.size <= 4

test "spacing, punctuation and a signature never tell copies apart" (layouts: Layouts) {
  words = prose.plain_words(campaign)
  var texts: List<Text> = [campaign, campaign]
  for layout in layouts {
    var between = List.filled(words.size, gaps[0])
    for at, gap in layout.gaps { between[at % words.size] = gaps[gap % gaps.size] }
    text = List.filled_by(words.size, at => words[at] + between[at]).join("")
    texts.push(if layout.is_signed { "{text}\n\nWriter Number{texts.size}" } else { text })
  }

  received = sent(texts)
  forms = FormLetters.find(received)
  for response, text in texts {
    expect forms.added_sentences(response).is_empty()
    for span in [Span { start: 0, end: text.size }] + prose.words(text)[..words.size] {
      expect forms.responses_with(Passage { response, span }).size == texts.size
    }
  }
}

test "any text can be added to a copy" (before: Text, after: Text) {
  received = sent([campaign, campaign, "{before}\n\n{campaign}\n\n{after}"])
  expect FormLetters.find(received).responses_with(passage_of(received, 0, reason)) == [0, 1, 2]
}

// A response that has all of letter A, and perhaps B and C. `moves` shuffles its sentences.
data Holder {
  has_letter: [Bool; 2],
  reworded: Set<u8>,
  has_remark: Bool,
  is_signed: Bool,
  moves: Map<u8, u8>,
}

type Holders = List<Holder> where it.size <= 3
type Origin = letter(Size) | writer | signature

fn sentences_of_letter(letter: Size) -> List<Text> {
  List.filled_by(2, at => "{filler("l{letter}s{at}w", 0, 30)}.")
    + ["Save{letter} it{letter} now{letter}."]
}

// Every letter has this greeting, so in these responses it's the largest letter's.
const greeting = "Dear Minister."

fn Holder.sentences(self, writer: Size) -> List<(Text, Origin)> {
  var sentences: List<(Text, Origin)> = [(greeting, :letter(0))]
  for letter in 0..3 {
    if letter > 0 and not @has_letter[letter - 1] { continue }
    for sentence in sentences_of_letter(letter) {
      is_reworded = @reworded.has(u8(sentences.size))
      sentences.push(
        (if is_reworded { sentence.replace(".", " please.") } else { sentence }, :letter(letter))
      )
    }
  }

  if @has_remark { sentences.push(("Mine{writer}.", :writer)) }
  if @is_signed { sentences.push(("Writer Number{writer}.", :signature)) }
  for from, to in @moves { sentences.swap(from % sentences.size, to % sentences.size) }
  sentences
}

test "an excerpt is a copy of the largest letter that it touches, unless its writer had a hand in it" (
  holders: Holders,
) {
  written = List.filled_by(holders.size, at => holders[at].sentences(at))
  var texts = written.map(sentences => sentences.map(((text, _)) => text).join(" "))
  for letter, senders in [8, 3, 2] {
    texts += List.filled(senders, "{greeting} {sentences_of_letter(letter).join(" ")}")
  }

  received = sent(texts)
  forms = FormLetters.find(received)
  for smaller in [1, 2] {
    expect forms.letters[smaller].also_in == List
      .filled_by(holders.size, at => Size(at))
      .filter(at => holders[at].has_letter[smaller - 1])
  }

  for at, sentences in written {
    for from in 0..sentences.size {
      for to in (from + 1)..=sentences.size {
        touched = sentences[from..to]
        passage = passage_of(received, at, touched.map(((text, _)) => text).join(" "))
        largest =
          touched.filter_map(((_, origin)) => if origin is :letter(n) { n } else { none }).min()
        is_own = touched.any(((_, origin)) => origin is :writer)
        expect forms.source_of(passage) == if is_own { none } else { some(largest else 0) }
        expect forms.responses_with(passage).all(other => forms.letters[0].copies.has(other))
      }
    }
  }
}

// The first two responses hold both letters, and each has its ending after letter B.
fn with_two_letters(endings: [Str; 2], others: [Text] = []) -> List<Response> {
  texts = endings.map(ending => "{letter_a}\n\n{letter_b} {ending}")
  sent(texts + List.filled(7, letter_a) + [letter_b, letter_b] + others)
}

test "a second letter's excerpt counts for no copy of that letter, and waits as an addition" {
  received = with_two_letters(["", remark])
  forms = FormLetters.find(received)
  expect forms.responses_with(passage_of(received, 0, letter_b)) == [0, 1]
  expect forms.responses_with(passage_of(received, 9, letter_b)) == [9, 10]
  expect forms.added_sentences(0).size == 3
}

test "a remark that's shared beside two letters stays with the larger, even if it echoes the other" {
  shared = each(remark, "My late father drove its weekly round of farms for thirty years.")
  received = with_two_letters([shared, shared])
  expect FormLetters.find(received).source_of(passage_of(received, 0, shared)) == 0
}

test "a remark that the smaller letter's senders share is a copy of that letter" {
  longer = "{letter_b} {remark}"
  received = with_two_letters([remark, ""], [longer, longer])
  expect FormLetters.find(received).source_of(passage_of(received, 0, remark)) == 1
}

test "a remark that continues a second letter's sentence is the writer's own" {
  longer = letter_b.replace("budget.", "budget, as you told us last May.")
  received = sent(["{letter_a} {longer}", letter_a, letter_a, letter_a, letter_b, letter_b])
  forms = FormLetters.find(received)
  expect forms.source_of(passage_of(received, 0, "one per cent")) == 1
  expect forms.source_of(passage_of(received, 0, "budget, as you")) is none
}

test "two letters that run together in one sentence aren't their sender's own words" {
  joined = "{campaign.trim_suffix(".")}\n{letter_b}"
  received = sent([joined, campaign, campaign, campaign, campaign, letter_b, letter_b])
  forms = FormLetters.find(received)
  expect forms.source_of(passage_of(received, 0, joined)) == 0
  expect forms.source_of(passage_of(received, 0, "weekly round")) == 1
}

// Joins the sentences that have these words, each in its response.
fn joining(received: [Response], places: [(Size, Str)], take joins: Joins = Joins {}) -> Joins {
  forms = FormLetters.find(received, joins: joins)
  joins.join(places.map(((at, words)) => {
    forms.copies[at].sentences_in(passage_of(received, at, words).span)[0].compared.wording
  }))

  joins
}

fn forms_joining(received: [Response], places: [(Size, Str)]) -> FormLetters {
  FormLetters.find(received, joins: joining(received, places))
}

test "joined wordings count for each other, and are form once most senders have them" {
  received = sent(town_letters())
  forms = forms_joining(received, [(0, "Ashby"), (4, "Northgate")])
  expect forms.responses_with(passage_of(received, 4, "oppose")) == [0, 1, 4]
  expect forms.added_sentences(0).size == 1

  all = forms_joining(received, [(0, "Ashby"), (2, "Kirkby"), (4, "Northgate")])
  expect all.responses_with(passage_of(received, 0, "oppose")) == [0, 1, 2, 3, 4]
  expect all.summary(0, Set()) == "6 copies from 6 respondents, 1 with additions"
}

test "a joined wording is nobody's own words, once two senders have it" {
  received = sent(address_letters())
  forms = forms_joining(received, [(0, "Larch"), (1, "Elm")])
  expect forms.source_of(passage_of(received, 0, "Larch")) == 0
  expect forms.source_of(passage_of(received, 2, "Oak")) is none

  twice = sent(["{campaign} {remark} Shame on you.", campaign])
  expect forms_joining(twice, [(0, remark), (0, "Shame")]).source_of(passage_of(twice, 0, remark))
    is none
}

test "any of the form's joined wordings can be reworded" {
  endings: List<Str> = [remark, "Shame on you.", "Our reading group has met upstairs for years."]
  reworded = each(remark.replace("father", "mother"), "Shame upon you.")
  texts = (endings + [reworded]).map(ending => "{campaign} {ending}")
  received = sent(texts)
  passage = passage_of(received, 3, reworded)
  expect FormLetters.find(received).source_of(passage) is none

  forms = forms_joining(received, [(0, remark), (1, "Shame"), (2, "group")])
  expect forms.source_of(passage) == 0 and forms.responses_with(passage) == [3]
}

test "a join holds in every letter" {
  texts = [campaign, rival_campaign].flat_map(text => ["{text} {remark}", "{text} Shame on you."])
  received = sent(texts)
  forms = forms_joining(received, [(0, remark), (1, "Shame")])
  expect forms.responses_with(passage_of(received, 2, remark)) == [2, 3]
}

data Sheet { towns: [Answer; 3], answers: [Answer; 3] }
type MergedSheets = List<Sheet> where 2 <= it.size <= 6

// Each of the three prompts has a town merged into it, unless they're `is_plain`.
fn Sheet.parts(self, ending: Str, is_plain: Bool) -> List<Text> {
  [0, 1, 2].flat_map(at => {
    words = filler("item{at}x", 0, 30)
    ["{words} town{if is_plain { 0 } else { @towns[at] }}{ending}", "{answers[@answers[at]]}"]
  })
}

fn questionnaires(sheets: [Sheet], ending: Str, is_plain: Bool = false) -> List<Response> {
  texts = sheets.map(sheet => sheet.parts(ending, is_plain).join("\n\n"))
  sent(texts)
}

test "once its wordings are joined, a prompt's answers count for exactly those who gave them there" (
  sheets: MergedSheets,
  is_question: Bool,
) {
  ending = if is_question { "?" } else { "." }
  received = questionnaires(sheets, ending)
  var joins = Joins {}
  for prompt in ["item0", "item1", "item2"] {
    joins = joining(received, List.filled_by(sheets.size, at => (Size(at), prompt)), joins)
  }

  forms = FormLetters.find(received, joins: joins)
  plain = FormLetters.find(questionnaires(sheets, ending, is_plain: true))
  for writer, sheet in sheets {
    expect forms.added_sentences(writer) == plain.added_sentences(writer)
    spans = prose.sentences(received[writer].text)
    for at, given in sheet.answers {
      alike = List
        .filled_by(sheets.size, other => Size(other))
        .filter(other => sheets[other].answers[at] == given)
      answer = spans[2 * at + 1]
      for span in [answer, answer.joined(spans[2 * at])] {
        expect forms.responses_with(Passage { response: writer, span }) == alike
      }
    }
  }
}

test "an answer moves to its own statement, once that's joined with another sender's" {
  received = questionnaires(
    [
      Sheet { towns: [1, 0, 0], answers: [1, 0, 1] },
      Sheet { towns: [1, 1, 0], answers: [1, 0, 1] },
      Sheet { towns: [1, 1, 0], answers: [1, 1, 1] },
    ],
    ".",
  )
  forms = forms_joining(received, [(0, "item1"), (1, "item1")])
  expect forms.responses_with(passage_of(received, 0, "Agree")) == [0, 1]
}

type Places = List<(u8, u8)> where it.size <= 8

test "any of a questionnaire's sentences are one once they're joined, even prompts and answers" (
  sheets: MergedSheets,
  is_question: Bool,
  places: Places,
) {
  received = questionnaires(sheets, if is_question { "?" } else { "." })
  before = FormLetters.find(received)
  chosen = places.map(((copy_at, at)) => (Size(copy_at % sheets.size), at % 6))
  var joins = Joins {}
  joins.join(chosen.map(((response, at)) => before.copies[response].sentences[at].compared.wording))
  after = FormLetters.find(received, joins: joins)
  expect Set.of(
    chosen.map(((response, at)) => after.copies[response].sentences[at].compared.row)
  ).size <= 1
}

test "an answer moves to its own statement, though the answer that it passed for is joined" {
  received = questionnaires(
    [
      Sheet { towns: [0, 0, 0], answers: [1, 0, 1] },
      Sheet { towns: [0, 1, 0], answers: [0, 0, 0] },
      Sheet { towns: [0, 1, 0], answers: [2, 0, 0] },
    ],
    ".",
  )
  replies = joining(received, [(1, "Agree"), (2, "Neither")])
  forms =
    FormLetters.find(received, joins: joining(received, [(0, "item1"), (1, "item1")], replies))
  expect forms.responses_with(passage_of(received, 1, "Agree")) == [1, 2]
  expect forms.responses_with(passage_of(received, 0, "Agree")) == [0, 1, 2]
}

fn asked(town: Str, first: Str, second: Str) -> Text {
  "{campaign} Do you use the branch in {town}? {first} Would you travel to the next one? {second}"
}

test "joined answers are one under their own question, in any of its wordings" {
  received = sent([
    asked("Ashby", "Yes.", "No."),
    asked("Ashby", "Often.", "Yes."),
    asked("Kirkby", "Yes.", "Often."),
    asked("Kirkby", "Often.", "No."),
    asked("Kirkby", "No.", "Yes."),
  ])
  replies = joining(received, [(0, "Yes"), (1, "Often")])
  expect FormLetters.find(received, joins: replies).responses_with(passage_of(received, 0, "Yes"))
    == [0, 1]

  towns: List<(Size, Str)> = [(0, "Ashby"), (2, "Kirkby")]
  both = joining(received, if each(true, false) { towns } else { towns.reversed() }, replies)
  forms = FormLetters.find(received, joins: both)
  expect forms.responses_with(passage_of(received, 0, "Yes")) == [0, 1, 2, 3]
  expect forms.responses_with(passage_of(received, 1, "Yes")) == [1, 4]
}

test "two of the form's own sentences can be joined" {
  received = sent(List.filled(2, "{campaign} {rival_campaign}"))
  sentences = forms_joining(received, [(0, reason), (0, "modern")]).copies[0].sentences
  expect sentences[1].compared.row == sentences[4].compared.row
}
