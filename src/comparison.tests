import ./form_letters { FormLetters }
import ./letters { campaign, demand, objection, passage_of, reason, remark, sent }
import ./outline { Passage }

test "only a whole full name is left out, and not words that look like a part of it" {
  (name, usual, other) =
    each(("No", "Thanks.", "No thanks."), ("Ed Not", "I agre with it.", "I agreed not with it."))
  var received = sent(["{campaign} {usual}", "{campaign} {usual}", "{campaign} {other}"])
  received[2].name = name
  expect FormLetters.find(received).responses_with(passage_of(received, 0, usual)) == [0, 1]
}

test "a sender whom the letter names is counted like any other" {
  sentence = "I stand with Friends of Mill Road."
  usual = "{campaign} {sentence}"
  var received = sent([usual, usual, "{usual}\n\nFriends of Mill Road"])
  received[2].name = "Friends of Mill Road"
  forms = FormLetters.find(received)
  expect forms.responses_with(passage_of(received, 0, sentence)) == [0, 1, 2]
  expect forms.added_sentences(2).is_empty()
}

test "an exact copy counts for every sentence, whatever its sender is called" (
  first: u8,
  size: u8,
) {
  words = prose.plain_words(campaign)
  var received = sent([campaign, campaign, campaign])
  received[2].name = words[(first % words.size)..].first_items(size % 12).join(" ")
  forms = FormLetters.find(received)
  expect forms.added_sentences(2).is_empty()
  for sentence in [objection, reason, demand] {
    expect forms.responses_with(passage_of(received, 0, sentence)) == [0, 1, 2]
  }
}

test "an answer that differs only in a symbol is another answer" {
  (usual, other) = each(
    ("☑ Keep it ☐ Close it", "☐ Keep it ☑ Close it"),
    ("Closure 👎", "Closure 👍"),
    ("Change it by -5%.", "Change it by +5%."),
    ("Change it by -5%.", "Change it by 5%."),
    ("(*) Keep it ( ) Close it", "( ) Keep it (*) Close it"),
  )
  received = sent(["{campaign} {usual}", "{campaign} {usual}", "{campaign} {other}"])
  forms = FormLetters.find(received)
  expect forms.responses_with(passage_of(received, 0, usual)) == [0, 1]
  expect forms.added_sentences(2) == [passage_of(received, 2, other).span]
}

test "a box can be ticked with any mark" (mark: Char) {
  if mark.is_space() { return }

  box = each("({mark})", "[{mark}]", "[ {mark} ]")
  (usual, other) = ("{box} Keep it [ ] Close it", "[ ] Keep it {box} Close it")
  received = sent(["{campaign} {usual}", "{campaign} {usual}", "{campaign} {other}"])
  expect FormLetters.find(received).responses_with(passage_of(received, 0, usual)) == [0, 1]
}

test "the marks of a forwarded e-mail don't change a copy" {
  forwarded = "> {campaign.replace(" the ", "\n> the ")}"
  forms = FormLetters.find(sent([campaign, campaign, campaign, forwarded]))
  expect forms.added_sentences(3).is_empty() and forms.copies[3].own_words.is_empty()
}

test "a copy that lost its blank lines is still counted" {
  usual = "Dear Minister,\n\n{campaign}"
  other = each(usual.replace("\n\n", "\n"), "> {usual.replace("\n", "\n> ")}\n>")
  received = sent([usual, usual, other])
  forms = FormLetters.find(received)
  expect forms.responses_with(passage_of(received, 0, objection)) == [0, 1, 2]
  expect forms.added_sentences(2).is_empty()
}

test "a remark can follow a sentence that seems to end in an initial" {
  usual = "{campaign} I want option B."
  received = sent([usual, usual, "{usual} {remark}"])
  forms = FormLetters.find(received)
  expect forms.responses_with(passage_of(received, 0, "option B")) == [0, 1, 2]
  expect forms.added_sentences(2) == [passage_of(received, 2, remark).span]
}

test "a whole signed letter counts for the copies that aren't signed" {
  signed = "{campaign}\n\nWriter Number0"
  received = sent([signed, campaign])
  expect FormLetters.find(received).responses_with(passage_of(received, 0, signed)) == [0, 1]
}

const gaps: List<Str> = [" ", "\n", "\r\n\r\n", "\n>\n> ", ", ", ". ", ".", "! ", "? ", "” (", "。"]

// Most gaps between the words are a space, and the others are drawn.
data Layout { gaps: Map<u8, u8>, is_signed: Bool }
type Layouts = List<Layout> where it.size <= 4

test "spacing, punctuation and a signature never tell copies apart" (layouts: Layouts) {
  words = prose.plain_words(campaign)
  var texts: List<Text> = [campaign, campaign]
  for layout in layouts {
    var between = List.filled(words.size, gaps[0])
    for at, gap in layout.gaps { between[at % words.size] = gaps[gap % gaps.size] }
    text = List.filled_by(words.size, at => words[at] + between[at]).join("")
    texts.push(if layout.is_signed { "{text}\n\nWriter Number{texts.size}" } else { text })
  }

  received = sent(texts)
  forms = FormLetters.find(received)
  for response, text in texts {
    expect forms.added_sentences(response).is_empty()
    for span in [Span { start: 0, end: text.size }] + prose.words(text)[..words.size] {
      expect forms.responses_with(Passage { response, span }).size == texts.size
    }
  }
}

test "any text can be added to a copy" (before: Text, after: Text) {
  received = sent([campaign, campaign, "{before}\n\n{campaign}\n\n{after}"])
  expect FormLetters.find(received).responses_with(passage_of(received, 0, reason)) == [0, 1, 2]
}
