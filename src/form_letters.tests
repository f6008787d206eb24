import ./letters { campaign, filler, letter_a, letter_b, passage_of, remark, rival_campaign, sent }

test "form letters are labeled, and their senders are counted once each" {
  var received = sent([rival_campaign, rival_campaign, campaign, campaign, campaign, remark])
  received[4].respondent = 2
  expect FormLetters.find(received).letters == [
    FormLetter { label: "A", copies: [2, 3, 4], respondent_count: 2 },
    FormLetter { label: "B", copies: [0, 1], respondent_count: 2 },
  ]
  expect [0, 25, 26, 701, 702].map(at => label(at)) == ["A", "Z", "AA", "ZZ", "AAA"]
}

test "no two form letters have one label" {
  expect Set.of(List.filled_by(20_000, at => label(at))).size == 20_000
}

// A response that has all of letter A, and perhaps B and C. `moves` shuffles its sentences.
data Holder {
  has_letter: [Bool; 2],
  reworded: Set<u8>,
  has_remark: Bool,
  is_signed: Bool,
  moves: Map<u8, u8>,
}

type Holders = List<Holder> where it.size <= 3
type Origin = letter(Size) | writer | signature

fn sentences_of_letter(letter: Size) -> List<Text> {
  List.filled_by(2, at => "{filler("l{letter}s{at}w", 0, 30)}.")
    + ["Save{letter} it{letter} now{letter}."]
}

// Every letter has this greeting, so in these responses it's the largest letter's.
const greeting = "Dear Minister."

fn Holder.sentences(self, writer: Size) -> List<(Text, Origin)> {
  var sentences: List<(Text, Origin)> = [(greeting, :letter(0))]
  for letter in 0..3 {
    if letter > 0 and not @has_letter[letter - 1] { continue }
    for sentence in sentences_of_letter(letter) {
      is_reworded = @reworded.has(u8(sentences.size))
      sentences.push(
        (if is_reworded { sentence.replace(".", " please.") } else { sentence }, :letter(letter))
      )
    }
  }

  if @has_remark { sentences.push(("Mine{writer}.", :writer)) }
  if @is_signed { sentences.push(("Writer Number{writer}.", :signature)) }
  for from, to in @moves { sentences.swap(from % sentences.size, to % sentences.size) }
  sentences
}

test "an excerpt is a copy of the largest letter that it touches, unless its writer had a hand in it" (
  holders: Holders,
) {
  written = List.filled_by(holders.size, at => holders[at].sentences(at))
  var texts = written.map(sentences => sentences.map(((text, _)) => text).join(" "))
  for letter, senders in [8, 3, 2] {
    texts += List.filled(senders, "{greeting} {sentences_of_letter(letter).join(" ")}")
  }

  received = sent(texts)
  forms = FormLetters.find(received)
  for smaller in [1, 2] {
    expect forms.letters[smaller].also_in == List
      .filled_by(holders.size, at => Size(at))
      .filter(at => holders[at].has_letter[smaller - 1])
  }

  for at, sentences in written {
    for from in 0..sentences.size {
      for to in (from + 1)..=sentences.size {
        touched = sentences[from..to]
        passage = passage_of(received, at, touched.map(((text, _)) => text).join(" "))
        largest =
          touched.filter_map(((_, origin)) => if origin is :letter(n) { n } else { none }).min()
        is_own = touched.any(((_, origin)) => origin is :writer)
        expect forms.source_of(passage) == if is_own { none } else { some(largest else 0) }
        expect forms.responses_with(passage).all(other => forms.letters[0].copies.has(other))
      }
    }
  }
}

// The first two responses hold both letters, and each has its ending after letter B.
fn with_two_letters(endings: [Str; 2], others: [Text] = []) -> List<Response> {
  texts = endings.map(ending => "{letter_a}\n\n{letter_b} {ending}")
  sent(texts + List.filled(7, letter_a) + [letter_b, letter_b] + others)
}

test "a second letter's excerpt counts for no copy of that letter, and waits as an addition" {
  received = with_two_letters(["", remark])
  forms = FormLetters.find(received)
  expect forms.responses_with(passage_of(received, 0, letter_b)) == [0, 1]
  expect forms.responses_with(passage_of(received, 9, letter_b)) == [9, 10]
  expect forms.added_sentences(0).size == 3
}

test "a remark that's shared beside two letters stays with the larger, even if it echoes the other" {
  shared = each(remark, "My late father drove its weekly round of farms for thirty years.")
  received = with_two_letters([shared, shared])
  expect FormLetters.find(received).source_of(passage_of(received, 0, shared)) == 0
}

test "a remark that the smaller letter's senders share is a copy of that letter" {
  longer = "{letter_b} {remark}"
  received = with_two_letters([remark, ""], [longer, longer])
  expect FormLetters.find(received).source_of(passage_of(received, 0, remark)) == 1
}

test "a remark that continues a second letter's sentence is the writer's own" {
  longer = letter_b.replace("budget.", "budget, as you told us last May.")
  received = sent(["{letter_a} {longer}", letter_a, letter_a, letter_a, letter_b, letter_b])
  forms = FormLetters.find(received)
  expect forms.source_of(passage_of(received, 0, "one per cent")) == 1
  expect forms.source_of(passage_of(received, 0, "budget, as you")) is none
}

test "two letters that run together in one sentence aren't their sender's own words" {
  joined = "{campaign.trim_suffix(".")}\n{letter_b}"
  received = sent([joined, campaign, campaign, campaign, campaign, letter_b, letter_b])
  forms = FormLetters.find(received)
  expect forms.source_of(passage_of(received, 0, joined)) == 0
  expect forms.source_of(passage_of(received, 0, "weekly round")) == 1
}
