import ./letters {
  campaign, demand, filler, letter_a, letter_b, objection, reason, remark, rival_campaign, sent,
}

fn groups(received: [Response], kept_apart: Set<Size> = Set()) -> List<List<Size>> {
  find(received, kept_apart).map(group => group.members)
}

// Returns that many filler words, as two sentences.
fn letter_of(topic: Str, size: Int) -> Text { "{filler(topic, 0, 15)}. {filler(topic, 15, size)}" }

test "each campaign is a group, and the largest comes first" {
  texts = [rival_campaign, campaign, remark, campaign, rival_campaign, campaign]
  expect groups(sent(texts)) == [[1, 3, 5], [0, 4]]
}

test "case, punctuation, wrapping and a changed word don't hide a copy" {
  texts: List<Text> = [
    campaign,
    campaign.upper_ascii().replace(".", "!"),
    campaign.replace(" the ", "\r\nthe  "),
    campaign.replace("homework", "reading"),
  ]
  expect groups(sent(texts)) == [[0, 1, 2, 3]]
}

test "a copy is found however much its writer added" {
  expect groups(sent(["{filler("a", 0, 300)}. {campaign}", campaign, campaign])) == [[0, 1, 2]]
}

test "two writers who add the same long remark still sent the letter" {
  longer = "{campaign} {filler("a", 0, 25)}"
  expect groups(sent([campaign, longer, campaign, longer, campaign])) == [[0, 1, 2, 3, 4]]
}

test "a campaign is found when every writer added something" {
  expect groups(sent(["{campaign} {filler("a", 0, 12)}", "{filler("b", 0, 12)} {campaign}"]))
    == [[0, 1]]
}

test "the template leaves out what only half of the writers added" {
  texts =
    [("a", 12), ("b", 12), ("c", 300)].map(((topic, size)) => "{campaign} {filler(topic, 0, size)}")
  expect groups(sent(texts)) == [[0, 1, 2]]
}

test "a copy needs 60% of the template" {
  form = filler("a", 0, 103)
  expect groups(sent([form, form, form, filler("a", 0, 63), filler("a", 0, 62)])) == [[0, 1, 2, 3]]
}

test "letters that only share a quotation aren't grouped" {
  quoted = "{objection} {reason}"
  expect groups(sent(["{quoted} {filler("a", 0, 40)}", "{quoted} {filler("b", 0, 40)}"])).is_empty()
  expect groups(sent([campaign, campaign, "{demand} {remark}"])) == [[0, 1]]
}

test "the same short answer isn't a form letter" {
  expect groups(sent([filler("a", 0, 12), filler("a", 0, 12), "", ""])).is_empty()
  expect groups(sent([filler("a", 0, 13), filler("a", 0, 13)])) == [[0, 1]]
}

test "a short letter is found when it comes in two versions" {
  (first, second) = (filler("a", 0, 13), filler("a", 1, 14))
  expect groups(sent([first, second, second, first])) == [[0, 1, 2, 3]]
}

test "one person who sends a letter twice isn't a campaign" {
  expect groups(responses.from_csv("id,respondent,text\n1,Ann,{campaign}\n2,ann,{campaign}"))
    .is_empty()
}

test "a chain of similar letters doesn't join its two ends" {
  texts = List.filled_by(11, step => filler("a", step * 10, step * 10 + 100))
  expect not groups(sent(texts)).any(members => members.has(0) and members.has(10))
}

data Letter { campaign: Campaign?, added_words: u8 }
type Campaign = first | second | third

test "the groups are the campaigns that were planted" (extra: List<Letter>) {
  planted =
    Campaign.all.flat_map(kind => List.filled(2, Letter { campaign: kind, added_words: 0 })) + extra
  texts = List.filled_by(planted.size, at => {
    form = if planted[at].campaign is some(kind) { letter_of(kind.name, 30) } else { "" }
    "{form} {filler("own{at}x", 0, planted[at].added_words / 4)}"
  })

  expected = Campaign.all.map(kind => {
    List.filled_by(planted.size, at => Size(at)).filter(at => planted[at].campaign == some(kind))
  })

  expect groups(sent(texts)).sorted_by(members => members[0]) == expected
}

data Postscript { words: u8, has_third_sender: Bool }
type Postscripts = List<Postscript> where it.size <= 4

test "whatever a few senders add alike, they stay with their campaign" (postscripts: Postscripts) {
  var texts = List<Text>()
  for at, postscript in postscripts {
    text = "{campaign} {filler("ours{at}x", 0, postscript.words)}"
    texts += List.filled(2 + Int(postscript.has_third_sender), text)
  }

  texts += List.filled(4, "{campaign}")
  expect groups(sent(texts)) == [List.filled_by(texts.size, at => Size(at))]
}

test "a paragraph that a few sent by itself doesn't join two campaigns that quote it" {
  (first, second) = ("{campaign} {filler("a", 0, 40)}", "{campaign} {filler("b", 0, 40)}")
  expect groups(sent([campaign, campaign, first, first, first, second, second, second]))
    == [[2, 3, 4], [5, 6, 7], [0, 1]]
}

// A stretch of one long text, so that letters overlap by any amount.
data Stretch { start: u8, length: u8 }
type Stretches = List<Stretch> where it.size <= 12

test "a letter that two people sent word for word is grouped, whatever else was sent" (
  twice: Stretch,
  others: Stretches,
) {
  texts = ([twice] + others + [twice]).map(stretch => {
    start = Int(stretch.start % 40)
    filler("a", start, start + 13 + stretch.length % 40)
  })

  expect groups(sent(texts)).any(members => members.has(0) and members.has(texts.size - 1))
}

test "a response that's kept apart neither joins a group nor makes one" {
  expect groups(sent([campaign, campaign, campaign]), Set.of([Size(0)])) == [[1, 2]]
  expect groups(sent([campaign, campaign]), Set.of([Size(1)])).is_empty()
}

test "a letter is also in the copies of a larger one that have 60% of it, unless they're kept apart" {
  (large, small) = (letter_of("a", 200), letter_of("b", 103))
  (enough, too_little) = ("{large} {letter_of("b", 63)}", "{large} {letter_of("b", 62)}")
  received = sent([enough, too_little, enough, enough, large, large, large, small, small])
  expect find(received, Set.of([Size(2)])) == [
    Group { members: [0, 1, 3, 4, 5, 6], also_in: [] },
    Group { members: [7, 8], also_in: [0, 3] },
  ]
}

const opening =
  "I am writing in response to the consultation on the future of library services in the borough."

fn after_opening(endings: [Text], greeting: Str = "") -> List<Response> {
  texts = endings.map(ending => "{greeting}{opening} {ending}")
  sent(texts)
}

test "a stock opening makes no copies of independent letters, and hides no campaign" {
  endings = List.filled(5, "{letter_a}")
    + List.filled(3, "{letter_b}")
    + List.filled_by(6, at => "{filler("own{at}x", 0, 30)}.")
    + ["I object.", "Go ahead."]
  expect find(after_opening(endings, each("", "Dear Minister,\n\n"))) == [
    Group { members: [0, 1, 2, 3, 4], also_in: [] },
    Group { members: [5, 6, 7], also_in: [] },
    Group { members: [14, 15], also_in: [] },
  ]
}

test "a letter of one sentence has to be 60% of its copy, and other letters don't" {
  endings: List<Text> = ["", "", "", "{filler("a", 0, 9)}.", "{filler("b", 0, 10)}."]
  expect groups(after_opening(endings)) == [[0, 1, 2, 3]]
  expect groups(sent([letter_a, letter_a, letter_a, "{letter_a} {filler("a", 0, 200)}."]))
    == [[0, 1, 2, 3]]
}

// Some people send the same few words after the opening.
data Reply { words: Words, has_third_sender: Bool }
type Words = Int where 0 <= it <= 12
type Replies = List<Reply> where it.size <= 3
type OwnLengths = List<u8> where 1 <= it.size <= 4

test "whoever else uses a stock sentence, it makes no copy of a letter that's mostly its writer's" (
  replies: Replies,
  own_lengths: OwnLengths,
  has_greeting: Bool,
) {
  var endings = List.filled(3, "{letter_a}") + List.filled(2, "{letter_b}")
  for at, length in own_lengths { endings.push("{filler("own{at}x", 0, 20 + Int(length))}.") }

  first_reply = endings.size
  for at, reply in replies {
    endings += List.filled(2 + Int(reply.has_third_sender), filler("reply{at}x", 0, reply.words))
  }

  found = find(after_opening(endings, if has_greeting { "Dear Minister,\n\n" } else { "" }))
  expect found.filter(group => (group.members + group.also_in).any(at => at < first_reply))
    == [Group { members: [0, 1, 2], also_in: [] }, Group { members: [3, 4], also_in: [] }]
}

type SentenceLengths = List<Words> where it.size <= 4

test "what's added costs a copy its place only if the letter has just one longer sentence" (
  drawn: SentenceLengths,
  added: u8,
  unpunctuated: u8,
) {
  var lengths = drawn.filter(length => length > 0)
  while lengths.sum() < 13 { lengths.push(4) }

  form = List.filled_by(lengths.size, at => "{filler("s{at}x", 0, lengths[at])}.").join(" ")
  var texts = List.filled(3, form) + ["{form} {filler("own", 0, added)}"]
  texts[unpunctuated % 4] = texts[unpunctuated % 4].replace(".", "")

  phrases = lengths.sum() - 3
  is_copy = lengths.count(length => length > 4) != 1 or phrases * 10 >= (phrases + added) * 6
  expect groups(sent(texts)) == [List.filled_by(3 + Int(is_copy), at => Size(at))]
}
