import ./clerk { Clerk, Consultation, count_by_hand }
import ./letters { campaign, demand, objection, passage_of, reason, remark, rival_campaign, sent }
import ./outline { Stance }

// Files each excerpt under a subtheme of its own, all beneath one theme.
fn findings_after(received: [Response], filed: [(Size, Str, Stance)]) -> Findings {
  var themes = Outline.new()
  top = themes.add("top", none)
  for (response, words, stance) in filed {
    at = themes.add("subtheme", top)
    themes.file(at, passage_of(received, response, words), stance)
  }

  Findings.new(received, FormLetters.find(received), themes)
}

test "a respondent counts once in a theme, over all its subthemes and all their responses" {
  received = responses.from_csv("id,respondent,text\n1,Ann,No. Never.\n2,Bo,Yes.\n3,ANN,Still no.")
  found = findings_after(received, [
    (0, "No", :oppose),
    (0, "Never", :oppose),
    (2, "no", :oppose),
    (1, "Yes", :support),
  ])
  expect found.themes.map(counts => counts.with_copies.respondents) == [2, 1, 1, 1, 1]
  expect found.themes[0].without_copies == found.themes[0].with_copies
  expect found.themes[0].warning() is none
}

test "a form letter that turns the result is pointed out" {
  received = sent([campaign, campaign, campaign, "Close it.", "Sell it."])
  counts = findings_after(received, [
    (1, objection, :oppose),
    (3, "Close", :support),
    (4, "Sell", :support),
  ]).themes[0]
  expect (counts.with_copies.oppose, counts.without_copies.oppose) == (3, 1)
  expect counts.letters == [LetterShare { letter: 0, respondent_count: 3 }]
  expect counts.warning() == "With the copies opposition leads, but without them support leads."
}

test "a theme is pointed out when more than half of it is copies" {
  expect findings_after(sent([campaign, campaign]), [(0, reason, :oppose)]).themes[0].warning()
    is none
  expect findings_after(sent([campaign, campaign, campaign]), [(0, reason, :oppose)]).themes[0]
      .warning()
    == "2 of these 3 respondents are here only through copies of a form letter."
}

// Each side has copies of one letter, and some separate responses.
fn warning_for(support: (Size, Size), oppose: (Size, Size), neutral: Size = 0) -> Text? {
  groups: List<(Str, Size, Stance)> = [
    (rival_campaign, support.0, :support),
    ("Yes.", support.1, :support),
    (campaign, oppose.0, :oppose),
    ("No.", oppose.1, :oppose),
    ("Hm.", neutral, :neutral),
  ]
  rows = groups.flat_map(((text, count, stance)) => List.filled(count, (text, stance)))
  filed = List.filled_by(rows.size, at => (Size(at), rows[at].0, rows[at].1))
  findings_after(sent(rows.map(((text, _)) => text)), filed).themes[0].warning()
}

test "a side is pointed out when less than half of it is left without the copies" {
  expect warning_for((0, 30), (25, 0)) == "Opposition is 25 with the copies, but 1 without them."
  expect warning_for((4, 1), (0, 6)) == "Support is 5 with the copies, but 2 without them."
  expect warning_for((3, 1), (0, 6)) is none
  expect warning_for((3, 0), (4, 1), neutral: 4)
    == "Support is 3 with the copies, but 1 without them. Opposition is 5 with the copies, but 2 without them."
}

test "a copy's remarks wait until one of them is filed" {
  received = sent([campaign, campaign, "{campaign} {remark} Thanks.", "Close it."])
  expect findings_after(received, []).responses_that_are(:unfiled) == [0, 1, 2, 3]
  expect findings_after(received, [(2, objection, :oppose)]).statuses
    == [:filed, :filed, :remarks_unfiled, :unfiled]
  expect findings_after(received, [(2, remark, :oppose)]).statuses
    == [:unfiled, :unfiled, :filed, :unfiled]
}

test "a shared remark doesn't hide another that nobody has read" {
  shared = "{campaign} {remark}"
  received = sent([campaign, campaign, campaign, shared, shared, "{shared} Shame on you."])
  expect findings_after(received, [(3, remark, :oppose)]).statuses[3..]
    == [:filed, :filed, :remarks_unfiled]
}

type Few = Int where 0 <= it < 4
type Kind = plain_copy | copy_with_remark | independent
data Sent { kind: Kind, sender: Few }
data Filed { response: u8, sentence: Few, stance: Stance }

// Each sentence comes with whether it's the form's.
fn sentences_of(kind: Kind, number: Size) -> List<(Text, Bool)> {
  form: List<(Text, Bool)> = [(objection, true), (reason, true), (demand, true)]
  own: List<(Text, Bool)> = [("Speaking for household {number} alone.", false)]
  match kind {
    :plain_copy => form
    :copy_with_remark => form + own
    :independent => own
  }
}

test "the counts agree with a count by hand" (extra: List<Sent>, filed: List<Filed>) {
  post = List.filled_by(4, sender => Sent {
    kind: if sender < 2 { :independent } else { :plain_copy },
    sender,
  }) + extra

  contents = List.filled_by(post.size, at => sentences_of(post[at].kind, at))
  received = List.filled_by(post.size, at => {
    text = contents[at].map(((sentence, _)) => sentence).join(" ")
    Response { id: "{at}", name: "", respondent: post[at].sender, text }
  })

  var excerpts = List<(Size, Str, Stance)>()
  var said = List<(Size, Stance)>()
  var said_first = List<(Size, Stance)>()
  var is_filed = List.filled(post.size, false)
  for filing in filed {
    at = filing.response % post.size
    chosen = contents[at][filing.sentence % contents[at].size]
    excerpts.push((at, chosen.0, filing.stance))

    var senders = List<Size>()
    for other, sentences in contents {
      if not sentences.has(chosen) { continue }
      senders.push(post[other].sender)
      is_filed[other] = true
    }

    said += senders.map(sender => (sender, filing.stance))
    said_first.push((senders.sorted()[0], filing.stance))
  }

  found = findings_after(received, excerpts)
  expect found.themes[0].with_copies == count_by_hand(said)
  expect found.themes[0].without_copies == count_by_hand(said_first)
  expect found.statuses.map(status => status != :unfiled) == is_filed
}

test "every theme of any outline, and what's waiting, agree with the clerk" (drawn: Consultation) {
  by_hand = Clerk.new(drawn)
  study = by_hand.study()
  for theme in 0..by_hand.theme_count() {
    counts = study.findings.themes[clerk.position_of(theme, study.outline.value)]
    expect counts.with_copies == by_hand.with_copies(theme)
    expect counts.without_copies == by_hand.without_copies(theme)
    expect counts.letters.map(share => (share.letter, share.respondent_count))
      == by_hand.shares(theme)
    expect (counts.warning() is not none) == by_hand.is_flagged(theme)
  }

  expect study.findings.value.responses_that_are(:unfiled) == by_hand.unfiled()
  expect study.findings.value.responses_that_are(:remarks_unfiled) == by_hand.with_remarks_waiting()
}
