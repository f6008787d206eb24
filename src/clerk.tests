// A made-up consultation, and a clerk who works out its findings by hand from the rules in
// NOTES.md. She's told who copied what, so she shares no code with the program.
import ./app { App }
import ./letters { passage_of }
import ./marking { Marking }
import ./outline { Outline, Stance }
import ./responses
import ./study { Study }
import ./tally { Tally }

pub type Campaign = first | second
type Sender = Int where 0 <= it < 6
type Remark = own | shared | also_shared
type Remarks = List<Remark> where it.size <= 3

data Sent { campaign: Campaign?, sender: Sender, is_reworded: Bool = false, remarks: Remarks = [] }
data Filed { theme: u8, response: u8, sentence: u8, takes_next: Bool, stance: Stance }

// A decision is about the openings of a campaign's copies, or else about their remarks.
type Action = join | part | set_aside
type Picks = List<u8> where 1 <= it.size <= 3
data Decided { campaign: Campaign, is_about_openings: Bool, picks: Picks, action: Action }

type Decisions = List<Decided> where it.size <= 4
type Post = List<Sent> where it.size <= 10
type Parents = List<u8?> where it.size <= 5
type Filings = List<Filed> where it.size <= 20

// Themes are known by the order in which they're made, and the first is always there.
pub data Consultation {
  extra_post: Post,
  extra_themes: Parents,
  filings: Filings,
  decisions: Decisions,
}

data Excerpt { theme: Size, response: Size, sentences: List<Text> }
data Said { sender: Size, stance: Stance, copied_from: Campaign? }

pub type Clerk {
  post: List<Sent>,
  parents: List<Size?>,
  filed: Map<Excerpt, Stance> = Map(),
  // Each key that's pressed, with a sentence from each of the rows that it's for.
  pressed: List<(Campaign, Action, List<Text>)> = [],
  joined: List<Set<Text>> = [],
  set_aside: Set<Text> = Set(),
}

pub fn Clerk.new(drawn: Consultation) -> Clerk {
  // Each campaign has at least two senders.
  post = drawn.extra_post + Campaign.all.flat_map(campaign => {
    List.filled_by(2, at => Sent { campaign, sender: Int(campaign) + at })
  })

  var clerk = Clerk { post, parents: [none] }
  for parent in drawn.extra_themes {
    clerk.parents.push(parent.map(number => Size(number % clerk.parents.size)))
  }

  for filing in drawn.filings {
    response = filing.response % post.size
    all = clerk.sentences(response)
    sentences = copy all[(filing.sentence % all.size)..].first_items(1 + Int(filing.takes_next))
    clerk.filed[Excerpt { theme: filing.theme % clerk.parents.size, response, sentences }] =
      filing.stance
  }

  for decided in drawn.decisions {
    offered = clerk.wordings(decided.campaign).filter(sentence => {
      if decided.is_about_openings {
        sentence.contains("0x0 ")
      } else {
        not sentence.starts_with("form")
      }
    })

    if offered.is_empty() { continue }
    clerk.decide(
      decided.campaign,
      decided.action,
      decided.picks.map(pick => offered[pick % offered.size]),
    )
  }

  clerk
}

fn Clerk.decide(edit self, campaign: Campaign, action: Action, chosen: [Text]) {
  @pressed.push((campaign, action, chosen))
  match action {
    :join => {
      row = Set.of(chosen.flat_map(sentence => @row(sentence).keys()))
      if row == @row(chosen[0]) { return }
      @joined = @joined.filter(other => not other.has_any(row)) + [row]
      @set_aside = @set_aside.difference(row)
    }
    :part => @joined.retain(row => not row.has(chosen[0]))
    :set_aside => {
      added = chosen.filter(sentence => @is_addition(campaign, sentence))
      all = Set.of(added.flat_map(sentence => @row(sentence).keys()))
      @set_aside = if @set_aside.has_all(all) {
        @set_aside.difference(all)
      } else {
        @set_aside.union(all)
      }
    }
  }
}

fn Clerk.row(self, sentence: Text) -> Set<Text> {
  @joined.first_where(row => row.has(sentence)) else Set.of([sentence])
}

// She copies out every sentence in the first wording of its row.
fn Clerk.copied_out(self, sentences: [Text]) -> List<Text> {
  sentences.map(sentence => @row(sentence).keys()[0])
}

fn Clerk.wordings(self, campaign: Campaign) -> List<Text> {
  Set.of(@copies_of(campaign).flat_map(at => @sentences(at))).keys()
}

// Returns the lines of a campaign's entry in the report that rest on decisions.
pub fn Clerk.decision_lines(self, campaign: Campaign) -> List<Text> {
  var lines = List<Text>()
  sizes = @joined
    .map(row => @wordings(campaign).count(sentence => row.has(sentence)))
    .filter(size => size > 1)
  if not sizes.is_empty() {
    lines.push("Wordings joined: {sizes.sum()} into {sizes.size}")
  }

  passed_over = @copies_of(campaign).filter(at => @additions(at) != @worth_reading(at))
  if not passed_over.is_empty() {
    lines.push("Set aside in: {passed_over.map(at => "r{at}").join(", ")}")
  }

  lines
}

// Takes the same consultation through the program.
pub fn Clerk.study(self) -> Study {
  rows = @all().map(at => "r{at},Writer {@post[at].sender},{@sentences(at).join(" ")}\n")
  received = responses.from_csv("id,respondent,text\n{rows.join("")}")
  var themes = Outline.new()
  for number, parent in @parents {
    _ = themes.add("{number}", parent.map(above => position_of(above, themes)))
  }

  for excerpt, stance in @filed {
    passage = passage_of(received, excerpt.response, excerpt.sentences.join(" "))
    themes.file(position_of(excerpt.theme, themes), passage, stance)
  }

  var app = App.new(Study.new(received).with_outline(themes))
  for (campaign, action, chosen) in @pressed {
    app.select_letter(@campaigns().find(campaign) else panic("every campaign is a letter"))
    app.toggle_wordings()
    places: List<Size> = chosen.map(sentence => {
      app.wordings.rows.value.find_where(
        row => row.wordings.any(wording => app.study.quotation(wording.first) == sentence)
      ) else panic("every wording is listed")
    })

    app.wordings.marking = Marking { selected: places[0], marked: Set.of(places) }
    match action {
      :join => app.join_wordings()
      :part => app.part_wordings()
      :set_aside => app.set_rows_aside()
    }

    app.toggle_wordings()
  }

  app.study
}

pub fn position_of(theme: Size, themes: Outline) -> Size {
  themes.themes.find_where(made => made.title == "{theme}") else panic("every theme is made")
}

fn Clerk.all(self) -> List<Size> { List.filled_by(@post.size, at => at) }

pub fn Clerk.theme_count(self) -> Size { @parents.size }

fn Clerk.sentences(self, response: Size) -> List<Text> {
  sent = @post[response]
  var sentences = List<Text>()
  if sent.campaign is some(campaign) {
    for part in 0..3 {
      words = List.filled_by(12, at => "form{campaign.name}{part}x{at}").join(" ")
      sentences.push(if part == 0 and sent.is_reworded { "{words} not." } else { "{words}." })
    }
  } else {
    sentences.push("Letter{response}.")
  }

  for remark in sent.remarks {
    sentences.push_unique(if remark is :own { "Mine{response}." } else { "Ours{Int(remark)}." })
  }

  sentences
}

// Returns the campaigns as they're labeled, with the most copies first.
pub fn Clerk.campaigns(self) -> List<Campaign> {
  Campaign.all.sorted_by(campaign => (-@copies_of(campaign).size, @copies_of(campaign)[0]))
}

pub fn Clerk.copies_of(self, campaign: Campaign) -> List<Size> {
  @all().filter(at => @post[at].campaign == some(campaign))
}

// Counts the senders of a campaign's copies that have all of these sentences.
pub fn Clerk.sender_count(self, campaign: Campaign, sentences: [Text] = []) -> Size {
  Set.of(
    @copies_of(campaign).filter(at => @has_all(at, sentences)).map(at => @post[at].sender)
  ).size
}

fn Clerk.has_all(self, response: Size, sentences: [Text]) -> Bool {
  @copied_out(sentences).all(sentence => @copied_out(@sentences(response)).has(sentence))
}

fn Clerk.is_addition(self, campaign: Campaign, sentence: Text) -> Bool {
  @sender_count(campaign, [sentence]) * 2 <= @sender_count(campaign)
}

fn Clerk.additions(self, response: Size) -> List<Text> {
  campaign = @post[response].campaign else return []
  @sentences(response).filter(sentence => @is_addition(campaign, sentence))
}

pub fn Clerk.worth_reading(self, response: Size) -> List<Text> {
  @additions(response).filter(sentence => not @set_aside.has(sentence))
}

fn Clerk.copied_from(self, excerpt: Excerpt) -> Campaign? {
  campaign = try @post[excerpt.response].campaign
  has_own_words = excerpt.sentences.any(sentence => {
    not sentence.starts_with("form") and @sender_count(campaign, [sentence]) == 1
  })

  if has_own_words { none } else { campaign }
}

fn Clerk.counted_for(self, excerpt: Excerpt) -> List<Size> {
  campaign = @copied_from(excerpt) else return [excerpt.response]
  @copies_of(campaign).filter(at => @has_together(at, excerpt.sentences))
}

// She strikes out the writer's other additions, and looks for the sentences in a row.
fn Clerk.has_together(self, response: Size, sentences: [Text]) -> Bool {
  (wanted, added) = (@copied_out(sentences), @copied_out(@additions(response)))
  left = @copied_out(@sentences(response))
    .filter(sentence => wanted.has(sentence) or not added.has(sentence))
  left.join(" ").contains(wanted.join(" "))
}

fn Clerk.is_within(self, theme: Size, top: Size) -> Bool {
  theme == top or (@parents[theme] is some(parent) and @is_within(parent, top))
}

// A sender is known by where they first come in the file.
fn Clerk.said_in(self, top: Size) -> List<Said> {
  var said = List<Said>()
  for excerpt, stance in @filed {
    if not @is_within(excerpt.theme, top) { continue }
    for at in @counted_for(excerpt) {
      sender = @all().filter(other => @post[other].sender == @post[at].sender)[0]
      said.push(Said { sender, stance, copied_from: @copied_from(excerpt) })
    }
  }

  said
}

// Takes each sender's stances, and counts them.
pub fn count_by_hand(said: [(Size, Stance)]) -> Tally {
  people = Set.of(said.map(((sender, _)) => sender))
  sides = people.map(sender => (said.has((sender, :support)), said.has((sender, :oppose))))
  Tally {
    respondents: people.size,
    support: sides.count(side => side == (true, false)),
    oppose: sides.count(side => side == (false, true)),
    mixed: sides.count(side => side == (true, true)),
    neutral: sides.count(side => side == (false, false)),
  }
}

pub fn Clerk.with_copies(self, theme: Size) -> Tally {
  count_by_hand(@said_in(theme).map(one => (one.sender, one.stance)))
}

pub fn Clerk.without_copies(self, theme: Size) -> Tally {
  var heard = Set<(Campaign, Stance)>(), kept = List<(Size, Stance)>()
  for one in @said_in(theme).sorted_by(one => one.sender) {
    if one.copied_from is some(campaign) and not heard.add((campaign, one.stance)) { continue }
    kept.push((one.sender, one.stance))
  }

  count_by_hand(kept)
}

pub fn Clerk.is_flagged(self, theme: Size) -> Bool {
  (all, left) = (@with_copies(theme), @without_copies(theme))
  left.respondents * 2 < all.respondents
    or left.support * 2 < all.support
    or left.oppose * 2 < all.oppose
    or (all.support > all.oppose) != (left.support > left.oppose)
    or (all.support < all.oppose) != (left.support < left.oppose)
}

// Returns each letter that brings anyone to a theme, with how many, and the most first.
pub fn Clerk.shares(self, theme: Size) -> List<(Size, Size)> {
  var shares = List<(Size, Size)>()
  for letter, campaign in @campaigns() {
    brought = @said_in(theme).filter(one => one.copied_from == some(campaign))
    if not brought.is_empty() {
      shares.push((letter, Set.of(brought.map(one => one.sender)).size))
    }
  }

  shares.sorted_by(((_, count)) => -count)
}

fn Clerk.excerpts_for(self, response: Size) -> List<Excerpt> {
  @filed.keys().filter(excerpt => @counted_for(excerpt).has(response))
}

pub fn Clerk.unfiled(self) -> List<Size> { @all().filter(at => @excerpts_for(at).is_empty()) }

pub fn Clerk.with_remarks_waiting(self) -> List<Size> {
  @all().filter(at => {
    (excerpts, remarks) = (@excerpts_for(at), @additions(at))
    has_one_from_here = excerpts.any(excerpt => {
      excerpt.response == at and remarks.any(remark => excerpt.sentences.has(remark))
    })

    has_all = @worth_reading(at).all(remark => {
      excerpts.any(excerpt => excerpt.sentences.any(sentence => @row(remark).has(sentence)))
    })

    not excerpts.is_empty() and not has_one_from_here and not has_all
  })
}
