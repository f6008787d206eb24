// What the filing shows so far: each theme's counts, and the responses that are still waiting.
import ./form_letters { FormLetters }
import ./outline { Excerpt, Outline, Passage, Stance, Theme, is_within }
import ./prose { Span }
import ./responses { Respondent, Response }
import ./tally { Tally, Vote }

// The respondents whom one form letter brings to a theme.
pub data LetterShare { letter: Size, respondent_count: Size }

// These include the themes beneath.
pub data ThemeCounts { with_copies: Tally, without_copies: Tally, letters: List<LetterShare> }

pub type Status =
  | unfiled
  | remarks_unfiled  // The form letter is filed, but not what this writer added to it.
  | filed

pub data Findings { themes: List<ThemeCounts>, statuses: List<Status> }

// The excerpt counts for one of that respondent's responses, with that stance and that source.
spec fn casts(excerpt: Excerpt, vote: Vote, responses: [Response], forms: FormLetters) -> Bool {
  passage = excerpt.passage
  vote.stance == excerpt.stance
    and vote.letter == forms.source_of(passage)
    and any at, response in responses {
      response.respondent == vote.respondent and forms.counts_for(passage, at)
    }
}

// Some excerpt casts the vote, in the theme at `top` or in any theme beneath it.
spec fn is_cast_within(
  vote: Vote,
  top: Int,
  themes: [Theme],
  responses: [Response],
  forms: FormLetters,
) -> Bool {
  any at, theme in themes {
    is_within(themes, at, top)
      and any excerpt in theme.excerpts { casts(excerpt, vote, responses, forms) }
  }
}

spec fn says(who: Int, stance: Stance, is_cast: fn(Vote) -> Bool) -> Bool {
  any vote: Vote {
    vote.respondent == who and vote.stance == stance and is_cast(vote)
  }
}

// They say it in their own words, or as the earliest sender of a form letter.
spec fn says_first(who: Int, stance: Stance, is_cast: fn(Vote) -> Bool) -> Bool {
  says(who, stance, vote => is_cast(vote) and vote.is_original(is_cast))
}

// Each respondent counts once, and without the copies only for their original votes.
spec fn ThemeCounts.is_count_of(self, population: Int, is_cast: fn(Vote) -> Bool) -> Bool {
  @with_copies.is_count_of(population, (who, stance) => says(who, stance, is_cast))
    and @without_copies.is_count_of(population, (who, stance) => says_first(who, stance, is_cast))
}

// The counts depend only on which votes are cast.
proof fn same_counts(
  counts: ThemeCounts,
  population: Int,
  first: fn(Vote) -> Bool,
  second: fn(Vote) -> Bool,
) {
  require counts.is_count_of(population, first), every vote: Vote { first(vote) == second(vote) }

  claim counts.is_count_of(population, second)

  tally.same_count(
    counts.with_copies,
    population,
    (who, stance) => says(who, stance, first),
    (who, stance) => says(who, stance, second),
  )
  tally.same_count(
    counts.without_copies,
    population,
    (who, stance) => says_first(who, stance, first),
    (who, stance) => says_first(who, stance, second),
  )
}

pub fn Findings.new(
  responses: [Response],
  forms: FormLetters,
  outline: Outline,
  set_aside: Set<Text> = Set(),
) -> Findings {
  // A respondent counts once in a theme, however many of their excerpts lie beneath it.
  claim result.themes.size == outline.themes.size
  claim every top, counts in result.themes {
    counts.is_count_of(
      responses.size,
      vote => is_cast_within(vote, top, outline.themes, responses, forms),
    )
  }

  // What's set aside has no part in the counts.
  claim result.themes == theme_counts(responses, forms, outline)

  claim result.statuses.size == responses.size
  claim every at, status in result.statuses {
    status == status_of(at, outline.themes.flat_map(theme => theme.excerpts), forms, set_aside)
  }

  // A response is unfiled exactly when nothing in any theme counts for it.
  claim every at, status in result.statuses {
    (status is :unfiled) == every theme in outline.themes {
      every excerpt in theme.excerpts { not forms.counts_for(excerpt.passage, at) }
    }
  }

  themes = theme_counts(responses, forms, outline)
  excerpts = outline.themes.flat_map(theme => copy theme.excerpts)
  Findings { themes, statuses: statuses(excerpts, responses.size, forms, set_aside) }
}

fn theme_counts(responses: [Response], forms: FormLetters, outline: Outline) -> List<ThemeCounts> {
  claim result.size == outline.themes.size
  claim every top, counts in result {
    counts.is_count_of(
      responses.size,
      vote => is_cast_within(vote, top, outline.themes, responses, forms),
    )
  }

  votes = outline.themes.map(theme => votes_for(theme.excerpts, responses, forms))
  var themes = List<ThemeCounts>()
  for at in 0..votes.size {
    invariant themes.size == at

    beneath = votes_within(votes, outline, at)
    counts = ThemeCounts.new(beneath, responses.size)

    proof same_counts(
      counts,
      responses.size,
      vote => beneath.has(vote),
      vote => is_cast_within(vote, at, outline.themes, responses, forms),
    )
    themes.push(counts)
  }

  themes
}

// Given each theme's own votes, returns those of the theme at `top` and of all that's beneath it.
fn votes_within(votes: [List<Vote>], outline: Outline, top: Size) -> List<Vote> {
  claim every vote: Vote {
    result.has(vote)
      == any at, own in votes { is_within(outline.themes, at, top) and own.has(vote) }
  }

  votes[top..(top + outline.branch(top).size)].flat_map(own => copy own)
}

fn votes_for(excerpts: [Excerpt], responses: [Response], forms: FormLetters) -> List<Vote> {
  claim every vote: Vote {
    result.has(vote) == any excerpt in excerpts { casts(excerpt, vote, responses, forms) }
  }

  excerpts.flat_map(excerpt => {
    letter = forms.source_of(excerpt.passage)
    forms.responses_with(excerpt.passage)
      .map(at => Vote { respondent: responses[at].respondent, stance: excerpt.stance, letter })
  })
}

fn ThemeCounts.new(votes: [Vote], population: Size) -> ThemeCounts {
  claim result.is_count_of(population, vote => votes.has(vote))

  var senders = Map<Size, Set<Respondent>>()
  for vote in votes {
    if vote.letter is some(letter) { senders.get_or_insert(letter, Set()).add(vote.respondent) }
  }

  originals = tally.without_copies(votes)
  (with_copies, without_copies) = (Tally.of(votes, population), Tally.of(originals, population))
  proof tally.same_count(
    with_copies,
    population,
    (who, stance) => tally.has_said(votes, who, stance),
    (who, stance) => says(who, stance, vote => votes.has(vote)),
  )
  proof tally.same_count(
    without_copies,
    population,
    (who, stance) => tally.has_said(originals, who, stance),
    (who, stance) => says_first(who, stance, vote => votes.has(vote)),
  )

  ThemeCounts {
    with_copies,
    without_copies,
    letters: senders
      .map((letter, group) => LetterShare { letter, respondent_count: group.size })
      .sorted_by(share => (-share.respondent_count, share.letter)),
  }
}

// Says how form letters are behind what looks like a groundswell, if they are.
pub fn ThemeCounts.warning(self) -> Text? {
  if lead(@with_copies) != lead(@without_copies) {
    return "With the copies {lead(@with_copies)}, but without them {lead(@without_copies)}."
  }

  copies = @with_copies.respondents - @without_copies.respondents
  if copies * 2 > @with_copies.respondents {
    return "{copies} of these {@with_copies.respondents} respondents are here only through copies of a form letter."
  }

  sides = [
    ("Support", @with_copies.support, @without_copies.support),
    ("Opposition", @with_copies.oppose, @without_copies.oppose),
  ]
  notes = sides
    .filter(((_, all, left)) => left * 2 < all)
    .map(((side, all, left)) => "{side} is {all} with the copies, but {left} without them.")
  if notes.is_empty() { none } else { notes.join(" ") }
}

fn lead(counted: Tally) -> Str {
  match (counted.support - counted.oppose).sign() {
    1 => "support leads"
    -1 => "opposition leads"
    else => "it's a tie"
  }
}

spec fn is_filed(response: Size, excerpts: [Excerpt], forms: FormLetters) -> Bool {
  any excerpt in excerpts { forms.counts_for(excerpt.passage, response) }
}

// One of the writer's remarks was filed from this very copy.
spec fn is_reviewed(response: Size, excerpts: [Excerpt], forms: FormLetters) -> Bool {
  any excerpt in excerpts {
    excerpt.passage.response == response and forms.is_remark(excerpt.passage)
  }
}

// A remark was filed, from any copy, that stands for this part of the response.
spec fn is_settled(response: Size, span: Span, excerpts: [Excerpt], forms: FormLetters) -> Bool {
  any excerpt in excerpts {
    forms.is_remark(excerpt.passage) and forms.is_place_of(excerpt.passage, response, span)
  }
}

spec fn status_of(
  response: Size,
  excerpts: [Excerpt],
  forms: FormLetters,
  set_aside: Set<Text>,
) -> Status {
  if not is_filed(response, excerpts, forms) { return :unfiled }
  if is_reviewed(response, excerpts, forms) { return :filed }

  is_waiting = any span: Span {
    forms.is_worth_reading(response, span, set_aside)
      and not is_settled(response, span, excerpts, forms)
  }

  if is_waiting { :remarks_unfiled } else { :filed }
}

// Setting wordings aside takes nobody off the unfiled list. It only stops a copy from waiting once
// each of its remarks is set aside, or was settled already.
pub proof fn setting_aside_hides_no_other_remark(
  response: Size,
  excerpts: [Excerpt],
  forms: FormLetters,
  set_aside: Set<Text>,
) {
  spec before = status_of(response, excerpts, forms, Set())
  spec after = status_of(response, excerpts, forms, set_aside)

  claim after == before
    or (before is :remarks_unfiled
      and after is :filed
      and forms.copies.get(response) is some(sent)
      and every sentence in sent.sentences {
        not sentence.is_added
          or set_aside.has(sentence.compared.wording)
          or is_settled(response, sentence.compared.span, excerpts, forms)
      })
}

fn statuses(
  excerpts: [Excerpt],
  response_count: Size,
  forms: FormLetters,
  set_aside: Set<Text>,
) -> List<Status> {
  claim result.size == response_count
  claim every at, status in result { status == status_of(at, excerpts, forms, set_aside) }

  filed = filed_responses(excerpts, response_count, forms)

  // Once the analyst files one of a writer's remarks, she has read the rest, as with any response.
  // But one that was filed from someone else's copy only settles itself.
  (reviewed, settled) = filed_remarks(excerpts, forms)
  List.filled_by(response_count, at => {
    if not filed[at] { return :unfiled }
    if reviewed.has(at) { return :filed }

    is_waiting = forms.worth_reading(at, set_aside).any(span => not settled.has((at, span)))
    if is_waiting { :remarks_unfiled } else { :filed }
  })
}

fn filed_responses(excerpts: [Excerpt], response_count: Size, forms: FormLetters) -> List<Bool> {
  claim result.size == response_count
  claim every at, filed in result { filed == is_filed(at, excerpts, forms) }

  var filed = List.filled(response_count, false)
  for done, excerpt in excerpts {
    counted = forms.responses_with(excerpt.passage)
    for index, at in counted {
      invariant every other, is_set in filed {
        is_set == (is_filed(other, excerpts[..done], forms) or counted[..index].has(other))
      }

      filed[at] = true
    }
  }

  filed
}

// Returns the copies that a remark was filed from, and every place that those remarks stand for.
fn filed_remarks(excerpts: [Excerpt], forms: FormLetters) -> (Set<Size>, Set<(Size, Span)>) {
  claim every at: Size { result.0.has(at) == is_reviewed(at, excerpts, forms) }
  claim every at: Size, span: Span {
    result.1.has((at, span)) == is_settled(at, span, excerpts, forms)
  }

  var reviewed = Set<Size>(), settled = Set<(Size, Span)>()
  for done, excerpt in excerpts {
    invariant every at: Size { reviewed.has(at) == is_reviewed(at, excerpts[..done], forms) }
    invariant every at: Size, span: Span {
      settled.has((at, span)) == is_settled(at, span, excerpts[..done], forms)
    }

    passage = excerpt.passage
    is_remark = forms.added_sentences(passage.response).any(span => span.overlaps(passage.span))
    prove is_remark == forms.is_remark(passage)
    if not is_remark { continue }

    reviewed.add(passage.response)
    settled.extend(places_of(passage, forms))
  }

  (reviewed, settled)
}

// Returns each place that a passage stands for, with its response.
fn places_of(passage: Passage, forms: FormLetters) -> List<(Size, Span)> {
  claim every at: Size, span: Span {
    result.has((at, span)) == forms.is_place_of(passage, at, span)
  }

  forms.responses_with(passage).flat_map(at => forms.places_in(at, passage).map(span => (at, span)))
}

pub fn Findings.responses_that_are(self, status: Status) -> List<Size> {
  claim every at in 0..@statuses.size { result.has(at) == (@statuses[at] == status) }

  var found = List<Size>()
  for at, actual in @statuses {
    if actual == status { found.push(at) }
  }

  found
}
