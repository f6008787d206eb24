// What the filing shows so far: each theme's counts, and the responses that are still waiting.
import ./form_letters { FormLetters }
import ./outline { Excerpt, Outline }
import ./prose { Span }
import ./responses { Respondent, Response }
import ./tally { Tally, Vote }

// The respondents whom one form letter brings to a theme.
pub data LetterShare { letter: Size, respondent_count: Size }

// These include the themes beneath.
pub data ThemeCounts { with_copies: Tally, without_copies: Tally, letters: List<LetterShare> }

pub type Status =
  | unfiled
  | remarks_unfiled  // The form letter is filed, but not what this writer added to it.
  | filed

pub data Findings { themes: List<ThemeCounts>, statuses: List<Status> }

pub fn Findings.new(responses: [Response], forms: FormLetters, outline: Outline) -> Findings {
  votes = outline.themes.map(theme => votes_for(theme.excerpts, responses, forms))
  themes = List.filled_by(votes.size, at => {
    beneath = votes[at..(at + outline.branch(at).size)].flat_map(own => copy own)
    ThemeCounts.new(beneath, responses.size)
  })

  excerpts = outline.themes.flat_map(theme => copy theme.excerpts)
  Findings { themes, statuses: statuses(excerpts, responses.size, forms) }
}

fn votes_for(excerpts: [Excerpt], responses: [Response], forms: FormLetters) -> List<Vote> {
  excerpts.flat_map(excerpt => {
    letter = forms.source_of(excerpt.passage)
    forms.responses_with(excerpt.passage)
      .map(at => Vote { respondent: responses[at].respondent, stance: excerpt.stance, letter })
  })
}

fn ThemeCounts.new(votes: [Vote], population: Size) -> ThemeCounts {
  var senders = Map<Size, Set<Respondent>>()
  for vote in votes {
    if vote.letter is some(letter) { senders.get_or_insert(letter, Set()).add(vote.respondent) }
  }

  ThemeCounts {
    with_copies: Tally.of(votes, population),
    without_copies: Tally.of(tally.without_copies(votes), population),
    letters: senders
      .map((letter, group) => LetterShare { letter, respondent_count: group.size })
      .sorted_by(share => (-share.respondent_count, share.letter)),
  }
}

// Says how form letters are behind what looks like a groundswell, if they are.
pub fn ThemeCounts.warning(self) -> Text? {
  if lead(@with_copies) != lead(@without_copies) {
    return "With the copies {lead(@with_copies)}, but without them {lead(@without_copies)}."
  }

  copies = @with_copies.respondents - @without_copies.respondents
  if copies * 2 <= @with_copies.respondents { return none }

  "{copies} of these {@with_copies.respondents} respondents are here only through copies of a form letter."
}

fn lead(counted: Tally) -> Str {
  match (counted.support - counted.oppose).sign() {
    1 => "support leads"
    -1 => "opposition leads"
    else => "it's a tie"
  }
}

fn statuses(excerpts: [Excerpt], response_count: Size, forms: FormLetters) -> List<Status> {
  var found = List<Status>.filled(response_count, :unfiled)

  // Once the analyst files one of a writer's remarks, she has read the rest, as with any response.
  // But one that was filed from someone else's copy only settles itself.
  var reviewed = Set<Size>(), settled = Set<(Size, Span)>()
  for excerpt in excerpts {
    passage = excerpt.passage
    is_remark = forms.added_sentences(passage.response).any(span => span.overlaps(passage.span))
    if is_remark { reviewed.add(passage.response) }
    for at in forms.responses_with(passage) {
      found[at] = :filed
      if is_remark {
        settled.extend(forms.places_in(at, passage).map(span => (at, span)))
      }
    }
  }

  for at in 0..response_count {
    if found[at] is :unfiled or reviewed.has(at) { continue }
    if forms.added_sentences(at).any(span => not settled.has((at, span))) {
      found[at] = :remarks_unfiled
    }
  }

  found
}

pub fn Findings.responses_that_are(self, status: Status) -> List<Size> {
  claim every at in 0..@statuses.size { result.has(at) == (@statuses[at] == status) }

  var found = List<Size>()
  for at, actual in @statuses {
    if actual == status { found.push(at) }
  }

  found
}
