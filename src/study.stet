// The responses, the analyst's work on them, and all that follows from those.
import ./findings { Findings }
import ./form_letters { FormLetter, FormLetters }
import ./joins { Joins }
import ./outline { Outline, Passage, Stance }
import ./prose { Span }
import ./responses { Respondent, Response, Word }

// What the analyst has decided about the form letters.
pub data Decisions {
  // The responses that she has said aren't copies, however much they look like one.
  kept_apart: Set<Size> = Set(),
  joins: Frozen<Joins> = Frozen.of(Joins {}),
  // The wordings that she has said hold nothing to file.
  set_aside: Frozen<Set<Text>> = Frozen.of(Set<Text>()),
}

// A Study is copied for every key and every step of undo, so its large parts are Frozen.
pub type Study {
  pub readonly responses: Frozen<List<Response>>,
  pub readonly outline: Frozen<Outline>,
  pub readonly decisions: Decisions,
  pub readonly forms: Frozen<FormLetters>,
  pub readonly findings: Frozen<Findings>,
}
  // What's shown and reported is never out of date.
  claim identical(
    @forms.value,
    FormLetters.find(@responses.value, @decisions.kept_apart, @decisions.joins.value),
  )
  claim @findings.value
    == Findings.new(@responses.value, @forms.value, @outline.value, @decisions.set_aside.value)

pub fn Study.new(take received: List<Response>) -> Study {
  Study.resume(Frozen.of(received), Frozen.of(Outline.new()), Decisions {})
}

pub fn Study.resume(
  received: Frozen<List<Response>>,
  themes: Frozen<Outline>,
  decisions: Decisions,
) -> Study {
  claim result.responses == received and result.outline == themes
  claim identical(result.decisions, decisions)

  forms = FormLetters.find(received.value, decisions.kept_apart, decisions.joins.value)
  found = Findings.new(received.value, forms, themes.value, decisions.set_aside.value)
  Study {
    responses: received,
    outline: themes,
    decisions,
    forms: Frozen.of(forms),
    findings: Frozen.of(found),
  }
}

pub fn Study.with_outline(self, take themes: Outline) -> Study {
  claim result.outline.value == old themes
  claim result.responses == @responses and identical(result.decisions, @decisions)

  found = Findings.new(@responses.value, @forms.value, themes, @decisions.set_aside.value)
  Study { ..self, outline: Frozen.of(themes), findings: Frozen.of(found) }
}

pub fn Study.with_kept_apart(self, kept_apart: Set<Size>) -> Study {
  claim result.responses == @responses and result.outline == @outline
  claim identical(result.decisions, Decisions { ..@decisions, kept_apart })

  Study.resume(@responses, @outline, Decisions { ..@decisions, kept_apart })
}

pub fn Study.with_joins(self, joins: Joins) -> Study {
  // No excerpt changes, and so no quotation does.
  claim result.responses == @responses and result.outline == @outline
  claim identical(result.decisions, Decisions { ..@decisions, joins: Frozen.of(joins) })

  Study.resume(@responses, @outline, Decisions { ..@decisions, joins: Frozen.of(joins) })
}

// This needn't find the form letters again.
pub fn Study.with_set_aside(self, wordings: Set<Text>) -> Study {
  claim result.responses == @responses and result.outline == @outline
  claim identical(result.forms, @forms)
  claim identical(result.decisions, Decisions { ..@decisions, set_aside: Frozen.of(wordings) })

  decisions = Decisions { ..@decisions, set_aside: Frozen.of(wordings) }
  found = Findings.new(@responses.value, @forms.value, @outline.value, wordings)
  Study { ..self, decisions, findings: Frozen.of(found) }
}

pub fn Study.without_joins(self) -> Study {
  if @decisions.joins.names.is_empty() { self } else { @with_joins(Joins {}) }
}

pub fn Study.response(self, at: Size) -> read Response { @responses.value[at] }

pub fn Study.quotation(self, passage: Passage) -> Str {
  claim result.bytes
    == @responses.value[passage.response].text.bytes[passage.span.start..passage.span.end]

  passage.span.text_in(@responses.value[passage.response].text)
}

pub fn Study.respondents_for(self, passage: Passage) -> Set<Respondent> {
  Set.of(@forms.value.responses_with(passage).map(at => @response(at).respondent))
}

// Says whom a passage counts for, as in "form letter A, 412 respondents" or "Ann Lee".
pub fn Study.speakers(self, passage: Passage) -> Text {
  letter = @forms.value.source_of(passage) else return @response(passage.response).sender()
  senders = @respondents_for(passage)
  "form letter {@forms.letters[letter].label}, {senders.size.with_noun("respondent", "respondents")}"
}

// Two passages are the same if they're the same words of a form letter, in two of its copies. Whole
// sentences may be in different wordings, if those are joined.
pub fn Study.is_same_passage(self, first: Passage, second: Passage) -> Bool {
  if first.response == second.response { return first == second }

  @forms.value.places_in(second.response, first).any(span => span.overlaps(second.span))
    and @forms.value.places_in(first.response, second).any(span => span.overlaps(first.span))
    and (@unsigned_words(first) == @unsigned_words(second) or @parts(first) == @parts(second))
}

fn Study.unsigned_words(self, passage: Passage) -> List<Text> {
  words_in(passage.span, @response(passage.response).words())
}

// Returns a passage in a copy as its whole sentences, and the words that it has of any other.
fn Study.parts(self, passage: Passage) -> List<Text> {
  words = @response(passage.response).words()
  @forms.copies[passage.response].sentences_in(passage.span).flat_map(sentence => {
    taken = words_in(passage.span, words.filter(word => word.span.overlaps(sentence.compared.span)))
    if taken == words_in(sentence.compared.span, words) { [sentence.compared.row] } else { taken }
  })
}

fn words_in(span: Span, words: [Word]) -> List<Text> {
  words.filter(word => word.span.overlaps(span) and not word.is_name).map(word => word.plain)
}

pub fn Study.worth_reading(self, response: Size) -> List<Span> {
  @forms.value.worth_reading(response, @decisions.set_aside.value)
}

pub fn Study.set_aside_in(self, response: Size) -> List<Span> {
  @forms.value.set_aside_in(response, @decisions.set_aside.value)
}

// Returns the form letter that a response is a copy of.
pub fn Study.letter_of(self, response: Size) -> read FormLetter? {
  @forms.letters[(try @forms.copies.get(response)).letter]
}

// Returns the responses that count in some theme here, but not in that theme in `regrouped`.
pub fn Study.responses_lost_in(self, regrouped: Study) -> Set<Size> {
  require regrouped.outline == @outline

  after = regrouped.responses_by_theme()
  var lost = Set<Size>()
  for at, before in @responses_by_theme() { lost.add_all(before.difference(after[at])) }
  lost
}

// Returns the responses that count in each theme, which includes the themes beneath it.
fn Study.responses_by_theme(self) -> List<Set<Size>> {
  var counted = List.filled(@outline.themes.size, Set<Size>())
  for at, theme in reverse @outline.themes {
    for excerpt in theme.excerpts {
      counted[at].extend(@forms.value.responses_with(excerpt.passage))
    }

    if @outline.value.parent(at) is some(above) { counted[above].add_all(counted[at]) }
  }

  counted
}

pub data Filing { span: Span, theme: Size, stance: Stance }

// Returns what's filed from a response, which includes what was filed from other copies of it.
pub fn Study.filings_in(self, response: Size) -> List<Filing> {
  var filings = List<Filing>()
  for at, theme in @outline.themes {
    for excerpt in theme.excerpts {
      for span in @forms.value.places_in(response, excerpt.passage) {
        filings.push(Filing { span, theme: at, stance: excerpt.stance })
      }
    }
  }

  filings
}
