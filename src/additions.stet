// Tells what a writer added to a form letter, and which of that is their own and not a rewording.
part of form_letters

// A shorter run of new words in a copied sentence is a rewording, and not a remark.
const min_remark_words = 5

// Who used each row and each phrase, among the senders of one form letter.
type Usage {
  senders: Set<Respondent> = Set(),
  rows: Map<Text, Set<Respondent>> = Map(),
  phrases: Map<Text, Set<Respondent>> = Map(),
  // Each row that more than half of them have, with the plain words of each of its wordings.
  form: Map<Text, Map<Text, List<Text>>> = Map(),
  // The phrases of the form's joined wordings, however few of the senders have each.
  joined_phrases: Set<Text> = Set(),
}

fn Usage.new(responses: [Response], copies: [Size], compared: [List<Comparable>]) -> Usage {
  claim identical(result.senders, Set.of(copies.map(at => responses[at].respondent)))

  var usage = Usage { senders: Set.of(copies.map(at => responses[at].respondent)) }
  for index, at in copies {
    for Comparable { row, .. } in compared[index] {
      usage.rows.get_or_insert(row, Set()).add(responses[at].respondent)
      if usage.is_majority(usage.rows[row]) { usage.form[row] = Map() }
    }
  }

  for index, at in copies {
    response = responses[at]
    for Comparable { span, wording, row, .. } in compared[index] {
      plain = prose.plain_words(span.text_in(response.text))
      for phrase in prose.phrases(plain) {
        usage.phrases.get_or_insert(phrase, Set()).add(response.respondent)
      }

      if edit usage.form.get(row) is some(wordings) { wordings[wording] = plain }
    }
  }

  for _, wordings in usage.form {
    if wordings.size == 1 { continue }
    for _, plain in wordings { usage.joined_phrases.extend(prose.phrases(plain)) }
  }

  usage
}

fn Usage.is_majority(self, users: Set<Respondent>) -> Bool { users.size * 2 > @senders.size }

fn Usage.is_form_phrase(self, phrase: Text) -> Bool {
  (@phrases.get(phrase) is some(users) and @is_majority(users)) or @joined_phrases.has(phrase)
}

// `held` lists the letter that the response is a copy of, and then the smaller ones that are in it.
fn LetterCopy.new(
  response: Response,
  sentences: [Comparable],
  held: [Size],
  usages: [Usage],
) -> LetterCopy {
  claim result.letter == held[0]

  letter = held[0]
  var judged = LetterCopy { letter, sentences: [], unshared: [], own_words: [] }
  sent = Set.of(sentences.map(sentence => sentence.row))
  left_out = held.map(at => usages[at].left_out_of(sent))
  kept = held.map(at => usages[at].phrases_kept_in(response, sentences))

  for compared in sentences {
    Comparable { span, row, .. } = compared
    if usages[letter].form.has(row) {
      judged.sentences.push(Sentence { compared, is_added: false, letter })
      continue
    }

    plain = prose.plain_words(span.text_in(response.text))
    likenesses = List.filled_by(held.size, at => {
      usage = usages[held[at]]
      Likeness {
        is_form: usage.form.has(row),
        is_shared: usage.rows.get(row) is some(users)
          and users.any(user => user != response.respondent),
        is_copied: usage.copied_words(plain, left_out[at], kept[at]),
      }
    })

    closest = likenesses.find_max_by(likeness => likeness.rank()) else panic("it holds a letter")
    judged.sentences.push(Sentence { compared, is_added: true, letter: held[closest] })
    judged.unshared += new_words(response.text, span, likenesses[..1])
    judged.own_words += new_words(response.text, span, likenesses)
  }

  judged
}

// What an added sentence has in common with one letter.
data Likeness {
  // Most of the letter's senders have it.
  is_form: Bool,
  // Another of them does.
  is_shared: Bool,
  // Whether each of its words comes from the form.
  is_copied: List<Bool>,
}

// A sentence belongs to the letter that it ranks highest for, or to the larger in a tie.
fn Likeness.rank(self) -> (Bool, Bool, Bool, Int) {
  copied = @is_copied.count(flag => flag)
  (@is_form, copied * 2 > @is_copied.size, @is_shared, copied)
}

// Returns the words of the form's sentences that a response lacks.
fn Usage.left_out_of(self, sent: Set<Text>) -> List<[Text]> {
  var left_out = List<[Text]>()
  for row, wordings in @form {
    if sent.has(row) { continue }
    for _, plain in wordings { left_out.push(plain) }
  }

  left_out
}

// Returns the phrases of the form's sentences that a response has, if it has any others to judge.
fn Usage.phrases_kept_in(self, response: Response, sentences: [Comparable]) -> Set<Text> {
  var kept = Set<Text>()
  if sentences.all(sentence => @form.has(sentence.row)) { return kept }

  for Comparable { span, row, .. } in sentences {
    if @form.has(row) {
      kept.extend(prose.phrases(prose.plain_words(span.text_in(response.text))))
    }
  }

  kept
}

// Says which of a sentence's words come from the form, which is none unless it's a rewording.
fn Usage.copied_words(self, plain: [Text], left_out: [[Text]], kept: Set<Text>) -> List<Bool> {
  var is_copied = List.filled(plain.size, false), is_rewording = false
  for first, phrase in prose.phrases(plain) {
    if not @is_form_phrase(phrase) { continue }
    for at in first..(first + prose.phrase_words) { is_copied[at] = true }

    // A writer who sent the form's sentence too is only naming the same thing.
    if not kept.has(phrase) { is_rewording = true }
  }

  if is_rewording { return is_copied }

  // One changed word can spoil every phrase of a short sentence.
  replaced = left_out.first_where(form => plain.count(word => form.has(word)) * 2 > plain.size)
    else return List.filled(plain.size, false)
  if is_copied.has(true) { is_copied } else { plain.map(word => replaced.has(word)) }
}

// Returns the whole sentence if it takes nothing from these letters, or else its long runs of new
// words.
fn new_words(text: Str, sentence: Span, likenesses: [Likeness]) -> List<Span> {
  if likenesses.any(likeness => likeness.is_shared) { return [] }
  if not likenesses.any(likeness => likeness.is_copied.has(true)) { return [sentence] }

  words = prose.words(sentence.text_in(text))
  is_copied = List.filled_by(words.size, at => likenesses.any(likeness => likeness.is_copied[at]))
  var runs = List<Span>(), first = 0
  for run in is_copied.chunks_by(flag => flag) {
    if not run[0] and run.size >= min_remark_words {
      runs.push(Span {
        start: sentence.start + words[first].start,
        end: sentence.start + words[first + run.size - 1].end,
      })
    }

    first += run.size
  }

  runs
}

// The response is a copy, and that's a sentence which its writer added or changed.
pub spec fn FormLetters.is_addition(self, response: Size, span: Span) -> Bool {
  @copies.get(response) is some(sent)
    and any sentence in sent.sentences { sentence.is_added and sentence.compared.span == span }
}

// That's an addition whose wording isn't set aside.
pub spec fn FormLetters.is_worth_reading(
  self,
  response: Size,
  span: Span,
  set_aside: Set<Text>,
) -> Bool {
  @copies.get(response) is some(sent) and any sentence in sent.sentences {
    sentence.is_added
      and sentence.compared.span == span
      and not set_aside.has(sentence.compared.wording)
  }
}

// The passage touches a sentence that its writer added or changed.
pub spec fn FormLetters.is_remark(self, passage: Passage) -> Bool {
  any span: Span {
    @is_addition(passage.response, span) and touches(span, passage.span)
  }
}

// The passage is in a copy of a form letter, and has none of its writer's own words.
pub spec fn FormLetters.is_copied(self, passage: Passage) -> Bool {
  @copies.get(passage.response) is some(sent)
    and every span in sent.own_words { not touches(span, passage.span) }
}

// Returns what a writer added to a form letter or changed in it. It's empty for other responses.
pub fn FormLetters.added_sentences(self, response: Size) -> List<Span> {
  claim every span: Span { result.has(span) == @is_addition(response, span) }

  sent = @copies.get(response) else return []
  sent.sentences.filter_map((Sentence { compared, is_added, .. }) => {
    if is_added { compared.span } else { none }
  })
}

// Returns those of a response's additions that aren't set aside.
pub fn FormLetters.worth_reading(self, response: Size, set_aside: Set<Text>) -> List<Span> {
  claim every span: Span {
    result.has(span) == @is_worth_reading(response, span, set_aside)
  }

  sent = @copies.get(response) else return []
  sent.sentences.filter_map((Sentence { compared, is_added, .. }) => {
    if is_added and not set_aside.has(compared.wording) { compared.span } else { none }
  })
}

// Returns the others. Setting a wording aside has no effect where it's form.
pub fn FormLetters.set_aside_in(self, response: Size, set_aside: Set<Text>) -> List<Span> {
  sent = @copies.get(response) else return []
  sent.sentences.filter_map((Sentence { compared, is_added, .. }) => {
    if is_added and set_aside.has(compared.wording) { compared.span } else { none }
  })
}

// Returns the form letter that a passage was copied from, or none if its writer had a hand in it.
pub fn FormLetters.source_of(self, passage: Passage) -> Size? {
  claim (result is not none) == @is_copied(passage)

  // It's the response's own letter, unless the passage touches only the sentences of smaller ones.
  claim if result is some(letter) and @copies.get(passage.response) is some(sent) {
    touched = sent.touched_by(passage.span).map(sentence => sentence.letter)
    if touched.is_empty() or touched.has(sent.letter) {
      letter == sent.letter
    } else {
      touched.has(letter) and every other in touched { letter <= other }
    }
  }

  sent = try @copies.get(passage.response)
  if sent.own_words.any(span => span.overlaps(passage.span)) { return none }

  letters = sent.sentences_in(passage.span).map(sentence => sentence.letter)
  if letters.has(sent.letter) { sent.letter } else { letters.min() else sent.letter }
}
