// Labels the form letters, and tells their wording from what each writer added or changed.
import ./comparison { Comparable }
import ./grouping { Group }
import ./joins { Joins }
import ./outline { Passage }
import ./prose { Span }
import ./responses { Respondent, Response }

// A shorter run of new words in a copied sentence is a rewording, and not a remark.
const min_remark_words = 5

pub data FormLetter {
  label: Text,
  // The positions of the responses that are copies of it, in order.
  copies: List<Size>,
  respondent_count: Size,
  // The copies of larger letters that have enough of this one to be copies of it, in order.
  also_in: List<Size> = [],
}

pub data Sentence {
  span: Span,
  // What the analyst's decisions know it by.
  wording: Text,
  // What's compared with other copies. Joined wordings have the same.
  words: Text,
  // The sentence that it answers, if it's an answer.
  lead: Span?,
  // A sentence is added unless more than half of the letter's senders have it.
  is_added: Bool,
  // This is the copy's letter, unless the sentence was added from a smaller one.
  letter: Size,
}

pub data LetterCopy {
  letter: Size,
  sentences: List<Sentence>,
  // The parts of the added sentences that the writer didn't get from the form or another sender.
  unshared: List<Span>,
  // The parts of those that didn't come from a smaller letter either.
  own_words: List<Span>,
}

pub type FormLetters {
  pub readonly letters: List<FormLetter> = [],
  // This has an entry for each response that's a copy.
  pub readonly copies: Map<Size, LetterCopy> = Map(),
}
  // A letter lists exactly the responses that are labeled with it, so none is a copy of two.
  claim every at, sent in @copies {
    sent.letter < @letters.size and @letters[sent.letter].copies.has(at)
  }

  claim every letter, form in @letters {
    every at in form.copies { @copies.get(at) is some(sent) and sent.letter == letter }
  }

pub fn FormLetters.find(
  responses: [Response],
  kept_apart: Set<Size> = Set(),
  joins: Joins = Joins {},
) -> FormLetters {
  // Which responses are copies doesn't depend on what's joined.
  claim result.letters.map(form => form.copies)
    == grouping.find(responses, kept_apart).map(group => group.members)
  claim every form in result.letters {
    grouping.is_group(form.copies, responses, kept_apart)
      and form.respondent_count == Set.of(form.copies.map(at => responses[at].respondent)).size
  }

  var letters = List<FormLetter>(), labeled = Map<Size, LetterCopy>()
  groups = grouping.find(responses, kept_apart)
  compared = comparison.sentences(responses, groups, joins)
  usages = List.filled_by(groups.size, at => Usage.new(responses, groups[at].members, compared[at]))
  for letter, Group { members: copies, also_in } in groups {
    invariant letters.size == letter
    invariant every done, form in letters { form.copies == groups[done].members }
    invariant every at, sent in labeled {
      sent.letter < letter and groups[sent.letter].members.has(at)
    }

    invariant every done in 0..letter {
      every at in groups[done].members { labeled.has(at) }
    }

    respondent_count = usages[letter].senders.size
    letters.push(FormLetter { label: label(letter), copies, respondent_count, also_in })
    for index, at in copies {
      held = [letter] + smaller_letters_in(at, groups)
      labeled[at] = LetterCopy.new(responses[at], compared[letter][index], held, usages)
    }
  }

  FormLetters { letters, copies: labeled }
}

fn smaller_letters_in(response: Size, groups: [Group]) -> List<Size> {
  var letters = List<Size>()
  for letter, group in groups {
    if group.also_in.has(response) { letters.push(letter) }
  }

  letters
}

// Counts as a spreadsheet's columns do: A to Z, and then AA.
fn label(position: Size) -> Text {
  last = Char(u8(Int('A') + position % 26))
  if position < 26 { "{last}" } else { "{label(position / 26 - 1)}{last}" }
}

// Who used each sentence and each phrase, among the senders of one form letter.
type Usage {
  senders: Set<Respondent> = Set(),
  sentences: Map<Text, Set<Respondent>> = Map(),
  phrases: Map<Text, Set<Respondent>> = Map(),
  // Each sentence that more than half of them have, with the plain words of each of its wordings.
  form: Map<Text, Map<Text, List<Text>>> = Map(),
  // The phrases of the form's joined wordings, however few of the senders have each.
  joined_phrases: Set<Text> = Set(),
}

fn Usage.new(responses: [Response], copies: [Size], compared: [List<Comparable>]) -> Usage {
  claim identical(result.senders, Set.of(copies.map(at => responses[at].respondent)))

  var usage = Usage { senders: Set.of(copies.map(at => responses[at].respondent)) }
  for index, at in copies {
    for Comparable { words, .. } in compared[index] {
      usage.sentences.get_or_insert(words, Set()).add(responses[at].respondent)
      if usage.is_majority(usage.sentences[words]) { usage.form[words] = Map() }
    }
  }

  for index, at in copies {
    response = responses[at]
    for Comparable { span, wording, words, .. } in compared[index] {
      plain = prose.plain_words(span.text_in(response.text))
      for phrase in prose.phrases(plain) {
        usage.phrases.get_or_insert(phrase, Set()).add(response.respondent)
      }

      if edit usage.form.get(words) is some(wordings) { wordings[wording] = plain }
    }
  }

  for _, wordings in usage.form {
    if wordings.size == 1 { continue }
    for _, plain in wordings { usage.joined_phrases.extend(prose.phrases(plain)) }
  }

  usage
}

fn Usage.is_majority(self, users: Set<Respondent>) -> Bool { users.size * 2 > @senders.size }

fn Usage.is_form_phrase(self, phrase: Text) -> Bool {
  (@phrases.get(phrase) is some(users) and @is_majority(users)) or @joined_phrases.has(phrase)
}

// `held` lists the letter that the response is a copy of, and then the smaller ones that are in it.
fn LetterCopy.new(
  response: Response,
  sentences: [Comparable],
  held: [Size],
  usages: [Usage],
) -> LetterCopy {
  claim result.letter == held[0]

  letter = held[0]
  var compared = LetterCopy { letter, sentences: [], unshared: [], own_words: [] }
  sent = Set.of(sentences.map(sentence => sentence.words))
  left_out = held.map(at => usages[at].left_out_of(sent))
  kept = held.map(at => usages[at].phrases_kept_in(response, sentences))

  for Comparable { span, wording, words, lead } in sentences {
    if usages[letter].form.has(words) {
      compared.sentences.push(Sentence { span, wording, words, lead, is_added: false, letter })
      continue
    }

    plain = prose.plain_words(span.text_in(response.text))
    likenesses = List.filled_by(held.size, at => {
      usage = usages[held[at]]
      Likeness {
        is_form: usage.form.has(words),
        is_shared: usage.sentences.get(words) is some(users)
          and users.any(user => user != response.respondent),
        is_copied: usage.copied_words(plain, left_out[at], kept[at]),
      }
    })

    closest = likenesses.find_max_by(likeness => likeness.rank()) else panic("it holds a letter")
    compared.sentences.push(Sentence {
      span,
      wording,
      words,
      lead,
      is_added: true,
      letter: held[closest],
    })

    compared.unshared += new_words(response.text, span, likenesses[..1])
    compared.own_words += new_words(response.text, span, likenesses)
  }

  compared
}

// What an added sentence has in common with one letter.
data Likeness {
  // Most of the letter's senders have it.
  is_form: Bool,
  // Another of them does.
  is_shared: Bool,
  // Whether each of its words comes from the form.
  is_copied: List<Bool>,
}

// A sentence belongs to the letter that it ranks highest for, or to the larger in a tie.
fn Likeness.rank(self) -> (Bool, Bool, Bool, Int) {
  copied = @is_copied.count(flag => flag)
  (@is_form, copied * 2 > @is_copied.size, @is_shared, copied)
}

// Returns the words of the form's sentences that a response lacks.
fn Usage.left_out_of(self, sent: Set<Text>) -> List<[Text]> {
  var left_out = List<[Text]>()
  for words, wordings in @form {
    if sent.has(words) { continue }
    for _, plain in wordings { left_out.push(plain) }
  }

  left_out
}

// Returns the phrases of the form's sentences that a response has, if it has any others to judge.
fn Usage.phrases_kept_in(self, response: Response, sentences: [Comparable]) -> Set<Text> {
  var kept = Set<Text>()
  if sentences.all(sentence => @form.has(sentence.words)) { return kept }

  for Comparable { span, words, .. } in sentences {
    if @form.has(words) {
      kept.extend(prose.phrases(prose.plain_words(span.text_in(response.text))))
    }
  }

  kept
}

// Says which of a sentence's words come from the form, which is none unless it's a rewording.
fn Usage.copied_words(self, plain: [Text], left_out: [[Text]], kept: Set<Text>) -> List<Bool> {
  var is_copied = List.filled(plain.size, false), is_rewording = false
  for first, phrase in prose.phrases(plain) {
    if not @is_form_phrase(phrase) { continue }
    for at in first..(first + prose.phrase_words) { is_copied[at] = true }

    // A writer who sent the form's sentence too is only naming the same thing.
    if not kept.has(phrase) { is_rewording = true }
  }

  if is_rewording { return is_copied }

  // One changed word can spoil every phrase of a short sentence.
  replaced = left_out.first_where(form => plain.count(word => form.has(word)) * 2 > plain.size)
    else return List.filled(plain.size, false)
  if is_copied.has(true) { is_copied } else { plain.map(word => replaced.has(word)) }
}

// Returns the whole sentence if it takes nothing from these letters, or else its long runs of new
// words.
fn new_words(text: Str, sentence: Span, likenesses: [Likeness]) -> List<Span> {
  if likenesses.any(likeness => likeness.is_shared) { return [] }
  if not likenesses.any(likeness => likeness.is_copied.has(true)) { return [sentence] }

  words = prose.words(sentence.text_in(text))
  is_copied = List.filled_by(words.size, at => likenesses.any(likeness => likeness.is_copied[at]))
  var runs = List<Span>(), first = 0
  for run in is_copied.chunks_by(flag => flag) {
    if not run[0] and run.size >= min_remark_words {
      runs.push(Span {
        start: sentence.start + words[first].start,
        end: sentence.start + words[first + run.size - 1].end,
      })
    }

    first += run.size
  }

  runs
}

// The two spans have a byte in common.
pub spec fn touches(first: Span, second: Span) -> Bool {
  max(first.start, second.start) < min(first.end, second.end)
}

// The response is a copy, and that's a sentence which its writer added or changed.
pub spec fn FormLetters.is_addition(self, response: Size, span: Span) -> Bool {
  @copies.get(response) is some(sent)
    and any sentence in sent.sentences { sentence.is_added and sentence.span == span }
}

// That's an addition whose wording isn't set aside.
pub spec fn FormLetters.is_worth_reading(
  self,
  response: Size,
  span: Span,
  set_aside: Set<Text>,
) -> Bool {
  @copies.get(response) is some(sent) and any sentence in sent.sentences {
    sentence.is_added and sentence.span == span and not set_aside.has(sentence.wording)
  }
}

// The passage touches a sentence that its writer added or changed.
pub spec fn FormLetters.is_remark(self, passage: Passage) -> Bool {
  any span: Span {
    @is_addition(passage.response, span) and touches(span, passage.span)
  }
}

// The passage is in a copy of a form letter, and has none of its writer's own words.
pub spec fn FormLetters.is_copied(self, passage: Passage) -> Bool {
  @copies.get(passage.response) is some(sent)
    and every span in sent.own_words { not touches(span, passage.span) }
}

// The passage is in a copy of a form letter, and has only what that letter's other senders have.
spec fn FormLetters.is_shared(self, passage: Passage) -> Bool {
  @copies.get(passage.response) is some(sent)
    and every span in sent.unshared { not touches(span, passage.span) }
}

// The sentences that a span touches, in order.
spec fn LetterCopy.touched_by(self, span: Span) -> [Sentence] {
  @sentences.filter(sentence => touches(sentence.span, span))
}

// Somewhere in `sent`, the second sentence comes after the first with only additions between them.
spec fn are_together(first: Sentence, second: Sentence, sent: [Sentence]) -> Bool {
  any after in 0..sent.size {
    sent[after].words == second.words and any before in 0..after {
      sent[before].words == first.words and are_additions(sent, before + 1, after)
    }
  }
}

spec fn are_additions(sent: [Sentence], from: Int, to: Int) -> Bool {
  every at, sentence in sent { not from <= at < to or sentence.is_added }
}

// `sent` has the wanted sentences in order, with only additions between them and the last at `end`.
spec fn ends_at(wanted: [Sentence], sent: [Sentence], end: Int) -> Bool {
  claim if result {
    every sentence in wanted {
      any twin in sent { twin.words == sentence.words }
    }
  }

  claim if result {
    every next in 1..wanted.size { are_together(wanted[next - 1], wanted[next], sent) }
  }

  last = wanted.last() else return false
  0 <= end < sent.size
    and sent[end].words == last.words
    and (wanted.size == 1 or any before in 0..end {
      ends_at(wanted[..(wanted.size - 1)], sent, before) and are_additions(sent, before + 1, end)
    })
}

// A passage counts for its own response. If it's shared, it also counts for each copy of that
// letter which has the sentences that it touches, together and in order.
pub spec fn FormLetters.counts_for(self, passage: Passage, response: Size) -> Bool {
  response == passage.response
    or (@is_shared(passage)
      and @copies.get(passage.response) is some(original)
      and @copies.get(response) is some(other)
      and other.letter == original.letter
      and any end in 0..other.sentences.size {
        ends_at(original.touched_by(passage.span), other.sentences, end)
      })
}

// In another copy, a passage stands for the whole sentences that match those that it touches.
pub spec fn FormLetters.is_place_of(self, passage: Passage, response: Size, span: Span) -> Bool {
  if response == passage.response { return span == passage.span }

  @counts_for(passage, response)
    and @copies.get(passage.response) is some(original)
    and @copies.get(response) is some(other)
    and any twin in other.sentences {
      twin.span == span and any sentence in original.sentences {
        touches(sentence.span, passage.span) and sentence.words == twin.words
      }
    }
}

// Returns what a writer added to a form letter or changed in it. It's empty for other responses.
pub fn FormLetters.added_sentences(self, response: Size) -> List<Span> {
  claim every span: Span { result.has(span) == @is_addition(response, span) }

  sent = @copies.get(response) else return []
  sent.sentences.filter_map(sentence => if sentence.is_added { sentence.span } else { none })
}

// Returns those of a response's additions that aren't set aside.
pub fn FormLetters.worth_reading(self, response: Size, set_aside: Set<Text>) -> List<Span> {
  claim every span: Span {
    result.has(span) == @is_worth_reading(response, span, set_aside)
  }

  sent = @copies.get(response) else return []
  sent.sentences.filter_map(sentence => {
    if sentence.is_added and not set_aside.has(sentence.wording) { sentence.span } else { none }
  })
}

// Returns the others. Setting a wording aside has no effect where it's form.
pub fn FormLetters.set_aside_in(self, response: Size, set_aside: Set<Text>) -> List<Span> {
  sent = @copies.get(response) else return []
  sent.sentences.filter_map(sentence => {
    if sentence.is_added and set_aside.has(sentence.wording) { sentence.span } else { none }
  })
}

// Returns the copy that has the most of the form's sentences, and then the fewest added ones.
pub fn FormLetters.typical_copy(self, letter: Size) -> Size {
  typical = @letters[letter].copies.min_by(at => {
    added = @added_sentences(at).size
    (added - @copies[at].sentences.size, added)
  })

  typical else panic("a form letter has copies")
}

// Says how many sent a letter, as in "412 copies from 410 respondents, 37 with additions".
pub fn FormLetters.summary(self, letter: Size, set_aside: Set<Text>) -> Text {
  form = @letters[letter]
  changed = form.copies.count(at => not @worth_reading(at, set_aside).is_empty())
  "{form.copies.size} copies from {form.respondent_count} respondents, {changed} with additions"
}

// Returns the form letter that a passage was copied from, or none if its writer had a hand in it.
pub fn FormLetters.source_of(self, passage: Passage) -> Size? {
  claim (result is not none) == @is_copied(passage)

  // It's the response's own letter, unless the passage touches only the sentences of smaller ones.
  claim if result is some(letter) and @copies.get(passage.response) is some(sent) {
    touched = sent.touched_by(passage.span).map(sentence => sentence.letter)
    if touched.is_empty() or touched.has(sent.letter) {
      letter == sent.letter
    } else {
      touched.has(letter) and every other in touched { letter <= other }
    }
  }

  sent = try @copies.get(passage.response)
  if sent.own_words.any(span => span.overlaps(passage.span)) { return none }

  letters = sent.sentences_in(passage.span).map(sentence => sentence.letter)
  if letters.has(sent.letter) { sent.letter } else { letters.min() else sent.letter }
}

// Returns the copy that a passage is in, or none if no other copy can count for the passage.
fn FormLetters.copy_sharing(self, passage: Passage) -> read LetterCopy? {
  sent = try @copies.get(passage.response)
  if sent.unshared.any(span => span.overlaps(passage.span)) { return none }

  sent
}

// Returns the responses that a passage counts for: its own, and each copy that has the same words.
pub fn FormLetters.responses_with(self, passage: Passage) -> List<Size> {
  claim every at: Size { result.has(at) == @counts_for(passage, at) }

  // Its writer is never dropped.
  claim result.has(passage.response)

  // Nobody else is counted, unless they sent every sentence that the passage touches.
  claim every at in result {
    at == passage.response
      or (@copies.get(passage.response) is some(original)
        and @copies.get(at) is some(other)
        and every sentence in original.sentences {
          not sentence.span.overlaps(passage.span)
            or any twin in other.sentences { twin.words == sentence.words }
        })
  }

  // Nor if they put one of those, such as an answer, after some other sentence of the form.
  claim every at in result {
    at == passage.response
      or (@copies.get(passage.response)?.touched_by(passage.span) is some(filed)
        and @copies.get(at) is some(other)
        and every next in 1..filed.size {
          are_together(filed[next - 1], filed[next], other.sentences)
        })
  }

  original = @copy_sharing(passage) else return [passage.response]
  filed = original.sentences_in(passage.span)
  @letters[original.letter].copies.filter(
    at => at == passage.response or @copies[at].repeats(filed)
  )
}

pub fn LetterCopy.sentences_in(self, span: Span) -> List<Sentence> {
  claim result == @touched_by(span)

  @sentences.filter(sentence => sentence.span.overlaps(span))
}

// Whole sentences are compared, so that a copy that says "I do not oppose this" isn't counted for
// the excerpt "oppose this".
fn LetterCopy.repeats(self, wanted: [Sentence]) -> Bool {
  claim result == any end in 0..@sentences.size { ends_at(wanted, @sentences, end) }

  // A copy may have a sentence twice, so this keeps every place where those so far can end.
  var is_end = List.filled(@sentences.size, false)
  for done, next in wanted {
    invariant every at, flag in is_end { flag == ends_at(wanted[..done], @sentences, at) }

    var can_follow = false
    for at, sentence in @sentences {
      invariant can_follow == any before in 0..at {
        ends_at(wanted[..done], @sentences, before) and are_additions(@sentences, before + 1, at)
      }

      was_end = replace(edit is_end[at], (done == 0 or can_follow) and sentence.words == next.words)
      can_follow = was_end or (can_follow and sentence.is_added)
    }
  }

  is_end.has(true)
}

// Returns where a response has the passage, which is nowhere if the passage doesn't count for it.
pub fn FormLetters.places_in(self, response: Size, passage: Passage) -> List<Span> {
  claim every span: Span { result.has(span) == @is_place_of(passage, response, span) }
  claim result.is_empty() == not @counts_for(passage, response)

  if response == passage.response { return [passage.span] }

  original = @copy_sharing(passage) else return []
  other = @copies.get(response) else return []
  if other.letter != original.letter { return [] }

  filed = original.sentences_in(passage.span)
  if not other.repeats(filed) { return [] }

  other.sentences
    .filter(sentence => filed.any(twin => twin.words == sentence.words))
    .map(sentence => sentence.span)
}
