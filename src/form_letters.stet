// Labels the form letters and their copies.
//
// additions.stet tells what each writer added, and sharing.stet says whom an excerpt counts for.
part additions, sharing

import ./comparison { Comparable }
import ./grouping { Group }
import ./joins { Joins }
import ./outline { Passage }
import ./prose { Span }
import ./responses { Respondent, Response }

pub data FormLetter {
  label: Text,
  // The positions of the responses that are copies of it, in order.
  copies: List<Size>,
  respondent_count: Size,
  // The copies of larger letters that have enough of this one to be copies of it, in order.
  also_in: List<Size> = [],
}

// A sentence of a copy, and where its writer got it.
pub data Sentence {
  compared: Comparable,
  // A sentence is added unless more than half of the letter's senders have it.
  is_added: Bool,
  // This is the copy's letter, unless the sentence was added from a smaller one.
  letter: Size,
}

pub data LetterCopy {
  letter: Size,
  sentences: List<Sentence>,
  // The parts of the added sentences that the writer didn't get from the form or another sender.
  unshared: List<Span>,
  // The parts of those that didn't come from a smaller letter either.
  own_words: List<Span>,
}

// The two spans have a byte in common.
pub spec fn touches(first: Span, second: Span) -> Bool {
  max(first.start, second.start) < min(first.end, second.end)
}

// The sentences that a span touches, in order.
spec fn LetterCopy.touched_by(self, span: Span) -> [Sentence] {
  @sentences.filter(sentence => touches(sentence.compared.span, span))
}

pub fn LetterCopy.sentences_in(self, span: Span) -> List<Sentence> {
  claim result == @touched_by(span)

  @sentences.filter(sentence => sentence.compared.span.overlaps(span))
}

pub type FormLetters {
  pub readonly letters: List<FormLetter> = [],
  // This has an entry for each response that's a copy.
  pub readonly copies: Map<Size, LetterCopy> = Map(),
}
  // A letter lists exactly the responses that are labeled with it, so none is a copy of two.
  claim every at, sent in @copies {
    sent.letter < @letters.size and @letters[sent.letter].copies.has(at)
  }

  claim every letter, form in @letters {
    every at in form.copies { @copies.get(at) is some(sent) and sent.letter == letter }
  }

pub fn FormLetters.find(
  responses: [Response],
  kept_apart: Set<Size> = Set(),
  joins: Joins = Joins {},
) -> FormLetters {
  // Which responses are copies doesn't depend on what's joined.
  claim result.letters.map(form => form.copies)
    == grouping.find(responses, kept_apart).map(group => group.members)
  claim every form in result.letters {
    grouping.is_group(form.copies, responses, kept_apart)
      and form.respondent_count == Set.of(form.copies.map(at => responses[at].respondent)).size
  }

  var letters = List<FormLetter>(), labeled = Map<Size, LetterCopy>()
  groups = grouping.find(responses, kept_apart)
  compared = comparison.sentences(responses, groups, joins)
  usages = List.filled_by(groups.size, at => Usage.new(responses, groups[at].members, compared[at]))
  for letter, Group { members: copies, also_in } in groups {
    invariant letters.size == letter
    invariant every done, form in letters { form.copies == groups[done].members }
    invariant every at, sent in labeled {
      sent.letter < letter and groups[sent.letter].members.has(at)
    }

    invariant every done in 0..letter {
      every at in groups[done].members { labeled.has(at) }
    }

    respondent_count = usages[letter].senders.size
    letters.push(FormLetter { label: label(letter), copies, respondent_count, also_in })
    for index, at in copies {
      held = [letter] + smaller_letters_in(at, groups)
      labeled[at] = LetterCopy.new(responses[at], compared[letter][index], held, usages)
    }
  }

  FormLetters { letters, copies: labeled }
}

fn smaller_letters_in(response: Size, groups: [Group]) -> List<Size> {
  var letters = List<Size>()
  for letter, group in groups {
    if group.also_in.has(response) { letters.push(letter) }
  }

  letters
}

// Counts as a spreadsheet's columns do: A to Z, and then AA.
fn label(position: Size) -> Text {
  last = Char(u8(Int('A') + position % 26))
  if position < 26 { "{last}" } else { "{label(position / 26 - 1)}{last}" }
}

// Returns the copy that has the most of the form's sentences, and then the fewest added ones.
pub fn FormLetters.typical_copy(self, letter: Size) -> Size {
  typical = @letters[letter].copies.min_by(at => {
    added = @added_sentences(at).size
    (added - @copies[at].sentences.size, added)
  })

  typical else panic("a form letter has copies")
}

// Says how many sent a letter, as in "412 copies from 410 respondents, 37 with additions".
pub fn FormLetters.summary(self, letter: Size, set_aside: Set<Text>) -> Text {
  form = @letters[letter]
  changed = form.copies.count(at => not @worth_reading(at, set_aside).is_empty())
  "{form.copies.size} copies from {form.respondent_count} respondents, {changed} with additions"
}
