// Says whom an excerpt counts for: its writer, and the copies of that letter which share its
// sentences.
part of form_letters

// The passage is in a copy of a form letter, and has only what that letter's other senders have.
spec fn FormLetters.is_shared(self, passage: Passage) -> Bool {
  @copies.get(passage.response) is some(sent)
    and every span in sent.unshared { not touches(span, passage.span) }
}

// Somewhere in `sent`, the second sentence comes after the first with only additions between them.
spec fn are_together(first: Sentence, second: Sentence, sent: [Sentence]) -> Bool {
  any after in 0..sent.size {
    sent[after].compared.row == second.compared.row and any before in 0..after {
      sent[before].compared.row == first.compared.row and are_additions(sent, before + 1, after)
    }
  }
}

spec fn are_additions(sent: [Sentence], from: Int, to: Int) -> Bool {
  every at, sentence in sent { not from <= at < to or sentence.is_added }
}

// `sent` has the wanted sentences in order, with only additions between them and the last at `end`.
spec fn ends_at(wanted: [Sentence], sent: [Sentence], end: Int) -> Bool {
  claim if result {
    every sentence in wanted {
      any twin in sent { twin.compared.row == sentence.compared.row }
    }
  }

  claim if result {
    every next in 1..wanted.size { are_together(wanted[next - 1], wanted[next], sent) }
  }

  last = wanted.last() else return false
  0 <= end < sent.size
    and sent[end].compared.row == last.compared.row
    and (wanted.size == 1 or any before in 0..end {
      ends_at(wanted[..(wanted.size - 1)], sent, before) and are_additions(sent, before + 1, end)
    })
}

// A passage counts for its own response. If it's shared, it also counts for each copy of that
// letter which has the sentences that it touches, together and in order.
pub spec fn FormLetters.counts_for(self, passage: Passage, response: Size) -> Bool {
  response == passage.response
    or (@is_shared(passage)
      and @copies.get(passage.response) is some(original)
      and @copies.get(response) is some(other)
      and other.letter == original.letter
      and any end in 0..other.sentences.size {
        ends_at(original.touched_by(passage.span), other.sentences, end)
      })
}

// In another copy, a passage stands for the whole sentences that match those that it touches.
pub spec fn FormLetters.is_place_of(self, passage: Passage, response: Size, span: Span) -> Bool {
  if response == passage.response { return span == passage.span }

  @counts_for(passage, response)
    and @copies.get(passage.response) is some(original)
    and @copies.get(response) is some(other)
    and any twin in other.sentences {
      twin.compared.span == span and any sentence in original.sentences {
        touches(sentence.compared.span, passage.span) and sentence.compared.row == twin.compared.row
      }
    }
}

// Returns the copy that a passage is in, or none if no other copy can count for the passage.
fn FormLetters.copy_sharing(self, passage: Passage) -> read LetterCopy? {
  sent = try @copies.get(passage.response)
  if sent.unshared.any(span => span.overlaps(passage.span)) { return none }

  sent
}

// Returns the responses that a passage counts for: its own, and each copy that has the same words.
pub fn FormLetters.responses_with(self, passage: Passage) -> List<Size> {
  claim every at: Size { result.has(at) == @counts_for(passage, at) }

  // Its writer is never dropped.
  claim result.has(passage.response)

  // Nobody else is counted, unless they sent every sentence that the passage touches.
  claim every at in result {
    at == passage.response
      or (@copies.get(passage.response) is some(original)
        and @copies.get(at) is some(other)
        and every sentence in original.sentences {
          not sentence.compared.span.overlaps(passage.span)
            or any twin in other.sentences { twin.compared.row == sentence.compared.row }
        })
  }

  // Nor if they put one of those, such as an answer, after some other sentence of the form.
  claim every at in result {
    at == passage.response
      or (@copies.get(passage.response)?.touched_by(passage.span) is some(filed)
        and @copies.get(at) is some(other)
        and every next in 1..filed.size {
          are_together(filed[next - 1], filed[next], other.sentences)
        })
  }

  original = @copy_sharing(passage) else return [passage.response]
  filed = original.sentences_in(passage.span)
  @letters[original.letter].copies.filter(
    at => at == passage.response or @copies[at].repeats(filed)
  )
}

// Whole sentences are compared, so that a copy that says "I do not oppose this" isn't counted for
// the excerpt "oppose this".
fn LetterCopy.repeats(self, wanted: [Sentence]) -> Bool {
  claim result == any end in 0..@sentences.size { ends_at(wanted, @sentences, end) }

  // A copy may have a sentence twice, so this keeps every place where those so far can end.
  var is_end = List.filled(@sentences.size, false)
  for done, next in wanted {
    invariant every at, flag in is_end { flag == ends_at(wanted[..done], @sentences, at) }

    var can_follow = false
    for at, sentence in @sentences {
      invariant can_follow == any before in 0..at {
        ends_at(wanted[..done], @sentences, before) and are_additions(@sentences, before + 1, at)
      }

      was_end = replace(
        edit is_end[at],
        (done == 0 or can_follow) and sentence.compared.row == next.compared.row,
      )
      can_follow = was_end or (can_follow and sentence.is_added)
    }
  }

  is_end.has(true)
}

// Returns where a response has the passage, which is nowhere if the passage doesn't count for it.
pub fn FormLetters.places_in(self, response: Size, passage: Passage) -> List<Span> {
  claim every span: Span { result.has(span) == @is_place_of(passage, response, span) }
  claim result.is_empty() == not @counts_for(passage, response)

  if response == passage.response { return [passage.span] }

  original = @copy_sharing(passage) else return []
  other = @copies.get(response) else return []
  if other.letter != original.letter { return [] }

  filed = original.sentences_in(passage.span)
  if not other.repeats(filed) { return [] }

  other.sentences
    .filter(sentence => filed.any(twin => twin.compared.row == sentence.compared.row))
    .map(sentence => sentence.compared.span)
}
