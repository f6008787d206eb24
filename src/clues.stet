// Gathers what a letter's copies show about which of their sentences are answers. Nothing here is
// the last word, since answers.stet weighs it.
part of comparison

// What the copies show about one line.
data Clues {
  // The position of the nearest sentence before it that it could be a reply to.
  candidate: Size? = none,
  // It usually comes right after a question, or it stands in several places of the form.
  is_reply: Bool = false,
  // It's short, and some copy has moved it under another of the form's longer sentences.
  is_moved: Bool = false,
}

// Returns the candidate, or the topic at `top` if that's nearer, as a rewording may be.
fn Clues.candidate_from(self, top: Size) -> Size { max(@candidate else top, top) }

// `clues` and `above` have an entry for each line of each copy.
type Evidence {
  copies: List<List<Line>>,
  clues: List<List<Clues>>,
  sections: Sections,
  uses: Uses,
  above: List<List<Above?>>,
}

// What the `earlier` clues took for a reply, or for moved, stays so.
fn Evidence.new(take copies: List<List<Line>>, total: Size, earlier: [List<Clues>]) -> Evidence {
  var senders = Senders { total }
  for lines in copies {
    for line in lines { senders.add(line.sender, line.plain) }
  }

  agree_on_questions(edit copies, senders)
  repeated = repeated_by_most(copies, total)
  candidates = copies.map(lines => candidates_in(lines, senders, repeated))
  replies = replies_in(copies, senders)
  is_asked = map_lines(copies, (sent, at) => {
    earlier[sent][at].is_reply
      or (candidates[sent][at] is some(candidate)
        and copies[sent][candidate].is_question
        and replies.has(copies[sent][at].plain))
  })

  topics = topics_of(copies, senders, (sent, at) => {
    if is_asked[sent][at] { candidates[sent][at] } else { none }
  })

  sections = Sections.new(copies, topics.difference(repeated), senders)
  moved = sections.moved(copies, (sent, at) => copies[sent][at].plain)
  recurring = recurring_in(copies, candidates, senders, moved)
  clues = map_lines(copies, (sent, at) => {
    (candidate, plain) = (candidates[sent][at], copies[sent][at].plain)
    Clues {
      candidate,
      is_reply: is_asked[sent][at] or (candidate is not none and recurring.has(plain)),
      is_moved: earlier[sent][at].is_moved or moved.has(plain),
    }
  })

  // Headings only matter to short sentences.
  has_short = copies.any(lines => lines.any(line => line.is_short))
  searched = if has_short { sections.all(copies) } else { [] }
  found = Uses.new(copies, clues, searched, repeated)
  above = found.headings(copies, clues, searched, senders, repeated)
  Evidence { copies, clues, sections, uses: found, above }
}

// A question mark is punctuation, so it mustn't tell copies apart either.
fn agree_on_questions(edit copies: [List<Line>], senders: Senders) {
  var askers = Senders { total: senders.total }
  for lines in copies {
    for line in lines {
      if line.is_question { askers.add(line.sender, line.plain) }
    }
  }

  for edit lines in copies {
    for edit line in lines {
      line.is_question = askers.count(line.plain) * 2 >= senders.count(line.plain)
    }
  }
}

// Returns the sentences that the form repeats, such as "Tick one."
fn repeated_by_most(copies: [List<Line>], total: Size) -> Set<Text> {
  var repeaters = Senders { total }
  for lines in copies {
    var seen = Set<Text>()
    for line in lines {
      if not seen.add(line.plain) { repeaters.add(line.sender, line.plain) }
    }
  }

  Set.of(repeaters.of.keys().filter(plain => repeaters.most_have(plain)))
}

// Returns the candidate of each of a copy's lines. This passes over a writer's own statements, and
// those that the form repeats.
fn candidates_in(lines: [Line], senders: Senders, repeated: Set<Text>) -> List<Size?> {
  var candidates = List<Size?>(), latest: Size? = none
  for at, line in lines {
    candidates.push(latest)
    if line.is_question or (senders.count(line.plain) > 1 and not repeated.has(line.plain)) {
      latest = at
    }
  }

  candidates
}

// Returns the statements that at least half of their senders have only right after a question.
fn replies_in(copies: [List<Line>], senders: Senders) -> Set<Text> {
  var unasked = Senders { total: senders.total }
  for lines in copies {
    for at, line in lines {
      if at == 0 or line.is_question or not lines[at - 1].is_question {
        unasked.add(line.sender, line.plain)
      }
    }
  }

  Set.of(senders.of.keys().filter(plain => unasked.count(plain) * 2 <= senders.count(plain)))
}

// Returns the sentences that stand in several places of the form, as "Agree" does under a list of
// statements. Either two senders each have such a sentence in two places, or one has moved it from
// right after one longer sentence to right after another.
fn recurring_in(
  copies: [List<Line>],
  candidates: [List<Size?>],
  senders: Senders,
  moved: Set<Text>,
) -> Set<Text> {
  // Each copy's lines that come after one of the form's, with that one's words.
  var places = List.filled(copies.size, List<(Size, Str)>())
  var counts = Map<Text, Map<Text, Int>>(), short = Set<Text>()
  for sent, lines in copies {
    for at, line in lines {
      if line.is_short { short.add(line.plain) }
      if candidates[sent][at] is some(candidate) and senders.most_have(lines[candidate].plain) {
        places[sent].push((at, lines[candidate].plain))
        counts.get_or_insert(line.plain, Map()).increment(lines[candidate].plain)
      }
    }
  }

  var recurring = Set<Text>(), repeaters = Senders { total: senders.total }
  for sent, lines in copies {
    held = Set.of(lines.map(line => line.plain))
    var first_places = Map<Text, Text>()
    for (at, place) in places[sent] {
      Line { sender, plain, .. } = lines[at]
      if first_places.get_or_insert(plain, place) != place { repeaters.add(sender, plain) }

      // A copy that lacks the usual place hasn't moved anything.
      usual = counts[plain].entry_list().max_by(entry => entry.value)?.key
        else panic("it was counted above")
      is_moved = moved.has(plain) and place != usual and held.has(usual)
      if repeaters.count(plain) > 1
          or (is_moved and not short.has(place) and not short.has(usual)) {
        recurring.add(plain)
      }
    }
  }

  recurring
}
