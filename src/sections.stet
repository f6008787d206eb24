// Places a short answer under its question, whatever boxes, choices or prompts lie between them.
//
// A *topic* is one of the form's longer sentences, and its *section* runs as far as the next.
part of comparison

// Where a sentence is: in which copy, and after how many of that copy's topics.
data Place { sent: Size, depth: Size }

type Sections {
  topic_count: Size,
  // The topics of each copy in order, and which it has. A reworded one is in the form's words.
  topics: List<List<Text>> = [],
  has: List<Set<Text>> = [],
  // Where each of those is in its copy.
  starts: List<List<Size>> = [],
}

fn Sections.new(letters: [List<Line>], senders: Senders, repeated: Set<Text>) -> Sections {
  form = topics_of(letters, senders).difference(repeated)
  var sections = Sections { topic_count: form.size }
  for lines in letters {
    left_out = form.difference(Set.of(lines.map(line => line.words)))
      .map(topic => (topic, vocabulary(topic)))
    var topics = List<Text>(), starts = List<Size>()
    for at, line in lines {
      if form.has(line.words) {
        topics.push(line.words)
      } else if line.could_be_topic()
          and not senders.most_have(line.words)
          and reworded_by(line, left_out) is some(topic) {
        topics.push(topic)
      } else {
        continue
      }

      starts.push(at)
    }

    sections.has.push(Set.of(topics))
    sections.topics.push(topics)
    sections.starts.push(starts)
  }

  sections
}

fn Line.could_be_topic(self) -> Bool { not @is_short and (@is_question or not @is_box) }

// This leaves out a long choice, if it's known for one by answering several of the form's
// questions.
fn topics_of(letters: [List<Line>], senders: Senders) -> Set<Text> {
  var asked = Map<Text, Set<Text>>()
  for lines in letters {
    for line in lines {
      if not line.could_be_topic() or not senders.most_have(line.words) { continue }

      edit questions = asked.get_or_insert(line.words, Set())
      if line.is_answer
          and line.lead is some(lead)
          and lines[lead].is_question
          and senders.most_have(lines[lead].words) {
        questions.add(lines[lead].words)
      }
    }
  }

  Set.of(asked.keys().filter(words => asked[words].size < 2))
}

fn vocabulary(words: Str) -> Set<Text> { Set.of(words.split(' ').map(word => "{word}")) }

// Returns the topic that a sentence takes the place of, if either has most of its words in the
// other.
fn reworded_by(line: Line, left_out: [(Text, Set<Text>)]) -> Text? {
  if left_out.is_empty() { return none }

  own = vocabulary(line.words)
  (topic, words) = try left_out.max_by(((_, words)) => own.count(word => words.has(word)))
  if own.count(word => words.has(word)) * 2 > min(own.size, words.size) { topic } else { none }
}

fn Sections.place_of(self, sent: Size, at: Size) -> Place {
  Place { sent, depth: @starts[sent].partition_point(start => start < at) }
}

// Returns the position of the topic that a sentence stands under.
fn Sections.start_above(self, sent: Size, at: Size) -> Size? {
  @starts[sent].get(@place_of(sent, at).depth - 1)
}

// Returns the last topic before a place that the other place's copy has too.
fn Sections.shared_topic(self, place: Place, other: Place) -> Text? {
  @topics[place.sent][..place.depth].last_where(topic => @has[other.sent].has(topic))
}

// Returns the names that short sentences have under different topics. Two copies are compared by
// the topics that both have, so leaving one out moves nothing.
fn Sections.moved(self, letters: [List<Line>], name_of: fn(Line, [Line]) -> Text) -> Set<Text> {
  var places = Map<Text, List<Place>>()
  for sent, lines in letters {
    for at, line in lines {
      if not line.is_short { continue }

      place = @place_of(sent, at)
      if place.depth > 0 { places.get_or_insert(name_of(line, lines), []).push(place) }
    }
  }

  Set.of(places.keys().filter(name => {
    fullest = places[name].max_by(place => @has[place.sent].size) else panic("it has a place")
    places[name].any(place => @shared_topic(place, fullest) != @shared_topic(fullest, place))
  }))
}

// What the copies show about one sentence in one topic's section.
data Use {
  // The copies that have it there, and those where only what the form repeats comes before it.
  copies: Set<Size> = Set(),
  first_in: Set<Size> = Set(),
  // The moved sentences that come right before it, and any that come right after.
  previous: Set<Text> = Set(),
  next: Set<Text> = Set(),
  // How many moved sentences come before it in the section.
  positions: Set<Size> = Set(),
  // The leads that it's an answer to.
  answered: Set<Text> = Set(),
  // Some copy has the same sentence both before it and as one that it leads.
  divides: Bool = false,
}

// The use of each sentence, under each wording of a topic.
type Uses { of: Map<(Text, Text), Use> = Map(), copies: Map<Text, Set<Size>> = Map() }

fn Uses.new(letters: [List<Line>], sections: Sections, repeated: Set<Text>) -> Uses {
  var found = Uses {}
  for sent, lines in letters {
    // A copy that leaves out a topic may run two sections together.
    is_whole = sections.has[sent].size == sections.topic_count
    for depth, top in sections.starts[sent] {
      (topic, end) = (lines[top].words, sections.starts[sent].get(depth + 1) else lines.size)
      found.copies.get_or_insert(topic, Set()).add(sent)
      var seen = Set<Text>(), is_first = true, position = 0
      for at in (top + 1)..end {
        (line, lead) = (lines[at], lines[lines[at].lead_from(top)].words)
        edit use = found.of.get_or_insert((topic, line.words), Use {})
        use.copies.add(sent)
        use.positions.add(position)
        if is_first { use.first_in.add(sent) }
        if lines[at - 1].is_moved { use.previous.add(lines[at - 1].words) }
        if at + 1 < end { use.next.add(lines[at + 1].words) }
        if line.is_answer { use.answered.add(lead) }
        if not seen.add(line.words) and is_whole and edit found.of.get((topic, lead)) is some(led) {
          led.divides = true
        }

        if not repeated.has(line.words) { is_first = false }
        if line.is_moved { position += 1 }
      }
    }
  }

  found
}

// Returns the lead, or the topic at `top` if that's nearer, as a rewording may be.
fn Line.lead_from(self, top: Size) -> Size { max(@lead else top, top) }

// Says whether the answers after a sentence are its own, as they aren't after a box, a choice or a
// prompt.
fn Uses.is_heading(self, topic: Text, line: Line, repeated: Set<Text>) -> Bool {
  if line.is_question { return true }
  if line.is_box { return false }

  use = @of[(topic, line.words)]
  if repeated.has(line.words) {
    // Every copy has it in the same place, after an answer that varies.
    return use.copies.size == @copies[topic].size
      and use.positions.size == 1
      and use.previous.size > 1
  }

  // The first choice in a list is optional, so copies without it start with the next.
  is_optional = not use.first_in.is_empty()
    and use.next.any(next => not use.copies.has_all(@of[(topic, next)].first_in))
  use.divides or not (line.is_moved or is_optional)
}

// Compares each short answer together with its topic or its heading, and not with a box or a choice
// that happens to come before it.
fn pass_over_choices(
  edit letters: [List<Line>],
  sections: Sections,
  senders: Senders,
  repeated: Set<Text>,
) {
  found = Uses.new(letters, sections, repeated)
  var is_heading = Map<(Text, Text), Bool>()
  for sent, edit lines in letters {
    for depth, top in sections.starts[sent] {
      (topic, end) = (lines[top].words, sections.starts[sent].get(depth + 1) else lines.size)

      // The last heading that several senders have, or else the topic.
      var heading = top
      for at in (top + 1)..end {
        line = lines[at]
        (lead, answered) = (line.lead_from(top), found.of[(topic, line.words)].answered)

        // A writer's own question stays the lead of what answers it.
        asker = if line.is_answer and lines[lead].is_question {
          max(lead, heading)
        } else {
          heading
        }

        if line.is_moved {
          // Where it answers no lead, a heading can't be told from the choice before it.
          lines[at].answers = [if answered.is_empty() { top } else { asker }]
        } else if line.is_short and answered.has(lines[asker].words) {
          lines[at].answers = [asker]
        }

        if senders.count(line.words) > 1
            and is_heading.get_or_insert_by(
              (topic, line.words),
              () => found.is_heading(topic, line, repeated),
            ) {
          heading = at
        }
      }
    }
  }
}

// Adds the topic where a heading has the same answer in several sections, as "Do you agree?" may.
fn add_topics(edit letters: [List<Line>], sections: Sections) {
  unclear = sections.moved(letters, (line, lines) => wording_of(line, lines))
  for sent, edit lines in letters {
    for at in 0..lines.size {
      top = sections.start_above(sent, at) else continue
      line = lines[at]
      if line.is_moved and line.answers != [top] and unclear.has(wording_of(line, lines)) {
        lines[at].answers.insert(0, top)
      }
    }
  }
}
