// Finds the topic and the heading that each sentence stands under.
//
// A *topic* is one of the form's longer sentences, and its *section* runs as far as the next. A
// *heading* there has answers of its own. A box, a *choice* that's picked from a list, and a
// *prompt* that the form repeats, such as "Tick one.", only come between a question and its
// answers.
part of comparison

// Where a sentence is: in which copy, and after how many of that copy's topics.
data Place { sent: Size, depth: Size }

type Sections {
  topic_count: Size,
  // The topics of each copy in order, and which it has. A reworded one is in the form's words.
  topics: List<List<Text>> = [],
  has: List<Set<Text>> = [],
  // Where each of those is in its copy.
  starts: List<List<Size>> = [],
}

// `form` has the form's topics.
fn Sections.new(copies: [List<Line>], form: Set<Text>, senders: Senders) -> Sections {
  var sections = Sections { topic_count: form.size }
  for lines in copies {
    left_out = form.difference(Set.of(lines.map(line => line.plain)))
      .map(topic => (topic, vocabulary(topic)))
    var topics = List<Text>(), starts = List<Size>()
    for at, line in lines {
      if form.has(line.plain) {
        topics.push(line.plain)
      } else if line.could_be_topic()
          and not senders.most_have(line.plain)
          and reworded_by(line, left_out) is some(topic) {
        topics.push(topic)
      } else {
        continue
      }

      starts.push(at)
    }

    sections.has.push(Set.of(topics))
    sections.topics.push(topics)
    sections.starts.push(starts)
  }

  sections
}

fn Line.could_be_topic(self) -> Bool { not @is_short and (@is_question or not @is_box) }

// This leaves out a long choice, if it's known for one by replying to several of the form's
// questions. `replied_to` says which sentence a line is a reply to.
fn topics_of(
  copies: [List<Line>],
  senders: Senders,
  replied_to: fn(Size, Size) -> Size?,
) -> Set<Text> {
  var asked = Map<Text, Set<Text>>()
  for sent, lines in copies {
    for at, line in lines {
      if not line.could_be_topic() or not senders.most_have(line.plain) { continue }

      edit questions = asked.get_or_insert(line.plain, Set())
      if replied_to(sent, at) is some(question)
          and lines[question].is_question
          and senders.most_have(lines[question].plain) {
        questions.add(lines[question].plain)
      }
    }
  }

  Set.of(asked.keys().filter(plain => asked[plain].size < 2))
}

fn vocabulary(words: Str) -> Set<Text> { Set.of(words.split(' ').map(word => "{word}")) }

// Returns the topic that a sentence takes the place of, if either has most of its words in the
// other.
fn reworded_by(line: Line, left_out: [(Text, Set<Text>)]) -> Text? {
  if left_out.is_empty() { return none }

  own = vocabulary(line.plain)
  (topic, words) = try left_out.max_by(((_, words)) => own.count(word => words.has(word)))
  if own.count(word => words.has(word)) * 2 > min(own.size, words.size) { topic } else { none }
}

fn Sections.place_of(self, sent: Size, at: Size) -> Place {
  Place { sent, depth: @starts[sent].partition_point(start => start < at) }
}

// Returns the position of the topic that a sentence stands under.
fn Sections.start_above(self, sent: Size, at: Size) -> Size? {
  @starts[sent].get(@place_of(sent, at).depth - 1)
}

// Returns the last topic before a place that the other place's copy has too.
fn Sections.shared_topic(self, place: Place, other: Place) -> Text? {
  @topics[place.sent][..place.depth].last_where(topic => @has[other.sent].has(topic))
}

// Returns the names that short sentences have under different topics. Two copies are compared by
// the topics that both have, so leaving one out moves nothing.
fn Sections.moved(self, copies: [List<Line>], name_of: fn(Size, Size) -> Text) -> Set<Text> {
  var places = Map<Text, List<Place>>()
  for sent, lines in copies {
    for at, line in lines {
      if not line.is_short { continue }

      place = @place_of(sent, at)
      if place.depth > 0 { places.get_or_insert(name_of(sent, at), []).push(place) }
    }
  }

  Set.of(places.keys().filter(name => {
    fullest = places[name].max_by(place => @has[place.sent].size) else panic("it has a place")
    places[name].any(place => @shared_topic(place, fullest) != @shared_topic(fullest, place))
  }))
}

// The lines of one copy from the topic at `top` up to `end`.
data Section {
  sent: Size,
  top: Size,
  end: Size,
  // Its copy has every topic. One that leaves out a topic may run two sections together.
  is_whole: Bool,
}

// Returns every copy's sections, in order.
fn Sections.all(self, copies: [List<Line>]) -> List<Section> {
  var all = List<Section>()
  for sent, starts in @starts {
    for depth, top in starts {
      end = starts.get(depth + 1) else copies[sent].size
      all.push(Section { sent, top, end, is_whole: @has[sent].size == @topic_count })
    }
  }

  all
}

// What the copies show about one sentence in one topic's section.
data Use {
  // The copies that have it there, and those where only what the form repeats comes before it.
  copies: Set<Size> = Set(),
  first_in: Set<Size> = Set(),
  // The moved sentences that come right before it, and any that come right after.
  previous: Set<Text> = Set(),
  next: Set<Text> = Set(),
  // How many moved sentences come before it in the section.
  positions: Set<Size> = Set(),
  // The sentences that it's a reply to.
  replied_to: Set<Text> = Set(),
  // Some copy has the same sentence both before it and as one that could reply to it.
  divides: Bool = false,
}

// The use of each sentence, under each wording of a topic.
type Uses { of: Map<(Text, Text), Use> = Map(), copies: Map<Text, Set<Size>> = Map() }

fn Uses.new(
  copies: [List<Line>],
  clues: [List<Clues>],
  sections: [Section],
  repeated: Set<Text>,
) -> Uses {
  var found = Uses {}
  for Section { sent, top, end, is_whole } in sections {
    (lines, topic) = (copies[sent], copies[sent][top].plain)
    found.copies.get_or_insert(topic, Set()).add(sent)
    var seen = Set<Text>(), is_first = true, position = 0
    for at in (top + 1)..end {
      (plain, own) = (lines[at].plain, clues[sent][at])
      candidate = lines[own.candidate_from(top)].plain
      edit use = found.of.get_or_insert((topic, plain), Use {})
      use.copies.add(sent)
      use.positions.add(position)
      if is_first { use.first_in.add(sent) }
      if clues[sent][at - 1].is_moved { use.previous.add(lines[at - 1].plain) }
      if at + 1 < end { use.next.add(lines[at + 1].plain) }
      if own.is_reply { use.replied_to.add(candidate) }
      if not seen.add(plain)
          and is_whole
          and edit found.of.get((topic, candidate)) is some(between) {
        between.divides = true
      }

      if not repeated.has(plain) { is_first = false }
      if own.is_moved { position += 1 }
    }
  }

  found
}

// Says whether the answers after a sentence are its own, as they aren't after a box, a choice or a
// prompt.
fn Uses.is_heading(self, topic: Text, line: Line, clues: Clues, repeated: Set<Text>) -> Bool {
  if line.is_question { return true }
  if line.is_box { return false }

  use = @of[(topic, line.plain)]
  if repeated.has(line.plain) {
    // Every copy has it in the same place, after an answer that varies.
    return use.copies.size == @copies[topic].size
      and use.positions.size == 1
      and use.previous.size > 1
  }

  // The first choice in a list is optional, so copies without it start with the next.
  is_optional = not use.first_in.is_empty()
    and use.next.any(next => not use.copies.has_all(@of[(topic, next)].first_in))
  use.divides or not (clues.is_moved or is_optional)
}

// The positions of a line's topic, and of the last heading before it that several senders have.
// Where there's no such heading, both are the topic's.
data Above { top: Size, heading: Size }

// Returns what's above each line. It's none for a topic, and for a line in none of these sections.
fn Uses.headings(
  self,
  copies: [List<Line>],
  clues: [List<Clues>],
  sections: [Section],
  senders: Senders,
  repeated: Set<Text>,
) -> List<List<Above?>> {
  var above = copies.map(lines => List<Above?>.filled(lines.size, none))
  var is_heading = Map<(Text, Text), Bool>()
  for Section { sent, top, end, .. } in sections {
    topic = copies[sent][top].plain
    var heading = top
    for at in (top + 1)..end {
      above[sent][at] = Above { top, heading }
      line = copies[sent][at]
      if senders.count(line.plain) > 1
          and is_heading.get_or_insert_by(
            (topic, line.plain),
            () => @is_heading(topic, line, clues[sent][at], repeated),
          ) {
        heading = at
      }
    }
  }

  above
}
