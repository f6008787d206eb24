// Places a short answer under its question, whatever boxes, choices or prompts lie between them.
//
// A *topic* is one of the form's longer sentences, and its *section* runs as far as the next.
part of comparison

// Where a sentence is: in which copy, and after how many of that copy's topics.
data Place { sent: Size, depth: Size }

type Sections {
  topic_count: Size,
  // The topics of each copy in order, and which it has. A reworded one is in the form's words.
  topics: List<List<Text>> = [],
  has: List<Set<Text>> = [],
  // Where each of those is in its copy.
  starts: List<List<Size>> = [],
}

fn Sections.new(letters: [List<Line>], senders: Senders, repeated: Set<Text>) -> Sections {
  form = topics_of(letters, senders).difference(repeated)
  var sections = Sections { topic_count: form.size }
  for lines in letters {
    left_out = form.difference(Set.of(lines.map(line => line.words)))
      .map(topic => (topic, vocabulary(topic)))
    var topics = List<Text>(), starts = List<Size>()
    for at, line in lines {
      if form.has(line.words) {
        topics.push(line.words)
      } else if line.could_be_topic()
          and not senders.most_have(line.words)
          and reworded_by(line, left_out) is some(topic) {
        topics.push(topic)
      } else {
        continue
      }

      starts.push(at)
    }

    sections.has.push(Set.of(topics))
    sections.topics.push(topics)
    sections.starts.push(starts)
  }

  sections
}

fn Line.could_be_topic(self) -> Bool { not @is_short and (@is_question or not @is_box) }

// This leaves out a long choice, if it's known for one by answering several of the form's
// questions.
fn topics_of(letters: [List<Line>], senders: Senders) -> Set<Text> {
  var asked = Map<Text, Set<Text>>()
  for lines in letters {
    for line in lines {
      if not line.could_be_topic() or not senders.most_have(line.words) { continue }

      edit questions = asked.get_or_insert(line.words, Set())
      if line.is_answer
          and line.lead is some(lead)
          and lines[lead].is_question
          and senders.most_have(lines[lead].words) {
        questions.add(lines[lead].words)
      }
    }
  }

  Set.of(asked.keys().filter(words => asked[words].size < 2))
}

fn vocabulary(words: Str) -> Set<Text> { Set.of(words.split(' ').map(word => "{word}")) }

// Returns the topic that a sentence takes the place of, if either has most of its words in the
// other.
fn reworded_by(line: Line, left_out: [(Text, Set<Text>)]) -> Text? {
  if left_out.is_empty() { return none }

  own = vocabulary(line.words)
  (topic, words) = try left_out.max_by(((_, words)) => own.count(word => words.has(word)))
  if own.count(word => words.has(word)) * 2 > min(own.size, words.size) { topic } else { none }
}

fn Sections.place_of(self, sent: Size, at: Size) -> Place {
  Place { sent, depth: @starts[sent].partition_point(start => start < at) }
}

// Returns the position of the topic that a sentence stands under.
fn Sections.start_above(self, sent: Size, at: Size) -> Size? {
  @starts[sent].get(@place_of(sent, at).depth - 1)
}

// Returns the last topic before a place that the other place's copy has too.
fn Sections.shared_topic(self, place: Place, other: Place) -> Text? {
  @topics[place.sent][..place.depth].last_where(topic => @has[other.sent].has(topic))
}

// Returns the names that short sentences have under different topics. Two copies are compared by
// the topics that both have, so leaving one out moves nothing.
fn Sections.moved(self, letters: [List<Line>], name_of: fn(Line, [Line]) -> Text) -> Set<Text> {
  var places = Map<Text, List<Place>>()
  for sent, lines in letters {
    for at, line in lines {
      if not line.is_short { continue }

      place = @place_of(sent, at)
      if place.depth > 0 { places.get_or_insert(name_of(line, lines), []).push(place) }
    }
  }

  Set.of(places.keys().filter(name => {
    fullest = places[name].max_by(place => @has[place.sent].size) else panic("it has a place")
    places[name].any(place => @shared_topic(place, fullest) != @shared_topic(fullest, place))
  }))
}

// A sentence in a topic's section, with its lead there, which may be the topic itself.
data Step { topic: Text, lead: Text, words: Text }

// What the copies show about the sentences in each section. A pair is a topic and one of those.
type Order {
  // The copies that have each step.
  steps: Map<Step, List<Size>> = Map(),
  // The leads that each pair is an answer to.
  answered: Map<(Text, Text), Set<Text>> = Map(),
  // The leads that some copy has the same sentence both before and after.
  dividers: Set<(Text, Text)> = Set(),
}

fn Order.new(letters: [List<Line>], sections: Sections) -> Order {
  var order = Order {}
  for sent, lines in letters {
    var seen = Set<(Size, Text)>()
    for at, line in lines {
      top = sections.start_above(sent, at) else continue
      (topic, lead) = (lines[top].words, lines[line.lead_from(top)].words)
      order.steps.get_or_insert(Step { topic, lead, words: line.words }, []).push(sent)
      if line.is_answer {
        order.answered.get_or_insert((topic, line.words), Set()).add(lead)
      }

      // A copy that leaves out a topic may run two sections together.
      if not seen.add((top, line.words)) and sections.has[sent].size == sections.topic_count {
        order.dividers.add((topic, lead))
      }
    }
  }

  order
}

// Returns the lead, or the topic at `top` if that's nearer, as a rewording may be.
fn Line.lead_from(self, top: Size) -> Size { max(@lead else top, top) }

// Returns the leads that are choices in a list, and not headings, each with its topic. A choice has
// been moved, or else it's optional, so that a copy without it starts with what it would lead.
fn Order.choices(self, letters: [List<Line>], moved: Set<Text>) -> Set<(Text, Text)> {
  var choices = Set<(Text, Text)>()
  for Step { topic, lead, words }, _ in @steps {
    if @dividers.has((topic, lead)) { continue }
    if moved.has(lead)
        or (@steps.has(Step { topic, lead: topic, words: lead })
          and @steps.get(Step { topic, lead: topic, words }) is some(copies)
          and copies.any(sent => letters[sent].all(line => line.words != lead))) {
      choices.add((topic, lead))
    }
  }

  choices
}

// Compares each short answer together with its topic or its heading, and not with a box or a choice
// that happens to come before it.
fn pass_over_choices(edit letters: [List<Line>], sections: Sections, senders: Senders) {
  order = Order.new(letters, sections)
  choices = order.choices(letters, words_where(letters, line => line.is_moved))
  for sent, edit lines in letters {
    // The last heading or question in this section that several senders have, or else its topic.
    var heading: Size = 0
    for at in 0..lines.size {
      top = sections.start_above(sent, at) else continue
      (line, topic) = (lines[at], lines[top].words)
      lead = line.lead_from(top)
      before = lines[lead]
      is_choice = not before.is_question and (before.is_box or choices.has((topic, before.words)))
      if lead == top or (not is_choice and senders.count(before.words) > 1) { heading = lead }

      // A writer's own question stays the lead of what answers it.
      asker = if line.is_answer and before.is_question { lead } else { heading }
      leads = order.answered.get((topic, line.words))
      if line.is_moved {
        // Where it answers no lead, a heading can't be told from the choice before it.
        lines[at].answers = [if leads is none { top } else { asker }]
      } else if line.is_short and leads is some(known) and known.has(lines[asker].words) {
        lines[at].answers = [asker]
      }
    }
  }
}

// Adds the topic where a heading has the same answer in several sections, as "Do you agree?" may.
fn add_topics(edit letters: [List<Line>], sections: Sections) {
  unclear = sections.moved(letters, (line, lines) => wording_of(line, lines))
  for sent, edit lines in letters {
    for at in 0..lines.size {
      top = sections.start_above(sent, at) else continue
      line = lines[at]
      if line.is_moved and line.answers != [top] and unclear.has(wording_of(line, lines)) {
        lines[at].answers.insert(0, top)
      }
    }
  }
}
