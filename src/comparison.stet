// Decides which sentences of a form letter's copies say the same thing.
//
// Filled-in questionnaires are nearly identical too, and there "Yes." means nothing by itself. So
// an answer is compared together with its *lead*, which is the sentence that it follows.
part sections

import ./division
import ./grouping { Group }
import ./joins { Joins }
import ./prose { Span }
import ./responses { Respondent, Response, Word }

pub data Comparable {
  span: Span,
  // What the sender wrote, which is what the analyst's decisions are about.
  wording: Text,
  // Two sentences say the same thing if these are the same, as they are for joined wordings.
  words: Text,
  // The sentence that it answers, if it's an answer.
  lead: Span?,
}

// A sentence by itself.
data Line {
  sender: Respondent,
  span: Span,
  words: Text,
  is_question: Bool,
  is_short: Bool,
  // It begins with a tick box.
  is_box: Bool,
  // It answers its lead, as far as the sentences right before it show.
  is_answer: Bool = false,
  // It's short, and some copy has moved it under another of the form's longer sentences.
  is_moved: Bool = false,
  // These are positions in the same copy. `answers` is what the sentence is compared together with.
  lead: Size? = none,
  answers: List<Size> = [],
}

// Who sent each sentence, out of `total` senders.
type Senders { total: Size, of: Map<Text, Set<Respondent>> = Map() }

fn Senders.add(edit self, sender: Respondent, words: Text) {
  @of.get_or_insert(words, Set()).add(sender)
}

fn Senders.count(self, words: Text) -> Size { @of.get(words)?.size else 0 }

fn Senders.most_have(self, words: Text) -> Bool { @count(words) * 2 > @total }

// Returns the sentences of each copy of each letter, apart from any that's only a signature.
pub fn sentences(
  responses: [Response],
  groups: [Group],
  joins: Joins,
) -> List<List<List<Comparable>>> {
  var compared = groups.map(group => sentences_of_letter(responses, group.members, joins))

  // So far, `words` only allows for what an answer follows. If the answer is joined too, its row
  // takes in the same answer under the lead's other wordings.
  var same = copy joins
  for copies in compared {
    for sent in copies {
      for Comparable { wording, words, .. } in sent {
        if joins.has(wording) and same.name_of(wording) != same.name_of(words) {
          same.join([wording, words])
        }
      }
    }
  }

  for edit copies in compared {
    for edit sent in copies {
      for edit sentence in sent { sentence.words = same.name_of(sentence.words) }
    }
  }

  compared
}

fn sentences_of_letter(
  responses: [Response],
  copies: [Size],
  joins: Joins,
) -> List<List<Comparable>> {
  total = Set.of(copies.map(at => responses[at].respondent)).size
  var letters = unsigned_lines(responses, copies, total)
  find_answers(edit letters, total)
  unjoined = letters.map(lines => lines.map(line => wording_of(line, lines)))
  if unjoined.any(wordings => wordings.any(wording => joins.has(wording))) {
    follow_joins(edit letters, unjoined, joins, total)
  }

  List.filled_by(letters.size, index => letters[index].map(line => {
    (lines, wordings) = (letters[index], unjoined[index])
    leads = line.answers.map(at => {
      if joins.has(wordings[at]) { joins.name_of(wordings[at]) } else { lines[at].words }
    })

    Comparable {
      span: line.span,
      wording: wording_of(line, lines),
      words: answer_to(leads, line),
      lead: line.answers.last().map(at => lines[line.answers[0]].span.joined(lines[at].span)),
    }
  }))
}

fn wording_of(line: Line, lines: [Line]) -> Text {
  answer_to(line.answers.map(at => lines[at].words), line)
}

fn answer_to(take leads: List<Text>, line: Line) -> Text {
  leads.push(line.words)
  leads.join("? ")
}

fn find_answers(edit letters: [List<Line>], total: Size) {
  var senders = Senders { total }
  for lines in letters {
    for line in lines { senders.add(line.sender, line.words) }
  }

  agree_on_questions(edit letters, senders)
  repeated = repeated_by_most(letters, total)
  find_leads(edit letters, senders, repeated)
  replies = replies_in(letters, senders)
  for edit lines in letters {
    for at in 0..lines.size {
      lead = lines[at].lead else continue
      if lines[lead].is_question and replies.has(lines[at].words) { lines[at].is_answer = true }
    }
  }

  sections = Sections.new(letters, senders, repeated)
  moved = sections.moved(letters, (line, _) => line.words)
  choices = choices_in(letters, senders, moved)
  for edit lines in letters {
    for edit line in lines {
      if moved.has(line.words) { line.is_moved = true }
      if choices.has(line.words) and line.lead is not none { line.is_answer = true }
      line.answers = if line.is_answer and line.lead is some(lead) { [lead] } else { [] }
    }
  }

  if letters.all(lines => lines.all(line => not line.is_short)) { return }

  pass_over_choices(edit letters, sections, senders, repeated)
  add_topics(edit letters, sections)
}

// Finds the answers again, as if all the senders of a row had used the same words. A statement that
// everyone worded differently only has answers once it's joined. What was an answer stays one,
// though its lead may change.
fn follow_joins(edit letters: [List<Line>], unjoined: [List<Text>], joins: Joins, total: Size) {
  var alike = copy letters, firsts = Map<Text, Line>()
  for index, edit lines in alike {
    for at, edit line in lines {
      wording = unjoined[index][at]
      if joins.has(wording) {
        first = copy firsts.get_or_insert(joins.name_of(wording), line)
        (line.words, line.is_short, line.is_box) = (first.words, first.is_short, first.is_box)
      }
    }
  }

  find_answers(edit alike, total)
  for index, edit lines in letters {
    for at, edit line in lines {
      leads = alike[index][at].answers
      if leads.is_empty() { continue }

      // With another lead it's another wording, which would take a joined sentence out of its row.
      // That's only right for an answer that turns out to follow some other joined row.
      own = unjoined[index][at]
      follows_other_row = leads.any(lead => {
        leading = unjoined[index][lead]
        joins.has(leading) and joins.name_of(leading) != joins.name_of(own)
      })

      if not joins.has(own) or (not line.answers.is_empty() and follows_other_row) {
        line.answers = leads
      }
    }
  }
}

// Leaves out the sender's full name, since signing a form letter doesn't add anything to it. But a
// name that most senders have in that sentence is a part of the letter.
fn unsigned_lines(responses: [Response], copies: [Size], total: Size) -> List<List<Line>> {
  divided = division.sentences(responses, copies)
  var signed = Senders { total }
  for index, at in copies {
    for piece in divided[index] { signed.add(responses[at].respondent, joined(piece.words)) }
  }

  List.filled_by(copies.size, index => divided[index].filter_map(piece => {
    response = responses[copies[index]]
    text = piece.span.text_in(response.text)
    is_form = signed.most_have(joined(piece.words))
    kept = piece.words.filter(word => is_form or not word.is_name)
    words: Text = if piece.words.is_empty() { text.trim_chars(quoting) } else { joined(kept) }
    if words.is_empty() { return none }
    Line {
      sender: response.respondent,
      span: piece.span,
      words,
      is_question: prose.is_question(text),
      is_short: prose.is_short(response.text, kept.map(word => word.span)),
      is_box: prose.starts_with_box(text.trim_chars(quoting)),
    }
  }))
}

// E-mail puts these before the lines that it forwards.
const quoting = ascii_set(">| \t\r\n")

// This keeps symbols, since a ticked box or an emoji may be all that tells two answers apart.
fn joined(words: [Word]) -> Text { words.map(word => word.plain[..]).join(" ") }

// A question mark is punctuation, so it mustn't tell copies apart either.
fn agree_on_questions(edit letters: [List<Line>], senders: Senders) {
  var askers = Senders { total: senders.total }
  for lines in letters {
    for line in lines {
      if line.is_question { askers.add(line.sender, line.words) }
    }
  }

  for edit lines in letters {
    for edit line in lines {
      line.is_question = askers.count(line.words) * 2 >= senders.count(line.words)
    }
  }
}

fn words_where(letters: [List<Line>], is_wanted: fn(Line) -> Bool) -> Set<Text> {
  var found = Set<Text>()
  for lines in letters {
    for line in lines {
      if is_wanted(line) { found.add(line.words) }
    }
  }

  found
}

// Returns the sentences that the form repeats, such as "Tick one."
fn repeated_by_most(letters: [List<Line>], total: Size) -> Set<Text> {
  var repeaters = Senders { total }
  for lines in letters {
    var seen = Set<Text>()
    for line in lines {
      if not seen.add(line.words) { repeaters.add(line.sender, line.words) }
    }
  }

  Set.of(repeaters.of.keys().filter(words => repeaters.most_have(words)))
}

// This passes over a writer's own statements, and those that the form repeats.
fn find_leads(edit letters: [List<Line>], senders: Senders, repeated: Set<Text>) {
  for edit lines in letters {
    var lead: Size? = none
    for at, edit line in lines {
      line.lead = lead
      if line.is_question or (senders.count(line.words) > 1 and not repeated.has(line.words)) {
        lead = at
      }
    }
  }
}

// Returns the statements that at least half of their senders have only right after a question.
fn replies_in(letters: [List<Line>], senders: Senders) -> Set<Text> {
  var unasked = Senders { total: senders.total }
  for lines in letters {
    for at, line in lines {
      if at == 0 or line.is_question or not lines[at - 1].is_question {
        unasked.add(line.sender, line.words)
      }
    }
  }

  Set.of(senders.of.keys().filter(words => unasked.count(words) * 2 <= senders.count(words)))
}

// Returns the sentences that stand in several places of the form, as "Agree" does under a list of
// statements. Either two senders each have such a sentence in two places, or one has moved it from
// right after one longer sentence to right after another.
fn choices_in(letters: [List<Line>], senders: Senders, moved: Set<Text>) -> Set<Text> {
  places = letters.map(lines => lines.filter_map(line => {
    lead = lines[try line.lead].words
    if senders.most_have(lead) { (line, lead[..]) } else { none }
  }))

  var leads = Map<Text, Map<Text, Int>>()
  for pairs in places {
    for (line, lead) in pairs { leads.get_or_insert(line.words, Map()).increment(lead) }
  }

  short = words_where(letters, line => line.is_short)
  var choices = Set<Text>(), repeaters = Senders { total: senders.total }
  for at, pairs in places {
    sent = Set.of(letters[at].map(line => line.words))
    var first_leads = Map<Text, Text>()
    for (Line { sender, words, .. }, lead) in pairs {
      if first_leads.get_or_insert(words, lead) != lead { repeaters.add(sender, words) }

      // A copy that lacks the usual lead hasn't moved anything.
      usual = leads[words].entry_list().max_by(entry => entry.value)?.key
        else panic("it was counted above")
      is_moved = moved.has(words) and lead != usual and sent.has(usual)
      if repeaters.count(words) > 1 or (is_moved and not short.has(lead) and not short.has(usual)) {
        choices.add(words)
      }
    }
  }

  choices
}
