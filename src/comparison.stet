// Decides which sentences of a form letter's copies say the same thing.
//
// Filled-in questionnaires are nearly identical too, and there "Yes." means nothing by itself. So
// an answer is compared together with its *leads*: the question, statement or heading that it
// answers, and sometimes the topic above that. answers.stet decides what those are.
part answers, clues, sections

import ./boxes
import ./division
import ./grouping { Group }
import ./joins { Joins }
import ./prose { Span }
import ./quoting
import ./responses { Respondent, Response, Word }

pub data Comparable {
  span: Span,
  // What the sender wrote, which is what the analyst's decisions are about.
  wording: Text,
  // The name of its row. Sentences say the same thing if they're in one row, as joined wordings
  // are.
  row: Text,
  // Its leads, from the first to the last, if it's an answer.
  lead: Span?,
}

// A sentence by itself. In this module, `copies` has the lines of each copy of one letter, `sent`
// is a position among those copies, and `at` is a position in one of them.
data Line {
  sender: Respondent,
  span: Span,
  // Its words in the form in which they're compared.
  plain: Text,
  is_question: Bool,
  is_short: Bool,
  // It begins with a tick box.
  is_box: Bool,
}

// Returns a value for each line of each copy. `value_at` takes `sent` and `at`.
fn map_lines<T>(copies: [List<Line>], value_at: fn(Size, Size) -> T) -> List<List<T>> {
  List.filled_by(copies.size, sent => List.filled_by(copies[sent].size, at => value_at(sent, at)))
}

// Who sent each sentence, out of `total` senders.
type Senders { total: Size, of: Map<Text, Set<Respondent>> = Map() }

fn Senders.add(edit self, sender: Respondent, plain: Text) {
  @of.get_or_insert(plain, Set()).add(sender)
}

fn Senders.count(self, plain: Text) -> Size { @of.get(plain)?.size else 0 }

fn Senders.most_have(self, plain: Text) -> Bool { @count(plain) * 2 > @total }

// Returns the sentences of each copy of each letter, apart from any that's only a signature.
pub fn sentences(
  responses: [Response],
  groups: [Group],
  joins: Joins,
) -> List<List<List<Comparable>>> {
  var compared = groups.map(group => sentences_of_letter(responses, group.members, joins))

  // So far, `row` only allows for what an answer follows. If the answer is joined too, its row
  // takes in the same answer under the lead's other wordings.
  var same = copy joins
  for letter in compared {
    for sentences in letter {
      for Comparable { wording, row, .. } in sentences {
        if joins.has(wording) and same.name_of(wording) != same.name_of(row) {
          same.join([wording, row])
        }
      }
    }
  }

  for edit letter in compared {
    for edit sentences in letter {
      for edit sentence in sentences { sentence.row = same.name_of(sentence.row) }
    }
  }

  compared
}

fn sentences_of_letter(
  responses: [Response],
  members: [Size],
  joins: Joins,
) -> List<List<Comparable>> {
  total = Set.of(members.map(at => responses[at].respondent)).size
  Answers { copies, leads, unjoined } =
    Answers.find(unsigned_lines(responses, members, total), total, joins)
  map_lines(copies, (sent, at) => {
    (lines, own) = (copies[sent], leads[sent][at])
    joined_leads = own.map(lead => {
      wording = unjoined[sent][lead]
      if joins.has(wording) { joins.name_of(wording) } else { lines[lead].plain }
    })

    Comparable {
      span: lines[at].span,
      wording: wording_of(lines, at, own),
      row: answer_to(joined_leads, lines[at]),
      lead: own.last().map(last => lines[own[0]].span.joined(lines[last].span)),
    }
  })
}

fn wording_of(lines: [Line], at: Size, leads: Leads) -> Text {
  answer_to(leads.map(lead => lines[lead].plain), lines[at])
}

// Writes a sentence after its leads, as in "do you agree? yes". No plain word has a question mark
// attached, so "? " keeps that apart from a sentence that just has the same words.
//
// Saved work names the wordings that are joined or set aside by exactly this text. So a change to
// it, or to a line's plain words, would silently stop the analyst's decisions from applying.
fn answer_to(take leads: List<Text>, line: Line) -> Text {
  leads.push(line.plain)
  leads.join("? ")
}

// Leaves out the sender's full name, since signing a form letter doesn't add anything to it. But a
// name that most senders have in that sentence is a part of the letter.
fn unsigned_lines(responses: [Response], members: [Size], total: Size) -> List<List<Line>> {
  divided = division.sentences(responses, members)
  var signed = Senders { total }
  for index, at in members {
    for piece in divided[index] { signed.add(responses[at].respondent, joined(piece.words)) }
  }

  List.filled_by(members.size, index => divided[index].filter_map(piece => {
    response = responses[members[index]]
    text = piece.span.text_in(response.text)
    unquoted = quoting.trimmed(text)
    is_form = signed.most_have(joined(piece.words))
    kept = piece.words.filter(word => is_form or not word.is_name)
    plain: Text = if piece.words.is_empty() { unquoted } else { joined(kept) }
    if plain.is_empty() { return none }
    Line {
      sender: response.respondent,
      span: piece.span,
      plain,
      is_question: prose.is_question(text),
      is_short: prose.is_short(response.text, kept.map(word => word.span)),
      is_box: boxes.starts_with_box(unquoted),
    }
  }))
}

// This keeps symbols, since a ticked box or an emoji may be all that tells two answers apart.
fn joined(words: [Word]) -> Text { words.map(word => word.plain[..]).join(" ") }
