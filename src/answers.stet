// Decides what each sentence of a letter's copies answers.
//
// clues.stet gathers the evidence. `Evidence.lead_of` weighs it, `Evidence.leads` adds a topic
// where that's needed, and `leads_after_joins` allows for the analyst's joins.
part of comparison

// What a sentence answers, as positions in its copy, in order. It's empty unless it's an answer.
type Leads = List<Size>

// `leads` and `unjoined` have an entry for each line of each copy.
data Answers {
  copies: List<List<Line>>,
  leads: List<List<Leads>>,
  // The wording that the line would have if nothing were joined.
  unjoined: List<List<Text>>,
}

// The copies come from `total` senders.
fn Answers.find(take copies: List<List<Line>>, total: Size, joins: Joins) -> Answers {
  no_clues = map_lines(copies, (_, _) => Clues {})
  evidence = Evidence.new(copies, total, no_clues)
  found = evidence.leads()
  unjoined =
    map_lines(evidence.copies, (sent, at) => wording_of(evidence.copies[sent], at, found[sent][at]))
  if unjoined.all(wordings => wordings.all(wording => not joins.has(wording))) {
    return Answers { copies: evidence.copies, leads: found, unjoined }
  }

  // A statement that everyone worded differently only has answers once it's joined.
  alike = Evidence.new(made_alike(evidence.copies, unjoined, joins), total, evidence.clues).leads()
  leads = map_lines(evidence.copies, (sent, at) => {
    leads_after_joins(found[sent][at], alike[sent][at], unjoined[sent], at, joins)
  })

  Answers { copies: evidence.copies, leads, unjoined }
}

// Returns the sentence that this one answers directly, or none if it isn't an answer.
fn Evidence.lead_of(self, sent: Size, at: Size) -> Size? {
  (lines, clues) = (@copies[sent], @clues[sent][at])

  // A short answer belongs to its heading or its topic, and not to a box or a choice that happens
  // to come before it.
  if (clues.is_moved or lines[at].is_short) and @above[sent][at] is some(Above { top, heading }) {
    // A writer's own question stays the lead of what answers it.
    candidate = clues.candidate_from(top)
    is_asked = clues.is_reply and lines[candidate].is_question
    asker = if is_asked { max(candidate, heading) } else { heading }
    replied_to = @uses.of[(lines[top].plain, lines[at].plain)].replied_to

    // Where it replies to nothing, a heading can't be told from the choice before it.
    if clues.is_moved {
      return if replied_to.is_empty() { top } else { asker }
    }

    if replied_to.has(lines[asker].plain) { return asker }
  }

  if clues.is_reply { clues.candidate } else { none }
}

// Returns each sentence's leads. The topic is one of them where the direct lead has the same answer
// in several sections, as "Do you agree?" may.
fn Evidence.leads(self) -> List<List<Leads>> {
  direct: List<List<Leads>> =
    map_lines(@copies, (sent, at) => if @lead_of(sent, at) is some(lead) { [lead] } else { [] })
  unclear = @sections.moved(@copies, (sent, at) => wording_of(@copies[sent], at, direct[sent][at]))
  map_lines(@copies, (sent, at) => {
    leads = direct[sent][at]
    if @clues[sent][at].is_moved
        and @sections.start_above(sent, at) is some(top)
        and leads != [top]
        and unclear.has(wording_of(@copies[sent], at, leads)) {
      return [top] + leads
    }

    leads
  })
}

// Returns the copies as if all the senders of a joined row had used the same words.
fn made_alike(
  take copies: List<List<Line>>,
  unjoined: [List<Text>],
  joins: Joins,
) -> List<List<Line>> {
  var firsts = Map<Text, Line>()
  for sent, edit lines in copies {
    for at, edit line in lines {
      wording = unjoined[sent][at]
      if joins.has(wording) {
        first = copy firsts.get_or_insert(joins.name_of(wording), line)
        (line.plain, line.is_short, line.is_box) = (first.plain, first.is_short, first.is_box)
      }
    }
  }

  copies
}

// Chooses between the leads that a sentence has as it was `written`, and with the joined rows made
// `alike`. What was an answer stays one. `wordings` are those of its copy, with nothing joined.
fn leads_after_joins(
  written: Leads,
  alike: Leads,
  wordings: [Text],
  at: Size,
  joins: Joins,
) -> Leads {
  if alike.is_empty() { return written }
  if not joins.has(wordings[at]) { return alike }

  // With another lead it's another wording, which would take a joined sentence out of its row.
  // That's only right for an answer that turns out to follow some other joined row.
  follows_other_row = alike.any(lead => {
    joins.has(wordings[lead]) and joins.name_of(wordings[lead]) != joins.name_of(wordings[at])
  })

  if follows_other_row and not written.is_empty() { alike } else { written }
}
