// Writes the report outline. It's plain text, since markup would mean escaping the quotations.
//
// Responses are cited by id, because a report is published and a sender may be an e-mail address.
import printf
import unicode
import ./findings { Status, ThemeCounts }
import ./outline { Excerpt, Passage }
import ./page
import ./responses
import ./study { Study }
import ./tally { Column, Tally }
import ./wordings

const introduction = """
  A respondent counts once in a theme, which includes the themes beneath it.
  Someone with excerpts on both sides is mixed. Without the copies, a form letter
  counts for one sender on each side that it takes, and anyone's own remarks still
  count. Quotations are exact. Each of the writer's lines begins with >, and |
  continues one that's too long for the page.
  """

const margin = "    "

pub fn write(study: Study) -> Text {
  received = study.responses.value
  senders = responses.respondent_count(received).with_noun("respondent", "respondents")
  var report = "THEMES FROM PUBLIC COMMENTS\n\n"
  report.add(
    "{received.size.with_noun("response", "responses")} from {senders}.\n\n{introduction}\n"
  )
  unjoined = study.without_joins()
  report.add(section("THEMES", themes(study, unjoined)))
  report.add(section("FORM LETTERS", form_letters(study, unjoined)))
  report.add(waiting(study, :unfiled, "RESPONSES THAT NOBODY HAS FILED"))
  report.add(waiting(study, :remarks_unfiled, "FORM LETTERS WHOSE ADDED REMARKS NOBODY HAS FILED"))
  report
}

// Puts a blank line between the entries.
fn section(title: Str, entries: [Text]) -> Text {
  "\n\n{title}\n\n{if entries.is_empty() { "None.\n" } else { entries.join("\n") }}"
}

fn themes(study: Study, unjoined: Study) -> List<Text> {
  var entries = List<Text>(), numbers = List<Int>()
  for at, theme in study.outline.themes {
    numbers.truncate(theme.depth + 1)
    numbers.grow_to(theme.depth + 1, 0)
    numbers[theme.depth] += 1
    label = "{numbers.map(number => "{number}").join(".")}  "
    heading = page.hanging(label, printf.replace_control_chars(theme.title), margin)
    entries.push(heading + counts(study, study.findings.themes[at]))

    // A merge can bring together two filings of one passage.
    var quoted = Set<Passage>()
    for excerpt in theme.excerpts {
      if excerpt.is_quoted and quoted.add(excerpt.passage) {
        entries.push(quotation(study, unjoined, excerpt))
      }
    }
  }

  entries
}

fn counts(study: Study, counted: ThemeCounts) -> Text {
  rows = [
    [Text()] + Column.all.map(column => "{column.title}"),
    count_row("With copies", counted.with_copies),
    count_row("Without copies", counted.without_copies),
  ]
  aligned = unicode.format_table(rows, [:left, :right, :right, :right, :right, :right])
  var text = aligned.lines().map(row => "{margin}{row}\n").join("")
  for share in counted.letters {
    label = study.forms.letters[share.letter].label
    text.add(
      indented(page.words("Form letter {label}: {share.respondent_count} of these respondents."))
    )
  }

  if counted.warning() is some(warning) { text.add(indented(page.words("Note: {warning}"))) }
  text
}

fn indented(words: [page.Word]) -> Text { page.wrapped(margin, margin, words) }

fn count_row(title: Text, counted: Tally) -> List<Text> {
  [title] + Column.all.map(column => "{counted.get(column)}")
}

fn quotation(study: Study, unjoined: Study, excerpt: Excerpt) -> Text {
  passage = excerpt.passage
  source = if study.forms.value.source_of(passage) is none {
    ""
  } else {
    "; {study.speakers(passage)}{in_these_words(study, unjoined, passage)}"
  }

  citation = page.words("Response ")
    + id_words(study, passage.response)
    + page.words("({excerpt.stance.label}{source})")
  quoted(study, passage) + indented(citation)
}

// Returns nothing unless some respondents count for the passage only through a join.
fn in_these_words(study: Study, unjoined: Study, passage: Passage) -> Text {
  counted = study.respondents_for(passage)
  exact = counted.intersection(unjoined.respondents_for(passage)).size
  if exact < counted.size { ", {exact} in these words" } else { "" }
}

fn quoted(study: Study, passage: Passage) -> Text {
  page.quoted("{margin}> ", "{margin}|", study.quotation(passage))
}

fn form_letters(study: Study, unjoined: Study) -> List<Text> {
  var entries = List<Text>()
  for at, letter in study.forms.letters {
    summary = study.forms.value.summary(at, study.decisions.set_aside.value)
    var entry = page.hanging("Form letter {letter.label}: ", summary, margin)

    // Joined wordings may hold addresses, so they're no sample even when they're form.
    if sample(unjoined, at) is some(passage) { entry.add(quoted(study, passage)) }

    entry.add(id_list(study, "Responses", letter.copies))
    if not letter.also_in.is_empty() { entry.add(id_list(study, "Also in", letter.also_in)) }
    entry.add(joined_line(study, at))
    with_set_aside = letter.copies.filter(response => not study.set_aside_in(response).is_empty())
    if not with_set_aside.is_empty() { entry.add(id_list(study, "Set aside in", with_set_aside)) }
    entries.push(entry)
  }

  entries
}

fn joined_line(study: Study, letter: Size) -> Text {
  if study.decisions.joins.names.is_empty() { return "" }

  sizes = wordings.rows_of(study, letter)
    .map(row => row.wordings.count(wording => study.decisions.joins.value.has(wording.key)))
    .filter(size => size > 1)
  if sizes.is_empty() { "" } else { "{margin}Wordings joined: {sizes.sum()} into {sizes.size}\n" }
}

fn id_list(study: Study, title: Str, listed: [Size]) -> Text {
  var words = page.words("{title}: ")
  for at, response in listed {
    words += id_words(study, response, if at + 1 < listed.size { "," } else { "" })
  }

  indented(words)
}

// A letter's longest sentence is enough to recognize it by. The analyst doesn't choose this
// quotation, so it mustn't name the sender.
fn sample(study: Study, letter: Size) -> Passage? {
  typical = study.forms.value.typical_copy(letter)
  names = study.response(typical).words().filter(word => word.is_name)
  form = study.forms.copies[typical].sentences.filter(sentence => {
    not sentence.is_added and not names.any(name => name.span.overlaps(sentence.compared.span))
  })

  longest = try form.max_by(sentence => sentence.compared.span.end - sentence.compared.span.start)
  Passage { response: typical, span: longest.compared.span }
}

fn waiting(study: Study, status: Status, title: Str) -> Text {
  lines = study.findings.value.responses_that_are(status).map(at => {
    label = if study.letter_of(at) is some(letter) { "(form letter {letter.label})" } else { "" }
    indented(id_words(study, at) + page.words(label))
  })

  section("{title}: {lines.size}", if lines.is_empty() { [] } else { [lines.join("")] })
}

// An id that can fit on a line is one word, whatever spaces it has, so that a search finds it.
fn id_words(study: Study, response: Size, ending: Str = "") -> List<page.Word> {
  id = printf.replace_control_chars(study.response(response).id)
  if page.fits(margin + id) { return [page.Word { text: id + ending, gap: " " }] }

  page.words("{id}{ending} ")
}
