// A form letter's wordings, as the rows of a list that the analyst works through.
import ./form_letters { Sentence }
import ./marking { Marking }
import ./outline { Passage }
import ./prose { Span }
import ./responses { Respondent }
import ./search
import ./study { Study }

pub data Wording {
  // What the analyst's decisions know it by.
  key: Text,
  // Where the letter's copies first have it, and the sentence that it answers there.
  first: Passage,
  lead: Span?,
}

// One sentence of a letter, with its wordings in the file's order.
pub data Row { wordings: List<Wording> = [], respondent_count: Size = 0, is_added: Bool }

pub fn Row.keys(self) -> List<Text> { @wordings.map(wording => wording.key) }

pub fn Row.is_set_aside(self, study: Study) -> Bool {
  @is_added and @wordings.all(wording => study.decisions.set_aside.value.has(wording.key))
}

// Returns the rows with the most respondents first, and then in the file's order.
pub fn rows_of(study: Study, letter: Size) -> List<Row> {
  var rows = Map<Text, Row>(), senders = Map<Text, Set<Respondent>>(), seen = Set<(Text, Text)>()
  for at in study.forms.letters[letter].copies {
    for Sentence { compared, is_added, .. } in study.forms.copies[at].sentences {
      edit row = rows.get_or_insert(compared.row, Row { is_added })
      if senders.get_or_insert(compared.row, Set()).add(study.response(at).respondent) {
        row.respondent_count += 1
      }

      if seen.add((compared.row, compared.wording)) {
        first = Passage { response: at, span: compared.span }
        row.wordings.push(Wording { key: compared.wording, first, lead: compared.lead })
      }
    }
  }

  rows.values().sorted_by(row => -row.respondent_count)
}

// Returns the rows of the sentences that a passage touches, or none if it isn't in a copy.
pub fn rows_touched_by(study: Study, passage: Passage) -> List<Row>? {
  sent = try study.forms.copies.get(passage.response)
  touched = Set.of(sent.sentences_in(passage.span).map(sentence => sentence.compared.wording))
  rows_of(study, sent.letter).filter(row => row.wordings.any(wording => touched.has(wording.key)))
}

pub type WordingList {
  // Only the rows that have this are shown, unless it's empty.
  pub readonly query: Text = "",
  // Finding these takes too long to do for every frame.
  pub readonly rows: Frozen<List<Row>> = Frozen.of(List<Row>()),
  pub marking: Marking = Marking {},
}

pub fn WordingList.new(query: Text = "") -> WordingList { WordingList { query } }

// Finds the rows again, and keeps the selection on its wording if that's still shown. The marks
// have to be dropped whenever the rows may have changed.
pub fn WordingList.refresh(edit self, study: Study, letter: Size) {
  kept = @selected_row()?.wordings[0].key
  rows = rows_of(study, letter).filter(row => {
    @query.is_empty()
      or row.wordings.any(
        wording => search.find(study.quotation(wording.first), @query) is not none
      )
  })

  @marking.selected =
    rows.find_where(row => row.wordings.any(wording => some(wording.key) == kept)) else 0
  @rows = Frozen.of(rows)
}

// Returns none if no row is shown.
pub fn WordingList.selected_row(self) -> read Row? { @rows.value.get(@marking.selected) }

// Returns the marked rows in order, or the selected one if none are marked.
pub fn WordingList.chosen_rows(self) -> List<Row> {
  @marking.chosen().keys().sorted().map(at => @rows.value[at])
}
