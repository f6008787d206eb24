// The list of a form letter's wordings, and the analyst's decisions: that a response isn't a copy,
// that wordings are one sentence, and that an addition holds nothing to file.
part of app

pub fn App.select_letter(edit self, at: Size) {
  @letter = at
  @wordings = WordingList.new()
}

pub fn App.toggle_wordings(edit self) {
  @is_listing_wordings = not @is_listing_wordings
  if @is_listing_wordings { @wordings.refresh(@study, @letter) }
}

// Shows only the wordings that have what's typed.
pub fn App.narrow_wordings(edit self) {
  @dialog = none
  @wordings = WordingList.new(unicode.trim(@typed))
  @wordings.refresh(@study, @letter)
}

// Call this after any change to the study that may change a letter's rows.
fn App.update_wordings(edit self) {
  @wordings.marking.drop_marks()
  if @is_listing_wordings { @wordings.refresh(@study, @letter) }
}

pub fn App.open_wording(edit self) {
  first = @wordings.rows.value[@wordings.marking.selected].wordings[0].first
  @open(first.response, first.span.start)
}

// How a decision changes whom the themes count.
type Recount = started | stopped | others_stopped

table verbs(recount: Recount) -> (Str, Str) {
  :started        => ("response starts counting", "responses start counting")
  :stopped        => ("response stops counting", "responses stop counting")
  :others_stopped => ("other response no longer counts", "other responses no longer count")
}

// Returns a sentence to add to a notice, which is empty if it happened to no response.
fn Recount.notice(self, responses: Size) -> Text {
  if responses == 0 { return "" }

  (one, several) = verbs(self)
  themes = if self is :others_stopped { "at least one theme" } else { "some theme" }
  " {responses.with_noun(one, several)} in {themes}."
}

// Takes a decision that may change the counts and a letter's rows.
fn App.advance_to_recount(edit self, take next: Study, notice: Str) {
  @advance_to(next)
  @update_wordings()
  @notice = notice
}

// Takes the response out of its form letter, as when its writer only quoted that to disagree with
// it, or else lets it be grouped again.
pub fn App.toggle_kept_apart(edit self) {
  var kept_apart = copy @study.decisions.kept_apart
  done: Str = if kept_apart.swap_remove(@reading) {
    "This response can be grouped with a form letter again."
  } else if @study.letter_of(@reading) is not none {
    kept_apart.add(@reading)
    "This response no longer counts as a copy."
  } else {
    return @notice.add("This response isn't a copy of a form letter.")
  }

  next = @study.with_kept_apart(kept_apart)
  lost = Recount.others_stopped.notice(@study.responses_lost_in(next).count(at => at != @reading))
  @advance_to_recount(next, if lost.is_empty() { done } else { "{done}{lost} Press u to undo." })
}

pub fn App.join_wordings(edit self) {
  rows = @wordings.chosen_rows()
  if rows.size < 2 {
    return @notice.add("Mark two rows or more to join, with Space or a.")
  }

  keys = rows.flat_map(row => row.keys())
  var joins = copy @study.decisions.joins.value
  joins.join(keys)
  brought_back =
    @study.with_set_aside(@study.decisions.set_aside.value.difference(joins.rows_of(keys)))
  @wordings.marking.selected = @wordings.marking.marked.keys().sorted()[0]
  @advance_to_joins(brought_back.with_joins(joins), "Joined {rows.size} rows into one.")
}

pub fn App.part_wordings(edit self) {
  keys = @wordings.rows.value[@wordings.marking.selected].keys()
  if not keys.any(key => @study.decisions.joins.value.has(key)) {
    return @notice.add(
      if keys.size == 1 {
        "This row isn't joined, so there's nothing to part."
      } else {
        "These are one row because what they answer is joined. Part that row."
      }
    )
  }

  var joins = copy @study.decisions.joins.value
  joins.part(keys)
  @advance_to_joins(@study.with_joins(joins), "Parted the row into its wordings.")
}

fn App.advance_to_joins(edit self, take next: Study, done: Str) {
  gained = Recount.started.notice(next.responses_lost_in(@study).size)
  lost = Recount.stopped.notice(@study.responses_lost_in(next).size)
  @advance_to_recount(next, "{done}{gained}{lost} Press u to undo.")
}

pub fn App.set_rows_aside(edit self) { @toggle_set_aside(@wordings.chosen_rows()) }

pub fn App.set_selection_aside(edit self) {
  span = @selection.span() else return @notice.add("There's nothing here to set aside.")
  rows = wordings.rows_touched_by(@study, Passage { response: @reading, span })
    else return @notice.add("This response isn't a copy of a form letter, so it has no additions.")
  if rows.is_empty() {
    return @notice.add("This is a signature, which never waits.")
  }

  @toggle_set_aside(rows)
}

fn App.toggle_set_aside(edit self, rows: [Row]) {
  additions = rows.filter(row => row.is_added)
  if additions.is_empty() {
    return @notice.add("This is the form letter's own wording. Only additions can be set aside.")
  }

  keys = @study.decisions.joins.value.rows_of(additions.flat_map(row => row.keys()))
  count = additions.size.with_noun("addition", "additions")
  if additions.all(row => row.is_set_aside(@study)) {
    @advance_to(@study.with_set_aside(@study.decisions.set_aside.value.difference(keys)))
    @notice = "Brought back {count}."
  } else {
    @advance_to(@study.with_set_aside(@study.decisions.set_aside.value.union(keys)))
    @notice = "Set aside {count}. Press u to undo."
  }

  @wordings.marking.drop_marks()
}
