// The state of the interface, and what the analyst can do to it. It uses no ports.
//
// What she can do about form letters and their wordings is in deciding.stet.
part deciding

import text_search
import unicode
import ./marking { Marking }
import ./outline { Excerpt, Outline, Passage, Stance }
import ./responses { Response }
import ./search
import ./selection { Selection }
import ./study { Study }
import ./wordings { Row, WordingList }

// Each step keeps a copy of the outline.
const undo_steps = 200

pub table Screen | title: Str     | key: Char {
  responses      | "Responses"    | '1'
  themes         | "Themes"       | '2'
  letters        | "Form letters" | '3'
}

// Why the analyst is choosing a theme.
pub type Purpose = file(Passage, Stance) | nest | merge | move_excerpts

// Why the analyst is typing a title.
pub table Naming | prompt: Str {
  theme          | "New theme"
  subtheme       | "New subtheme"
  rename         | "Rename the theme"
  split          | "Split the marked excerpts off as"
}

pub type Dialog = choose_theme(Purpose) | name_theme(Naming) | search | narrow | help

pub type Choice = theme(Size) | new_theme(Text) | top_level

pub type App {
  pub readonly study: Study,
  earlier: List<Study> = [],
  pub readonly has_unsaved_work: Bool = false,
  // This is shown until a save works.
  pub save_problem: Text? = none,
  pub screen: Screen = :responses,
  // The position of the response that's being read.
  pub reading: Size = 0,
  pub selection: Selection,
  // The position of the selected theme, or 0 if there are no themes.
  pub theme: Size = 0,
  // Which of that theme's excerpts is selected, and which are marked.
  pub marking: Marking = Marking {},
  // The position of the selected form letter.
  pub readonly letter: Size = 0,
  // That letter's wordings, which are only up to date while they're listed.
  pub wordings: WordingList = WordingList.new(),
  pub readonly is_listing_wordings: Bool = false,
  pub dialog: Dialog? = none,
  // What's in the dialog's input, and the selected row of its list.
  pub typed: Text = "",
  pub chosen: Size = 0,
  pub last_search: Text = "",
  // This is shown until the next key.
  pub notice: Text = "",
}
  // No change goes unsaved. Other modules can only change the study through these methods.
  claim every method except [mark_saved] {
    @has_unsaved_work or (not old @has_unsaved_work and identical(@study, old @study))
  }

pub fn App.new(take start: Study) -> App {
  selection = Selection.new(start.response(0).text)
  App { study: start, selection }
}

pub fn App.mark_saved(edit self) {
  claim identical(@study, old @study)

  @has_unsaved_work = false
  @save_problem = none
}

pub fn App.response(self) -> read Response { @study.response(@reading) }

pub fn App.show_screen(edit self, screen: Screen) {
  if screen != @screen { @is_listing_wordings = false }
  @screen = screen
}

// Shows a response, and selects its sentence at the byte `offset`.
pub fn App.open(edit self, response: Size, offset: Size = 0) {
  @show_screen(:responses)
  @reading = response
  @selection = Selection.new(@response().text, :sentence, offset)
}

// Returns the next response that passes the test. It goes round, and ends with the current one.
fn App.next_response(self, is_wanted: fn(Size) -> Bool) -> Size? {
  count = @study.responses.value.size
  for distance in 1..=count {
    at = (@reading + distance) % count
    if is_wanted(at) { return at }
  }

  none
}

pub fn App.open_next_waiting(edit self) {
  at = @next_response(at => @study.findings.statuses[at] != :filed)
    else return @notice.add("Every response has been filed.")

  is_remark_next = @study.findings.statuses[at] is :remarks_unfiled
  @open(at, if is_remark_next { @study.worth_reading(at)[0].start } else { @start_of(at) })
}

// Returns where a response starts, after any sentences there that are set aside.
fn App.start_of(self, response: Size) -> Size {
  sent = @study.forms.copies.get(response) else return 0
  set_aside = @study.set_aside_in(response)
  first = sent.sentences.find_where(sentence => not set_aside.has(sentence.compared.span)) else 0
  if first == 0 { 0 } else { sent.sentences[first].compared.span.start }
}

// Opens the next response whose id, sender or text has what's typed, or else the last search.
pub fn App.search(edit self) {
  @dialog = none
  if not @typed.is_blank() { @last_search = unicode.trim(@typed) }
  if @last_search.is_empty() { return }

  found = @next_response(at => {
    response = @study.response(at)
    search.find("{response.id} {response.sender()} {response.text}", @last_search) is not none
  })

  at = found else return @notice.add("No response has “{@last_search}”.")
  @open(at, search.find(@study.response(at).text, @last_search) else 0)
}

// Every change to the outline is made to a draft, and then committed.
fn App.draft(self) -> Outline { @study.outline.value }

fn App.commit(edit self, take draft: Outline) {
  if draft != @study.outline.value { @advance_to(@study.with_outline(draft)) }
}

fn App.advance_to(edit self, take next: Study) {
  if @earlier.size == undo_steps { _ = @earlier.remove(0) }
  @earlier.push(replace(edit @study, next))
  @has_unsaved_work = true
}

pub fn App.undo(edit self) {
  restored = @earlier.pop() else return @notice.add("There's nothing to undo.")

  // The selected letter may be another one now, or gone.
  if restored.decisions.kept_apart != @study.decisions.kept_apart { @is_listing_wordings = false }
  @study = restored
  @select_theme(if @theme < @study.outline.themes.size { @theme } else { 0 })
  @update_wordings()
  @has_unsaved_work = true
  @notice = "Undone."
}

// Marks are positions in one theme, so they're dropped whenever those may mean something else.
pub fn App.select_theme(edit self, at: Size) {
  @theme = at
  @marking = Marking {}
}

pub fn App.start_filing(edit self, stance: Stance) {
  span = @selection.span() else return @notice.add("There's nothing here to file.")
  @open_dialog(:choose_theme(:file(Passage { response: @reading, span }, stance)))
}

pub fn App.open_dialog(edit self, dialog: Dialog) {
  @dialog = dialog
  @typed = if dialog is :name_theme(:rename) { @study.outline.themes[@theme].title } else { "" }
  @chosen = if dialog is :choose_theme(:file(_, _)) { @theme } else { 0 }
}

// Returns the themes that match what's typed, with an exact match first, or else an offer to make
// that theme last.
pub fn App.choices(self, purpose: Purpose) -> List<Choice> {
  title = unicode.trim(@typed)
  var exact = List<Choice>(), partial = List<Choice>()
  if purpose is :nest and title.is_empty() { partial.push(:top_level) }
  for at, theme in @study.outline.themes {
    if not @can_choose(purpose, at) { continue }
    if unicode.name_key(theme.title) == unicode.name_key(title) {
      exact.push(:theme(at))
    } else if title.is_empty() or text_search.contains(@study.outline.value.path(at), title) {
      partial.push(:theme(at))
    }
  }

  if exact.is_empty() and not title.is_empty() { partial.push(:new_theme(title)) }
  exact + partial
}

fn App.can_choose(self, purpose: Purpose, at: Size) -> Bool {
  match purpose {
    :file(_, _) => true
    :move_excerpts => at != @theme
    :nest | :merge => not @theme <= at < @theme + @study.outline.value.branch(@theme).size
  }
}

// Does what the dialog was opened for, with one of its `choices`.
pub fn App.choose(edit self, purpose: Purpose, choice: Choice) {
  @dialog = none
  var draft = @draft()
  target: Size? = match choice {
    :theme(at) => at
    :new_theme(title) => draft.add(title, none)
    :top_level => none
  }

  match (purpose, target) {
    (:file(passage, stance), some(at)) => {
      twins =
        draft.themes[at].excerpts.filter(filed => @study.is_same_passage(filed.passage, passage))
      for twin in twins { draft.file(at, twin.passage, stance) }
      draft.file(at, passage, stance)
      @select_theme(at)
      @selection.stop_extending()
      @notice = "Filed under {draft.path(at)}, for {@study.speakers(passage)}."
    }
    (:merge, some(at)) => {
      merged = draft.merge(@theme, at) catch refusal { return @notice.add(refusal.message) }
      @select_theme(merged)
      @notice = "Merged into {draft.path(@theme)}."
    }
    (:nest, _) => @theme = draft.nest(@theme, target) catch refusal {
      return @notice.add(refusal.message)
    }
    (:move_excerpts, some(at)) => {
      draft.move_excerpts(@theme, @marking.chosen(), at)
      @marking.drop_marks()
      @notice = "Moved to {draft.path(at)}."
    }
    (_, none) => panic("the top level is only offered for nesting")
  }

  @commit(draft)
}

// Does what the dialog was opened for, unless the title that's typed is blank.
pub fn App.name_theme(edit self, naming: Naming) {
  title = unicode.trim(@typed)
  if title.is_empty() { return }

  @dialog = none
  var draft = @draft()
  match naming {
    :theme => @select_theme(draft.add(title, none))
    :subtheme => @select_theme(draft.add(title, @theme))
    :rename => draft.rename(@theme, title)
    :split => @select_theme(draft.split(@theme, @marking.chosen(), title))
  }

  @commit(draft)
}

pub fn App.reorder_theme(edit self, is_up: Bool) {
  var draft = @draft()
  @theme = if is_up { draft.move_up(@theme) } else { draft.move_down(@theme) }
  @commit(draft)
}

pub fn App.delete_theme(edit self) {
  var draft = @draft()
  draft.delete(@theme) catch refusal { return @notice.add(refusal.message) }
  @select_theme(max(@theme - 1, 0))
  @commit(draft)
}

// Returns the excerpts that are filed directly under the selected theme.
pub fn App.excerpts(self) -> [Excerpt] { @study.outline.themes[@theme].excerpts }

pub fn App.toggle_quotation(edit self) {
  var draft = @draft()
  draft.set_quoted(@theme, @marking.selected, not @excerpts()[@marking.selected].is_quoted)
  @commit(draft)
}

pub fn App.set_stance(edit self, stance: Stance) {
  var draft = @draft()
  for index in @marking.chosen() { draft.set_stance(@theme, index, stance) }
  @commit(draft)
}

pub fn App.unfile(edit self) {
  var draft = @draft()
  chosen = @marking.chosen()
  draft.unfile(@theme, chosen)
  @marking.drop_marks()
  @notice = "Unfiled {chosen.size.with_noun("excerpt", "excerpts")}. Press u to undo."
  @commit(draft)
}

pub fn App.open_excerpt(edit self) {
  passage = @excerpts()[@marking.selected].passage
  @open(passage.response, passage.span.start)
}
