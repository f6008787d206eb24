// The list of one form letter's wordings, which Tab opens on the Form letters screen.
import unicode
import extra/term_ui as ui
import extra/tui { Color, Run, Style }
import ./app { App }
import ./outline { Passage }
import ./study { Study }
import ./wordings { Row, Wording }

pub fn show(edit app: App) {
  query = app.wordings.query
  count = app.wordings.rows.value.size
  title = "{count.with_noun("row", "rows")}{if query.is_empty() { "" } else { " with “{query}”" }}"
  ui.panel("Wordings · {title} · respondents who sent each", height: :fill, () => {
    app.wordings.marking.selected =
      ui.list("wordings", count, app.wordings.marking.selected, at => row_line(app, at))
  })

  if app.wordings.selected_row() is some(row) { in_full(app.study, row) }

  if ui.is_pressed(:char('/'), help: "narrow") { app.open_dialog(:narrow) }
  if is_row_key(edit app, :char(' '), "mark") { app.wordings.marking.toggle(count) }
  if is_row_key(edit app, :char('a'), "all") { app.wordings.marking.mark_all(count) }
  if is_row_key(edit app, :char('='), "join") { app.join_wordings() }
  if is_row_key(edit app, :char('d'), "part") { app.part_wordings() }
  if is_row_key(edit app, :char('-'), "set aside") { app.set_rows_aside() }
  if is_row_key(edit app, :enter, "open") { app.open_wording() }
}

// Returns whether the key is pressed, unless there's no row for it to act on.
fn is_row_key(edit app: App, key: tui.Key, help: Str) -> Bool {
  if not ui.is_pressed(key, help: help) { return false }
  if app.wordings.selected_row() is not none { return true }

  app.notice = "No wording has “{app.wordings.query}”. Press / and Enter to see them all."
  false
}

table row_kind(is_added: Bool, is_set_aside: Bool) -> (Str, Color) {
  false | _     => ("form", :usual)
  true  | false => ("addition", :yellow)
  true  | true  => ("set aside", :usual)
}

fn row_line(app: App, at: Size) {
  row = app.wordings.rows.value[at]
  dim = row.is_set_aside(app.study)
  (kind, color) = row_kind(row.is_added, dim)
  ui.row(gap: 1, () => {
    ui.label(app.wordings.marking.box_at(at))
    ui.label("{row.respondent_count}", align: :right, width: :fixed(5))
    ui.label(kind, style: Style { color, dim }, width: :fixed(9))
    ui.styled_text(runs: wording_runs(app.study, row.wordings[0], dim), wraps: false, width: :fill)
    if row.wordings.size > 1 { ui.label("{row.wordings.size} wordings") }
  })
}

// "Yes." means nothing by itself, so an answer is shown with what it answers.
fn wording_runs(study: Study, wording: Wording, dim: Bool) -> List<Run> {
  own = Run { text: on_one_line(study, wording.first), style: Style { dim } }
  span = wording.lead else return [own]
  lead = on_one_line(study, Passage { ..wording.first, span })
  [own, Run { text: " ← {lead}", style: Style { color: :cyan, dim } }]
}

fn on_one_line(study: Study, passage: Passage) -> Text {
  unicode.words(study.quotation(passage)).join(" ")
}

fn in_full(study: Study, row: Row) {
  dim = row.is_set_aside(study)
  count = row.wordings.size.with_noun("wording", "wordings")
  ui.panel("{count} in full · ← → scroll", height: :fill, padding: (1, 0), () => {
    // Each row has a list of its own, so that it starts at the top.
    name = "full {row.wordings[0].key}"
    ui.scroll_list(name, row.wordings.size, takes_focus: false, at => ui.row(gap: 1, () => {
      ui.label("{study.response(row.wordings[at].first.response).id}:", style: ui.theme().muted)
      ui.styled_text(runs: wording_runs(study, row.wordings[at], dim), width: :fill)
    }))

    if ui.is_pressed(:right) { ui.scroll_by(name, 3) }
    if ui.is_pressed(:left) { ui.scroll_by(name, -3) }
  })
}
