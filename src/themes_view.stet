// The screen that shows the outline with its counts, on which the analyst rearranges the themes.
import extra/term_ui as ui
import extra/tui { Style }
import ./app { App }
import ./excerpts_view
import ./study { Study }
import ./tally { Column }

pub fn show(edit app: App) {
  ui.panel(
    "Themes · respondents with copies/without · ⚑ led by a form letter",
    height: :fill,
    () => {
      if ui.is_pressed(:char('a'), help: "add") { app.open_dialog(:name_theme(:theme)) }
      if app.study.outline.themes.is_empty() {
        return ui.text(
          "There are no themes yet. Press a to add one, or file an excerpt under a new one."
        )
      }

      theme_table(edit app)
      theme_keys(edit app)
    },
  )

  if not app.study.outline.themes.is_empty() { excerpts_view.show(edit app) }
}

fn theme_table(edit app: App) {
  columns = [ui.TableColumn { title: "Theme" }] + Column.all.map(column => ui.TableColumn {
    title: column.title,
    width: :fixed(9),
    align: :right,
  })

  selected = ui.table_list(
    "themes",
    columns,
    app.study.outline.themes.size,
    app.theme,
    (at, column) => {
      if column == 0 { return title_cell(app.study, at) }

      counts = app.study.findings.themes[at]
      count_cell(
        counts.with_copies.get(Column.all[column - 1]),
        counts.without_copies.get(Column.all[column - 1]),
      )
    },
  )
  if selected != app.theme { app.select_theme(selected) }

  if app.study.findings.themes[app.theme].warning() is some(warning) {
    ui.text("⚑ {warning}", style: Style { color: :magenta })
  }
}

fn title_cell(study: Study, at: Size) {
  theme = study.outline.themes[at]
  indent = "  ".repeat(theme.depth)
  if study.findings.themes[at].warning() is none { return ui.label("{indent}{theme.title}") }

  ui.label("{indent}⚑ {theme.title}", style: Style { color: :magenta })
}

fn count_cell(with_copies: Size, without_copies: Size) {
  is_empty = with_copies == 0 and without_copies == 0
  ui.label("{with_copies}/{without_copies}", style: Style { dim: is_empty }, align: :right)
}

fn theme_keys(edit app: App) {
  if ui.is_pressed(:char('A'), help: "subtheme") { app.open_dialog(:name_theme(:subtheme)) }
  if ui.is_pressed(:char('r'), help: "rename") { app.open_dialog(:name_theme(:rename)) }
  if ui.is_pressed(:char('n'), help: "nest") { app.open_dialog(:choose_theme(:nest)) }
  if ui.is_pressed(:char('m'), help: "merge") { app.open_dialog(:choose_theme(:merge)) }
  if ui.is_pressed(:char('K')) { app.reorder_theme(is_up: true) }
  if ui.is_pressed(:char('J')) { app.reorder_theme(is_up: false) }
  if ui.is_pressed(:char('d')) { app.delete_theme() }
}
