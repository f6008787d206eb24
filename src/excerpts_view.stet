// The panel that lists one theme's excerpts, in which the analyst splits it and chooses quotations.
import unicode
import extra/term_ui as ui
import extra/tui { Color, Run, Style }
import ./app { App }
import ./outline { Stance }

table stance_color(stance: Stance) -> Color {
  :support => :green
  :oppose  => :red
  :neutral => :usual
}

pub fn show(edit app: App) {
  count = app.excerpts().size
  path = app.study.outline.value.path(app.theme)
  ui.panel("Tab: {count.with_noun("excerpt", "excerpts")} in {path}", height: :fill, () => {
    if count == 0 {
      return ui.label("Nothing is filed directly under this theme.", style: ui.theme().muted)
    }

    app.marking.selected =
      ui.list("excerpts", count, app.marking.selected, index => excerpt_rows(app, index))
    excerpt_keys(edit app)
  })
}

fn excerpt_rows(app: App, index: Size) {
  excerpt = app.excerpts()[index]
  response = app.study.response(excerpt.passage.response)
  ui.row(gap: 1, () => {
    ui.label(app.marking.box_at(index))
    ui.column(width: :fill, () => {
      ui.styled_text(
        runs: [
          Run { text: excerpt.stance.label, style: Style { color: stance_color(excerpt.stance) } },
          Run {
            text: if excerpt.is_quoted { " ★ quoted" } else { "" },
            style: Style { color: :yellow },
          },
          Run {
            text: " · {response.id} · {app.study.speakers(excerpt.passage)}",
            style: Style { dim: true },
          },
        ],
        wraps: false,
      )

      // Only the selected excerpt is shown in full.
      words = unicode.words(app.study.quotation(excerpt.passage)).join(" ")
      if index == app.marking.selected { ui.text(words) } else { ui.label(words) }
    })
  })
}

fn excerpt_keys(edit app: App) {
  if ui.is_pressed(:char('c'), help: "quote") { app.toggle_quotation() }
  if ui.is_pressed(:char(' '), help: "mark") { app.marking.toggle(app.excerpts().size) }
  if ui.is_pressed(:char('x'), help: "split") { app.open_dialog(:name_theme(:split)) }
  if ui.is_pressed(:char('m'), help: "move") { app.open_dialog(:choose_theme(:move_excerpts)) }
  if ui.is_pressed(:char('d'), help: "unfile") { app.unfile() }
  if ui.is_pressed(:char('s')) { app.set_stance(:support) }
  if ui.is_pressed(:char('o')) { app.set_stance(:oppose) }
  if ui.is_pressed(:char('n')) { app.set_stance(:neutral) }
  if ui.is_pressed(:enter) { app.open_excerpt() }
}
