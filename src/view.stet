// What the screen shows, and the keys that work on every screen.
import extra/term_ui as ui
import extra/tui { Style }
import ./app { App, Screen }
import ./dialogs
import ./letters_view
import ./reader_view
import ./themes_view

// This runs again after every key or timer, so change the state only inside a handler.
pub fn show(edit app: App) {
  ui.intercept_keys(_ => {
    app.notice.clear()
    false
  })

  if ui.is_pressed(:char('?'), help: "keys") { app.open_dialog(:help) }
  header(edit app)
  match app.screen {
    :responses => reader_view.show(edit app)
    :themes => themes_view.show(edit app)
    :letters => letters_view.show(edit app)
  }

  if ui.is_pressed(:char('u'), help: "undo") { app.undo() }
  if ui.is_pressed(:char('q'), help: "quit") { ui.quit() }
  if app.save_problem is some(problem) { ui.text(problem, style: ui.theme().error) }

  // The height is fixed, so that the text doesn't jump when a notice comes or goes.
  ui.column(height: :fixed(2), () => {
    if app.notice.is_empty() {
      ui.key_help()
    } else {
      ui.text(app.notice, style: Style { bold: true })
    }
  })

  dialogs.show(edit app)
}

fn header(edit app: App) {
  ui.row(() => {
    for screen in Screen.all {
      is_current = screen == app.screen
      ui.label(" {screen.key} {screen.title} ", style: Style {
        bold: is_current,
        reverse: is_current,
      })

      if ui.is_pressed(:char(screen.key)) { app.show_screen(screen) }
    }

    ui.spacer()
    unfiled = app.study.findings.statuses.count(status => status is :unfiled)
    remarks = app.study.findings.statuses.count(status => status is :remarks_unfiled)
    ui.label("{unfiled} unfiled · {remarks} with remarks ")
  })
}
