// What the screen shows, and the keys that work on every screen.
import extra/term_ui as ui
import extra/tui { Style }
import ./app { App }
import ./dialogs
import ./reader_view

// This runs again after every key or timer, so change the state only inside a handler.
pub fn show(edit app: App) {
  ui.intercept_keys(_ => {
    app.notice.clear()
    false
  })

  reader_view.show(edit app)
  if ui.is_pressed(:char('u'), help: "undo") { app.undo() }
  if ui.is_pressed(:char('q'), help: "quit") { ui.quit() }
  if app.notice.is_empty() {
    ui.key_help()
  } else {
    ui.text(app.notice, style: Style { bold: true })
  }

  dialogs.show(edit app)
}
