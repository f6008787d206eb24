// What the screen shows, and the keys that work on every screen.
import extra/term_ui as ui
import ./app { App }
import ./reader_view

// This runs again after every key or timer, so change the state only inside a handler.
pub fn show(edit app: App) {
  reader_view.show(edit app)
  if ui.is_pressed(:char('q'), help: "quit") { ui.quit() }
  ui.key_help()
}
