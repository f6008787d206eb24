// What the screen shows, and what each key does.
import extra/term_ui as ui
import ./app { App }

// This runs again after every key or timer, so change the state only inside a handler.
pub fn show(edit app: App) {
  responses = app.responses
  ui.row(height: :fill, () => {
    ui.panel("Responses", width: :fixed(30), () => {
      app.reading = ui.list("responses", responses.value.size, app.reading, at => {
        ui.label("{responses.value[at].id} {responses.value[at].sender()}")
      })
    })

    ui.panel("Text", width: :fill, () => ui.text(responses.value[app.reading].text))
  })

  if ui.is_pressed(:char('q'), help: "quit") { ui.quit() }
  ui.key_help()
}
