// The screen that lists the form letters, and shows a typical copy of each.
import extra/term_ui as ui
import ./app { App }
import ./wordings_view

pub fn show(edit app: App) {
  forms = app.study.forms
  if forms.letters.is_empty() {
    return ui.panel("Form letters", height: :fill, () => ui.text("No form letters were found."))
  }

  if ui.is_pressed(:tab, help: if app.is_listing_wordings { "back" } else { "wordings" }) {
    app.toggle_wordings()
  }

  if app.is_listing_wordings {
    letter_line(app, app.letter)
    return wordings_view.show(edit app)
  }

  ui.panel("Form letters", height: :fixed(min(forms.letters.size, 8) + 2), () => {
    chosen = ui.list("letters", forms.letters.size, app.letter, letter => letter_line(app, letter))
    if chosen != app.letter { app.select_letter(chosen) }
  })

  typical = forms.value.typical_copy(app.letter)
  ui.panel(
    "A typical copy: {app.study.response(typical).id}",
    height: :fill,
    padding: (1, 0),
    () => { ui.text(app.study.response(typical).text) },
  )

  if ui.is_pressed(:enter, help: "file from this copy") { app.open(typical) }
}

fn letter_line(app: App, letter: Size) {
  forms = app.study.forms
  ui.label(
    "{forms.letters[letter].label}: {forms.value.summary(letter, app.study.decisions.set_aside.value)}"
  )
}
