// The screen that lists the form letters, and shows a typical copy of each.
import extra/term_ui as ui
import ./app { App }

pub fn show(edit app: App) {
  forms = app.study.forms
  if forms.letters.is_empty() {
    return ui.panel("Form letters", height: :fill, () => ui.text("No form letters were found."))
  }

  ui.panel("Form letters", height: :fixed(min(forms.letters.size, 8) + 2), () => {
    app.letter = ui.list("letters", forms.letters.size, app.letter, letter => {
      ui.label("{forms.letters[letter].label}: {forms.value.summary(letter)}")
    })
  })

  typical = forms.value.typical_copy(app.letter)
  ui.panel(
    "A typical copy: {app.study.response(typical).id}",
    height: :fill,
    padding: (1, 0),
    () => { ui.text(app.study.response(typical).text) },
  )

  if ui.is_pressed(:enter, help: "file from this copy") { app.open(typical) }
}
