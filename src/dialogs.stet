// The boxes that open over a screen to ask for something.
import extra/term_ui as ui
import extra/tui { Style }
import ./app { App, Naming, Purpose }

pub fn show(edit app: App) {
  dialog = app.dialog else return
  match dialog {
    :choose_theme(purpose) => choose_theme(edit app, purpose)
    :name_theme(naming) => name_theme(edit app, naming)
    :search => search(edit app)
    :narrow => narrow(edit app)
    :help => help(edit app)
  }
}

fn choose_theme(edit app: App, purpose: Purpose) {
  title = match purpose {
    :file(passage, stance) => "File for {app.study.speakers(passage)} ({stance.label})"
    :nest => "Nest “{app.study.outline.themes[app.theme].title}” under"
    :merge => "Merge “{app.study.outline.themes[app.theme].title}” into"
    :move_excerpts => "Move {app.marking.chosen().size.with_noun("excerpt", "excerpts")} to"
  }

  ui.dialog("choose", title, width: :percent(85), () => {
    before = copy app.typed
    is_entered = ui.text_input("filter", edit app.typed, placeholder: "Type a theme's name")
    if app.typed != before { app.chosen = 0 }

    choices = app.choices(purpose)
    app.chosen = ui.list(
      "choices",
      choices.size,
      app.chosen,
      takes_focus: false,
      height: :fixed(10),
      at => {
        match choices[at] {
          :theme(theme) => ui.label(app.study.outline.value.path(theme))
          :top_level => ui.label("(the top level)")
          :new_theme(name) => ui.label("New theme: {name}", style: Style { color: :green })
        }
      },
    )

    if is_entered and choices.get(app.chosen) is some(choice) { app.choose(purpose, choice) }
    if ui.is_pressed(:escape) { app.dialog = none }
    ui.label("↑↓ choose   Enter confirm   Esc cancel", style: ui.theme().muted)
  })
}

fn name_theme(edit app: App, naming: Naming) {
  ui.dialog("name", naming.prompt, () => {
    if ui.text_input("title", edit app.typed) { app.name_theme(naming) }
    if ui.is_pressed(:escape) { app.dialog = none }
    ui.label("Enter confirm   Esc cancel", style: ui.theme().muted)
  })
}

fn search(edit app: App) {
  ui.dialog("search", "Find an id, a respondent or some words", () => {
    if ui.text_input("query", edit app.typed, placeholder: app.last_search) { app.search() }
    if ui.is_pressed(:escape) { app.dialog = none }
    ui.label("Enter find the next   Esc cancel", style: ui.theme().muted)
  })
}

fn narrow(edit app: App) {
  ui.dialog("narrow", "Show the wordings that have", () => {
    if ui.text_input("query", edit app.typed, placeholder: "anything") { app.narrow_wordings() }
    if ui.is_pressed(:escape) { app.dialog = none }
    ui.label("Enter narrow the list   Esc cancel", style: ui.theme().muted)
  })
}

const keys = """
  Anywhere    1 2 3  switch screens   p  save the report   u  undo   q  quit

  Responses   ↑ ↓    choose a response      Space  next one that's waiting
              ← →    move the selection     /      search
              v      extend it              w      by words or sentences
              s o n  file it as supporting, opposing or neutral
              -      set aside the additions that it touches, or bring back
              i      this isn't a copy of a form letter, or is after all
              ·  unfiled    +  has added remarks to file    ✓  filed
              Yellow was added to a letter, dim is set aside, green is filed.

  Themes      a A    add a theme, or a subtheme    r    rename    d  delete
              n m    nest or merge it elsewhere    K J  move up or down
              Tab    go to its excerpts, and back

  Excerpts    Space  mark several           c      quote it in the report
              x      split off a new theme  m      move to another theme
              s o n  change the stance      d      unfile
              Enter  show it in its response

  Letters     Tab    wordings   /  narrow   Space a  mark one, or all
              = d    join, or part again    -  set aside   Enter  open a copy
  """

fn help(edit app: App) {
  ui.dialog("help", "Keys (Esc to close)", width: :fixed(80), () => {
    for line in keys.lines() { ui.label(line) }
    if ui.is_pressed(:escape) or ui.is_pressed(:char('?')) or ui.is_pressed(:char('q')) {
      app.dialog = none
    }
  })
}
