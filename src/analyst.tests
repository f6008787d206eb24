// Helpers for tests that type at the interface, with no terminal.
import extra/term_ui as ui
import extra/tui { Frame }
import ./app { App }
import ./findings { Status }
import ./letters { csv_of }
import ./report
import ./responses
import ./study { Study }
import ./view

pub const up = "\x1b[A"
pub const down = "\x1b[B"
pub const right = "\x1b[C"
pub const left = "\x1b[D"
pub const escape = "\x1b"

pub type Analyst { pub app: App, pub session: ui.Session, pub frame: Frame }

pub fn Analyst.new(csv: Str) -> Analyst {
  var analyst = Analyst {
    app: App.new(Study.new(responses.from_csv(csv))),
    session: ui.Session.new((80, 24)),
    frame: Frame.new((80, 24)),
  }

  analyst.press("")
  analyst
}

pub fn Analyst.press(edit self, keys: Str) {
  @session.send_keys(keys, uses_alt: false)
  @frame = @session.render((edit provider) => with ui.View = edit provider { view.show(edit @app) })
}

// Runs of spaces on the screen count as one, so that a test can name a row of a table.
pub fn Analyst.sees(self, text: Str) -> Bool {
  @frame.text().words().list().join(" ").contains(text)
}

pub fn Analyst.sees_dim(self, text: Str) -> Bool {
  @frame.runs().any(row => row.any(run => run.style.dim and run.text.contains(text)))
}

pub fn Analyst.selected_text(self) -> Text {
  if @app.selection.span() is some(span) { span.text_in(@app.response().text) } else { "" }
}

// Returns the first theme's respondents with and without the copies, as in "5/1".
pub fn Analyst.count(self) -> Text {
  counts = @app.study.findings.themes[0]
  "{counts.with_copies.respondents}/{counts.without_copies.respondents}"
}

pub fn Analyst.ids(self, status: Status) -> Text {
  study = @app.study
  study.findings.value.responses_that_are(status).map(at => study.response(at).id).join(" ")
}

pub fn Analyst.report(self) -> Text { report.write(@app.study) }

// Writes the outline as in "Cost: supports Close it. | -Heating:".
pub fn Analyst.filed(self) -> Text {
  @app.study.outline.themes
    .map(theme => {
      excerpts = theme.excerpts.map(
        excerpt => " {excerpt.stance.label} {@app.study.quotation(excerpt.passage)}"
      )
      "{"-".repeat(theme.depth)}{theme.title}:{excerpts.join("")}"
    })
    .join(" | ")
}

// Files one sentence of a response as opposing, under Closure. Both are counted from 0.
pub fn Analyst.file(edit self, response: Size, sentence: Size) {
  @app.open(response)
  @press("{right.repeat(sentence)}oClosure\r")
}

// Files one sentence, and returns it, the count with and without the copies, and who's unfiled.
pub fn filing(texts: [Text], response: Size, sentence: Size) -> (Text, Text, Text) {
  var analyst = Analyst.new(csv_of(texts))
  analyst.file(response, sentence)
  (analyst.selected_text(), analyst.count(), analyst.ids(:unfiled))
}
