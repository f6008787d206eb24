// The screen on which the analyst reads responses and selects excerpts.
import extra/term_ui as ui
import extra/tui { Frame, Run, Style, StyledRange }
import ./app { App }

pub fn show(edit app: App) {
  ui.row(height: :fill, () => {
    ui.panel("Responses", width: :fixed(28), () => response_list(edit app))
    response = app.response()
    ui.panel("{response.id} · {response.sender()}", width: :fill, padding: (1, 0), () => {
      ui.canvas((edit frame) => draw_text(edit frame, app))
    })
  })

  if ui.is_pressed(:char('s'), help: "supports") { app.start_filing(:support) }
  if ui.is_pressed(:char('o'), help: "opposes") { app.start_filing(:oppose) }
  if ui.is_pressed(:char('n'), help: "neutral") { app.start_filing(:neutral) }
  selection_keys(edit app)
}

fn response_list(edit app: App) {
  chosen = ui.list("responses", app.study.responses.value.size, app.reading, at => {
    response = app.study.response(at)
    ui.label("{response.id} {response.sender()}")
  })

  if chosen != app.reading { app.open(chosen) }
}

fn selection_keys(edit app: App) {
  if ui.is_pressed(:right) { app.selection.move(1) }
  if ui.is_pressed(:left) { app.selection.move(-1) }
  if app.selection.is_extending {
    if ui.is_pressed(:char('v'), help: "stop extending") or ui.is_pressed(:escape) {
      app.selection.stop_extending()
    }
  } else if ui.is_pressed(:char('v'), help: "extend") {
    app.selection.start_extending()
  }

  if ui.is_pressed(
    :char('w'),
    help: if app.selection.step is :word { "sentences" } else { "words" },
  ) {
    app.selection.switch_step(app.study.response(app.reading).text)
  }
}

// A response that's too long for the frame is scrolled to keep the cursor near the middle.
fn draw_text(edit frame: Frame, app: App) {
  selected =
    app.selection.span() else return frame.put(0, 0, "This response is blank.", Style { dim: true })

  ranges = [
    StyledRange { start: selected.start, end: selected.end, style: Style { reverse: true } },
  ]
  rows = tui.wrap(tui.styled_runs(app.response().text, ranges), frame.columns)
  cursor_row = row_at(rows, app.selection.cursor_offset())
  top = max(min(cursor_row - frame.rows / 3, rows.size - frame.rows), 0)
  for row, runs in rows[top..].first_items(frame.rows) { frame.put_row(0, row, runs) }
}

// Returns the row that holds the byte at `offset`.
fn row_at(rows: [List<Run>], offset: Size) -> Size {
  var end = 0
  for row, runs in rows {
    end += runs.sum(run => run.text.size)
    if offset < end { return row }
  }

  panic("the rows hold all of the text")
}
