// The screen on which the analyst reads responses and selects excerpts.
import extra/term_ui as ui
import extra/tui { Color, Frame, Run, Style, StyledRange }
import ./app { App }
import ./findings { Status }
import ./prose { Span }
import ./study { Filing }

table status_mark(status: Status) -> (Str, Color) {
  :unfiled         => ("·", :usual)
  :remarks_unfiled => ("+", :yellow)
  :filed           => ("✓", :green)
}

pub fn show(edit app: App) {
  ui.row(height: :fill, () => {
    ui.panel("Responses", width: :fixed(28), () => response_list(edit app))
    reading_panel(app)
  })

  if ui.is_pressed(:char('s'), help: "supports") { app.start_filing(:support) }
  if ui.is_pressed(:char('o'), help: "opposes") { app.start_filing(:oppose) }
  if ui.is_pressed(:char('n'), help: "neutral") { app.start_filing(:neutral) }
  if ui.is_pressed(:char(' '), help: "next unfiled") { app.open_next_waiting() }
  if ui.is_pressed(:char('i')) { app.toggle_kept_apart() }
  if ui.is_pressed(:char('-')) { app.set_selection_aside() }
  if ui.is_pressed(:char('/')) { app.open_dialog(:search) }
  selection_keys(edit app)
}

fn response_list(edit app: App) {
  chosen = ui.list(
    "responses",
    app.study.responses.value.size,
    app.reading,
    at => ui.row(gap: 1, () => {
      (mark, color) = status_mark(app.study.findings.statuses[at])
      response = app.study.response(at)
      ui.label(mark, style: Style { color })
      ui.label("{response.id} {response.sender()}", width: :fill)
      if app.study.letter_of(at) is some(letter) {
        ui.label(letter.label, style: Style { color: :magenta })
      }
    }),
  )
  if chosen != app.reading { app.open(chosen) }
}

fn reading_panel(app: App) {
  response = app.response()
  filings = app.study.filings_in(app.reading)
  ui.panel("{response.id} · {response.sender()}", width: :fill, padding: (1, 0), () => {
    if app.study.letter_of(app.reading) is some(letter) {
      has_added = not app.study.worth_reading(app.reading).is_empty()
      ending = if has_added { ", with additions" } else { "" }
      ui.text("Form letter {letter.label}, {letter.copies.size} copies{ending}", style: Style {
        color: :magenta,
      })

      ui.separator()
    } else if app.study.decisions.kept_apart.has(app.reading) {
      ui.text("Marked as independent of any form letter", style: Style { color: :magenta })
      ui.separator()
    }

    ui.canvas((edit frame) => draw_text(edit frame, app, filings))
    selected_filings(app, filings)
  })
}

fn selected_filings(app: App, filings: [Filing]) {
  selected = app.selection.span() else return
  var places = Set<Text>()
  for filing in filings {
    if not filing.span.overlaps(selected) { continue }
    places.add("{app.study.outline.value.path(filing.theme)} ({filing.stance.label})")
  }

  if not places.is_empty() {
    ui.text("In {places.keys().join(", ")}", style: Style { color: :green })
  }
}

fn selection_keys(edit app: App) {
  if ui.is_pressed(:right) { app.selection.move(1) }
  if ui.is_pressed(:left) { app.selection.move(-1) }
  if app.selection.is_extending {
    if ui.is_pressed(:char('v'), help: "stop extending") or ui.is_pressed(:escape) {
      app.selection.stop_extending()
    }
  } else if ui.is_pressed(:char('v'), help: "extend") {
    app.selection.start_extending()
  }

  if ui.is_pressed(
    :char('w'),
    help: if app.selection.step is :word { "sentences" } else { "words" },
  ) {
    app.selection.switch_step(app.study.response(app.reading).text)
  }
}

// A response that's too long for the frame is scrolled to keep the cursor near the middle.
fn draw_text(edit frame: Frame, app: App, filings: [Filing]) {
  selected =
    app.selection.span() else return frame.put(0, 0, "This response is blank.", Style { dim: true })

  // Later styles win.
  var ranges = List<StyledRange>()
  for added in app.study.worth_reading(app.reading) {
    ranges.push(styled(added, Style { color: :yellow, bold: true }))
  }

  for span in app.study.set_aside_in(app.reading) { ranges.push(styled(span, Style { dim: true })) }
  for filing in filings {
    ranges.push(styled(filing.span, Style { color: :green, underline: true }))
  }

  ranges.push(styled(selected, Style { reverse: true }))

  rows = tui.wrap(tui.styled_runs(app.response().text, ranges), frame.columns)
  cursor_row = row_at(rows, app.selection.cursor_offset())
  top = max(min(cursor_row - frame.rows / 3, rows.size - frame.rows), 0)
  for row, runs in rows[top..].first_items(frame.rows) { frame.put_row(0, row, runs) }
}

fn styled(span: Span, style: Style) -> StyledRange {
  StyledRange { start: span.start, end: span.end, style }
}

// Returns the row that holds the byte at `offset`.
fn row_at(rows: [List<Run>], offset: Size) -> Size {
  var end = 0
  for row, runs in rows {
    end += runs.sum(run => run.text.size)
    if offset < end { return row }
  }

  panic("the rows hold all of the text")
}
