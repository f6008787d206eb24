// A Session runs the view with no terminal.
import ./responses

fn screen_after(keys: Str) -> Text {
  var app = App.new(responses.from_csv("id,respondent,text\n1,Ann,Keep it.\n2,,Close it.\n"))
  var session = ui.Session.new((80, 24))
  session.send_keys(keys)
  session.render((edit provider) => with ui.View = edit provider { show(edit app) }).text()
}

test "the selected response is shown beside the list" {
  expect screen_after("").contains("2 Anonymous") and screen_after("").contains("Keep it.")
  expect screen_after("\x1b[B").contains("Close it.")
}
