import ./analyst { Analyst, down, escape, left, right }

const comments = """
  id,respondent,text
  1,Ann,Keep the library. It is warm. We read there.
  2,,
  3,Cy,!!!
  """

fn selected_after(keys: Str) -> Text {
  var analyst = Analyst.new(comments)
  analyst.press(keys)
  analyst.selected_text()
}

test "the selected response is shown beside the list" {
  var analyst = Analyst.new(comments)
  expect analyst.sees("2 Anonymous")
    and ui.highlighted_text(analyst.frame).contains("Keep the library.")
  analyst.press(down)
  expect analyst.sees("This response is blank.")
}

test "the arrows move by sentences, and stop at the ends" {
  expect selected_after(left) == "Keep the library."
  expect selected_after(right) == "It is warm."
  expect selected_after(right.repeat(5)) == "We read there."
}

test "v extends the selection in either direction" {
  expect selected_after("v{right}") == "Keep the library. It is warm."
  expect selected_after("{right}{right}v{left}") == "It is warm. We read there."
  expect selected_after("v{right}{escape}") == "It is warm."
}

test "w switches between words and sentences" {
  expect selected_after("{right}w{right}v{right}") == "is warm"
  expect selected_after("{right}w{right}w") == "It is warm."
  expect selected_after("{down}wv{right}") == ""
  expect selected_after("{down}{down}w") == "!!!"
}

test "a long response scrolls with the selection" {
  var analyst =
    Analyst.new("id,respondent,text\n1,Ann,{"This goes on and on. ".repeat(90)}The end.")
  expect not analyst.sees("end.")
  analyst.press(right.repeat(90))
  expect analyst.sees("end.")
}
