import ./analyst { Analyst, down, escape, left, right }
import ./letters { campaign, csv_of, letter_a, remark }

const comments = """
  id,respondent,text
  1,Ann,Keep the library. It is warm. We read there.
  2,,
  3,Cy,!!!
  """

fn selected_after(keys: Str) -> Text {
  var analyst = Analyst.new(comments)
  analyst.press(keys)
  analyst.selected_text()
}

test "the selected response is shown beside the list" {
  var analyst = Analyst.new(comments)
  expect analyst.sees("2 Anonymous")
    and ui.highlighted_text(analyst.frame).contains("Keep the library.")
  analyst.press(down)
  expect analyst.sees("This response is blank.")
}

test "the arrows move by sentences, and stop at the ends" {
  expect selected_after(left) == "Keep the library."
  expect selected_after(right) == "It is warm."
  expect selected_after(right.repeat(5)) == "We read there."
}

test "a short line below a question is still divided at a full stop" {
  var analyst = Analyst.new(csv_of(["Should it close?\nNo. Never\nWe need it."]))
  for sentence in ["Should it close?", "No.", "Never", "We need it."] {
    expect analyst.selected_text() == sentence
    analyst.press(right)
  }
}

test "v extends the selection in either direction" {
  expect selected_after("v{right}") == "Keep the library. It is warm."
  expect selected_after("{right}{right}v{left}") == "It is warm. We read there."
  expect selected_after("v{right}{escape}") == "It is warm."
}

test "w switches between words and sentences" {
  expect selected_after("{right}w{right}v{right}") == "is warm"
  expect selected_after("{right}w{right}w") == "It is warm."
  expect selected_after("{down}wv{right}") == ""
  expect selected_after("{down}{down}w") == "!!!"
}

test "a long response scrolls with the selection" {
  var analyst =
    Analyst.new("id,respondent,text\n1,Ann,{"This goes on and on. ".repeat(90)}The end.")
  expect not analyst.sees("end.")
  analyst.press(right.repeat(90))
  expect analyst.sees("end.")
}

const with_copies =
  "id,respondent,text\n1,Ann,{campaign}\n2,Bo,{campaign}\n3,Cy,{campaign} {remark}\n4,Di,No."

test "filing one copy files the others, and leaves a writer's remarks waiting" {
  var analyst = Analyst.new(with_copies)
  expect analyst.sees("· 2 Bo A") and analyst.sees("Form letter A, 3 copies")
  analyst.press("oClosure\r{down}")
  expect analyst.sees("✓ 2 Bo A") and analyst.sees("+ 3 Cy A") and analyst.sees("· 4 Di")
  expect analyst.sees("In Closure (opposes)") and analyst.sees("1 unfiled · 1 with remarks")

  analyst.press(" ")
  expect analyst.selected_text() == remark and analyst.sees("with additions")
  analyst.press("o\r")
  expect analyst.sees("Filed under Closure, for Cy.") and analyst.sees("✓ 3 Cy A")
  analyst.press(" o\r ")
  expect analyst.sees("Every response has been filed.")
}

test "remarks that name the library are their writers' own, and a rewording is still a copy" {
  var analyst = Analyst.new(csv_of([
    "{letter_a} The Mill Road library saved my life.",
    "{letter_a} I learned English at the Mill Road library.",
    "{letter_a} My son adores the Mill Road library.",
    letter_a,
    letter_a,
    letter_a,
    letter_a.replace("close", "shut"),
  ]))

  var reworded = copy analyst
  for response in 0..3 { analyst.file(response, 4) }
  expect analyst.count() == "3/3" and not analyst.report().contains("Note:")

  for response in [0, 6] { reworded.file(response, 0) }
  expect reworded.count() == "7/1"
}

test "/ finds the next response that has some words or a sender" {
  var analyst = Analyst.new(with_copies)
  analyst.press("/HOMEWORK\r")
  expect analyst.app.reading == 1 and analyst.selected_text().starts_with("Children")
  analyst.press("/\r/\r")
  expect analyst.app.reading == 0
  analyst.press("/4 di\r/zebra\r")
  expect analyst.app.reading == 3 and analyst.sees("No response has “zebra”.")
}

test "i takes a response out of its form letter, and puts it back" {
  var analyst = Analyst.new(with_copies)
  analyst.press("oClosure\r{down}{down}i")
  expect analyst.sees("Marked as independent") and analyst.sees("· 3 Cy │")
  expect analyst.app.study.findings.themes[0].with_copies.oppose == 2
  analyst.press(each("i", "u"))
  expect analyst.sees("+ 3 Cy A") and analyst.app.study.findings.themes[0].with_copies.oppose == 3
  analyst.press("{down}i")
  expect analyst.sees("This response isn't a copy")
}

test "i says how many other responses no longer count, and that u undoes it" {
  var analyst = Analyst.new(csv_of(List.filled(5, letter_a)))
  analyst.press("oClosure\roAccess\ri")
  expect analyst.sees(
    "This response no longer counts as a copy. 4 other responses no longer count in at least one theme. Press u to undo."
  )
  analyst.press("2")
  expect analyst.sees("Closure 1/1") and analyst.sees("Access 1/1")
  analyst.press("u")
  expect analyst.sees("Closure 5/1") and analyst.sees("Access 5/1")
  analyst.press("1{down}i")
  expect analyst.app.notice == "This response no longer counts as a copy."
}

test "/ finds words that an e-mail wrapped, or that have a curly apostrophe" {
  var analyst = Analyst.new("id,respondent,text\n1,Ann,No.\n2,Bo,\"Hi. Don’t shut Mill\r\nRoad.\"")
  analyst.press(each("/mill road\r", "/don't\r"))
  expect analyst.selected_text() == "Don’t shut Mill\r\nRoad."
}
