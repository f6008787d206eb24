import ./analyst { Analyst, down, escape, right }
import ./letters { campaign }

const comments =
  "id,respondent,text\n1,Ann,Yes. No. Maybe.\n2,Bo,\n3,Cy,{campaign}\n4,Di,{campaign}"

fn filed_after(keys: Str) -> Text {
  var analyst = Analyst.new(comments)
  analyst.press(keys)
  analyst.filed()
}

test "an excerpt is filed under a new theme, or under one that matches" {
  expect filed_after("s Cost \r{right}oAccess\r{right}nco\r")
    == "Cost: supports Yes. neutral Maybe. | Access: opposes No."
}

test "Enter alone takes the last theme that was used" {
  expect filed_after("sCost\r{right}oAccess\r{right}n\r")
    == "Cost: supports Yes. | Access: opposes No. neutral Maybe."
}

test "a theme can be made whose name is part of another's, and then it comes first" {
  expect filed_after("sCosts\r{right}oCost{down}\r{right}ncost\r")
    == "Costs: supports Yes. | Cost: opposes No. neutral Maybe."
}

test "nothing is filed after Esc, without a theme, or from a blank response" {
  expect filed_after(each("sCost{escape}", "s \r", "{down}s\r")) == ""
}

test "u undoes one change at a time" {
  expect filed_after("sCost\ro\ru") == "Cost: supports Yes."
  expect filed_after("sCost\ro\ruuu") == ""
}

test "a stance can be corrected from another copy of the letter" {
  var analyst = Analyst.new(comments)
  analyst.press("{down}{down}sClosure\r{down}")
  expect analyst.sees("In Closure (supports)")
  analyst.press("o\r2")
  expect analyst.sees("Closure 2/1 0/0 2/1 0/0 0/0")
}

test "the analyst is told when an excerpt will count for a form letter's senders" {
  var analyst = Analyst.new(comments)
  analyst.press("{down}{down}o")
  expect analyst.sees("File for form letter A, 2 respondents (opposes)")
  analyst.press("Closure\r")
  expect analyst.sees("Filed under Closure, for form letter A, 2 respondents.")
  analyst.press(right)
  expect not analyst.sees("Filed under")
}
