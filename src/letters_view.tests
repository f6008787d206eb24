import ./analyst { Analyst, down }
import ./letters { campaign, remark, rival_campaign }

test "each form letter is counted, and Enter opens a plain copy of it" {
  var analyst = Analyst.new("""
    id,respondent,text
    1,Ann,{campaign} {remark}
    2,Bo,{campaign}
    3,Bo,{campaign}
    4,Cy,{rival_campaign}
    5,Di,{rival_campaign}
    """)
  analyst.press("3")
  expect analyst.sees("A: 3 copies from 2 respondents, 1 with additions")
  expect analyst.sees("A typical copy: 2") and analyst.sees("I oppose the closure")
  analyst.press("{down}\r")
  expect analyst.app.screen is :responses and analyst.app.response().id == "4"
}

test "it says so if there are none" {
  var analyst = Analyst.new("id,respondent,text\n1,Ann,Yes.")
  analyst.press("3\r")
  expect analyst.sees("No form letters were found.")
}
