import ./analyst { Analyst, down, left, right, up }
import ./letters { campaign, csv_from, csv_of, letter_a, shelves }
import ./prose
import ./report

// Files three themes, and leaves the last one selected.
fn with_themes() -> Analyst {
  copies = ["Bo", "Cy", "Di"].map(name => "{name},{name},{campaign}").join("\n")
  var analyst = Analyst.new("id,respondent,text\n1,Ann,Yes. No.\n{copies}")
  analyst.press("sCost\r{right}oAccess\r{down}oClosure\r2")
  analyst
}

fn titles_after(keys: Str) -> Text {
  var analyst = with_themes()
  analyst.press(keys)
  analyst.app.study.outline.themes.map(theme => "{"-".repeat(theme.depth)}{theme.title}").join(" ")
}

test "each theme shows its counts with and without the copies" {
  analyst = with_themes()
  expect analyst.sees("Cost 1/1 1/1 0/0 0/0 0/0") and analyst.sees("⚑ Closure 3/1 0/0 3/1 0/0 0/0")
  expect analyst.sees("2 of these 3 respondents are here only through copies")
    and analyst.sees("0 unfiled")
}

test "a respondent in two subthemes counts once above them" {
  var analyst = with_themes()
  analyst.press("{up}nMoney\r{up}{up}{up}nMoney\r")
  expect analyst.sees("Money 1/1 0/0 0/0 1/1 0/0")
}

test "themes are added, renamed, nested, reordered and deleted" {
  expect titles_after("aStaff\rAPay\r") == "Cost Access Closure Staff -Pay"
  expect titles_after("r date\r") == "Cost Access Closure date"
  expect titles_after("ncost\r") == "Cost -Closure Access"
  expect titles_after("ncost\rn\r") == "Cost Access Closure"
  expect titles_after("KKKJ") == "Cost Closure Access"
  expect titles_after("aStaff\rdd") == "Cost Access Closure"
  expect titles_after("a \r") == "Cost Access Closure"
}

test "a merge keeps both themes' excerpts, and can be undone" {
  var analyst = with_themes()
  before = analyst.filed()
  analyst.press("{up}m\r")
  expect analyst.filed().starts_with("Cost: supports Yes. opposes No. | Closure:")
  analyst.press("u")
  expect analyst.filed() == before
}

test "a theme isn't offered as a place for itself" {
  var analyst = with_themes()
  analyst.press("ncost\r{up}m")
  expect analyst.app.choices(:merge) == [:theme(2)]
}

test "the first theme can be added by hand, and deleted again" {
  var analyst = Analyst.new("id,respondent,text\n1,Ann,Yes.")
  analyst.press("2rnmdJK")
  expect analyst.sees("There are no themes yet.")
  analyst.press("aCost\r")
  expect analyst.sees("Cost 0/0")
  analyst.press("d")
  expect analyst.sees("There are no themes yet.")
}

test "five people who withheld their names are five senders of a form letter" {
  var analyst = Analyst.new(csv_from(List.filled(5, ("Name withheld", letter_a))))
  analyst.press("oClosure\r2")
  expect analyst.sees("Closure 5/1 0/0 5/1") and analyst.sees("0 unfiled")
  analyst.press("3")
  expect analyst.sees("A: 5 copies from 5 respondents")
}

test "a statement with its long answer doesn't count those who disagreed with it" {
  statements: List<Str> = [
    "The Mill Road branch should close next spring.",
    "The central library should open on Sundays.",
    "The mobile library should keep its weekly round.",
  ]
  texts = statements.map(
    agreed => statements
      .map(statement => {
        verb = if statement == agreed { "agree" } else { "do not agree" }
        "{statement}\n\nI {verb} with this part of the plan."
      })
      .join("\n\n")
  )

  var analyst = Analyst.new(csv_of(texts))
  analyst.press("v{right}sClosure\r2")
  expect analyst.sees("Closure 1/1 1/1 0/0")
  expect analyst.app.study.findings.statuses == [:filed, :unfiled, :unfiled]
}

test "two sentences count for a copy with a remark between them, but not for one that swaps them" {
  [first, second, third, fourth] = prose.sentences(letter_a).map(span => span.text_in(letter_a))
    else panic("it has four sentences")
  var analyst = Analyst.new(csv_of([
    letter_a,
    letter_a,
    letter_a,
    "{first} {shelves} {second} {third} {fourth}",
    "{second} {first} {third} {fourth}",
  ]))
  analyst.press("v{right}oClosure\r2")
  expect analyst.sees("Closure 4/1 0/0 4/1")
  expect analyst.app.study.findings.statuses[3..] == [:remarks_unfiled, :unfiled]
  analyst.press("1{left}o\r2")
  expect analyst.sees("Closure 5/1 0/0 5/1")
}

// Files that many copies of a letter as opposing, and six separate responses as supporting.
fn against_six(copies: Size) -> Analyst {
  var analyst = Analyst.new(csv_of(List.filled(copies, letter_a) + List.filled(6, "Close it.")))
  analyst.press("oClosure\r{" s\r".repeat(6)}2")
  analyst
}

test "a theme is flagged when one side is mostly copies, though the other leads anyway" {
  (five, two) = (against_six(5), against_six(2))
  note = "Opposition is 5 with the copies, but 1 without them."
  expect five.sees("⚑ Closure 11/7") and five.sees("⚑ {note}")
  expect report.write(five.app.study).contains("\n    Note: {note}\n")
  expect two.sees("Closure 8/7") and not two.sees("⚑ Closure")
  expect not report.write(two.app.study).contains("Note:")
}

test "a tie without the copies is noted, and a theme with excerpts isn't deleted" {
  var analyst = Analyst.new(csv_of([letter_a, letter_a, letter_a, "Close it."]))
  analyst.press("oClosure\r s\r2")
  expect analyst.sees("Closure 4/2")
  expect analyst.sees("With the copies opposition leads, but without them it's a tie.")

  before = analyst.filed()
  analyst.press("d")
  expect analyst.filed() == before and analyst.sees("Closure 4/2")
  expect analyst.sees("Only an empty theme can be deleted. Merge this one into another instead.")
}
