import ./analyst { Analyst, down, escape, left, right }
import ./letters { campaign, csv_from, csv_of, letter_a, letter_b, remark, town_letters }

// Returns the rows on the screen, each as far as the first words of its text.
fn Analyst.rows(self) -> List<Text> {
  @frame.text().lines().filter_map(line => {
    words = line.replace("│", "").words().list()
    kind = try words.find_where(word => word is "form" | "addition")
    if kind == 0 or words[kind - 1].to_int() is none { return none }
    words[..min(kind + 6, words.size)].join(" ")
  })
}

fn with_towns() -> Analyst { Analyst.new(csv_of(town_letters().map(text => text[..]))) }

test "Tab enters and leaves the wordings, which come by their respondents and then in order" {
  var analyst = with_towns()
  analyst.press("3\t")
  expect analyst.rows() == [
    "6 form Children do their homework there",
    "6 form The nearest other branch is",
    "6 form Please withdraw the proposal.",
    "2 addition As a resident of Ashby,",
    "2 addition As a resident of Kirkby,",
    "1 addition As a resident of Northgate,",
    "1 addition As a resident of Ashby,",
  ]
  expect analyst.sees("A: 6 copies") and analyst.sees("else to go.")
  analyst.press("\t")
  expect analyst.rows().is_empty() and analyst.sees("A typical copy")
}

test "someone who sent a wording twice is one of its respondents" {
  longer = "{campaign} {remark} {remark}"
  var analyst = Analyst.new(csv_from([("Ann", longer), ("Ann", longer), ("Bo", campaign)]))
  analyst.press("3\t")
  expect analyst.rows().map(row => row[..6]) == ["2 form", "2 form", "2 form", "1 addi"]
}

test "Enter opens a row's first copy at that sentence, and Tab comes back to the row" {
  var analyst = with_towns()
  analyst.press("3\t{down.repeat(5)}\r")
  expect analyst.app.screen is :responses and analyst.app.response().id == "R5"
  analyst.press("3")
  expect analyst.sees("A typical copy")
  analyst.press("\t")
  expect analyst.sees("R5: As a resident of Northgate")
  analyst.press("/nearest\r\r")
  expect analyst.app.response().id == "R1" and analyst.selected_text().starts_with("The nearest")
}

test "/ narrows the list as a search matches, and an empty one shows everything" {
  var analyst = with_towns()
  analyst.press("3\t/i  ÖPPOSE\r")
  expect analyst.rows().size == 3 and analyst.sees("3 rows with “i ÖPPOSE”")
  analyst.press("/{escape}")
  expect analyst.rows().size == 3
  analyst.press("/zebra\r\r")
  expect analyst.rows().is_empty() and analyst.sees("No wording has “zebra”.")
  analyst.press("/ \r")
  expect analyst.rows().size == 7
}

test "each letter has its own list" {
  var analyst = Analyst.new(csv_of([letter_a, letter_a, letter_b, letter_b]))
  analyst.press("3\t/oppose\r\t{down}\t")
  expect analyst.rows().size == 3 and analyst.sees("2 form The mobile library")
}

test "an answer is shown with its question" {
  usual = "{campaign} Do you use it? Yes. Would you travel? Yes."
  var analyst = Analyst.new(csv_of([usual, usual]))
  analyst.press("3\t")
  expect analyst.sees("Yes. ← Do you use it?") and analyst.sees("Yes. ← Would you travel?")
}

test "a wording that's too long for its panel scrolls" {
  long = "{List.filled_by(200, at => "word{at}").join(" ")} finis."
  var analyst = Analyst.new(csv_of([long, long]))
  analyst.press("3\t")
  expect not analyst.sees("finis.")
  analyst.press(right.repeat(9))
  expect analyst.sees("finis.")
  analyst.press(left.repeat(9))
  expect analyst.sees("R1: word0")
}

test "the list closes if undo takes its letter away" {
  var analyst = Analyst.new(csv_of([letter_a, letter_a]))
  analyst.press("ii3\tu")
  expect analyst.sees("No form letters were found.")
  analyst.press("u")
  expect analyst.sees("A typical copy")
}
