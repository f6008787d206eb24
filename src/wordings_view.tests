import ./analyst { Analyst, down, escape, left, right, up }
import ./letters {
  objection, address_letters, addresses, shelves, campaign, filler, from_town, csv_from, csv_of,
  letter_a, letter_b, remark, town_letters,
}
import ./prose

// Returns the rows on the screen, each as far as the first words of its text.
fn Analyst.rows(self) -> List<Text> {
  @frame.text().lines().filter_map(line => {
    words = line.replace("set aside ", "aside ").replace("│", "").replace("[ ]", "").words().list()
    kind = try words.find_where(word => word is "form" | "addition" | "aside")
    if kind == 0 or words[kind - 1].to_int() is none { return none }
    words[..min(kind + 6, words.size)].join(" ")
  })
}

fn reading(texts: [Text]) -> Analyst { Analyst.new(csv_of(texts)) }

test "Tab enters and leaves the wordings, which come by their respondents and then in order" {
  var analyst = reading(town_letters())
  analyst.press("3\t")
  expect analyst.rows() == [
    "6 form Children do their homework there",
    "6 form The nearest other branch is",
    "6 form Please withdraw the proposal.",
    "2 addition As a resident of Ashby,",
    "2 addition As a resident of Kirkby,",
    "1 addition As a resident of Northgate,",
    "1 addition As a resident of Ashby,",
  ]
  expect analyst.sees("A: 6 copies") and analyst.sees("else to go.")
  analyst.press("\t")
  expect analyst.rows().is_empty() and analyst.sees("A typical copy")
}

test "someone who sent a wording twice is one of its respondents" {
  longer = "{campaign} {remark} {remark}"
  var analyst = Analyst.new(csv_from([("Ann", longer), ("Ann", longer), ("Bo", campaign)]))
  analyst.press("3\t")
  expect analyst.rows().map(row => row[..6]) == ["2 form", "2 form", "2 form", "1 addi"]
}

test "Enter opens a row's first copy at that sentence, and Tab comes back to the row" {
  var analyst = reading(town_letters())
  analyst.press("3\t{down.repeat(5)}\r")
  expect analyst.app.screen is :responses and analyst.app.response().id == "R5"
  analyst.press("3")
  expect analyst.sees("A typical copy")
  analyst.press("\t")
  expect analyst.sees("R5: As a resident of Northgate")
  analyst.press("/nearest\r\r")
  expect analyst.app.response().id == "R1" and analyst.selected_text().starts_with("The nearest")
}

test "/ narrows the list as a search matches, and an empty one shows everything" {
  var analyst = reading(town_letters())
  analyst.press("3\t/i  ÖPPOSE\r")
  expect analyst.rows().size == 3 and analyst.sees("3 rows with “i ÖPPOSE”")
  analyst.press("/{escape}")
  expect analyst.rows().size == 3
  analyst.press("/zebra\r\r")
  expect analyst.rows().is_empty() and analyst.sees("No wording has “zebra”.")
  analyst.press("/ \r")
  expect analyst.rows().size == 7
}

test "each letter has its own list" {
  var analyst = Analyst.new(csv_of([letter_a, letter_a, letter_b, letter_b]))
  analyst.press("3\t/oppose\r\t{down}\t")
  expect analyst.rows().size == 3 and analyst.sees("2 form The mobile library")
}

test "an answer is shown with its question" {
  usual = "{campaign} Do you use it? Yes. Would you travel? Yes."
  var analyst = Analyst.new(csv_of([usual, usual]))
  analyst.press("3\t")
  expect analyst.sees("Yes. ← Do you use it?") and analyst.sees("Yes. ← Would you travel?")
}

test "a wording that's too long for its panel scrolls" {
  long = "{filler("word", 0, 200)} finis."
  var analyst = Analyst.new(csv_of([long, long]))
  analyst.press("3\t")
  expect not analyst.sees("finis.")
  analyst.press(right.repeat(9))
  expect analyst.sees("finis.")
  analyst.press(left.repeat(9))
  expect analyst.sees("R1: word0")
}

test "the list closes if undo takes its letter away" {
  var analyst = Analyst.new(csv_of([letter_a, letter_a]))
  analyst.press("ii3\tu")
  expect analyst.sees("No form letters were found.")
  analyst.press("u")
  expect analyst.sees("A typical copy")
}

// R1's first sentence is filed and quoted.
fn with_town_filed() -> Analyst {
  var analyst = reading(town_letters())
  analyst.press("oClosure\r2\tc")
  analyst
}

const join_towns = "3\t/I oppose\ra="

test "= joins the marked rows, d parts them, and each says who starts or stops counting" {
  var analyst = with_town_filed()
  expect analyst.count() == "2/1" and analyst.ids(:unfiled) == "R3 R4 R5 R6"
  analyst.press(join_towns)
  expect analyst.rows() == ["5 form As a resident of Ashby,"]
  expect analyst.sees("R3: As a resident of Kirkby") and analyst.frame.text().count("library.") == 3
  expect analyst.sees("3 responses start counting in some theme. Press u to undo.")
  expect analyst.count() == "5/1" and analyst.ids(:unfiled) == "R6"
  expect analyst.ids(:remarks_unfiled) == ""
  analyst.press("d")
  expect analyst.app.notice
    == "Parted the row into its wordings. 3 responses stop counting in some theme. Press u to undo."
  expect analyst.rows().size == 3 and analyst.count() == "2/1"
}

test "Space marks a row or unmarks it, and the joined row is selected" {
  var analyst = reading(town_letters())
  analyst.press("3\t{down.repeat(3)}   {up.repeat(3)} ")
  expect analyst.rows().filter(row => row.starts_with("[x]")).size == 2
  analyst.press("{down}=")
  expect analyst.app.notice == "Joined 2 rows into one. Press u to undo."
  expect analyst.rows()[3] == "3 addition As a resident of Kirkby,"
    and analyst.sees("2 wordings in full")
  analyst.press("u")
  expect analyst.rows().size == 7
}

test "marks last while a copy is read, but not once the rows may have changed" {
  var analyst = reading(town_letters())
  analyst.press("oClosure\r3\ta\r3\t")
  expect analyst.sees("[x]")
  analyst.press(each("/\r", "u", "1i3\t"))
  expect analyst.sees("[ ]") and not analyst.sees("[x]")
}

test "a key with nothing to act on says why, and changes nothing" {
  (keys, why) = each(
    ("=", "Mark two rows or more"),
    (" =", "Mark two rows or more"),
    ("d", "This row isn't joined"),
    (each("-", "  -"), "Only additions can be set aside."),
    ("/zebra\r{each("a", " ", "=", "d", "-")}", "No wording has “zebra”."),
  )
  var analyst = reading(town_letters())
  analyst.press("3\t{keys}")
  expect analyst.sees(why) and not analyst.app.has_unsaved_work
}

test "joined wordings still have to stand together and in order" {
  [first, second, third, last] = prose.sentences(letter_a).map(span => span.text_in(letter_a))
    else panic("it has four sentences")
  var analyst =
    reading(town_letters() + ["As a resident of Kirkby, {first} {third} {second} {last}"])
  analyst.press("{join_towns}1v{right}oClosure\r")
  expect analyst.count() == "5/1" and analyst.ids(:unfiled) == "R6 R7"
}

test "a join can make responses stop counting too" {
  // Once the two remarks are form, they part the letter's first two sentences.
  var analyst = reading(
    ["", "", " {remark}", " {remark}", " Shame on you."].map(
      added => campaign.replace("Road.", "Road.{added}")
    )
  )
  analyst.press("v{right}oClosure\r3\t{down.repeat(3)}  =")
  expect analyst.sees("3 responses stop counting in some theme.") and analyst.count() == "2/1"
}

test "joined addresses are no longer separate voices, and aren't the letter's sample" {
  var analyst = reading(address_letters())
  analyst.press("oClosure\r{down}o\r")
  expect analyst.count() == "2/2"
  analyst.press("3\t/I live at\ra=")
  expect analyst.count() == "5/1"
  expect analyst.report().contains("> Children do their")
    and not analyst.report().contains("I live")
}

test "a join outlasts i, and is one step of undo" {
  var analyst = with_town_filed()
  analyst.press("{join_towns}1{down}{down}i")
  expect analyst.count() == "4/1"
  analyst.press("u")
  expect analyst.count() == "5/1"
  analyst.press("u")
  expect analyst.count() == "2/1"
}

test "answers that are one row through their questions are parted with those" {
  var analyst = reading(["Ashby", "Kirkby"].map(town => "{campaign} Do you know {town}? Yes."))
  analyst.press("3\t/know\ra=/yes\rd")
  expect analyst.rows().size == 1 and analyst.sees("what they answer is joined")
  analyst.press("/know\rd/yes\r")
  expect analyst.rows().size == 2
}

test "a stance can be corrected from another wording, but not by filing a part of that" {
  (selecting, mixed) = each(("", 0), ("w", 5), ("v{right}", 5))
  var analyst = with_town_filed()
  analyst.press("{join_towns}1{down}{down}{selecting}s\r")
  counted = analyst.app.study.findings.themes[0].with_copies
  expect (counted.support, counted.oppose, counted.mixed) == (5 - mixed, 0, mixed)
}

test "the report says what rests on a join, and is as before once that's parted" {
  var analyst = with_town_filed()
  before = analyst.report()
  expect not before.contains("joined") and not before.contains("these words")
  analyst.press(join_towns)
  expect analyst.report().contains("""
        > As a resident of Ashby, I oppose the plan to close the Mill Road library.
        Response R1 (opposes; form letter A, 5 respondents, 2 in these words)


    FORM LETTERS

    Form letter A: 6 copies from 6 respondents, 1 with additions
        > Children do their homework there every afternoon, and many have nowhere
        | else to go.
        Responses: R1, R2, R3, R4, R5, R6
        Wordings joined: 3 into 1

    """)
  analyst.press("d")
  expect analyst.report() == before
}

test "the report tells of joins only where they apply" {
  var analyst = reading(town_letters() + List.filled(2, "{letter_b} {remark}"))
  analyst.press("{right}oClosure\r2\tc3\t/Ashby\ra=/resident\r{down}  =")
  expect analyst.report().contains("(opposes; form letter A, 6 respondents)")
  expect analyst.report().count("Wordings joined") == 1
  expect analyst.report().contains("R6\n    Wordings joined: 4 into 2\n")
}

test "answers that count through a joined question aren't in the quoted words" {
  var analyst = reading(["Ashby", "Kirkby"].map(town => "{campaign} Do you know {town}? Yes."))
  analyst.press("/yes\roClosure\r2\tc3\t/know\ra=")
  expect analyst.report().contains("2 respondents, 1 in these words)")
  expect analyst.report().contains("Wordings joined: 2 into 1")
}

// Five copies that end with their senders' addresses. R3 has a remark too.
fn with_addresses() -> Analyst {
  reading(List.filled_by(5, at => {
    added = if at == 2 { " {shelves}" } else { "" }
    "{letter_a}{added}\n\nYours sincerely,\nWriter Number{at}\n{addresses[at]}"
  }))
}

const set_addresses_aside = "3\t/Yours sincerely\ra-"

test "addresses that are set aside no longer bury a remark" {
  var analyst = with_addresses()
  analyst.press("oClosure\r")
  expect analyst.count() == "5/1" and analyst.ids(:remarks_unfiled) == "R1 R2 R3 R4 R5"
  analyst.press(set_addresses_aside)
  expect analyst.rows().count(row => row.starts_with("1 aside Yours sincerely,")) == 5
  expect analyst.count() == "5/1" and analyst.ids(:remarks_unfiled) == "R3"
  expect analyst.report().contains("5 respondents, 1 with additions")
  expect analyst.report().contains("\n    Set aside in: R1, R2, R3, R4, R5\n")
  analyst.press("1")
  expect not analyst.sees("with additions")
    and analyst.sees_dim("Yours")
    and not analyst.sees_dim("Children")
  analyst.press(" ")
  expect analyst.selected_text() == shelves
}

test "setting aside takes nobody off the unfiled list" {
  var analyst = with_addresses()
  analyst.press(set_addresses_aside)
  expect analyst.ids(:unfiled) == "R1 R2 R3 R4 R5"
    and analyst.sees_dim("Yours sincerely, Writer Number1")
}

test "- sets aside the selected addition, which can still be filed" {
  var analyst = with_addresses()
  analyst.press("oClosure\r{set_addresses_aside}1 -")
  expect analyst.ids(:remarks_unfiled) == "" and analyst.report().contains("0 with additions")
  analyst.press("o\r")
  expect analyst.count() == "5/2"

  before = analyst.report()
  analyst.press("{up}{up}-")
  expect analyst.sees("Only additions can be set aside.") and analyst.report() == before
  analyst.press("3\t =")
  expect analyst.sees("Mark two rows or more") and analyst.report() == before
}

test "- brings additions back only if all are set aside, and passes over the form" {
  var analyst = with_addresses()
  analyst.press("oClosure\r{set_addresses_aside}/\ra-")
  expect analyst.sees("Set aside 6 additions.") and analyst.ids(:remarks_unfiled) == ""
  analyst.press("{down.repeat(4)}-")
  expect analyst.sees("Brought back 1 addition.") and analyst.ids(:remarks_unfiled) == "R1"
  analyst.press("1{down}{down}v{right.repeat(5)}-")
  expect analyst.ids(:remarks_unfiled) == "R1 R3"
  analyst.press("uuu")
  expect analyst.ids(:remarks_unfiled) == "R3"
}

test "a join brings its rows back, and is then set aside as one" {
  var analyst = with_addresses()
  analyst.press("oClosure\r{set_addresses_aside}  =")
  expect analyst.ids(:remarks_unfiled) == "R1 R2 R3"
  analyst.press("1{right.repeat(4)}-")
  expect analyst.ids(:remarks_unfiled) == "R3"
  analyst.press("3\td")
  expect analyst.rows().size == 5 and analyst.ids(:remarks_unfiled) == "R3"
}

test "Space passes over what's set aside at the top of a copy, filed or not" {
  var analyst = reading(["Hm.", "Our ref 17. {campaign} {remark}", "{campaign}"])
  analyst.press("{down}-{up} ")
  expect analyst.selected_text() == objection
  analyst.press("oClosure\r{up}o\r ")
  expect analyst.selected_text() == remark
}

test "- says why there's nothing to set aside in a response" {
  (keys, why) = each(
    ("", "isn't a copy of a form letter"),
    (down, "nothing here"),
    ("{down}{down}{right.repeat(3)}", "This is a signature"),
  )
  var analyst = reading(["Hm.", "", "{campaign} Writer Number2", "{campaign}"])
  analyst.press("{keys}-")
  expect analyst.sees(why) and not analyst.app.has_unsaved_work
}

// These have questions, statements with answers, a second letter and a remark that's sent twice.
fn varied_letters() -> List<Text> {
  endings: List<Str> = [
    "Do you know Ashby? Yes. {remark}",
    "Do you know Kirkby? Yes. Thank you.",
    "Thank you. Do you know Ashby? No. {remark} {remark}",
    "{letter_b} {shelves}",
    "Do you know Stoke? Thank you. {shelves}",
    "",
  ]
  List.filled_by(6, at => "{town_letters()[at]} {endings[at]}")
    + List.filled(2, "{letter_b} {shelves}")
}

data Filed { response: u8, sentence: u8 }
type Filings = List<Filed> where 1 <= it.size <= 4
type Rows = List<u8> where it.size <= 3
type Markings = List<Rows> where it.size <= 3

// Files and quotes each of these sentences, and then lists the first letter's wordings.
fn listing_after(filings: [Filed]) -> Analyst {
  var analyst = reading(varied_letters())
  analyst.press("2aClosure\r")
  for filing in filings {
    analyst.app.open(filing.response % varied_letters().size)
    analyst.press("{right.repeat(filing.sentence % 8)}o\r")
  }

  analyst.press("2\tc3\t")
  analyst
}

fn Analyst.mark(edit self, rows: [u8]) {
  @app.wordings.marking.marked = Set.of(rows.map(row => Size(row % @app.wordings.rows.value.size)))
}

test "any marked rows become one, and parting that leaves the report as it was" (
  filings: Filings,
  rows: Rows,
) {
  var analyst = listing_after(filings)
  before = copy analyst
  analyst.mark(rows)
  marked = analyst.app.wordings.chosen_rows()
  if marked.size < 2 { return }

  analyst.press("=")
  (study, joined) =
    (analyst.app.study, analyst.app.wordings.selected_row() else panic("it's shown"))
  expect Set.of(joined.keys()).has_all(Set.of(marked.flat_map(row => row.keys())))
  expect study.outline == before.app.study.outline
  expect study.forms.letters == before.app.study.forms.letters
  analyst.press("d")
  expect analyst.report() == before.report()
}

test "setting aside changes no count, files nobody, and leaves every other remark waiting" (
  filings: Filings,
  joined: Rows,
  markings: Markings,
) {
  var analyst = listing_after(filings)
  analyst.mark(joined)
  analyst.press("=")
  before = copy analyst.app.study
  for rows in markings {
    analyst.mark(rows)
    analyst.press("-")
    after = analyst.app.study
    expect after.findings.themes == before.findings.themes
    for at, status in after.findings.statuses {
      expect status == before.findings.statuses[at]
        or (status is :filed
          and before.findings.statuses[at] is :remarks_unfiled
          and after.worth_reading(at).all(span => {
            after.filings_in(at).any(filing => filing.span.overlaps(span))
          }))
    }
  }
}

test "Tab lists a letter that's still there, after undo takes the selected one away" {
  var analyst = Analyst.new(csv_of([letter_b, letter_b, letter_a, letter_a, letter_a]))
  analyst.press("ii3{down}u\t")
  expect analyst.sees("3 form I oppose the plan")
}
