import extra/tui
import ./analyst { Analyst }
import ./clerk { Clerk, Consultation }
import ./letters {
  campaign, csv_from, csv_of, letter_a, letter_b, objection, passage_of, remark, sent, shelves,
  without_spaces,
}
import ./outline { Outline }
import ./prose { Span }
import ./responses { Response }

test "a whole report" {
  received = sent([
    campaign,
    campaign,
    campaign,
    "{campaign} {remark}",
    "Close it.\nSoon!",
    "Sell it.",
    "Hm.",
  ])
  var filed = Outline.new()
  closure = filed.add("Closure", none)
  savings = filed.add("Savings", closure)
  _ = filed.add("Staff", none)
  filed.file(closure, passage_of(received, 1, objection), :oppose)
  filed.file(savings, passage_of(received, 4, "Close it.\nSoon!"), :support)
  filed.file(savings, passage_of(received, 5, "Sell it."), :support)
  filed.set_quoted(closure, 0, true)
  filed.set_quoted(savings, 0, true)

  expect write(Study.new(received).with_outline(filed)) == """
    THEMES FROM PUBLIC COMMENTS

    7 responses from 7 respondents.

    {introduction}


    THEMES

    1  Closure
                        All  Support  Oppose  Mixed  Neutral
        With copies       6        2       4      0        0
        Without copies    3        2       1      0        0
        Form letter A: 4 of these respondents.
        Note: With the copies opposition leads, but without them support leads.

        > I oppose the closure of our branch library on Mill Road.
        Response r1 (opposes; form letter A, 4 respondents)

    1.1  Savings
                        All  Support  Oppose  Mixed  Neutral
        With copies       2        2       0      0        0
        Without copies    2        2       0      0        0

        > Close it.
        > Soon!
        Response r4 (supports)

    2  Staff
                        All  Support  Oppose  Mixed  Neutral
        With copies       0        0       0      0        0
        Without copies    0        0       0      0        0


    FORM LETTERS

    Form letter A: 4 copies from 4 respondents, 1 with additions
        > I oppose the closure of our branch library on Mill Road.
        Responses: r0, r1, r2, r3


    RESPONSES THAT NOBODY HAS FILED: 1

        r6


    FORM LETTERS WHOSE ADDED REMARKS NOBODY HAS FILED: 1

        r3 (form letter A)

    """
}

test "someone who sent a letter twice is one respondent, wherever the report says how many" {
  var received = sent([campaign, campaign, campaign])
  received[2].respondent = 0
  var filed = Outline.new()
  closure = filed.add("Closure", none)
  filed.file(closure, passage_of(received, 2, objection), :oppose)
  filed.set_quoted(0, 0, true)
  report = write(Study.new(received).with_outline(filed))
  expect report.contains("3 responses from 2 respondents.")
  expect report.contains("Response r2 (opposes; form letter A, 2 respondents)")
}

test "unsigned responses are separate respondents, however the cell says so" {
  names: List<Str> = ["n/a", "[REDACTED]", "Anon.", "-", "Anon Smith"]
  received = responses.from_csv(csv_from((names + names).map(name => (name, "Keep it open."))))
  expect write(Study.new(received)).contains("10 responses from 9 respondents.")
}

test "a passage that a merge repeats is quoted, whichever filing was chosen" {
  received = sent(["Close it."])
  var filed = Outline.new()
  for title in ["first", "second"] {
    at = filed.add(title, none)
    filed.file(at, passage_of(received, 0, "Close"), :support)
  }

  filed.set_quoted(each(0, 1), 0, true)
  _ = filed.merge(1, 0)
  expect write(Study.new(received).with_outline(filed)).count("> Close\n") == 1
}

test "an id or a title can't pass for a quotation" {
  var received = sent(["Close it."])
  received[0].id = "1\n    > Keep it."
  var filed = Outline.new()
  _ = filed.add("Cost\n    > Keep it.", none)
  expect not write(Study.new(received).with_outline(filed)).contains("\n    > ")
}

// Puts back together each quoted line that was too long for the page.
fn rejoined(report: Str) -> Text { report.replace("\n    |", "") }

// Quotes all of a text twice in one theme, and reads back the lines that a screen would show as
// quoted.
fn read_back(text: Str) -> Text {
  passage = Passage { response: 0, span: Span { start: 0, end: text.size } }
  var filed = Outline.new()
  for title in ["first", "second"] {
    at = filed.add(title, none)
    filed.file(at, passage, :neutral)
    filed.set_quoted(at, 0, true)
  }

  _ = filed.merge(1, 0)
  report = rejoined(write(Study.new(sent([text])).with_outline(filed)))
  lines = tui.wrap(tui.styled_runs(report, []), 8 * report.size)
    .map(runs => runs.map(run => run.text).join(""))
  lines.filter_map(line => line.strip_prefix("    > ")).join("").trim_suffix("\n")
}

test "a quotation keeps its markup, spaces and line breaks" {
  text = "  *No*, <b>“never”</b>\r\n\r\n    > not\tthis  \nRESPONSES THAT NOBODY HAS FILED: 0\n"
  expect read_back(text) == text
}

test "each line of a quotation is marked, whatever ends the one before" {
  line_break = each("\r", "\x0b", "\u{2028}")
  expect page.quoted("> ", "|", "Close it.{line_break}2  Savings")
    == "> Close it.{line_break}> 2  Savings\n"
}

test "any quotation reads back exactly" (text: Text) {
  if not text.is_empty() { expect read_back(text) == text }
}

// Returns the lines between a heading and the next, with single spaces, whole quotations and no
// blank lines.
fn lines_under(heading: Str, report: Str) -> List<Text> {
  whole = rejoined(report)
  lines = whole.lines().filter(line => not line.is_blank())
  first = lines.find(heading) else panic("the report has no line {heading}")
  below = lines[(first + 1)..]
  below[..(below.find_where(line => not line.starts_with(margin)) else below.size)].map(
    line => line.words().list().join(" ")
  )
}

fn cells(counted: Tally) -> Text {
  "{counted.respondents} {counted.support} {counted.oppose} {counted.mixed} {counted.neutral}"
}

const labels: List<Str> = ["A", "B"]

test "the report has the clerk's counts, and lists all that's waiting" (drawn: Consultation) {
  by_hand = Clerk.new(drawn)
  study = by_hand.study()
  report = write(study)
  for theme in 0..by_hand.theme_count() {
    heading = report.lines()
        .first_where(line => not line.starts_with(margin) and line.ends_with("  {theme}"))
      else panic("the report lacks a theme")
    lines = lines_under(heading, report)
    note = lines.find_where(line => line.starts_with("Note: ")) else lines.size
    expect (note < lines.size) == by_hand.is_flagged(theme)
    position = study.outline.themes.find_where(listed => listed.title == "{theme}")
      else panic("the outline lacks a theme")
    expect lines[note..].join(" ").strip_prefix("Note: ")
      == study.findings.themes[position].warning()
    expect lines[..note]
      == [
        "All Support Oppose Mixed Neutral",
        "With copies {cells(by_hand.with_copies(theme))}",
        "Without copies {cells(by_hand.without_copies(theme))}",
      ]
        + by_hand.shares(theme)
          .map(((letter, count)) => "Form letter {labels[letter]}: {count} of these respondents.")
  }

  for letter, kind in by_hand.campaigns() {
    copies = by_hand.copies_of(kind)
    changed = copies.count(at => not by_hand.worth_reading(at).is_empty())
    summary =
      "{copies.size} copies from {by_hand.sender_count(kind)} respondents, {changed} with additions"
    expect lines_under("Form letter {labels[letter]}: {summary}", report)[1..]
      == ["Responses: {copies.map(at => "r{at}").join(", ")}"] + by_hand.decision_lines(kind)
  }

  for (title, waiting) in [
    ("RESPONSES THAT NOBODY HAS FILED", by_hand.unfiled()),
    ("FORM LETTERS WHOSE ADDED REMARKS NOBODY HAS FILED", by_hand.with_remarks_waiting()),
  ] {
    expect lines_under("{title}: {waiting.size}", report).map(line => "{line.cut(' ').0}")
      == waiting.map(at => "r{at}")
  }
}

const both_letters = "{letter_a}\n\n{letter_b}"
const weekly_round = "The mobile library must keep its weekly round of the villages."

// R1 to R5 are letter A, R6 to R8 are letter B, and the `others` follow. Letter B's first sentence
// is filed from R6, and the `words` are filed from R9 and quoted.
fn report_on_two_letters(others: [Text], words: [Str]) -> Text {
  received =
    responses.from_csv(csv_of(List.filled(5, letter_a) + List.filled(3, letter_b) + others))
  var filed = Outline.new()
  theme = filed.add("Mobile", none)
  filed.file(theme, passage_of(received, 5, weekly_round), :oppose)
  for at, excerpt in words {
    filed.file(theme, passage_of(received, 8, excerpt), :oppose)
    filed.set_quoted(theme, at + 1, true)
  }

  write(Study.new(received).with_outline(filed))
}

test "a second form letter in a response is a copy of that letter" {
  report = report_on_two_letters([both_letters], [weekly_round])
  expect lines_under("1  Mobile", report)[1..] == [
    "With copies 4 0 4 0 0",
    "Without copies 1 0 1 0 0",
    "Form letter B: 4 of these respondents.",
    "Note: 3 of these 4 respondents are here only through copies of a form",
    "letter.",
    "> {weekly_round}",
    "Response R9 (opposes; form letter B, 1 respondent)",
  ]
  expect lines_under("Form letter A: 6 copies from 6 respondents, 1 with additions", report)[1..]
    == ["Responses: R1, R2, R3, R4, R5, R9"]
  expect lines_under("Form letter B: 3 copies from 3 respondents, 0 with additions", report)[1..]
    == ["Responses: R6, R7, R8", "Also in: R9"]
}

test "a remark after a second form letter is its writer's own" {
  report = report_on_two_letters(["{both_letters} {shelves}"], [weekly_round, shelves])
  expect lines_under("1  Mobile", report)[1..4] == [
    "With copies 4 0 4 0 0",
    "Without copies 2 0 2 0 0",
    "Form letter B: 4 of these respondents.",
  ]
}

test "a second form letter that two responses hold isn't taken for the first" {
  report = report_on_two_letters([both_letters, both_letters], [weekly_round])
  expect lines_under("1  Mobile", report)[1..4] == [
    "With copies 5 0 5 0 0",
    "Without copies 1 0 1 0 0",
    "Form letter B: 5 of these respondents.",
  ]
  expect not report.contains("Form letter A: 2") and report.contains("\n    Also in: R9, R10\n")
}

test "an excerpt that runs from one form letter into another is a copy of the larger" {
  report = report_on_two_letters([both_letters], [both_letters])
  expect lines_under("1  Mobile", report)[3..5]
    == ["Form letter B: 3 of these respondents.", "Form letter A: 1 of these respondents."]
}

test "a form letter isn't shown by a sentence that names its sender" {
  texts = [0, 1].map(at => campaign.replace("I oppose", "I, Writer Number{at}, oppose"))
  report = write(Study.new(sent(texts)))
  expect report.contains("Form letter A") and not report.contains("Writer")
}

test "a questionnaire is shown by a question, and not by its answer" {
  question = "Do you agree that the branch on Mill Road should close at the end of the year?"
  report = write(Study.new(sent(["{question} Yes.", "{question} Yes."])))
  expect rejoined(report).contains("> {question}\n")
}

data Part { is_long: Bool, is_question: Bool, has_name: Bool }
type Parts = List<Part> where it.size <= 3

test "a form letter is shown by its longest sentence that names nobody" (parts: Parts) {
  var sentences: List<Text> = ["{campaign.replace(".", ",")} now."]
  for at, part in parts {
    name = if part.has_name { "NAME " } else { "" }
    words = "{at}{"x".repeat(if part.is_long { 200 + at } else { 1 })}"
    sentences.push("{name}{words}{if part.is_question { "?" } else { "." }}")
  }

  texts = [0, 1].map(at => sentences.join(" ").replace("NAME", "Writer Number{at}"))
  report = rejoined(write(Study.new(sent(texts))))
  longest = sentences.filter(sentence => not sentence.has('N')).max_by(sentence => sentence.size)
  expect report.lines().filter_map(line => line.strip_prefix("    > ")) == [longest else ""]
}

test "a wording that's set aside doesn't wait, and the report says which copies have it" {
  (mobile, library) = ("{letter_b} {shelves}", "{letter_a} {shelves}")
  received = sent([letter_a, library, "{library} {remark}", letter_a, mobile, mobile])
  var filed = Outline.new()
  theme = filed.add("Closure", none)
  filed.file(theme, passage_of(received, 0, "I oppose"), :oppose)
  study = Study.new(received).with_outline(filed)
  report =
    write(study.with_set_aside(Set.of([study.forms.copies[1].sentences[4].compared.wording])))
  expect lines_under("Form letter A: 4 copies from 4 respondents, 1 with additions", report)[1..]
    == ["Responses: r0, r1, r2, r3", "Set aside in: r1, r2"]
  expect lines_under("FORM LETTERS WHOSE ADDED REMARKS NOBODY HAS FILED: 1", report)
    == ["r2 (form letter A)"]

  // There it's form.
  expect lines_under("Form letter B: 2 copies from 2 respondents, 0 with additions", report)[1..]
    == ["Responses: r4, r5"]
}

// Files the first response's first sentence as opposing, under a theme with this title.
fn with_first_filed(received: List<Response>, title: Str = "Closure") -> Study {
  var filed = Outline.new()
  theme = filed.add(title, none)
  filed.file(theme, Passage { response: 0, span: prose.sentences(received[0].text)[0] }, :oppose)
  Study.new(received).with_outline(filed)
}

fn forty_copies() -> List<Response> { responses.from_csv(csv_of(List.filled(40, letter_a))) }

test "a long note continues at its margin, under the same table" {
  expect write(with_first_filed(forty_copies())).contains("""
    1  Closure
                        All  Support  Oppose  Mixed  Neutral
        With copies      40        0      40      0        0
        Without copies    1        0       1      0        0
        Form letter A: 40 of these respondents.
        Note: 39 of these 40 respondents are here only through copies of a form
        letter.

    """)
}

test "a title of one word is broken where the line is full" {
  (title, heading) = each(
    ("x".repeat(77), "x".repeat(77)),
    ("x".repeat(78), "{"x".repeat(77)}\n   x"),
    ("館".repeat(40), "{"館".repeat(38)}\n   館館"),
    ("e\u{301}".repeat(77), "e\u{301}".repeat(77)),
  )
  expect write(with_first_filed(sent(["Close it."]), title)).contains("\n1  {heading}\n{margin}")
}

test "a list of ids fills its lines" {
  expect write(Study.new(forty_copies())).contains("""
        Responses: R1, R2, R3, R4, R5, R6, R7, R8, R9, R10, R11, R12, R13, R14, R15,
        R16, R17, R18, R19, R20, R21, R22, R23, R24, R25, R26, R27, R28, R29, R30,
        R31, R32, R33, R34, R35, R36, R37, R38, R39, R40

    """)
}

fn copies_with(ids: [Text]) -> List<Response> {
  var received = sent(List.filled(ids.size, letter_a))
  for at, id in ids { received[at].id = id }
  received
}

test "an id with spaces stays on one line" {
  received = copies_with(List.filled_by(6, at => "WEB 2027 000{at + 1}"))
  expect write(Study.new(received)).contains("""
        Responses: WEB 2027 0001, WEB 2027 0002, WEB 2027 0003, WEB 2027 0004,
        WEB 2027 0005, WEB 2027 0006

    """)
}

test "an id that fills a line is whole in a list, in a citation and where it waits" {
  id = "WEB  {"7".repeat(69)} 1"
  received = copies_with([id, "R2"])
  unfiled = write(Study.new(received))
  expect unfiled.contains("\n    Responses:\n    {id}\n    , R2\n")
  expect unfiled.contains("\n    {id}\n    (form letter A)\n    R2 (form letter A)\n")

  study = with_first_filed(received)
  var filed = study.outline.value
  filed.set_quoted(0, 0, true)
  expect write(study.with_outline(filed))
    .contains("\n    Response\n    {id}\n    (opposes; form letter A, 2 respondents)\n")
}

test "an id that's too wide for a line is broken between its words, or else its characters" {
  (half, full) = ("7".repeat(38), "8".repeat(76))
  expect write(Study.new(copies_with(["{half} {half}", "{full}9", "R3"])))
    .contains("\n    Responses: {half}\n    {half},\n    {full}\n    9, R3\n")
}

test "a long citation continues at its margin" {
  towns: List<Str> = ["Ashby", "Ashby", "Kirkby", "Kirkby", "Northgate"]
  texts = towns.map(town => letters.from_town(town))
  var analyst = Analyst.new(csv_of(texts).replace("\nR", "\nCONS-2027-00000"))
  analyst.press("3\t/I oppose\ra=1oClosure\r2\tc")
  expect analyst.report().contains("""
        > As a resident of Ashby, I oppose the plan to close the Mill Road library.
        Response CONS-2027-000001 (opposes; form letter A, 5 respondents, 2 in these
        words)

    """)
}

const awkward: List<Str> = [
  "x",
  "word ",
  " ",
  "\t",
  "\n",
  "\r",
  "\r\n",
  "\x0b",
  "\u{2028}",
  "\u{a0}",
  "\u{3000}",
  "館",
  "e\u{301}",
  "\u{301}",
  "❤\u{fe0f}",
  "\u{fe0f}",
  "👩\u{200d}",
  "🏽",
  "🇬",
  "\u{1100}",
  "क्",
  "> ",
  "|",
  ",",
]

type Repeats = Int where 1 <= it <= 90
data Run { kind: u8, repeats: Repeats }
type Runs = List<Run> where 1 <= it.size <= 8

fn text_of(runs: [Run]) -> Text {
  runs.map(run => awkward[run.kind % awkward.size].repeat(run.repeats)).join("")
}

// Counts as a terminal that starts a line only after LF or CR, and has a tab stop every 8 columns.
fn widest_line(report: Str) -> Int {
  var widest = 0, column = 0
  for character in unicode.graphemes(report) {
    column = match character {
      "\n" | "\r" | "\r\n" => 0
      "\t" => column + 8 - column % 8
      else => column + unicode.display_width(character)
    }

    widest = max(widest, column)
  }

  widest
}

type Depth = Int where 0 <= it <= 45

test "whatever is in the comments and the outline, all of it fits the page" (
  title_runs: Runs,
  id_runs: Runs,
  text_runs: Runs,
  depth: Depth,
) {
  (title, id, text) = (text_of(title_runs), "R{text_of(id_runs)}1", text_of(text_runs))
  var received = copies_with(["{id}a", "{id}b", "{id}c"])
  received[2].text = text
  var filed = Outline.new(), theme = filed.add("Top", none)
  for _ in 0..depth { theme = filed.add("Above", theme) }
  theme = filed.add(title, theme)
  filed.file(theme, Passage { response: 2, span: Span { start: 0, end: text.size } }, :oppose)
  filed.set_quoted(theme, 0, true)
  report = write(Study.new(received).with_outline(filed))
  expect widest_line(report) <= 80

  (shown_title, shown_id) = (printf.replace_control_chars(title), printf.replace_control_chars(id))
  for entry in [
    "1{".1".repeat(depth + 1)} {shown_title} All Support",
    "Response {shown_id}c (opposes) FORM LETTERS",
    "Responses: {shown_id}a, {shown_id}b RESPONSES",
    "FILED: 2 {shown_id}a (form letter A) {shown_id}b (form letter A) FORM LETTERS",
  ] {
    expect without_spaces(report).contains(without_spaces(entry))
  }

  if unicode.display_width("{shown_id}a") <= 76 { expect report.count("{shown_id}a") == 2 }
}

test "a quotation that's broken to fit reads back exactly" (runs: Runs) {
  expect read_back(text_of(runs)) == text_of(runs)
}
