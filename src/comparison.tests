import ./analyst { Analyst }
import ./form_letters { FormLetters }
import ./letters { close_question, csv_of, filler, letter_a, passage_of, sent, sunday_question }
import ./outline { Passage }

// Files one sentence, and returns it, the count with and without the copies, and who's unfiled.
fn filing(texts: [Text], response: Size, sentence: Size) -> (Text, Text, Text) {
  var analyst = Analyst.new(csv_of(texts))
  analyst.file(response, sentence)
  (analyst.selected_text(), analyst.count(), analyst.ids(:unfiled))
}

test "a ticked box counts only under its own question" {
  (prompt, prompts) = each(("", 0), (" Please tick one box only.", 1))
  (yes, no) = ("☒ Yes. ☐ No.", "☐ Yes. ☒ No.")
  texts = ([(no, yes)] + List.filled(4, (yes, no)) + [(no, no)]).map(
    ((first, second)) => "{close_question}{prompt} {first} {sunday_question}{prompt} {second}"
  )
  expect filing(texts, 0, 2 + prompts) == ("☒ No.", "2/1", "R2 R3 R4 R5")
  expect filing(texts, 1, 5 + 2 * prompts) == ("☒ No.", "5/1", "R1")
}

const keep_question = "Which of the branches should the council keep open next year?"
const shut_question = "Which of the branches should the council close for good?"

test "a choice counts only in its own list, whatever comes before it there" {
  (two, one) = ("Ashby. Kirkby.", "Northgate.")
  texts = ([(two, one)] + List.filled(4, (one, two)) + [("Kirkby.", one)]).map(
    ((kept, shut)) => "{keep_question} {kept} {shut_question} {shut}"
  )
  expect filing(texts, 0, 2) == ("Kirkby.", "2/1", "R2 R3 R4 R5")
}

test "leaving out or rewording the longer sentence doesn't move a short one" {
  texts = List.filled(4, "{letter_a}") + [
    letter_a.replace(" The nearest other branch is two buses away.", ""),
    letter_a.replace("two buses", "three buses"),
  ]
  expect filing(texts, 0, 3) == ("Please withdraw the proposal.", "6/1", "")
}

// A sentence of a questionnaire. An answer has the number of the question that it was given to.
data Printed { text: Text, question: Int? = none }

// It's long enough that the copies are found, whatever their answers.
fn statement(number: Int, ending: Str = ".") -> Printed {
  Printed { text: "{filler("item{number}x", 0, 60)}{ending}" }
}

// Returns whom each answer counts for, and who really gave it to that question.
fn counted_and_right(sheets: [List<Printed>], gap: Str = "\n\n") -> List<(List<Size>, List<Size>)> {
  texts = sheets.map(sheet => sheet.map(printed => printed.text).join(gap))
  forms = FormLetters.find(sent(texts))
  var found = List<(List<Size>, List<Size>)>()
  for response, sheet in sheets {
    var start = 0
    for printed in sheet {
      span = Span { start, end: start + printed.text.size }
      start = span.end + gap.size
      if printed.question is none { continue }

      right = List.filled_by(sheets.size, at => Size(at)).filter(at => sheets[at].has(printed))
      found.push((forms.responses_with(Passage { response, span }), right))
    }
  }

  found
}

type Ticks = List<[[Bool; 3]; 3]> where 2 <= it.size <= 6
type Prompt = nothing | short | long | short_question | long_question

table prompt_lines(prompt: Prompt) -> List<Str> {
  :nothing        => []
  :short          => ["Tick any."]
  :long           => ["Please tick all of those that apply."]
  :short_question => ["Do you agree?"]
  :long_question  => ["Which of these do you agree with?"]
}

fn asking(number: Int, is_question: Bool, prompt: Prompt) -> List<Printed> {
  [statement(number, if is_question { "?" } else { "." })]
    + prompt_lines(prompt).map(text => Printed { text })
}

test "a box counts for exactly those who left it so under that question" (
  ticks: Ticks,
  is_question: Bool,
  prompt: Prompt,
  has_brackets: Bool,
  has_long_box: Bool,
) {
  boxes: [Str; 2] = if has_brackets { ["[ ]", "[x]"] } else { ["☐", "☒"] }
  labels: [Str; 3] = [
    if has_long_box { "Yes, I agree with all of it." } else { "Yes." },
    "Neither agree nor disagree.",
    "No.",
  ]
  sheets = ticks.map(sheet => [0, 1, 2].flat_map(number => {
    asking(number, is_question, prompt) + List.filled_by(3, at => Printed {
      text: "{boxes[Int(sheet[number][at])]} {labels[at]}",
      question: if at == 0 and has_long_box { none } else { number },
    })
  }))

  for (counted, right) in counted_and_right(sheets) { expect counted == right }
}

const branches: List<Str> = ["Ashby.", "Kirkby.", "The old town hall."]

test "a choice counts only for those who have it in that list, and for all once each is in two" (
  ticks: Ticks,
  is_question: Bool,
  prompt: Prompt,
  is_reversed: [Bool; 6],
) {
  sheets = List.filled_by(ticks.size, writer => [0, 1, 2].flat_map(number => {
    chosen = [0, 1, 2]
      .filter(at => ticks[writer][number][at])
      .map(at => Printed { text: branches[at], question: number })
    asking(number, is_question, prompt)
      + if is_reversed[writer] { chosen.reversed() } else { chosen }
  }))

  // A choice that's only ever in one list can't always be told from a heading.
  has_no_headings = [0, 1, 2].all(at => {
    [0, 1, 2].count(number => ticks.any(sheet => sheet[number][at])) != 1
  })

  // Nor can one that everyone has second, if the others are before it for some and after for
  // others.
  has_fixed_middle = Set.of(is_reversed[..ticks.size]).size == 2 and [0, 1, 2].any(number => {
    List
      .filled_by(ticks.size, writer => {
        ticks[writer][number][1] and ticks[writer][number][if is_reversed[writer] { 2 } else { 0 }]
      })
      .all(is_second => is_second)
  })

  for (counted, right) in counted_and_right(sheets) {
    expect counted.all(at => right.has(at))
    if has_no_headings and not has_fixed_middle { expect counted == right }
  }
}

type Choice = Int where 0 <= it < 3
type Choices = List<[Choice; 4]> where 2 <= it.size <= 6

const opinions: List<Str> = ["Agree.", "Disagree.", "No opinion."]

test "short questions tell answers apart, and so do headings under which two people answer alike" (
  drawn: Choices,
  style: Choice,
) {
  headings: List<Str> = match style {
    0 => ["On weekdays?", "At weekends?", "On weekdays?", "At weekends?"]
    1 => ["Mill Road?", "Sunday opening?", "The van?", "Fines?"]
    else => ["Mill Road.", "Sunday opening.", "The van.", "Fines."]
  }

  alike: List<[Choice; 4]> = [[0; 4], [0; 4], [1; 4], [1; 4], [2; 4], [2; 4]]
  sheets = (if style == 2 { drawn + alike } else { drawn }).map(sheet => {
    [0, 1, 2, 3].flat_map(at => {
      answered: List<Printed> = [
        Printed { text: headings[at] },
        Printed { text: opinions[sheet[at]], question: at },
      ]
      if at % 2 == 0 { [statement(at)] + answered } else { answered }
    })
  })

  for (counted, right) in counted_and_right(sheets) { expect counted == right }
}

type Change = kept | left_out | reworded | remarked_on

fn changed(number: Int, change: Change, writer: Size) -> List<Printed> {
  usual = statement(number)
  match change {
    :kept => [usual]
    :left_out => []
    :reworded => [Printed { text: "Not {usual.text}" }]
    :remarked_on => [usual, Printed { text: "Household{writer} has thought hard about this." }]
  }
}

type Changes = List<(Change, Choice)> where it.size <= 4

test "a short sentence counts for every copy, whichever longer ones they leave out or reword" (
  changes: Changes,
) {
  all = List.filled(5, (Change.kept, Choice(0))) + changes
  sheets = List.filled_by(all.size, writer => [0, 1, 2, 3].flat_map(number => {
    (change, at) = all[writer]
    short = Printed { text: "Think again{number}.", question: number }

    // Only the copies that change something end with this, so most may have it under the wrong one.
    thanks: List<Printed> = if number == 2 and writer >= 4 {
      [Printed { text: "Thank you.", question: number }]
    } else {
      []
    }

    changed(number, if number == at { change } else { :kept }, writer) + thanks + [short]
  }))

  for (counted, right) in counted_and_right(sheets) { expect counted == right }
}

type Returns = List<(Change, Choice, [Bool; 4])> where 1 <= it.size <= 2

test "a box counts for nobody else when a question is skipped, reworded or remarked on" (
  returns: Returns,
  usual: [Bool; 4],
) {
  all = List.filled(3, (Change.kept, Choice(0), usual)) + returns
  sheets = List.filled_by(all.size, writer => [0, 1, 2, 3].flat_map(number => {
    (change, at, ticks) = all[writer]

    // It skips the first, since the box before a later one could be that one's, with no question.
    if change is :left_out and number == 0 { return [] }

    boxes: List<Text> = if ticks[number] { ["☒ Yes.", "☐ No."] } else { ["☐ Yes.", "☒ No."] }
    changed(number, if number == at and change is not :left_out { change } else { :kept }, writer)
      + boxes.map(text => Printed { text, question: number })
  }))

  for (counted, right) in counted_and_right(sheets) {
    expect counted.all(at => right.has(at))
    if not returns.any(((change, _, _)) => change is :reworded) { expect counted == right }
  }
}

test "an answer on a line of its own counts without a full stop, and can be selected alone" {
  line_break = each("\n", "\r\n")
  texts = ["Yes", "Yes", "No", "No", "No"].map(
    first => [close_question, first, sunday_question, "No"].join(line_break)
  )
  expect filing(texts, 0, 3) == ("No", "5/1", "")
  expect filing(texts, 0, 1) == ("Yes", "2/1", "R3 R4 R5")
}

test "an answer on the line after its question counts for exactly those who gave it there" (
  drawn: Choices,
  is_quoted: Bool,
) {
  bare: List<Str> = ["Yes", "No", "☒ Neither agree nor disagree"]
  sheets = drawn.map(sheet => [0, 1, 2, 3].flat_map(number => {
    [statement(number, "?"), Printed { text: bare[sheet[number]], question: number }]
  }))

  for (counted, right) in counted_and_right(sheets, if is_quoted { "\r\n> " } else { "\n" }) {
    expect counted == right
  }
}

// Files the first figure, which three copies end with. Two more end with the second.
fn filing_figure(first: Str, second: Str) -> (Text, Text) {
  texts =
    [first, first, first, second, second].map(figure => "{letter_a} My figure is {figure} in all.")
  (_, count, unfiled) = filing(texts, 0, 4)
  (count, unfiled)
}

test "a different amount isn't counted, and waits to be filed" {
  (first, second) = each(
    ("-£50", "£50"),
    ("is:-5", "is:5"),
    ("¼", "¾"),
    ("①", "③"),
    (">5", "5"),
    ("1.5", "1-5"),
    ("5%", "5"),
  )
  expect filing_figure(first, second) == ("3/1", "R4 R5")
}

test "the same amount is counted, however it's typed" {
  (first, second) = each(("1-5", "1–5"), ("5%", "5 %"), ("Option-2", "Option 2"), ("5", "\n> 5"))
  expect filing_figure(first, second) == ("5/1", "")
}

// Files R1's figure, which R2 and R3 have too. R4 has the other.
fn with_figure_filed(usual: Str, other: Str) -> Analyst {
  texts = [usual, usual, usual, other].map(figure => "{letter_a} My figure is {figure} in all.")
  var analyst = Analyst.new(csv_of(texts))
  analyst.file(0, 4)
  analyst
}

test "an amount with a thousands separator is another wording, until the two are joined" {
  var analyst = with_figure_filed("1,000", "1000")
  expect analyst.count() == "3/1" and analyst.ids(:unfiled) == "R4"
  analyst.press("3\t/My figure\ra=")
  expect analyst.count() == "4/1"
  expect analyst.app.notice
    == "Joined 2 rows into one. 1 response starts counting in some theme. Press u to undo."
}

test "some marks around a number are taken for punctuation" {
  expect with_figure_filed(each(".5", "(5)", "~5"), "5").count() == "4/1"
}

// What an amount says. No two of these say the same.
data Amount { is_more: Bool, is_negative: Bool, unit: Unit, number: Number }
type Unit = plain | pounds | euros | per_cent

table Number | text: Str {
  five       | "5"
  fifteen    | "15"
  point      | "1.5"
  comma      | "1,5"
  range      | "1DASH5"
  ratio      | "1:5"
  fifth      | "1/5"
  two_digits | "1 5"
  arabic     | "١٫٥"
  arabic_two | "١ ٥"
  quarter    | "¼"
  mixed      | "5¼"
  squared    | "5²"
  circled    | "⑤"
  roman      | "Ⅴ"
}

// How it's typed, which says nothing.
data Typing { before: u8, dash: u8, space: u8, is_wide: Bool }

fn Amount.typed(self, typing: Typing) -> Text {
  befores: List<Str> = [" ", ":", " (", "\n> ,", " “"]
  dashes: List<Str> = ["-", "–", "—", "−", "‑"]
  spaces: List<Str> = ["", " ", "\u{a0}", "\r\n", "\n> > "]
  space = spaces[typing.space % 5]
  (currency, ending) = match @unit {
    :plain => ("", "")
    :pounds => ("£{space}", "")
    :euros => ("€{space}", "")
    :per_cent => ("", if typing.is_wide { "{space}％" } else { "{space}%" })
  }

  (more, minus) = (if @is_more { ">{space}" } else { "" }, if @is_negative { "DASH" } else { "" })
  "{befores[typing.before % 5]}{more}{minus}{currency}{@number.text}{ending}".replace(
    "DASH",
    dashes[typing.dash % 5],
  )
}

test "an amount counts for another exactly when it says the same, however either is typed" (
  amount: Amount,
  drawn: Amount,
  typing: Typing,
  other_typing: Typing,
) {
  other = each(
    amount,
    Amount { ..amount, is_more: drawn.is_more, is_negative: drawn.is_negative },
    Amount { ..amount, unit: drawn.unit },
    Amount { ..amount, number: drawn.number },
  )
  texts = [amount.typed(typing), other.typed(other_typing)].map(
    figure => "{letter_a} My figure is{figure} in all."
  )
  received = sent([texts[0], texts[0], texts[1]])
  counted = FormLetters.find(received).responses_with(passage_of(received, 0, "My figure"))
  expect counted.has(2) == (other == amount)
}

// Each sheet has the answers under two statements, with these headings in order. "" skips one.
fn under_headings(headings: [Str; 4], sheets: [[Str; 4]]) -> List<List<Printed>> {
  sheets.map(sheet => [0, 1, 2, 3].flat_map(at => {
    var printed: List<Printed> = if at % 2 == 0 { [statement(at, "?")] } else { [] }
    if not sheet[at].is_empty() {
      printed += [Printed { text: headings[at] }, Printed { text: sheet[at], question: at }]
    }

    printed
  }))
}

test "an answer under a heading that the form repeats doesn't count for the heading before" {
  sheets = under_headings(
    ["Weekdays.", "Weekends.", "Weekdays.", "Weekends."],
    [
      ["Agree.", "Disagree.", "Unsure.", "No view."],
      ["Disagree.", "Agree.", "No view.", "Unsure."],
      ["Unsure.", "No view.", "Agree.", "Disagree."],
      ["Agree.", "Unsure.", "Disagree.", "No view."],
    ],
  )
  expect counted_and_right(sheets)[0].0 == [0, 3]
}

test "a heading that some copies skip isn't taken for a choice" {
  sheets = under_headings(
    ["Mill Road.", "The van.", "Fines.", "Hours."],
    [["Yes.", "", "Yes.", "Yes."], ["", "Yes.", "Yes.", "Yes."], ["", "Yes.", "Yes.", "Yes."]],
  )
  for (counted, right) in counted_and_right(sheets) { expect counted == right }
}
