import ./analyst { filing }
import ./letters { close_question, letter_a, sunday_question }
import ./questionnaires { Pick, Picks, Printed, counted_and_right, statement }

test "a ticked box counts only under its own question" {
  (prompt, prompts) = each(("", 0), (" Please tick one box only.", 1))
  (yes, no) = ("☒ Yes. ☐ No.", "☐ Yes. ☒ No.")
  texts = ([(no, yes)] + List.filled(4, (yes, no)) + [(no, no)]).map(
    ((first, second)) => "{close_question}{prompt} {first} {sunday_question}{prompt} {second}"
  )
  expect filing(texts, 0, 2 + prompts) == ("☒ No.", "2/1", "R2 R3 R4 R5")
  expect filing(texts, 1, 5 + 2 * prompts) == ("☒ No.", "5/1", "R1")
}

const keep_question = "Which of the branches should the council keep open next year?"
const shut_question = "Which of the branches should the council close for good?"

test "a choice counts only in its own list, whatever comes before it there" {
  (two, one) = ("Ashby. Kirkby.", "Northgate.")
  texts = ([(two, one)] + List.filled(4, (one, two)) + [("Kirkby.", one)]).map(
    ((kept, shut)) => "{keep_question} {kept} {shut_question} {shut}"
  )
  expect filing(texts, 0, 2) == ("Kirkby.", "2/1", "R2 R3 R4 R5")
}

test "leaving out or rewording the longer sentence doesn't move a short one" {
  texts = List.filled(4, "{letter_a}") + [
    letter_a.replace(" The nearest other branch is two buses away.", ""),
    letter_a.replace("two buses", "three buses"),
  ]
  expect filing(texts, 0, 3) == ("Please withdraw the proposal.", "6/1", "")
}

type Ticks = List<[[Bool; 3]; 3]> where 2 <= it.size <= 6
type Prompt = nothing | short | long | short_question | long_question

table prompt_lines(prompt: Prompt) -> List<Str> {
  :nothing        => []
  :short          => ["Tick any."]
  :long           => ["Please tick all of those that apply."]
  :short_question => ["Do you agree?"]
  :long_question  => ["Which of these do you agree with?"]
}

fn asking(number: Int, is_question: Bool, prompt: Prompt) -> List<Printed> {
  [statement(number, if is_question { "?" } else { "." })]
    + prompt_lines(prompt).map(text => Printed { text })
}

test "a box counts for exactly those who left it so under that question" (
  ticks: Ticks,
  is_question: Bool,
  prompt: Prompt,
  has_brackets: Bool,
  has_long_box: Bool,
) {
  boxes: [Str; 2] = if has_brackets { ["[ ]", "[x]"] } else { ["☐", "☒"] }
  labels: [Str; 3] = [
    if has_long_box { "Yes, I agree with all of it." } else { "Yes." },
    "Neither agree nor disagree.",
    "No.",
  ]
  sheets = ticks.map(sheet => [0, 1, 2].flat_map(number => {
    asking(number, is_question, prompt) + List.filled_by(3, at => Printed {
      text: "{boxes[Int(sheet[number][at])]} {labels[at]}",
      question: if at == 0 and has_long_box { none } else { number },
    })
  }))

  for (counted, right) in counted_and_right(sheets) { expect counted == right }
}

const branches: List<Str> = ["Ashby.", "Kirkby.", "The old town hall."]

test "a choice counts only for those who have it in that list, and for all once each is in two" (
  ticks: Ticks,
  is_question: Bool,
  prompt: Prompt,
  is_reversed: [Bool; 6],
) {
  sheets = List.filled_by(ticks.size, writer => [0, 1, 2].flat_map(number => {
    chosen = [0, 1, 2]
      .filter(at => ticks[writer][number][at])
      .map(at => Printed { text: branches[at], question: number })
    asking(number, is_question, prompt)
      + if is_reversed[writer] { chosen.reversed() } else { chosen }
  }))

  // A choice that's only ever in one list can't always be told from a heading.
  has_no_headings = [0, 1, 2].all(at => {
    [0, 1, 2].count(number => ticks.any(sheet => sheet[number][at])) != 1
  })

  // Nor can one that everyone has second, if the others are before it for some and after for
  // others.
  has_fixed_middle = Set.of(is_reversed[..ticks.size]).size == 2 and [0, 1, 2].any(number => {
    List
      .filled_by(ticks.size, writer => {
        ticks[writer][number][1] and ticks[writer][number][if is_reversed[writer] { 2 } else { 0 }]
      })
      .all(is_second => is_second)
  })

  for (counted, right) in counted_and_right(sheets) {
    expect counted.all(at => right.has(at))
    if has_no_headings and not has_fixed_middle { expect counted == right }
  }
}

const opinions: List<Str> = ["Agree.", "Disagree.", "No opinion."]

test "short questions tell answers apart, and so do headings under which two people answer alike" (
  drawn: Picks,
  style: Pick,
) {
  headings: List<Str> = match style {
    0 => ["On weekdays?", "At weekends?", "On weekdays?", "At weekends?"]
    1 => ["Mill Road?", "Sunday opening?", "The van?", "Fines?"]
    else => ["Mill Road.", "Sunday opening.", "The van.", "Fines."]
  }

  alike: List<[Pick; 4]> = [[0; 4], [0; 4], [1; 4], [1; 4], [2; 4], [2; 4]]
  sheets = (if style == 2 { drawn + alike } else { drawn }).map(sheet => {
    [0, 1, 2, 3].flat_map(at => {
      answered: List<Printed> = [
        Printed { text: headings[at] },
        Printed { text: opinions[sheet[at]], question: at },
      ]
      if at % 2 == 0 { [statement(at)] + answered } else { answered }
    })
  })

  for (counted, right) in counted_and_right(sheets) { expect counted == right }
}

type Change = kept | left_out | reworded | remarked_on

fn changed(number: Int, change: Change, writer: Size) -> List<Printed> {
  usual = statement(number)
  match change {
    :kept => [usual]
    :left_out => []
    :reworded => [Printed { text: "Not {usual.text}" }]
    :remarked_on => [usual, Printed { text: "Household{writer} has thought hard about this." }]
  }
}

type Changes = List<(Change, Pick)> where it.size <= 4

test "a short sentence counts for every copy, whichever longer ones they leave out or reword" (
  changes: Changes,
) {
  all = List.filled(5, (Change.kept, Pick(0))) + changes
  sheets = List.filled_by(all.size, writer => [0, 1, 2, 3].flat_map(number => {
    (change, at) = all[writer]
    short = Printed { text: "Think again{number}.", question: number }

    // Only the copies that change something end with this, so most may have it under the wrong one.
    thanks: List<Printed> = if number == 2 and writer >= 4 {
      [Printed { text: "Thank you.", question: number }]
    } else {
      []
    }

    changed(number, if number == at { change } else { :kept }, writer) + thanks + [short]
  }))

  for (counted, right) in counted_and_right(sheets) { expect counted == right }
}

type Returns = List<(Change, Pick, [Bool; 4])> where 1 <= it.size <= 2

test "a box counts for nobody else when a question is skipped, reworded or remarked on" (
  returns: Returns,
  usual: [Bool; 4],
) {
  all = List.filled(3, (Change.kept, Pick(0), usual)) + returns
  sheets = List.filled_by(all.size, writer => [0, 1, 2, 3].flat_map(number => {
    (change, at, ticks) = all[writer]

    // It skips the first, since the box before a later one could be that one's, with no question.
    if change is :left_out and number == 0 { return [] }

    boxes: List<Text> = if ticks[number] { ["☒ Yes.", "☐ No."] } else { ["☐ Yes.", "☒ No."] }
    changed(number, if number == at and change is not :left_out { change } else { :kept }, writer)
      + boxes.map(text => Printed { text, question: number })
  }))

  for (counted, right) in counted_and_right(sheets) {
    expect counted.all(at => right.has(at))
    if not returns.any(((change, _, _)) => change is :reworded) { expect counted == right }
  }
}

// Each sheet has the answers under two statements, with these headings in order. "" skips one.
fn under_headings(headings: [Str; 4], sheets: [[Str; 4]]) -> List<List<Printed>> {
  sheets.map(sheet => [0, 1, 2, 3].flat_map(at => {
    var printed: List<Printed> = if at % 2 == 0 { [statement(at, "?")] } else { [] }
    if not sheet[at].is_empty() {
      printed += [Printed { text: headings[at] }, Printed { text: sheet[at], question: at }]
    }

    printed
  }))
}

test "an answer under a heading that the form repeats doesn't count for the heading before" {
  sheets = under_headings(
    ["Weekdays.", "Weekends.", "Weekdays.", "Weekends."],
    [
      ["Agree.", "Disagree.", "Unsure.", "No view."],
      ["Disagree.", "Agree.", "No view.", "Unsure."],
      ["Unsure.", "No view.", "Agree.", "Disagree."],
      ["Agree.", "Unsure.", "Disagree.", "No view."],
    ],
  )
  expect counted_and_right(sheets)[0].0 == [0, 3]
}

test "a heading that some copies skip isn't taken for a choice" {
  sheets = under_headings(
    ["Mill Road.", "The van.", "Fines.", "Hours."],
    [["Yes.", "", "Yes.", "Yes."], ["", "Yes.", "Yes.", "Yes."], ["", "Yes.", "Yes.", "Yes."]],
  )
  for (counted, right) in counted_and_right(sheets) { expect counted == right }
}
