import ./analyst { Analyst, down, escape, left, right, up }
import ./app { App }
import ./letters { campaign, remark }
import ./report
import ./saved_work

const comments =
  "id,respondent,text\n1,Ann,Yes. No.\n2,Bo,{campaign}\n3,Cy,{campaign} {remark}\n4,,"

test "? lists the keys" {
  var analyst = Analyst.new(comments)
  analyst.press("?")
  expect analyst.sees("save the report") and analyst.sees("show it in its response")
  expect analyst.sees("- set aside the additions") and analyst.sees("= d join, or part again")
  analyst.press(escape)
  expect not analyst.sees("save the report")
}

// Some are several keys, so that a random run gets through the dialogs.
const moves: List<Str> = [
  "1",
  "2",
  "3",
  "2\t",
  "\t",
  "\r",
  " ",
  up,
  down,
  left,
  right,
  escape,
  "u",
  "v",
  "w",
  "i",
  "c",
  "d",
  "s\r",
  "oA\r",
  "nB\r",
  "aC\r",
  "AD\r",
  "n\r",
  "n{down}\r",
  "m\r",
  "xE\r",
  "J",
  "K",
  "/no\r",
  "o",
  "m",
  "3\t",
  "a",
  "=",
  "-",
  "3\ta=",
  "3\t{down}  =",
]

test "whatever is pressed, the work can be saved, read back and reported" (choices: List<u8>) {
  set_time_limit(120s)
  var analyst = Analyst.new(comments)
  analyst.press("sCost\r{down}oAccess\r")
  for choice in choices { analyst.press(moves[choice % moves.size]) }

  study = analyst.app.study
  restored = saved_work.decode(saved_work.encode(study), study.responses.value)
  expect restored.changed.is_empty() and report.write(restored.study) == report.write(study)
}

// These rearrange the themes and their excerpts. None files, unfiles or changes an excerpt.
const rearrangements: List<Str> = [
  up,
  down,
  "aC\r",
  "AD\r",
  "rx\r",
  "d",
  "J",
  "K",
  "n\r",
  "n{down}\r",
  "nE\r",
  "m\r",
  "m{down}\r",
  "mF\r",
  "\t ",
  "\t{down}",
  "\txG\r",
  "\tm\r",
  "\tmH\r",
  "u",
]

// Returns every theme's excerpts, in no theme's order.
fn Analyst.all_excerpts(self) -> List<Text> {
  @app.study.outline.themes.flat_map(theme => theme.excerpts.map(excerpt => "{excerpt}")).sorted()
}

type Choices = List<u8> where it.size <= 20

test "no rearranging loses an excerpt, and all of it can be undone" (choices: Choices) {
  set_time_limit(120s)
  var analyst = Analyst.new(comments)
  analyst.press("sCost\r{right}o\r{down}oAccess\r{down}{right}{right}{right}n\r2\tc\t")
  analyst.app = App.new(analyst.app.study)
  analyst.press("2")
  start = copy analyst
  expect start.all_excerpts().size == 4
  for choice in choices {
    keys = rearrangements[choice % rearrangements.size]
    is_for_excerpts = keys.starts_with("\t")
    if is_for_excerpts and analyst.app.excerpts().is_empty() { continue }

    analyst.press(keys)

    // Close any dialog, and go back to the themes, since d unfiles among the excerpts.
    analyst.press(escape)
    if analyst.sees("c quote") { analyst.press("\t") }
    expect analyst.all_excerpts() == start.all_excerpts()
  }

  analyst.press("u".repeat(choices.size))
  expect analyst.app.study.outline == start.app.study.outline
}

test "any size of terminal can be drawn" (columns: u8, rows: u8) {
  var analyst = Analyst.new(comments)
  analyst.session.resize((Int(columns), Int(rows % 32)))
  for keys in ["s", "Cost\r", "2", "3", "?"] { analyst.press(keys) }
  expect analyst.filed() == "Cost: supports Yes."
}

test "an invisible sentence can be filed, and the work still loads" {
  var analyst = Analyst.new("id,respondent,text\n1,Ann,Yes. \u{200b}")
  analyst.press("{right}sCost\r")
  expect analyst.filed() == "Cost: supports \u{200b}"

  study = analyst.app.study
  expect saved_work.decode(saved_work.encode(study), study.responses.value).changed.is_empty()
}
