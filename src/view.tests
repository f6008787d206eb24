import ./analyst { Analyst, down, escape, left, right, up }
import ./letters { campaign, remark }
import ./report
import ./saved_work

const comments =
  "id,respondent,text\n1,Ann,Yes. No.\n2,Bo,{campaign}\n3,Cy,{campaign} {remark}\n4,,"

test "? lists the keys" {
  var analyst = Analyst.new(comments)
  analyst.press("?")
  expect analyst.sees("save the report") and analyst.sees("show it in its response")
  analyst.press(escape)
  expect not analyst.sees("save the report")
}

// Some are several keys, so that a random run gets through the dialogs.
const moves: List<Str> = [
  "1",
  "2",
  "3",
  "2\t",
  "\t",
  "\r",
  " ",
  up,
  down,
  left,
  right,
  escape,
  "u",
  "v",
  "w",
  "i",
  "c",
  "d",
  "s\r",
  "oA\r",
  "nB\r",
  "aC\r",
  "AD\r",
  "n\r",
  "n{down}\r",
  "m\r",
  "xE\r",
  "J",
  "K",
  "/no\r",
  "o",
  "m",
]

test "whatever is pressed, the work can be saved, read back and reported" (choices: List<u8>) {
  set_time_limit(120s)
  var analyst = Analyst.new(comments)
  analyst.press("sCost\r{down}oAccess\r")
  for choice in choices { analyst.press(moves[choice % moves.size]) }

  study = analyst.app.study
  restored = saved_work.decode(saved_work.encode(study), study.responses.value)
  expect restored.changed.is_empty() and report.write(restored.study) == report.write(study)
}

test "any size of terminal can be drawn" (columns: u8, rows: u8) {
  var analyst = Analyst.new(comments)
  analyst.session.resize((Int(columns), Int(rows % 32)))
  for keys in ["s", "Cost\r", "2", "3", "?"] { analyst.press(keys) }
  expect analyst.filed() == "Cost: supports Yes."
}

test "an invisible sentence can be filed, and the work still loads" {
  var analyst = Analyst.new("id,respondent,text\n1,Ann,Yes. \u{200b}")
  analyst.press("{right}sCost\r")
  expect analyst.filed() == "Cost: supports \u{200b}"

  study = analyst.app.study
  expect saved_work.decode(saved_work.encode(study), study.responses.value).changed.is_empty()
}
