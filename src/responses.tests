fn respondents(rows: Str) -> List<Respondent> {
  from_csv("id,respondent,text\n{rows}").map(response => response.respondent)
}

test "columns are found by name, and the text is kept as it was written" {
  source =
    "\u{feff}Text,Date, ID ,Respondent\r\n\" Say \"\"no\"\",\r\nplease \",May,r1,Ann  Lee\r\n"
  expect from_csv(source)
    == [Response { id: "r1", name: "Ann Lee", respondent: 0, text: " Say \"no\",\r\nplease " }]
}

test "semicolons and tabs can separate the cells" {
  separator = each(";", "\t")
  source = "id,respondent,text\n1,Ann,Yes".replace(",", separator) + ", please"
  expect from_csv(source)[0].text == "Yes, please"
}

test "a name is one respondent, whatever its case and spacing" {
  expect respondents("1,Zoë Lee,a\n2,Bo,b\n3, ZOE\u{308}  lee ,c\n") == [0, 1, 0]
}

test "each unsigned response is a separate respondent" {
  expect respondents("1,,a\n2, ,b\n3,Anonymous,c\n4,anonymous,d\n") == [0, 1, 2, 3]
  expect respondents("1,\u{200b},a\n2,\u{200b},b\n") == [0, 1]
}

const placeholders: List<Str> = [
  "",
  "Anonymous",
  "Anon",
  "Name withheld",
  "Withheld",
  "Confidential",
  "Redacted",
  "Not given",
  "Unknown",
  "None",
  "N/A",
]

const fillers: List<Str> = ["", " ", "\u{a0}", "\u{200b}", ".", "-", "_", "[", "<", "*", "’", "—"]
const name_parts: List<Str> = ["x", "7", "é", "李", "٣", "Smith"]

// How a cell is typed. It has fillers in place of the placeholder's own spacing and punctuation.
data Typing { fillers: Map<u8, u8>, capitals: Set<u8> }

fn Typing.of(self, placeholder: Str) -> Text {
  letters = placeholder.lower_ascii().replace(" ", "").replace("/", "").char_list()
  var cell = List.filled_by(letters.size, at => {
    "{if @capitals.has(u8(at)) { letters[at].upper_ascii() } else { letters[at] }}"
  })

  for at, filler in @fillers {
    cell.insert(at % (cell.size + 1), fillers[filler % fillers.size])
  }

  cell.join("")
}

test "a cell that names nobody is never one person twice, and a name always is" (typing: Typing) {
  cell = typing.of(each(placeholders))
  expect respondents("1,{cell},a\n2,{cell},b\n") == [0, 1]
  for part in name_parts {
    for name in ["{cell}{part}", "{part} {cell}"] {
      expect respondents("1,{name},a\n2,{name},b\n") == [0, 0]
    }
  }
}

test "a symbol isn't a name by itself, but it can be a part of one" {
  symbol = each("█", "❤️", "👩‍🏫")
  expect respondents("1,{symbol},a\n2,{symbol},b\n3,Anon {symbol},c\n4,Anon {symbol},d\n")
    == [0, 1, 2, 2]
}

test "a row of empty cells is skipped, but a blank comment is a response" {
  expect respondents("1,Ann,\n,,\n2,Bo,b\n") == [0, 1]
}

test "a file that can't be trusted is refused" {
  expect from_csv("id,name,text\n1,Ann,a\n") fails Problem.missing_column("respondent")
  expect from_csv("id,respondent,text,Text\n1,Ann,a,b\n") fails Problem.repeated_column("text")
  expect respondents("1,Ann\n") fails csv.ParseError { line: 2, kind: :wrong_cell_count }
  expect respondents("1,Ann,a\n,Bo,b\n") fails Problem.missing_id(3)
  expect respondents("1,Ann,a\n1,Bo,b\n") fails Problem.repeated_id("1", 3)
  expect respondents("") fails Problem.no_responses
  expect respondents("1,Ann,yes, please\n") fails csv.ParseError { line: 2, .. }
}

test "a table that's pasted into a comment doesn't decide the separator" {
  table_rows = "year\tvisits\tloans\n".repeat(30)
  expect from_csv("id,respondent,text\n1,Ann,\"{table_rows}\"\n2,Bo,No.\n")
      .map(response => response.text)
    == [table_rows, "No."]
}

test "other columns are ignored even if they have one name" {
  expect from_csv("id,respondent,text,Other,other\n1,Ann,Yes.,a,b\n")[0].text == "Yes."
}

type Separator = comma | semicolon | tab | bar

// A comment, with a table of that many rows after it.
data Written { text: Text, table_separator: Separator, table_rows: u8 }

table character(separator: Separator) -> csv.Separator {
  :comma     => ','
  :semicolon => ';'
  :tab       => '\t'
  :bar       => '|'
}

test "any comments read back as they were written, whatever the other columns are" (
  separator: Separator,
  first: Written,
  rest: List<Written>,
  other_columns: List<u8>,
) {
  texts = ([first] + rest).map(written => {
    mark = Char(character(written.table_separator))
    "{written.text}{"a{mark}b{mark}c\n".repeat(written.table_rows)}"
  })

  others = other_columns.map(number => "Note {number % 4}")
  var file = csv.Writer.for_programs(character(separator))
  file.write_row(others + ["id", "respondent", "text"])
  for at, text in texts { file.write_row(others + ["r{at}", "Ann", text]) }
  expect from_csv(file.take_text()).map(response => response.text) == texts
}
