fn respondents(rows: Str) -> List<Respondent> {
  from_csv("id,respondent,text\n{rows}").map(response => response.respondent)
}

test "columns are found by name, and the text is kept as it was written" {
  source =
    "\u{feff}Text,Date, ID ,Respondent\r\n\" Say \"\"no\"\",\r\nplease \",May,r1,Ann  Lee\r\n"
  expect from_csv(source)
    == [Response { id: "r1", name: "Ann Lee", respondent: 0, text: " Say \"no\",\r\nplease " }]
}

test "semicolons and tabs can separate the cells" {
  separator = each(";", "\t")
  source = "id,respondent,text\n1,Ann,Yes".replace(",", separator) + ", please"
  expect from_csv(source)[0].text == "Yes, please"
}

test "a name is one respondent, whatever its case and spacing" {
  expect respondents("1,Zoë Lee,a\n2,Bo,b\n3, ZOE\u{308}  lee ,c\n") == [0, 1, 0]
}

test "each unsigned response is a separate respondent" {
  expect respondents("1,,a\n2, ,b\n3,Anonymous,c\n4,anonymous,d\n") == [0, 1, 2, 3]
  expect respondents("1,\u{200b},a\n2,\u{200b},b\n") == [0, 1]
}

test "a row of empty cells is skipped, but a blank comment is a response" {
  expect respondents("1,Ann,\n,,\n2,Bo,b\n") == [0, 1]
}

test "a file that can't be trusted is refused" {
  expect from_csv("id,name,text\n1,Ann,a\n") fails Problem.missing_column("respondent")
  expect from_csv("id,respondent,text,Text\n1,Ann,a,b\n") fails Problem.repeated_column("text")
  expect respondents("1,Ann\n") fails csv.ParseError { line: 2, kind: :wrong_cell_count }
  expect respondents("1,Ann,a\n,Bo,b\n") fails Problem.missing_id(3)
  expect respondents("1,Ann,a\n1,Bo,b\n") fails Problem.repeated_id("1", 3)
  expect respondents("") fails Problem.no_responses
  expect respondents("1,Ann,yes, please\n") fails csv.ParseError { line: 2, .. }
}

test "a table that's pasted into a comment doesn't decide the separator" {
  table_rows = "year\tvisits\tloans\n".repeat(30)
  expect from_csv("id,respondent,text\n1,Ann,\"{table_rows}\"\n2,Bo,No.\n")
      .map(response => response.text)
    == [table_rows, "No."]
}

test "other columns are ignored even if they have one name" {
  expect from_csv("id,respondent,text,Other,other\n1,Ann,Yes.,a,b\n")[0].text == "Yes."
}

type Separator = comma | semicolon | tab | bar

// A comment, with a table of that many rows after it.
data Written { text: Text, table_separator: Separator, table_rows: u8 }

table character(separator: Separator) -> csv.Separator {
  :comma     => ','
  :semicolon => ';'
  :tab       => '\t'
  :bar       => '|'
}

test "any comments read back as they were written, whatever the other columns are" (
  separator: Separator,
  first: Written,
  rest: List<Written>,
  other_columns: List<u8>,
) {
  texts = ([first] + rest).map(written => {
    mark = Char(character(written.table_separator))
    "{written.text}{"a{mark}b{mark}c\n".repeat(written.table_rows)}"
  })

  others = other_columns.map(number => "Note {number % 4}")
  var file = csv.Writer.for_programs(character(separator))
  file.write_row(others + ["id", "respondent", "text"])
  for at, text in texts { file.write_row(others + ["r{at}", "Ann", text]) }
  expect from_csv(file.take_text()).map(response => response.text) == texts
}
