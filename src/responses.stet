// The comments that the ministry received, and who sent them. They never change once they're read.
import csv
import system
import unicode
import ./prose { Span }

// A respondent is known by the position of their first response.
pub type Respondent = Size

pub data Response { id: Text, name: Text, respondent: Respondent, text: Text }

pub type Problem =
  | missing_column(Text)
  | repeated_column(Text)
  | missing_id(line: Size)
  | repeated_id(id: Text, line: Size)
  | no_responses

pub Problem is Shown {
  fn text(self) -> LogLine {
    match self {
      :missing_column(name) => "the first row has no column named {system.unquoted_line(name)}"
      :repeated_column(name) => "the first row has two columns named {system.unquoted_line(name)}"
      :missing_id(line) => "line {line} has no id"
      :repeated_id(id, line) => "line {line} repeats the id {id}"
      :no_responses => "it has no responses"
    }
  }
}

spec fn is_same_signer(first: Response, second: Response) -> Bool {
  not is_anonymous(first.name)
    and not is_anonymous(second.name)
    and unicode.name_key(first.name) == unicode.name_key(second.name)
}

spec fn are_numbered_by_name(responses: [Response]) -> Bool {
  every at, response in responses {
    response.respondent <= at and every earlier in 0..at {
      (responses[earlier].respondent == response.respondent)
        == is_same_signer(responses[earlier], response)
    }
  }
}

// Reads a CSV file that has the columns id, respondent and text. Other columns are ignored.
pub fn from_csv(source: Str) -> List<Response> {
  // Saved work and the report name a response by its id.
  claim if succeeds { result.all_distinct(response => response.id) }

  // Two responses have one respondent exactly when they're signed with the same name.
  claim if succeeds { are_numbered_by_name(result) }

  var reader = csv.reader(source, separator_of(source))
  headings = read_headings(edit reader)
  id_column = column(headings, "id")
  name_column = column(headings, "respondent")
  text_column = column(headings, "text")

  var responses = List<Response>(), ids = Set<Text>(), known = Map<Text, Respondent>()
  while reader.next() {
    invariant every response in responses { ids.has(response.id) }
    invariant responses.all_distinct(response => response.id)
    invariant every at, response in responses {
      if is_anonymous(response.name) {
        response.respondent == at
      } else {
        known.get(unicode.name_key(response.name)) == some(response.respondent)
      }
    }

    invariant every key, at in known {
      at < responses.size
        and not is_anonymous(responses[at].name)
        and unicode.name_key(responses[at].name) == key
    }

    invariant are_numbered_by_name(responses)

    // A spreadsheet often ends with rows of empty cells.
    if reader.row.all(cell => cell.is_blank()) { continue }
    if reader.row.size != headings.size {
      fail csv.ParseError { line: reader.line, kind: :wrong_cell_count }
    }

    id = unicode.trim(reader.row[id_column])
    if id.is_empty() { fail Problem.missing_id(reader.line) }
    if not ids.add(id) { fail Problem.repeated_id(id, reader.line) }

    name = unicode.words(reader.row[name_column]).join(" ")
    respondent = if is_anonymous(name) {
      responses.size
    } else {
      known.get_or_insert(unicode.name_key(name), responses.size)
    }

    responses.push(Response { id, name, respondent, text: reader.row[text_column] })
  }

  if responses.is_empty() { fail Problem.no_responses }
  responses
}

const separators: List<csv.Separator> = [',', ';', '\t', '|']

// Only the first row is asked, since a comment can have anything in it, even a table.
fn separator_of(source: Str) -> csv.Separator {
  best = separators.max_by(separator => {
    var reader = csv.reader(source, separator)
    headings = read_headings(edit reader) catch _ { return 0 }
    headings.count(heading => heading is "id" | "respondent" | "text")
  })

  best else panic("there are separators to choose from")
}

fn read_headings(edit reader: csv.Reader) -> List<Text> {
  if reader.next() { reader.row.map(cell => cell.trim().lower_ascii()) } else { [] }
}

fn column(headings: [Text], name: Text) -> Size {
  if headings.count(heading => heading == name) > 1 { fail Problem.repeated_column(name) }
  headings.find(name) else fail Problem.missing_column(name)
}

// These are without their case, spacing and punctuation. README.md lists them too.
const unsigned_names: List<Str> = [
  "anonymous",
  "anon",
  "namewithheld",
  "withheld",
  "confidential",
  "redacted",
  "notgiven",
  "unknown",
  "none",
  "na",
]

// Nothing says that two unsigned responses came from one person, so each is its own respondent.
fn is_anonymous(name: Str) -> Bool {
  bare = unicode.split_where(unicode.name_key(name), is_spacing_or_punctuation).join("")
  unsigned_names.has(bare)
    or not bare.char_list().any(char => unicode.is_letter(char) or unicode.is_digit(char))
}

// Unicode calls some of ASCII's punctuation symbols, such as the brackets of "<redacted>".
fn is_spacing_or_punctuation(char: Char) -> Bool {
  if Int(char) < 128 { return char is not 'a'..='z' | 'A'..='Z' | '0'..='9' }

  char.is_space()
    or unicode.is_default_ignorable(char)
    or unicode.category(char).label.starts_with("P")
}

pub fn Response.sender(self) -> Str {
  if @name.is_blank() { "Anonymous" } else { @name }
}

// A word or a symbol. `is_name` says that it's a part of the sender's full name.
pub data Word { span: Span, plain: Text, is_name: Bool }

// A name of one word isn't looked for, since it may be an ordinary word too.
pub fn Response.words(self) -> List<Word> {
  name = prose.plain_words(@name, with_symbols: true)
  spans = prose.words(@text, with_symbols: true)
  plain = spans.map(span => prose.plain_word(@text, span))
  var words = List<Word>()
  for at, span in spans {
    words.push(Word { span, plain: plain[at], is_name: false })
    if name.size >= 2 and plain[..=at].last_items(name.size) == name {
      for edit word in words[(words.size - name.size)..] { word.is_name = true }
    }
  }

  words
}

pub fn respondent_count(responses: [Response]) -> Size {
  Set.of(responses.map(response => response.respondent)).size
}
