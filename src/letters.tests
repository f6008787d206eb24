// Letters for the tests to send.
import unicode
import ./outline { Passage }
import ./prose { Span }
import ./responses { Response }

pub const objection = "I oppose the closure of our branch library on Mill Road."
pub const reason = "Children do their homework there every single afternoon."
pub const demand = "Please withdraw the proposal and consult the town again."
pub const campaign = "{objection} {reason} {demand}"

pub const rival_campaign = "As a taxpayer I welcome the plan to merge the branches. One modern building will cost far less to heat."

pub const remark = "My late father learned to read in that very room."

pub const letter_a = "I oppose the plan to close the Mill Road library. Children do their homework there every afternoon, and many have nowhere else to go. The nearest other branch is two buses away. Please withdraw the proposal."

pub const letter_b = "The mobile library must keep its weekly round of the villages. Many older readers cannot travel into town at all. It costs less than one per cent of the budget."

pub const close_question = "Should the council close the Mill Road library next spring?"
pub const sunday_question = "Should the central library be open on Sundays instead of Mondays?"

pub const shelves = "My late husband built its oak shelves by hand."

// Returns letter A with a town merged into its first sentence.
pub fn from_town(town: Str) -> Text { "As a resident of {town}, {letter_a}" }

// Six copies that vary in how they begin. The last one turns the letter around.
pub fn town_letters() -> List<Text> {
  ["Ashby", "Ashby", "Kirkby", "Kirkby", "Northgate"].map(town => from_town(town))
    + [from_town("Ashby").replace("I oppose", "I do not oppose")]
}

pub const addresses: List<Str> = [
  "12 Larch Street in Ashby",
  "7 Elm Road in Kirkby",
  "31 Oak Lane in Northgate",
  "4 Birch Close in Stoke",
  "58 Rowan Way in Denton",
]

// Copies of letter A, whose first sentences each have their sender's address.
pub fn address_letters() -> List<Text> {
  addresses.map(address => "I live at {address} and {letter_a}")
}

// Returns words that are found nowhere else, such as "own3 own4 own5" for "own", 3 and 6.
pub fn filler(stem: Str, from: Int, to: Int) -> Text {
  List.filled_by(to - from, at => "{stem}{from + at}").join(" ")
}

pub fn without_spaces(text: Str) -> Text { unicode.words(text).join("") }

// Each text comes from a different respondent.
pub fn sent(texts: [Text]) -> List<Response> {
  List.filled_by(texts.size, at => {
    Response { id: "r{at}", name: "Writer Number{at}", respondent: at, text: texts[at] }
  })
}

// Returns the first place where a response has these words.
pub fn passage_of(received: [Response], response: Size, words: Str) -> Passage {
  start = received[response].text.find_bytes(words) else panic("it doesn't say {words}")
  Passage { response, span: Span { start, end: start + words.size } }
}

// Returns a CSV file of these senders and texts, with the ids R1, R2 and so on.
pub fn csv_from(rows: [(Str, Str)]) -> Text {
  lines = List.filled_by(rows.size, at => "R{at + 1},{rows[at].0},\"{rows[at].1}\"\n")
  "id,respondent,text\n{lines.join("")}"
}

// Each text comes from a different respondent here too.
pub fn csv_of(texts: [Text]) -> Text {
  received = sent(texts)
  csv_from(received.map(response => (response.name[..], response.text[..])))
}
