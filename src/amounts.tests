import ./analyst { Analyst, filing }
import ./form_letters { FormLetters }
import ./letters { csv_of, letter_a, passage_of, sent }

// Files the first figure, which three copies end with. Two more end with the second.
fn filing_figure(first: Str, second: Str) -> (Text, Text) {
  texts =
    [first, first, first, second, second].map(figure => "{letter_a} My figure is {figure} in all.")
  (_, count, unfiled) = filing(texts, 0, 4)
  (count, unfiled)
}

test "a different amount isn't counted, and waits to be filed" {
  (first, second) = each(
    ("-£50", "£50"),
    ("is:-5", "is:5"),
    ("¼", "¾"),
    ("①", "③"),
    (">5", "5"),
    ("1.5", "1-5"),
    ("5%", "5"),
  )
  expect filing_figure(first, second) == ("3/1", "R4 R5")
}

test "the same amount is counted, however it's typed" {
  (first, second) = each(("1-5", "1–5"), ("5%", "5 %"), ("Option-2", "Option 2"), ("5", "\n> 5"))
  expect filing_figure(first, second) == ("5/1", "")
}

// Files R1's figure, which R2 and R3 have too. R4 has the other.
fn with_figure_filed(usual: Str, other: Str) -> Analyst {
  texts = [usual, usual, usual, other].map(figure => "{letter_a} My figure is {figure} in all.")
  var analyst = Analyst.new(csv_of(texts))
  analyst.file(0, 4)
  analyst
}

test "an amount with a thousands separator is another wording, until the two are joined" {
  var analyst = with_figure_filed("1,000", "1000")
  expect analyst.count() == "3/1" and analyst.ids(:unfiled) == "R4"
  analyst.press("3\t/My figure\ra=")
  expect analyst.count() == "4/1"
  expect analyst.app.notice
    == "Joined 2 rows into one. 1 response starts counting in some theme. Press u to undo."
}

test "some marks around a number are taken for punctuation" {
  expect with_figure_filed(each(".5", "(5)", "~5"), "5").count() == "4/1"
}

// What an amount says. No two of these say the same.
data Amount { is_more: Bool, is_negative: Bool, unit: Unit, number: Number }
type Unit = plain | pounds | euros | per_cent

table Number | text: Str {
  five       | "5"
  fifteen    | "15"
  point      | "1.5"
  comma      | "1,5"
  range      | "1DASH5"
  ratio      | "1:5"
  fifth      | "1/5"
  two_digits | "1 5"
  arabic     | "١٫٥"
  arabic_two | "١ ٥"
  quarter    | "¼"
  mixed      | "5¼"
  squared    | "5²"
  circled    | "⑤"
  roman      | "Ⅴ"
}

// How it's typed, which says nothing.
data Typing { before: u8, dash: u8, space: u8, is_wide: Bool }

fn Amount.typed(self, typing: Typing) -> Text {
  befores: List<Str> = [" ", ":", " (", "\n> ,", " “"]
  dashes: List<Str> = ["-", "–", "—", "−", "‑"]
  spaces: List<Str> = ["", " ", "\u{a0}", "\r\n", "\n> > "]
  space = spaces[typing.space % 5]
  (currency, ending) = match @unit {
    :plain => ("", "")
    :pounds => ("£{space}", "")
    :euros => ("€{space}", "")
    :per_cent => ("", if typing.is_wide { "{space}％" } else { "{space}%" })
  }

  (more, minus) = (if @is_more { ">{space}" } else { "" }, if @is_negative { "DASH" } else { "" })
  "{befores[typing.before % 5]}{more}{minus}{currency}{@number.text}{ending}".replace(
    "DASH",
    dashes[typing.dash % 5],
  )
}

test "an amount counts for another exactly when it says the same, however either is typed" (
  amount: Amount,
  drawn: Amount,
  typing: Typing,
  other_typing: Typing,
) {
  other = each(
    amount,
    Amount { ..amount, is_more: drawn.is_more, is_negative: drawn.is_negative },
    Amount { ..amount, unit: drawn.unit },
    Amount { ..amount, number: drawn.number },
  )
  texts = [amount.typed(typing), other.typed(other_typing)].map(
    figure => "{letter_a} My figure is{figure} in all."
  )
  received = sent([texts[0], texts[0], texts[1]])
  counted = FormLetters.find(received).responses_with(passage_of(received, 0, "My figure"))
  expect counted.has(2) == (other == amount)
}
