import ./letters { sent, without_spaces }

fn divided(texts: [Text]) -> List<List<Text>> {
  found = sentences(sent(texts), List.filled_by(texts.size, at => Size(at)))
  List.filled_by(texts.size, at => found[at].map(piece => "{piece.span.text_in(texts[at])}"))
}

test "copies follow what most of them do, and a tie ends the sentence" {
  (apart, joined) = ("Dear Sir,\n\nkeep it", "Dear Sir, keep it")
  expect divided([apart, joined])[1] == ["Dear Sir,", "keep it"]
  expect divided([apart, joined, joined])[0] == [apart]
}

test "a writer's change isn't cut off from the sentence that it changes" {
  (usual, other) = each(
    ("Thanks. Close it now.", "Thanks. Do not\nclose it now."),
    ("Thanks. It costs 2.", "Thanks. It costs 2.50."),
    ("Thanks. I want option B.", "Thanks. I want option B least."),
  )
  expect divided([usual, usual, other])[2] == ["Thanks.", other.trim_prefix("Thanks. ")]
}

const bits: List<Str> = [
  "a",
  "no",
  "B.",
  ".",
  "?",
  "。",
  " ",
  "\n",
  "\n\n",
  "\u{a0}",
  ">",
  "Writer Number0",
]

test "every character is in one sentence" (drawn: List<List<u8>>, other: Text) {
  texts = drawn.map(choices => choices.map(choice => bits[choice % bits.size]).join("")) + [other]
  for at, pieces in divided(texts) {
    expect without_spaces(pieces.join("")) == without_spaces(texts[at])
  }
}
