fn sentence_texts(text: Str) -> List<Text> { sentences(text).map(span => "{span.text_in(text)}") }

test "sentences end at their punctuation or at a blank line" {
  expect sentence_texts("  Dear Minister,\r\n\r\nIt costs £2.50. Why?  Nobody knows\n")
    == ["Dear Minister,", "It costs £2.50.", "Why?", "Nobody knows"]
  expect sentence_texts(" \n ").is_empty()
}

test "a wrapped line doesn't end a sentence" {
  expect sentence_texts("Keep the\r\nLibrary open.\nThanks.")
    == ["Keep the\r\nLibrary open.", "Thanks."]
}

test "words leave out the punctuation around them" {
  text = "“Don’t,” said Zoë."
  expect words(text).map(span => "{span.text_in(text)}") == ["Don’t", "said", "Zoë"]
}

fn without_spaces(text: Str) -> Text { unicode.words(text).join("") }

test "every character can be reached in some sentence" (text: Text) {
  expect without_spaces(sentence_texts(text).join("")) == without_spaces(text)
}
