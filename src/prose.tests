import ./letters { without_spaces }

fn sentence_texts(text: Str) -> List<Text> { sentences(text).map(span => "{span.text_in(text)}") }

test "sentences end at their punctuation or at a blank line" {
  expect sentence_texts("  Dear Minister,\r\n\r\nIt costs £2.50. Why?  Nobody knows\n")
    == ["Dear Minister,", "It costs £2.50.", "Why?", "Nobody knows"]
  expect sentence_texts(" \n ").is_empty()
}

test "a blank line ends a sentence, whatever ends the lines" {
  line_break = each("\r", "\x0b", "\u{2028}")
  expect sentence_texts("Dear Minister,{line_break.repeat(2)}No") == ["Dear Minister,", "No"]
}

test "a wrapped line doesn't end a sentence" {
  expect sentence_texts("Keep the\r\nLibrary open.\nThanks.")
    == ["Keep the\r\nLibrary open.", "Thanks."]
}

test "a title or an initial doesn't end a sentence, and a closing quotation mark stays with one" {
  expect sentence_texts("Dr. A. Lee said “no.” so did i.") == ["Dr. A. Lee said “no.”", "so did i."]
}

test "a text with no spaces is divided too" {
  expect sentence_texts("我反对。为什么？") == ["我反对。", "为什么？"]
  expect plain_words("我反对OK") == ["我", "反", "对", "ok"]
}

test "words are compared without their case or their kind of apostrophe" {
  expect plain_words("DON’T, Zoe\u{308}!") == ["don't", "zoë"]
}

test "a dash is a symbol only as the sign of a number, or between digits" {
  expect plain_words("-1 (-2) 9-5 B-12 - 3 -a", with_symbols: true).join(" ")
    == "- 1 - 2 9 - 5 b 12 3 a"
}

test "a > is a symbol only before an amount, and not where it quotes a line" {
  text = "> 1 >2\n| >> 3 > a >=4 >£-5 >-.6 >\n\n7 >£"
  expect plain_words(text, with_symbols: true).join(" ") == "1 > 2 3 a > = 4 > £ - 5 > - 6 7 £"
}

test "words leave out the punctuation around them" {
  text = "“Don’t,” said Zoë."
  expect words(text).map(span => "{span.text_in(text)}") == ["Don’t", "said", "Zoë"]
}

test "every character can be reached in some sentence" (text: Text) {
  expect without_spaces(sentence_texts(text).join("")) == without_spaces(text)
}

data Typed { words: WordCount, is_question: Bool, has_box: Bool }
type WordCount = Int where 1 <= it <= 6
type TypedLines = List<Typed> where it.size <= 6

test "a single line break ends a sentence only after a question, or the short line that follows one" (
  typed: TypedLines,
  style: u8,
) {
  line_breaks: List<Str> = ["\n", "\r\n", "\r", " \n  ", "\u{2028}"]
  marks: List<Str> = ["?", "?”", " ?", "؟", "?!"]
  line_break = line_breaks[style % 5]
  written = typed.map(line => {
    box = if line.has_box { "[x] " } else { "" }
    ending = if line.is_question { marks[style / 5 % 5] } else { "" }
    "{box}{List.filled(line.words, "word").join(" ")}{ending}"
  })

  var expected = List<Text>(), first = 0
  for at, line in typed {
    is_answer = at > 0 and typed[at - 1].is_question and line.words <= 4
    if line.is_question or is_answer or at + 1 == typed.size {
      expected.push(written[first..=at].join(line_break))
      first = at + 1
    }
  }

  expect sentence_texts(written.join(line_break)) == expected
}
