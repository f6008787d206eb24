fn under_one(title: Str) -> List<Text> {
  hanging("1  ", title, "    ").lines().map(line => "{line}")
}

test "a line that fits stays as it is" {
  title = "Cost,  and\u{3000}{"x".repeat(65)}"
  expect under_one(title) == ["1  {title}"]
  expect under_one("{title}x") == ["1  Cost,  and", "   {"x".repeat(66)}"]
}

test "a word that's too wide is broken between characters, as a terminal counts them" {
  (character, fitting) =
    each(("x", 77), ("館", 38), ("e\u{301}", 77), ("🇬🇧", 38), ("👩\u{200d}👩\u{200d}👧", 38))
  full = character.repeat(fitting)
  expect under_one(full) == ["1  {full}"]
  expect under_one(full + character) == ["1  {full}", "   {character}"]
  expect under_one(character.repeat(fitting + 2)) == ["1  {full}", "   {character}{character}"]
}

test "a word that's too wide starts on a fresh line, and others follow its end" {
  expect under_one("See {"x".repeat(78)} now") == ["1  See", "   {"x".repeat(77)}", "   x now"]
}

test "a no-break space holds its words together" {
  long = "x".repeat(73)
  expect under_one("{long} 10\u{a0}km") == ["1  {long}", "   10\u{a0}km"]
}

test "a character that's wider than a line is broken too, and its accents stay in place" {
  letter = "\u{1100}"
  expect under_one("{letter.repeat(40)}\u{301}")
    == ["1  {letter.repeat(38)}", "   {letter.repeat(2)}\u{301}"]
}

test "a label that leaves no room is wrapped with its text" {
  label = "1".repeat(76)
  expect hanging("{label}  ", "館館", "    ") == "{label}  館\n{" ".repeat(78)}館\n"
  expect hanging("{label}1  ", "館館", "    ") == "{label}1\n    館館\n"
  expect hanging("{label}123456  ", "館館", "    ") == "{label}1234\n    56  館館\n"
}

type Length = Int where 1 <= it <= 170
data Run { length: Length, is_wide: Bool }

// Lays out a title as README.md says, for words that repeat one letter.
fn by_hand(runs: [Run]) -> List<Text> {
  var lines: List<Text> = ["1  "], used = 3
  for at, run in runs {
    (letter, columns) = if run.is_wide { ("館", 2) } else { ("e\u{301}", 1) }
    if at > 0 and used + 1 + run.length * columns <= 80 {
      lines[lines.size - 1] += " "
      used += 1
    } else if at > 0 {
      used = 80
    }

    for _ in 0..run.length {
      if used + columns > 80 {
        lines.push("   ")
        used = 3
      }

      lines[lines.size - 1] += letter
      used += columns
    }
  }

  lines
}

test "words are laid out as they would be by hand" (runs: List<Run>) {
  text = runs.map(run => (if run.is_wide { "館" } else { "e\u{301}" }).repeat(run.length)).join(" ")
  expect under_one(text) == by_hand(runs)
}

fn quote(text: Str) -> Text { quoted("    > ", "    |", text) }

test "a quotation's own line breaks look different from the page's" {
  full = "x".repeat(74)
  expect quote("{full}\nnow") == "    > {full}\n    > now\n"
  expect quote("{full}\r\nnow") == "    > {full}\r\n    > now\n"
  expect quote("{full} now") == "    > {full}\n    | now\n"
  expect quote("{full}now") == "    > {full}\n    |now\n"
  expect quote("{full}  now") == "    > {full}\n    |  now\n"
}

test "a quoted word is only broken if it's too wide for a line of its own" {
  (spaces, word) = (" ".repeat(9), "x".repeat(74))
  expect quote("So{spaces} {word}") == "    > So{spaces}\n    | {word}\n"
  expect quote("{spaces} {word}") == "    > {spaces}\n    | {word}\n"
  expect quote("So {word}x now") == "    > So\n    | {word}\n    |x now\n"
  expect quote("\u{3000}{"館".repeat(40)}") == "    > \u{3000}{"館".repeat(36)}\n    |館館館館\n"
}

test "a tab reaches to the next tab stop" {
  fitting = "a\t\t{"x".repeat(64)}"
  expect quote(fitting) == "    > {fitting}\n"
  expect quote("{fitting}x") == "    > a\t\n    |\t{"x".repeat(65)}\n"
  expect quote("\t".repeat(11)) == "    > {"\t".repeat(10)}\n    |\t\n"
}

test "lines fit even where an unusual line break doesn't start a new one" {
  (line, line_break) = ("x".repeat(30), each("\x0b", "\x0c", "\u{85}", "\u{2028}", "\u{2029}"))
  marked = "    > {line}{line_break}"
  expect quote("{line}{line_break}".repeat(2) + line) == "{marked}{marked}\n    > {line}\n"
  expect quote("{line}\r".repeat(3)) == "{"    > {line}\r".repeat(3)}    > \n"
}
