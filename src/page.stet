// Breaks text into lines that fit a printed page. Columns are counted as a terminal shows them.
import unicode

const width = 80

// No letter is wider than this, so a line with this much room can always take one.
const widest_letter = 2

// What's kept on one line if it can be, and the spaces that follow it.
pub data Word { text: Text, gap: Text }

pub fn words(text: Str) -> List<Word> {
  var found = List<Word>(), rest = text
  while not rest.is_empty() {
    (word, after) = unicode.split_prefix_where(rest, char => not is_gap(char))
    (gap, later) = unicode.split_prefix_where(after, is_gap)
    found.push(Word { text: word, gap })
    rest = later
  }

  found
}

fn is_gap(char: Char) -> Bool {
  char.is_space() and char is not '\u{a0}' | '\u{2007}' | '\u{202f}'
}

// Puts as many words on each line as fit. The first line begins with `lead`, and the others with
// `indent`. The spaces at a break are dropped.
pub fn wrapped(lead: Str, indent: Str, listed: [Word]) -> Text {
  var lines = Lines.new(lead, indent)
  for at, word in listed {
    if at > 0 {
      gap = listed[at - 1].gap
      if lines.has_room(gap + word.text) { lines.add(gap) } else { lines.start_next() }
    }

    lines.add(word.text)
  }

  "{lead}{lines.all().join("\n{indent}")}\n"
}

// Continues the text under its own first letter, or at `margin` if the label leaves no room there.
pub fn hanging(label: Str, text: Str, margin: Str) -> Text {
  column = column_after(0, label)
  if column + widest_letter > width { return wrapped("", margin, words(label + text)) }

  wrapped(label, " ".repeat(column), words(text))
}

pub fn fits(line: Str) -> Bool { column_after(0, line) <= width }

fn column_after(column: Int, text: Str) -> Int { column + unicode.display_width(text) }

// Lines that are being filled, without what each begins with.
type Lines { full: List<Text> = [], last: Text = "", column: Int, indent: Int }

fn Lines.new(lead: Str, indent: Str) -> Lines {
  Lines { column: column_after(0, lead), indent: column_after(0, indent) }
}

fn Lines.all(self) -> List<Text> { @full + [@last] }

fn Lines.has_room(self, text: Str) -> Bool { column_after(@column, text) <= width }

fn Lines.start_next(edit self) {
  @full.push(replace(edit @last, ""))
  @column = @indent
}

// Breaks the text between characters wherever a line is full.
fn Lines.add(edit self, text: Str) {
  for character in unicode.graphemes(text) {
    // Unicode lets any number of letters combine into one character.
    if column_after(@indent, character) <= width {
      @add_whole(character)
    } else {
      for letter in letters(character) { @add_whole(letter) }
    }
  }
}

fn Lines.add_whole(edit self, text: Str) {
  if not @has_room(text) { @start_next() }
  @last.add(text)
  @column = column_after(@column, text)
}

// Returns each letter with the accents that are written over it.
fn letters(text: Str) -> List<Str> {
  var found = List<Str>(), start = 0
  for (at, char) in unicode.char_indices(text) {
    if at > start and unicode.char_width(char) > 0 {
      found.push(text[start..at])
      start = at
    }
  }

  found.push(text[start..])
  found
}
