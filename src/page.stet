// Breaks text into lines that fit a printed page. Columns are counted as a terminal shows them.
import unicode
import ./prose

const width = 80

const tab_width = 8

// No letter is wider than this, so a line with this much room can always take one.
const widest_letter = 2

// What's kept on one line if it can be, and the spaces that follow it.
pub data Word { text: Text, gap: Text }

pub fn words(text: Str) -> List<Word> {
  var found = List<Word>(), rest = text
  while not rest.is_empty() {
    (word, after) = unicode.split_prefix_where(rest, char => not is_gap(char))
    (gap, later) = unicode.split_prefix_where(after, is_gap)
    found.push(Word { text: word, gap })
    rest = later
  }

  found
}

fn is_gap(char: Char) -> Bool {
  char.is_space() and char is not '\u{a0}' | '\u{2007}' | '\u{202f}'
}

// Puts as many words on each line as fit. The first line begins with `lead`, and the others with
// `indent`. The spaces at a break are dropped.
pub fn wrapped(lead: Str, indent: Str, listed: [Word]) -> Text {
  var lines = Lines.new(lead, indent)
  for at, word in listed {
    if at > 0 {
      gap = listed[at - 1].gap
      if lines.has_room(gap + word.text) { lines.add(gap) } else { lines.start_next() }
    }

    lines.add(word.text)
  }

  "{lead}{lines.all().join("\n{indent}")}\n"
}

// Continues the text under its own first letter, or at `margin` if the label leaves no room there.
pub fn hanging(label: Str, text: Str, margin: Str) -> Text {
  column = column_after(0, label)
  if column + widest_letter > width { return wrapped("", margin, words(label + text)) }

  wrapped(label, " ".repeat(column), words(text))
}

// Begins each of the text's own lines with `mark`, and each line that continues one with
// `continued`. Nothing is dropped, so the text can be read back exactly.
pub fn quoted(mark: Str, continued: Str, text: Str) -> Text {
  var written = ""
  for line in prose.lines(text) {
    // A terminal or a printer may carry on along the same line after any break but these two.
    (_, unended) = unicode.split_suffix_where(written, char => char is not '\n' | '\r')
    if not unended.is_empty() and not fits("{unended}{mark}{line}") { written.add("\n") }
    written.add(mark + parts_of(line, mark, continued).join("\n{continued}"))
  }

  written + "\n"
}

// The space at a break begins the next part, where it can be seen and e-mail won't trim it.
fn parts_of(line: Str, mark: Str, continued: Str) -> List<Text> {
  claim result.join("").bytes == line.bytes

  var lines = Lines.new(mark, continued), rest = line, has_word = false
  while not rest.is_empty() {
    invariant lines.content() + rest.bytes == line.bytes

    (gap, after) = unicode.split_prefix_where(rest, is_gap)
    (word, later) = unicode.split_prefix_where(after, char => not is_gap(char))
    last_space = unicode.grapheme_start(gap, gap.size - 1)
    lines.add(gap[..last_space])

    // The first word has a fresh line already, unless its indentation is in the way.
    spaced = gap[last_space..] + word
    if not lines.has_room(spaced) and (has_word or fits(mark + word)) { lines.start_next() }
    lines.add(spaced)
    (rest, has_word) = (later, true)
  }

  lines.all()
}

pub fn fits(line: Str) -> Bool { column_after(0, line) <= width }

fn column_after(start: Int, text: Str) -> Int {
  var column = start
  for at, part in text.split('\t').list() {
    if at > 0 { column = (column + 1).round_up(tab_width) }
    column += unicode.display_width(part)
  }

  column
}

// Lines that are being filled, without what each begins with.
type Lines { full: List<Text> = [], last: Text = "", column: Int, indent: Int }

fn Lines.new(lead: Str, indent: Str) -> Lines {
  Lines { column: column_after(0, lead), indent: column_after(0, indent) }
}

fn Lines.all(self) -> List<Text> { @full + [@last] }

spec fn Lines.content(self) -> [u8] { @full.join("").bytes + @last.bytes }

fn Lines.has_room(self, text: Str) -> Bool { column_after(@column, text) <= width }

fn Lines.start_next(edit self) {
  claim @content() == (old self).content()

  @full.push(replace(edit @last, ""))
  @column = @indent
}

// Breaks the text between characters wherever a line is full.
fn Lines.add(edit self, text: Str) {
  claim @content() == (old self).content() + text.bytes

  var rest = text
  while not rest.is_empty() {
    invariant @content() + rest.bytes == (old self).content() + text.bytes

    character = unicode.first_graphemes(rest, 1)
    rest = rest[character.size..]

    // Unicode lets any number of letters combine into one character.
    if column_after(@indent, character) <= width {
      @add_whole(character)
    } else {
      @add_letters(character)
    }
  }
}

fn Lines.add_whole(edit self, text: Str) {
  claim @content() == (old self).content() + text.bytes

  if not @has_room(text) { @start_next() }
  @last.add(text)
  @column = column_after(@column, text)
}

// Each letter keeps the accents that are written over it.
fn Lines.add_letters(edit self, text: Str) {
  claim @content() == (old self).content() + text.bytes

  var start = 0
  for (at, char) in unicode.char_indices(text) {
    if at > start and unicode.char_width(char) > 0 {
      @add_whole(text[start..at])
      start = at
    }
  }

  @add_whole(text[start..])
}
