import ./clerk { Clerk, Consultation }
import ./letters { campaign, demand, objection, passage_of, reason, remark, sent }
import ./saved_work

test "undo goes back 200 changes" {
  var app = App.new(Study.new(sent(["Yes."])))
  for number in 0..201 {
    app.typed = "{number}"
    app.name_theme(:theme)
  }

  for _ in 0..201 { app.undo() }
  expect app.study.outline.themes.map(theme => theme.title) == ["0"]
}

test "whatever can be selected, filed and named reads back from the saved work" (
  text: Text,
  title: Text,
  is_by_words: Bool,
) {
  var app = App.new(Study.new(sent(["{text} End."])))
  if is_by_words { app.selection.switch_step(app.study.response(0).text) }
  app.typed = "A{title}"
  app.name_theme(:theme)
  var filed = Set<Passage>()
  while app.selection.span() is some(span) and filed.add(Passage { response: 0, span }) {
    app.choose(:file(Passage { response: 0, span }, :support), :theme(0))
    app.selection.move(1)
  }

  restored = saved_work.decode(saved_work.encode(app.study), app.study.responses.value)
  expect restored.changed.is_empty() and restored.study.outline == app.study.outline
  expect app.excerpts().map(excerpt => excerpt.passage) == filed.keys()
}

const spacings: List<Str> = [" ", "  ", "\n", "\r\n", "\t", "\u{a0}", " \n\n"]

test "a search finds any run of words, however they're spaced, and opens where it starts" (
  gaps: [u8; 8],
  start: u8,
  length: u8,
) {
  words = List.filled_by(gaps.size, at => "é{at}’s.")
  text = List.filled_by(gaps.size, at => words[at] + spacings[gaps[at] % spacings.size]).join("")
  wanted = words[(start % words.size)..].first_items(1 + length % 3)

  var app = App.new(Study.new(sent(["No.", text])))
  app.typed = wanted.join(" ").replace("’", "'")
  app.search()
  expect app.reading == 1 and app.selection.span()?.text_in(text) == some(wanted[0])
}

data Refiling { response: u8, part: u8, stance: Stance }

// The last two are different passages of one sentence.
const parts: List<Str> = ["I, NAME, agree.", reason, "their homework", "every single afternoon"]

test "a passage keeps only the stance that it was last given, from whichever copy" (
  filings: List<Refiling>,
) {
  texts = [0, 1, 2].map(at => "{campaign} {parts[0]}".replace("NAME", "Writer Number{at}"))
  received = sent(texts)
  var app = App.new(Study.new(received)), latest = Map<Size, Stance>()
  app.typed = "Closure"
  app.name_theme(:theme)
  for filing in filings {
    (response, part) = (filing.response % texts.size, filing.part % parts.size)
    words = parts[part].replace("NAME", received[response].name)
    app.choose(:file(passage_of(received, response, words), filing.stance), :theme(0))
    latest[part] = filing.stance
    expect Set.of(app.excerpts().map(excerpt => excerpt.stance)) == Set.of(latest.values())
  }
}

// Returns the themes that the reader shows a response to be filed in, and all those above them.
fn themes_of(response: Size, study: Study) -> Set<Size> {
  var themes = Set<Size>()
  for filing in study.filings_in(response) {
    var next: Size? = filing.theme
    while next is some(at) and themes.add(at) { next = study.outline.value.parent(at) }
  }

  themes
}

type Presses = List<u8> where it.size <= 4

test "whenever i costs other responses a theme, the notice says how many, and u puts them back" (
  drawn: Consultation,
  presses: Presses,
) {
  var app = App.new(Clerk.new(drawn).study())
  everyone = List.filled_by(app.study.responses.value.size, at => Size(at))
  for press in presses {
    before = copy app.study
    app.open(press % everyone.size)
    app.notice.clear()
    app.toggle_kept_apart()
    lost = everyone.count(at => {
      at != app.reading and not themes_of(at, app.study).has_all(themes_of(at, before))
    })

    expect app.notice.contains("other response") == (lost > 0)
    if lost > 0 {
      expect app.notice.contains(". {lost} other response") and app.notice.ends_with("u to undo.")
      var undone = copy app
      undone.undo()
      expect undone.study.findings == before.findings
    }
  }
}

test "putting a response back in its letter says who no longer counts, too" {
  // With a third sender, the remark is a part of the letter, and so parts its first two sentences.
  longer = "{objection} {remark} {reason} {demand} {demand.replace("Please", "Do")}"
  usual = longer.replace(" {remark}", "")
  received = sent([usual, usual, longer, longer, longer])
  var filed = Outline.new()
  theme = filed.add("Closure", none)
  filed.file(theme, passage_of(received, 0, "{objection} {reason}"), :oppose)
  var app = App.new(Study.new(received).with_outline(filed).with_kept_apart(Set.of([Size(4)])))
  app.open(4)
  app.toggle_kept_apart()
  expect app.notice
    == "This response can be grouped with a form letter again. 2 other responses no longer count in at least one theme. Press u to undo."
}
