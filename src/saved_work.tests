import ./analyst { Analyst, right }
import ./app { App }
import ./letters { campaign, csv_of, demand, letter_a, objection, passage_of, reason, sent }

const texts: List<Text> = ["Zoë says \"no\". Truly.", campaign, campaign, campaign]

fn sample() -> Study {
  received = sent(texts)
  var filed = Outline.new()
  top = filed.add("Closure", none)
  below = filed.add("Zoë's view", top)
  filed.file(top, passage_of(received, 1, objection), :oppose)
  filed.file(below, passage_of(received, 0, "says \"no\""), :neutral)
  filed.set_quoted(below, 0, true)
  Study.new(received).with_outline(filed).with_kept_apart(Set.of([Size(3)]))
}

test "saved work reads back as it was" {
  restored = decode(encode(sample()), sent(texts))
  expect restored.changed.is_empty() and restored.study.outline == sample().outline
  expect restored.study.decisions.kept_apart == sample().decisions.kept_apart
}

test "saved work opens whole, though its excerpts no longer count for all whom they did" {
  excerpt = `{"response":"r0","start":0,"text":"TEXT","stance":"oppose","is_quoted":true}`.replace(
    "TEXT",
    "{objection} {reason}",
  )
  saved =
    `{"themes":[{"title":"Closure","depth":0,"excerpts":[EXCERPT]}],"independent":["r3"]}`.replace(
      "EXCERPT",
      excerpt,
    )
  restored = decode(saved, sent([campaign, campaign, "{reason} {objection} {demand}", campaign]))
  expect restored.changed.is_empty() and encode(restored.study) == saved
  expect restored.study.letter_of(2) is not none
  expect restored.study.findings.statuses == [:filed, :filed, :unfiled, :unfiled]
}

test "the comments can be reordered and added to, and a late copy is counted" {
  rows = "r3,D,{campaign}\nlate,E,{campaign}\nr2,C,{campaign}\nr1,B,{campaign}\nr0,A,\"Zoë says \"\"no\"\".\""
  restored = decode(encode(sample()), responses.from_csv("id,respondent,text\n{rows}"))
  expect restored.changed.is_empty() and encode(restored.study) == encode(sample())
  expect restored.study.findings.themes[0].with_copies.oppose == 3
}

test "an excerpt whose words changed is reported, and never quoted" {
  edited = each("Zoë says \"ok\". Truly.", "Now Zoë says \"no\".", "Zoë", "Zoéé says \"no\".")
  restored = decode(encode(sample()), sent([edited, campaign, campaign, campaign]))
  expect restored.changed.keys() == ["r0"] and restored.study.outline.themes[1].excerpts.is_empty()
}

test "a response that was withdrawn is reported" {
  expect decode(encode(sample()), sent(texts[..1])).changed.keys() == ["r1", "r3"]
}

test "a damaged file is refused" {
  saved = encode(sample())
  expect decode(saved.replace(`"depth":1`, `"depth":2`), sent(texts)) fails BadNesting {}
  expect decode(saved.replace(`"depth":1`, `"depth":1,"more":1`), sent(texts)) fails json.Error {
    ..,
  }

  expect decode(saved[..20], sent(texts)) fails json.Error { .. }
}

test "whatever is restored says what was saved" (start: Size, text: Text, words: Text) {
  excerpt = SavedExcerpt { response: "r0", start, text: words, stance: :support, is_quoted: true }
  work = SavedWork {
    themes: [SavedTheme { title: "a", depth: 0, excerpts: [excerpt] }],
    independent: [],
  }

  restored = decode(json.encode(work), sent([text]))
  expect not restored.changed.is_empty() or encode(restored.study) == json.encode(work)
}

test "any decisions read back, though no response has their wordings" (
  rows: List<List<Text>>,
  set_aside: Set<Text>,
) {
  var joins = Joins {}
  for row in rows { joins.join(row) }
  study = Study.new(sent(["Yes."])).with_joins(joins).with_set_aside(set_aside)
  restored = decode(encode(study), sent(["No."]))
  expect restored.changed.is_empty() and restored.study.decisions.joins.value == joins
  expect restored.study.decisions.set_aside.value == set_aside
}

// These are a sentence and wordings from before short lines were divided, and amounts compared.
const older_work = `{"themes":[{"title":"Closure","depth":0,"excerpts":[{"response":"r0","start":279,"text":"Yes\nWhy is that?","stance":"oppose","is_quoted":true}]}],"independent":[],"joined":{"do you agree? yes":"do you agree? yes","do you agree? of course":"do you agree? yes"},"set_aside":["flat 1'000 option 2 at - 5 or £ 50","sent from my phone","my figure is 1 5"]}`

test "older work opens whole, and its decisions hold unless the wording is now compared differently" {
  endings: List<Str> = [
    "Yes. Flat 1'000, Option-2 at -5 or £50.",
    "Of course. My figure is 1.5.",
    "Yes. Sent from my phone.",
  ]
  received = sent(
    endings.map(ending => "{letter_a} Do you agree? {ending}\n\nDo you use it?\nYes\nWhy is that?")
  )
  Restored { study, changed } = decode(older_work, received)
  expect changed.is_empty() and encode(study) == older_work
  expect study.quotation(study.outline.themes[0].excerpts[0].passage) == "Yes\nWhy is that?"
  expect study.respondents_for(passage_of(received, 1, "Of course")).size == 3
  expect [0, 1, 2].map(at => study.set_aside_in(at).size) == [1, 0, 1]
}

fn asked_twice(first: Str, second: Str) -> Text {
  "We propose to close the Mill Road library next spring. Do you agree? {first} We propose to open the central library on Sundays instead. Do you agree? {second}"
}

test "a decision about an answer is saved with all that it answers, and holds only there" {
  replies = List.filled(2, asked_twice("Yes.", "No.")) + List.filled(3, asked_twice("No.", "Yes."))
  var analyst = Analyst.new(csv_of(replies))
  analyst.press("{right}{right}-")
  saved = `{"themes":[],"independent":[],"set_aside":["we propose to close the mill road library next spring? do you agree? yes"]}`
  expect encode(analyst.app.study) == saved

  analyst.app = App.new(decode(saved, analyst.app.study.responses.value).study)
  expect analyst.report().contains("5 respondents, 2 with additions\n")
  expect analyst.report().contains("Set aside in: R1, R2\n")
  analyst.file(0, 2)
  expect analyst.count() == "2/1" and analyst.ids(:unfiled) == "R3 R4 R5"
}
