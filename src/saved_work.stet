// The analyst's work as JSON.
//
// The comments stay in their own file, which may grow or be edited between sessions. So a saved
// excerpt names its response by id, and keeps its words to be checked against that file.
import json { Json }
import ./joins { Joins }
import ./outline { Excerpt, Outline, Passage, Stance, Theme }
import ./prose { Span }
import ./responses { Response }
import ./study { Decisions, Study }

data SavedExcerpt { response: Text, start: Size, text: Text, stance: Stance, is_quoted: Bool }
data SavedTheme { title: Text, depth: Size, excerpts: List<SavedExcerpt> }

data SavedWork {
  themes: List<SavedTheme>,
  independent: List<Text>,
  // These are left out until there's such a decision.
  joined: Map<Text, Text>? = none,
  set_aside: List<Text>? = none,
}

SavedWork is Json { is_saved = true }

spec fn SavedExcerpt.is_record_of(self, excerpt: Excerpt, received: [Response]) -> Bool {
  span = excerpt.passage.span
  received.get(excerpt.passage.response) is some(response)
    and @response == response.id
    and @start == span.start
    and span.end <= response.text.size
    and @text.bytes == response.text.bytes[span.start..span.end]
    and @stance == excerpt.stance
    and @is_quoted == excerpt.is_quoted
}

spec fn SavedTheme.is_record_of(self, theme: Theme, received: [Response]) -> Bool {
  @title == theme.title
    and @depth == theme.depth
    and @excerpts.size == theme.excerpts.size
    and every at, excerpt in theme.excerpts { @excerpts[at].is_record_of(excerpt, received) }
}

// It has every theme and excerpt in order, and names just the responses that are kept apart and the
// wordings that there's a decision about.
spec fn SavedWork.is_record_of(self, study: Study) -> Bool {
  received = study.responses.value
  @themes.size == study.outline.themes.size
    and (@joined else Map()) == study.decisions.joins.names
    and Set.of(@set_aside else []) == study.decisions.set_aside.value
    and (every at, theme in study.outline.themes { @themes[at].is_record_of(theme, received) })
    and (every at in study.decisions.kept_apart {
      at < received.size and @independent.has(received[at].id)
    })
    and every id in @independent {
      any at in study.decisions.kept_apart { received[at].id == id }
    }
}

pub fn encode(study: Study) -> Text {
  claim json.decode_saved<SavedWork>(result).is_record_of(study)

  json.encode(record(study))
}

fn record(study: Study) -> SavedWork {
  claim result.is_record_of(study)

  themes = study.outline.themes.map(theme => {
    excerpts = theme.excerpts.map(excerpt => to_saved(study, excerpt))
    SavedTheme { title: theme.title, depth: theme.depth, excerpts }
  })

  Decisions { kept_apart, joins, set_aside } = study.decisions
  SavedWork {
    themes,
    independent: kept_apart.map(at => study.response(at).id),
    joined: if joins.names.is_empty() { none } else { joins.names },
    set_aside: if set_aside.value.is_empty() { none } else { set_aside.value.keys() },
  }
}

fn to_saved(study: Study, excerpt: Excerpt) -> SavedExcerpt {
  claim result.is_record_of(excerpt, study.responses.value)

  SavedExcerpt {
    response: study.response(excerpt.passage.response).id,
    start: excerpt.passage.span.start,
    text: study.quotation(excerpt.passage),
    stance: excerpt.stance,
    is_quoted: excerpt.is_quoted,
  }
}

// `changed` has the ids of the responses that are gone or no longer say what was filed from them.
// The study leaves out whatever didn't match.
pub data Restored { study: Study, changed: Set<Text> }

pub data BadNesting {}

pub BadNesting is Shown {
  fn text(self) -> LogLine { "a theme is too deep to have a parent" }
}

pub fn decode(source: [u8], take received: List<Response>) -> Restored {
  claim if succeeds { result.study.responses.value == old received }

  // Nothing is left out or altered without being reported.
  claim if succeeds and result.changed.is_empty() {
    json.decode_saved<SavedWork>(source).is_record_of(result.study)
  }

  work = json.decode_saved<SavedWork>(source)
  var positions = Map<Text, Size>(), changed = Set<Text>()
  for at, response in received {
    invariant every id, found in positions { found < received.size and received[found].id == id }

    positions[response.id] = at
  }

  var themes = List<Theme>()
  for done, theme in work.themes {
    invariant themes.size == done
    invariant not changed.is_empty()
      or every at, made in themes { work.themes[at].is_record_of(made, received) }

    var excerpts = List<Excerpt>()
    spec was_whole = changed.is_empty()
    for index, saved in theme.excerpts {
      invariant not changed.is_empty()
        or (was_whole
          and excerpts.size == index
          and every at, made in excerpts { theme.excerpts[at].is_record_of(made, received) })

      if positions.get(saved.response) is some(at)
          and locate(saved, received[at].text) is some(span) {
        passage = Passage { response: at, span }
        excerpts.push(Excerpt { passage, stance: saved.stance, is_quoted: saved.is_quoted })
      } else {
        changed.add(saved.response)
      }
    }

    themes.push(Theme { title: theme.title, depth: theme.depth, excerpts })
  }

  var kept_apart = Set<Size>()
  spec has_all_themes = changed.is_empty()
  for done, id in work.independent {
    invariant every at in kept_apart {
      at < received.size and work.independent.has(received[at].id)
    }

    invariant not changed.is_empty()
      or (has_all_themes and every seen in work.independent[..done] {
        any at in kept_apart { received[at].id == seen }
      })

    if positions.get(id) is some(at) { kept_apart.add(at) } else { changed.add(id) }
  }

  restored = Outline.from_themes(themes) else fail BadNesting {}

  // A decision is kept whether or not any response still has its wordings.
  decisions = Decisions {
    kept_apart,
    joins: Frozen.of(Joins { names: work.joined else Map() }),
    set_aside: Frozen.of(Set.of(work.set_aside else [])),
  }

  Restored { study: Study.resume(Frozen.of(received), Frozen.of(restored), decisions), changed }
}

// Returns none unless the text still has the excerpt's words, in the same place.
fn locate(saved: SavedExcerpt, text: Str) -> Span? {
  claim if result is some(span) {
    span.start == saved.start and text.bytes[span.start..span.end] == saved.text.bytes
  }

  // Whatever can be quoted is found again.
  claim if not saved.text.is_empty()
      and text.slice(saved.start, saved.start + saved.text.size) == some(saved.text) {
    result is not none
  }

  end = saved.start + saved.text.size
  if saved.text.is_empty() or (try text.slice(saved.start, end)) != saved.text { return none }

  Span { start: saved.start, end }
}
