// The analyst's work as JSON.
//
// The comments stay in their own file, which may grow or be edited between sessions. So a saved
// excerpt names its response by id, and keeps its words to be checked against that file.
import json { Json }
import ./outline { Excerpt, Outline, Passage, Stance, Theme }
import ./prose { Span }
import ./responses { Response }
import ./study { Study }

data SavedExcerpt { response: Text, start: Size, text: Text, stance: Stance, is_quoted: Bool }
data SavedTheme { title: Text, depth: Size, excerpts: List<SavedExcerpt> }
data SavedWork { themes: List<SavedTheme>, independent: List<Text> }

SavedWork is Json { is_saved = true }

pub fn encode(study: Study) -> Text {
  themes = study.outline.themes.map(theme => {
    excerpts = theme.excerpts.map(excerpt => to_saved(study, excerpt))
    SavedTheme { title: theme.title, depth: theme.depth, excerpts }
  })

  json.encode(SavedWork { themes, independent: study.kept_apart.map(at => study.response(at).id) })
}

fn to_saved(study: Study, excerpt: Excerpt) -> SavedExcerpt {
  SavedExcerpt {
    response: study.response(excerpt.passage.response).id,
    start: excerpt.passage.span.start,
    text: study.quotation(excerpt.passage),
    stance: excerpt.stance,
    is_quoted: excerpt.is_quoted,
  }
}

// `changed` has the ids of the responses that are gone or no longer say what was filed from them.
// The study leaves out whatever didn't match.
pub data Restored { study: Study, changed: Set<Text> }

pub data BadNesting {}

pub BadNesting is Shown {
  fn text(self) -> LogLine { "a theme is too deep to have a parent" }
}

pub fn decode(source: [u8], take received: List<Response>) -> Restored {
  work = json.decode_saved<SavedWork>(source)
  var positions = Map<Text, Size>(), changed = Set<Text>()
  for at, response in received { positions[response.id] = at }

  var themes = List<Theme>()
  for theme in work.themes {
    var excerpts = List<Excerpt>()
    for saved in theme.excerpts {
      if positions.get(saved.response) is some(at)
          and locate(saved, received[at].text) is some(span) {
        passage = Passage { response: at, span }
        excerpts.push(Excerpt { passage, stance: saved.stance, is_quoted: saved.is_quoted })
      } else {
        changed.add(saved.response)
      }
    }

    themes.push(Theme { title: theme.title, depth: theme.depth, excerpts })
  }

  var kept_apart = Set<Size>()
  for id in work.independent {
    if positions.get(id) is some(at) { kept_apart.add(at) } else { changed.add(id) }
  }

  restored = Outline.from_themes(themes) else fail BadNesting {}
  Restored { study: Study.resume(Frozen.of(received), Frozen.of(restored), kept_apart), changed }
}

// Returns none unless the text still has the excerpt's words, in the same place.
fn locate(saved: SavedExcerpt, text: Str) -> Span? {
  claim if result is some(span) {
    span.start == saved.start and text.bytes[span.start..span.end] == saved.text.bytes
  }

  // Whatever can be quoted is found again.
  claim if not saved.text.is_empty()
      and text.slice(saved.start, saved.start + saved.text.size) == some(saved.text) {
    result is not none
  }

  end = saved.start + saved.text.size
  if saved.text.is_empty() or (try text.slice(saved.start, end)) != saved.text { return none }

  Span { start: saved.start, end }
}
