// Finds what the analyst types in a text.
import text_search
import unicode

// Returns where a text first has the query, apart from case, accents, spacing and the kind of
// apostrophe.
pub fn find(text: Str, query: Str) -> Size? {
  searched = as_typed(text)
  found = try text_search.find_all(searched, as_typed(query)).first()

  // Both texts have as many characters, other than whitespace, before that place.
  skipped = searched[..found.start].char_list().count(char => not char.is_space())
  unicode.char_indices(text).filter(((_, char)) => not char.is_space())[skipped].0
}

fn as_typed(text: Str) -> Text { unicode.words(text).join(" ").replace("’", "'") }
