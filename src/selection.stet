// The part of a response that the analyst has selected, which moves by sentences or by words.
import ./prose { Span }

pub type Step = sentence | word

// The selection runs from the piece at `anchor` to the one at `cursor`, in either direction.
pub type Selection {
  pub readonly step: Step,
  pieces: List<Span>,
  anchor: Size = 0,
  cursor: Size = 0,
  // While this is set, the anchor stays where it is as the cursor moves.
  pub readonly is_extending: Bool = false,
}

// Selects the first sentence or word that ends after the byte at `offset`.
pub fn Selection.new(text: Str, step: Step = :sentence, offset: Size = 0) -> Selection {
  pieces = match step {
    :sentence => prose.sentences(text)
    :word => prose.words(text)
  }

  // A text such as "!!!" has a sentence but no words.
  if pieces.is_empty() and step is :word { return Selection.new(text) }

  cursor = pieces.find_where(piece => piece.end > offset) else max(pieces.size - 1, 0)
  Selection { step, pieces, anchor: cursor, cursor }
}

// Returns none if the text is blank.
pub fn Selection.span(self) -> Span? { (try @pieces.get(@anchor)).joined(@pieces[@cursor]) }

pub fn Selection.cursor_offset(self) -> Size { @pieces.get(@cursor)?.start else 0 }

// Moves the cursor, unless that would take it past either end of the text.
pub fn Selection.move(edit self, distance: Int) {
  if 0 <= @cursor + distance < @pieces.size { @cursor += distance }
  if not @is_extending { @anchor = @cursor }
}

pub fn Selection.start_extending(edit self) { @is_extending = true }

pub fn Selection.stop_extending(edit self) {
  @is_extending = false
  @anchor = @cursor
}

pub fn Selection.switch_step(edit self, text: Str) {
  self = Selection.new(text, if @step is :word { :sentence } else { :word }, @cursor_offset())
}
