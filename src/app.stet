// The state of the interface, and what the analyst can do to it. It uses no ports.
import ./responses { Response }
import ./selection { Selection }

// The state is copied for every key, so whatever is large is Frozen.
pub data App {
  responses: Frozen<List<Response>>,
  // The position of the response that's being read.
  reading: Size = 0,
  selection: Selection,
}

pub fn App.new(take responses: List<Response>) -> App {
  require not responses.is_empty()

  selection = Selection.new(responses[0].text)
  App { responses: Frozen.of(responses), selection }
}

pub fn App.response(self) -> read Response { @responses.value[@reading] }

// Shows a response, and selects its sentence at the byte `offset`.
pub fn App.open(edit self, response: Size, offset: Size = 0) {
  @reading = response
  @selection = Selection.new(@response().text, :sentence, offset)
}
