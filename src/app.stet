// The state of the interface, and what the analyst can do to it. It uses no ports.
import ./responses { Response }

// The state is copied for every key, so whatever is large is Frozen.
pub data App {
  responses: Frozen<List<Response>>,
  // The position of the response that's being read.
  reading: Size = 0,
}

pub fn App.new(take responses: List<Response>) -> App { App { responses: Frozen.of(responses) } }
