// The wordings that the analyst has said are one sentence.
//
// A *wording* is a sentence in the form in which it's compared, so it belongs to no one letter or
// response. Wordings that are joined make a *row*, which is named after one of them.

pub data Joins {
  // Each wording that's joined with another, and the name of its row.
  names: Map<Text, Text> = Map(),
}

pub fn Joins.has(self, wording: Text) -> Bool { @names.has(wording) }

// Two wordings are one sentence if this is the same for both.
pub fn Joins.name_of(self, wording: Text) -> Text { @names.get(wording) else wording }

// Returns these wordings, and all that are joined with any of them.
pub fn Joins.rows_of(self, wordings: [Text]) -> Set<Text> {
  names = Set.of(wordings.map(wording => @name_of(wording)))
  var found = Set.of(wordings)
  for wording, name in @names {
    if names.has(name) { found.add(wording) }
  }

  found
}

// Makes one row of the rows that have these wordings.
pub fn Joins.join(edit self, wordings: [Text]) {
  name = wordings.first() else return
  for wording in @rows_of(wordings) { @names[wording] = name }
}

// Parts the rows that have these wordings.
pub fn Joins.part(edit self, wordings: [Text]) {
  parted = @rows_of(wordings)
  @names.retain((wording, _) => not parted.has(wording))
}
