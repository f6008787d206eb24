// The wordings that the analyst has said are one sentence.
//
// A *wording* is a sentence in the form in which it's compared, so it belongs to no one letter or
// response. Wordings that are joined make a *row*, which is named after one of them.

pub data Joins {
  // Each wording that's joined with another, and the name of its row.
  names: Map<Text, Text> = Map(),
}

pub fn Joins.has(self, wording: Text) -> Bool { @names.has(wording) }

// Two wordings are one sentence if this is the same for both.
pub fn Joins.name_of(self, wording: Text) -> Text { @names.get(wording) else wording }

// It's one of these wordings, or is joined with one of them.
spec fn Joins.is_among(self, wording: Text, wordings: [Text]) -> Bool {
  wordings.has(wording)
    or (@names.get(wording) is some(name)
      and any other in wordings { (@names.get(other) else other) == name })
}

// Returns these wordings, and all that are joined with any of them.
pub fn Joins.rows_of(self, wordings: [Text]) -> Set<Text> {
  claim every wording: Text { result.has(wording) == @is_among(wording, wordings) }

  names = Set.of(wordings.map(wording => @name_of(wording)))
  var found = Set.of(wordings)
  for wording, name in @names {
    if names.has(name) { found.add(wording) }
  }

  found
}

// Makes one row of the rows that have these wordings.
pub fn Joins.join(edit self, wordings: [Text]) {
  claim every wording: Text {
    if (old self).is_among(wording, wordings) {
      @names.get(wording) == wordings.first()
    } else {
      @names.get(wording) == (old @names).get(wording)
    }
  }

  name = wordings.first() else return
  for wording in @rows_of(wordings) { @names[wording] = name }
}

// Parts the rows that have these wordings.
pub fn Joins.part(edit self, wordings: [Text]) {
  // No trace of those rows is left, and every other is as it was.
  claim every wording: Text {
    if (old self).is_among(wording, wordings) {
      not @names.has(wording)
    } else {
      @names.get(wording) == (old @names).get(wording)
    }
  }

  parted = @rows_of(wordings)
  @names.retain((wording, _) => not parted.has(wording))
}
