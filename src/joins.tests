type Wording = Int where 0 <= it < 6
type Step = join(Wording, Wording) | part(Wording)

test "joining and parting agree with a plain table of which wordings are one" (steps: List<Step>) {
  var joins = Joins {}, rows = List.filled_by(6, at => Set.of([Int(at)]))
  for step in steps {
    match step {
      :join(first, second) => {
        joins.join(["{first}", "{second}"])
        both = rows[first].union(rows[second])
        for at in both { rows[at] = both }
      }
      :part(wording) => {
        joins.part(["{wording}"])
        for at in copy rows[wording] { rows[at] = Set.of([at]) }
      }
    }

    for first, row in rows {
      expect joins.rows_of(["{first}"]) == Set.of(row.map(at => "{at}"))
      for second in 0..rows.size {
        expect (joins.name_of("{first}") == joins.name_of("{second}")) == row.has(second)
      }
    }
  }
}
