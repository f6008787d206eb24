fn own(respondent: Respondent, stance: Stance) -> Vote { Vote { respondent, stance } }

fn copied(letter: Size, respondent: Respondent, stance: Stance) -> Vote {
  Vote { respondent, stance, letter }
}

test "each respondent is in one column" {
  votes = [
    own(0, :support),
    own(0, :support),
    own(0, :neutral),
    own(1, :neutral),
    own(1, :oppose),
    own(2, :oppose),
    own(2, :support),
    own(4, :neutral),
  ]
  expect Tally.of(votes, 5) == Tally { respondents: 4, support: 1, oppose: 1, mixed: 1, neutral: 1 }
  expect Tally.of([], 5).respondents == 0
}

test "without the copies, a letter is left to its earliest sender" {
  votes = [copied(0, 3, :oppose), copied(0, 1, :oppose), copied(1, 4, :oppose), own(3, :oppose)]
  expect without_copies(votes) == votes[1..]
}

test "a copy that was turned around is still heard" {
  votes = [copied(0, 0, :oppose), copied(0, 1, :oppose), copied(0, 2, :support)]
  expect without_copies(votes) == [votes[0], votes[2]]
}

test "one person who sends two form letters and a remark is still one respondent" {
  votes = [copied(0, 0, :oppose), copied(1, 0, :oppose), own(0, :oppose)]
  expect Tally.of(without_copies(votes), 1).respondents == 1
}
