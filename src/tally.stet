// Counts the respondents in a theme, with and without the copies of form letters.
import ./outline { Stance }
import ./responses { Respondent }

// One excerpt, as it counts for one respondent. `letter` is the form letter that it was copied
// from.
pub data Vote { respondent: Respondent, stance: Stance, letter: Size? = none }

// Someone with excerpts on both sides is mixed, and someone with none on either is neutral.
pub type Position = support | oppose | mixed | neutral

pub data Tally { respondents: Size, support: Size, oppose: Size, mixed: Size, neutral: Size }

pub table Column | title: Str {
  respondents    | "All"
  support        | "Support"
  oppose         | "Oppose"
  mixed          | "Mixed"
  neutral        | "Neutral"
}

pub fn Tally.get(self, column: Column) -> Size {
  match column {
    :respondents => @respondents
    :support => @support
    :oppose => @oppose
    :mixed => @mixed
    :neutral => @neutral
  }
}

pub spec fn has_said(votes: [Vote], respondent: Int, stance: Stance) -> Bool {
  any vote in votes { vote.respondent == respondent and vote.stance == stance }
}

spec fn position_in(votes: [Vote], respondent: Int) -> Position? {
  if has_said(votes, respondent, :support) {
    if has_said(votes, respondent, :oppose) { :mixed } else { :support }
  } else if has_said(votes, respondent, :oppose) {
    :oppose
  } else if has_said(votes, respondent, :neutral) {
    :neutral
  } else {
    none
  }
}

// Each respondent who `says` anything is counted once, in the column for all that they say.
pub spec fn Tally.is_count_of(self, population: Int, says: fn(Int, Stance) -> Bool) -> Bool {
  people = range_list(0, population)
  @respondents
      == people.count(who => says(who, :support) or says(who, :oppose) or says(who, :neutral))
    and @support == people.count(who => says(who, :support) and not says(who, :oppose))
    and @oppose == people.count(who => says(who, :oppose) and not says(who, :support))
    and @mixed == people.count(who => says(who, :support) and says(who, :oppose))
    and @neutral == people.count(
      who => says(who, :neutral) and not says(who, :support) and not says(who, :oppose)
    )
}

// A count depends only on who says what, and not on how that's written down.
pub proof fn same_count(
  counted: Tally,
  population: Int,
  first: fn(Int, Stance) -> Bool,
  second: fn(Int, Stance) -> Bool,
) {
  require counted.is_count_of(population, first)
  require every who in 0..population {
    every stance: Stance { first(who, stance) == second(who, stance) }
  }

  claim counted.is_count_of(population, second)
}

table after_vote(position: Position?, stance: Stance) -> Position {
  none or some(:neutral) or some(:support) | :support => :support
  none or some(:neutral) or some(:oppose)  | :oppose  => :oppose
  none or some(:neutral)                   | :neutral => :neutral
  some(:support)                           | :neutral => :support
  some(:oppose)                            | :neutral => :oppose
  _                                        | _        => :mixed
}

// Every respondent's number is below `population`.
pub fn Tally.of(votes: [Vote], population: Size) -> Tally {
  // A respondent counts once, however many votes they have, and in just one column.
  claim result.respondents == range_list(0, population).count(respondent => {
    any vote in votes { vote.respondent == respondent }
  })

  claim result.support + result.oppose + result.mixed + result.neutral == result.respondents

  claim result.is_count_of(population, (who, stance) => has_said(votes, who, stance))

  positions = positions_of(votes, population)
  Tally {
    respondents: positions.count(position => position is not none),
    support: positions.count(position => position is some(:support)),
    oppose: positions.count(position => position is some(:oppose)),
    mixed: positions.count(position => position is some(:mixed)),
    neutral: positions.count(position => position is some(:neutral)),
  }
}

fn positions_of(votes: [Vote], population: Size) -> List<Position?> {
  claim result.size == population
  claim every respondent in 0..population { result[respondent] == position_in(votes, respondent) }

  var positions = List<Position?>.filled(population, none)
  for vote in votes {
    positions[vote.respondent] = after_vote(positions[vote.respondent], vote.stance)
  }

  positions
}

spec fn is_same_message(first: Vote, second: Vote) -> Bool {
  first.letter is not none and first.letter == second.letter and first.stance == second.stance
}

// The vote is for someone's own words, or no earlier respondent sent that letter with that stance.
pub spec fn Vote.is_original(self, is_cast: fn(Vote) -> Bool) -> Bool {
  every other: Vote {
    not (is_cast(other) and is_same_message(other, self) and other.respondent < @respondent)
  }
}

// Leaves each form letter to its earliest sender. Each stance is taken separately, so that a sender
// who turned the letter around isn't dropped as a copy of it.
pub fn without_copies(votes: [Vote]) -> List<Vote> {
  claim every vote: Vote {
    result.has(vote) == (votes.has(vote) and vote.is_original(other => votes.has(other)))
  }

  // That claim is only as right as `is_original`. These three don't use it, so they would catch a
  // slip in it. First, nobody's own words are dropped.
  claim every vote in votes { vote.letter is not none or result.has(vote) }

  // A form letter still speaks, but through only one respondent.
  claim every vote in votes {
    vote.letter is none or any kept in result { is_same_message(kept, vote) }
  }

  claim every first in result {
    every second in result {
      not is_same_message(first, second) or first.respondent == second.respondent
    }
  }

  var earliest = Map<(Size?, Stance), Respondent>()
  for at, vote in votes {
    invariant every seen in votes[..at] {
      earliest.get((seen.letter, seen.stance)) is some(first) and first <= seen.respondent
    }

    invariant every message, first in earliest {
      any sent in votes {
        (sent.letter, sent.stance) == message and sent.respondent == first
      }
    }

    edit sender = earliest.get_or_insert((vote.letter, vote.stance), vote.respondent)
    sender = min(sender, vote.respondent)
  }

  votes.filter(
    vote => vote.letter is none or earliest[(vote.letter, vote.stance)] == vote.respondent
  )
}
