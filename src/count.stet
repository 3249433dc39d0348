// Counts ballots by successive elimination, one book in each round.
part contenders, proofs/contenders, proofs/count

import ./election { Book, Election, Ranking, Stage, TieRule }

pub data Round {
  standing: List<Book>,
  votes: List<Size>,  // by book, with 0 for one that's out
  exhausted: Size,    // the ballots whose books are all out
  outcome: Outcome,
}

pub type Outcome = won(Book) | eliminated(Book, Tie?)

// The books that shared the fewest votes, and what chose among them.
pub type Tie =
  | by_countback(List<Book>)
  | by_order(List<Book>)
  // Earlier rounds saved some of the books, and the tie order chose among the rest.
  | by_both(tied: List<Book>, still_tied: List<Book>)

// Returns every round, up to the one with a winner. There are none if nobody voted.
pub fn rounds(election: Election, stage: Stage, ballots: [Ranking]) -> List<Round> {
  proved require every ballot in ballots {
    not ballot.is_empty()
      and every book in ballot { book < election.books.size and stage.has(book) }
  }

  claim never panics
  claim terminates
  claim result.is_empty() == ballots.is_empty()
  claim every at, round in result {
    is_fair(round, election, ballots, result[..at])
      and round.standing == standing_after(election, stage, result[..at])
      and (round.outcome is :won(_)) == (at == result.size - 1)
  }

  // Someone wins. It's never a book that nobody ranked, and a book that most judges put first can't
  // lose.
  claim if result.last() is some(last) {
    last.outcome is :won(winner)
      and (any ballot in ballots { ballot.has(winner) })
      and every book: Book { book == winner or not is_most_judges_favorite(book, ballots) }
  }

  claim every round in result { agrees_with_tie_order(round.outcome, election) }

  var earlier = List<Round>()
  if ballots.is_empty() { return earlier }

  var standing = election.books_in(stage)
  prove standing.has(ballots[0][0])
  loop {
    decreases standing.size

    // Some ballot always still counts, so at the latest, the last book standing has a majority.
    invariant has_live_ballot(ballots, standing)
    invariant every book: Book {
      if is_most_judges_favorite(book, ballots) { standing.has(book) }
    }

    invariant standing == standing_after(election, stage, earlier)
    invariant every at, round in earlier {
      is_fair(round, election, ballots, earlier[..at])
        and round.standing == standing_after(election, stage, earlier[..at])
        and round.outcome is not :won(_)
    }

    round = count_round(election, ballots, standing, earlier)
    prove every book: Book {
      if is_most_judges_favorite(book, ballots) { round.outcome == :won(book) }
    } by {
      favorite_wins(round, election, ballots, earlier, book)
    }

    earlier.push(round)
    :eliminated(loser, _) = round.outcome else return earlier
    proof some_ballot_outlasts(round, election, ballots, loser)
    standing.retain(book => book != loser)
  }
}

fn count_round(
  election: Election,
  ballots: [Ranking],
  standing: [Book],
  earlier: [Round],
) -> Round {
  proved require not standing.is_empty() and every book in standing { book < election.books.size }
  proved require every round in earlier { round.votes.size == election.books.size }
  claim never panics
  claim result.standing == standing and is_fair(result, election, ballots, earlier)
  claim agrees_with_tie_order(result.outcome, election)

  choices = ballots.map(ballot => ballot.first_where(book => standing.has(book)))
  votes = List.filled_by(election.books.size, book => Size(choices.count(choice => choice == book)))
  exhausted = choices.count(choice => choice is none)
  leader = standing.first_where(book => 2 * votes[book] > ballots.size - exhausted)
  outcome: Outcome = if leader is some(winner) {
    :won(winner)
  } else {
    eliminate(election, with_fewest(standing, votes), earlier)
  }

  Round { standing, votes, exhausted, outcome }
}

fn eliminate(election: Election, lowest: [Book], earlier: [Round]) -> Outcome {
  proved require not lowest.is_empty() and every book in lowest { book < election.books.size }
  proved require every round in earlier { round.votes.size == election.books.size }
  claim never panics
  claim result is :eliminated(loser, tie)
    and lowest.has(loser)
    and explains(tie, election, earlier, loser, lowest)
    and every other in lowest { loses_tie(election, earlier, loser, other) }
  claim agrees_with_tie_order(result, election)

  still_tied = match election.tie_rule {
    :order => copy lowest
    :countback => count_back(lowest, earlier)
  }

  proof tie_order_has(election, still_tied[0])
  loser = election.tie_order.last_where(book => still_tied.has(book)) else never
  tie: Tie? = if lowest.size == 1 {
    none
  } else if still_tied.size == 1 {
    :by_countback(lowest)
  } else if still_tied == lowest {
    :by_order(lowest)
  } else {
    :by_both(lowest, still_tied)
  }

  :eliminated(loser, tie)
}

// Narrows a tie to the books that did worst in the latest round, then in the one before, and so on.
fn count_back(tied: [Book], earlier: [Round]) -> List<Book> {
  proved require every round in earlier {
    every book in tied { book < round.votes.size }
  }

  claim never panics
  claim result.is_empty() == tied.is_empty()
  claim are_furthest_behind(result, tied, earlier)

  var still_tied = copy tied
  for at, round in reverse earlier {
    invariant are_furthest_behind(still_tied, tied, earlier[at..])

    proof one_round_further_back(earlier[at..])
    still_tied = with_fewest(still_tied, round.votes)
    prove every book in still_tied { still_tied == level_with(book, tied, earlier[at..]) } by {
      level_one_round_further_back(book, tied, earlier[at..])
    }
  }

  still_tied
}

fn with_fewest(books: [Book], votes: [Size]) -> List<Book> {
  proved require every book in books { book < votes.size }
  claim never panics
  claim result.is_empty() == books.is_empty()
  claim every book in result {
    result == books.filter(other => lead(votes, book, other) == 0)
  }

  claim every book in result {
    books.has(book) and every other in books {
      lead(votes, book, other) < 0 or (lead(votes, book, other) == 0 and result.has(other))
    }
  }

  fewest = books.map(book => votes[book]).min()
  books.filter(book => votes[book] == fewest)
}

// The rest of this file states the rules of the count, for the claims above.

spec fn is_fair(round: Round, election: Election, ballots: [Ranking], earlier: [Round]) -> Bool {
  round.votes.size == election.books.size
    and (every book, votes in round.votes {
      votes == ballots.count(ballot => top_choice(ballot, round.standing) == book)
    })
    and round.exhausted == ballots.count(ballot => top_choice(ballot, round.standing) is none)
    and match round.outcome {
      :won(winner) => round.standing.has(winner) and has_majority(round, ballots, winner)
      :eliminated(loser, tie) => round.standing.has(loser)
        and explains(tie, election, earlier, loser, tied_with(loser, round))
        and every other in round.standing {
          not has_majority(round, ballots, other)
            and lead(round.votes, loser, other) <= 0
            and if lead(round.votes, loser, other) == 0 {
              loses_tie(election, earlier, loser, other)
            }
        }
    }
}

spec fn tied_with(loser: Book, round: Round) -> [Book] {
  round.standing.filter(other => lead(round.votes, loser, other) == 0)
}

// Whether a round names exactly the books that were tied, and the part of the rule that settled it.
spec fn explains(
  tie: Tie?,
  election: Election,
  earlier: [Round],
  loser: Book,
  tied: [Book],
) -> Bool {
  left = left_to_tie_order(election, earlier, loser, tied)
  match tie {
    none => tied.size == 1
    some(:by_countback(named)) => named == tied and tied.size > 1 and left.size == 1
    some(:by_order(named)) => named == tied and left.size > 1 and left == tied
    some(:by_both(named, rest)) => named == tied and left.size > 1 and left != tied and rest == left
  }
}

spec fn left_to_tie_order(
  election: Election,
  earlier: [Round],
  loser: Book,
  tied: [Book],
) -> [Book] {
  if election.tie_rule is :countback { level_with(loser, tied, earlier) } else { tied }
}

spec fn level_with(book: Book, tied: [Book], earlier: [Round]) -> [Book] {
  tied.filter(other => latest_lead(earlier, book, other) == 0)
}

// Whether a reader who only has the tie order agrees with a round that says the order settled it.
spec fn agrees_with_tie_order(outcome: Outcome, election: Election) -> Bool {
  match outcome {
    :eliminated(loser, some(:by_order(named))) | :eliminated(loser, some(:by_both(_, named))) =>
      election.tie_order.last_where(book => named.has(book)) == loser
    else => true
  }
}

spec fn top_choice(ballot: Ranking, standing: [Book]) -> Book? {
  // So a ballot never counts for a book that its judge left off because of a conflict.
  claim if result is some(book) { ballot.has(book) }

  ballot.first_where(book => standing.has(book))
}

spec fn is_most_judges_favorite(book: Book, ballots: [Ranking]) -> Bool {
  2 * ballots.count(ballot => ballot.first() == book) > ballots.size
}

spec fn has_majority(round: Round, ballots: [Ranking], book: Book) -> Bool {
  2 * (round.votes.get(book) else 0) > ballots.size - round.exhausted
}

spec fn standing_after(election: Election, stage: Stage, earlier: [Round]) -> [Book] {
  latest = earlier.last() else return election.books_in(stage)
  :eliminated(loser, _) = latest.outcome else return []
  latest.standing.filter(book => book != loser)
}

spec fn loses_tie(election: Election, earlier: [Round], book: Book, other: Book) -> Bool {
  if election.tie_rule is :countback and latest_lead(earlier, book, other) != 0 {
    return latest_lead(earlier, book, other) < 0
  }

  election.tie_order.last_where(listed => listed == book or listed == other) == book
}

// How far `book` was ahead of `other` in the latest round in which they differed, or else 0.
spec fn latest_lead(earlier: [Round], book: Book, other: Book) -> Int {
  latest = earlier.last() else return 0
  gap = lead(latest.votes, book, other)
  if gap != 0 { gap } else { latest_lead(earlier[..earlier.size - 1], book, other) }
}

spec fn lead(votes: [Size], book: Book, other: Book) -> Int {
  (votes.get(book) else 0) - (votes.get(other) else 0)
}

spec fn are_furthest_behind(books: [Book], tied: [Book], earlier: [Round]) -> Bool {
  every book in books {
    tied.has(book)
      and (every other in tied { latest_lead(earlier, book, other) <= 0 })
      and books == level_with(book, tied, earlier)
  }
}

spec fn has_live_ballot(ballots: [Ranking], standing: [Book]) -> Bool {
  any ballot in ballots { top_choice(ballot, standing) is not none }
}
