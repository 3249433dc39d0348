// Lemmas for the count's proofs.
part of count

// A book that held every ballot that still counts would have won, and not gone out.
proof fn some_ballot_outlasts(round: Round, election: Election, ballots: [Ranking], loser: Book) {
  require has_live_ballot(ballots, round.standing)
  require round.votes.get(loser)
    == ballots.count(ballot => top_choice(ballot, round.standing) == loser)
  require round.exhausted == ballots.count(ballot => top_choice(ballot, round.standing) is none)
  require not has_majority(round, ballots, loser)
  claim has_live_ballot(ballots, round.standing.filter(book => book != loser))

  prove any ballot in ballots {
    top_choice(ballot, round.standing) is some(book) and book != loser
  }
}

proof fn tie_order_has(election: Election, book: Book) {
  require book < election.books.size
  claim election.tie_order.has(book)

  pigeonhole_in_range(election.tie_order, listed => listed, 0, election.books.size)
}

// `latest_lead` works back from the latest round, and this says what one more round adds at the
// other end.
proof fn one_round_further_back(earlier: [Round]) {
  require not earlier.is_empty()
  claim every book: Book, other: Book {
    since = latest_lead(earlier[1..], book, other)
    latest_lead(earlier, book, other)
      == if since != 0 { since } else { lead(earlier[0].votes, book, other) }
  }

  if earlier.size > 1 { one_round_further_back(earlier[..earlier.size - 1]) }
}

proof fn favorite_wins(
  round: Round,
  election: Election,
  ballots: [Ranking],
  earlier: [Round],
  favorite: Book,
) {
  require is_fair(round, election, ballots, earlier) and is_most_judges_favorite(favorite, ballots)
  require round.standing.has(favorite) and every book in round.standing { book < round.votes.size }
  claim round.outcome is :won(winner) and winner == favorite

  prove every ballot in ballots {
    if ballot.first() == favorite { top_choice(ballot, round.standing) == favorite }
  }

  prove round.votes[favorite] >= ballots.count(ballot => ballot.first() == favorite)

  if round.outcome is :won(winner) and winner != favorite {
    prove round.votes[winner] + round.votes[favorite] + round.exhausted <= ballots.size
  }
}

proof fn level_one_round_further_back(book: Book, tied: [Book], earlier: [Round]) {
  require not earlier.is_empty()
  claim level_with(book, tied, earlier) == level_with(book, tied, earlier[1..])
    .filter(other => lead(earlier[0].votes, book, other) == 0)

  one_round_further_back(earlier)
}
