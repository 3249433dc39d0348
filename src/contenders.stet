// Finds the books that some tie order would make the winner.
//
// Twelve books have 479 million orders, so this doesn't try them. It follows the count, and
// wherever the order would be asked, it puts out each of the tied books in turn. That comes to the
// same thing: whichever choices are made, the order that lists the losers from last out to first
// out makes them.
part of count

// All that the rest of a count depends on. Many ways of settling the ties lead to the same one.
data Position {
  standing: List<Book>,
  // By book, how many others countback would put out before it. Under `order`, these stay 0.
  ranks: List<Int>,
}

// They're in the shortlist's order, which says nothing of how they did.
pub fn contenders(election: Election, ballots: [Ranking]) -> List<Book> {
  proved require every ballot in ballots {
    not ballot.is_empty() and every book in ballot { book < election.books.size }
  }

  claim result == possible_winners(election, ballots)

  proof search_tries_every_order(election, ballots)
  if ballots.is_empty() { return [] }

  spec rule = election.tie_rule
  spec level = level_ranks(election.books.size)
  start = Position { standing: election.all_books(), ranks: List.filled(election.books.size, 0) }
  prove start.standing.has(ballots[0][0])
  prove start.ranks == level

  // The votes only depend on which books are standing, so the ballots are read once for each set.
  var counted = Map<List<Book>, Round>()
  var winners = Set<Book>(), positions: List<Position> = [start]
  while not positions.is_empty() {
    invariant are_counts(counted, election, ballots)
    invariant every position in positions { position.is_sound(election, ballots) }
    invariant every book: Book {
      can_win(book, rule, ballots, election.all_books(), level)
        == (winners.has(book) or can_any_elect(positions, rule, ballots, book))
    }

    positions = play_round(election, ballots, positions, edit counted, edit winners)
  }

  election.all_books().filter(book => winners.has(book))
}

// Notes who wins in each of these positions, and returns where the others lead.
fn play_round(
  election: Election,
  ballots: [Ranking],
  positions: [Position],
  edit counted: Map<List<Book>, Round>,
  edit winners: Set<Book>,
) -> List<Position> {
  proved require are_counts(counted, election, ballots)
  proved require every position in positions { position.is_sound(election, ballots) }
  spec rule = election.tie_rule
  claim are_counts(counted, election, ballots)
  claim every position in result { position.is_sound(election, ballots) }
  claim every book: Book {
    (winners.has(book) or can_any_elect(result, rule, ballots, book))
      == ((old winners).has(book) or can_any_elect(positions, rule, ballots, book))
  }

  var next = Set<Position>()
  for at, position in positions {
    invariant are_counts(counted, election, ballots)
    invariant every book: Book {
      (winners.has(book) or any later in next { later.can_elect(rule, ballots, book) })
        == ((old winners).has(book) or can_any_elect(positions[..at], rule, ballots, book))
    }

    standing = position.standing
    round = counted.get_or_insert_by(standing, () => count_round(election, ballots, standing, []))
    proof round_has_leader(round, election, ballots, [])
    if round.outcome is :won(winner) {
      winners.add(winner)
    } else {
      next.extend(position.successors(election, proof_only(ballots), round.votes))
    }
  }

  next.into_list()
}

// Where a round with these votes and no winner can lead.
fn Position.successors(
  self,
  election: Election,
  ballots: ProofOnly<List<Ranking>>,
  votes: [Size],
) -> List<Position> {
  proved require @is_sound(election, ballots) and leader(ballots, @standing) is none
  proved require votes.size == election.books.size
  proved require every book, pile in votes { pile == votes_for(book, ballots, @standing) }
  claim every next in result { next.is_sound(election, ballots) }
  claim every book: Book {
    @can_elect(election.tie_rule, ballots, book)
      == can_any_elect(result, election.tie_rule, ballots, book)
  }

  ranks = List.filled_by(@ranks.size, book => {
    @standing.count(other => (votes[other], @ranks[other]) < (votes[book], @ranks[book]))
  })

  prove every book, rank in ranks { rank == rank_of(book, ballots, @standing, @ranks) }
  prove ranks == ranks_after(:countback, ballots, @standing, @ranks)
  prove every book in @standing {
    (ranks[book] == 0) == may_go_out(book, ballots, @standing, @ranks)
  }

  prove every loser in @standing { has_live_ballot(ballots, without(@standing, loser)) } by {
    a_ballot_outlasts(ballots, @standing, loser)
  }

  @standing.filter(book => ranks[book] == 0).map(loser => Position {
    standing: @standing.filter(book => book != loser),
    ranks: if election.tie_rule is :countback { ranks } else { @ranks },
  })
}

// The rest of this file states who could have won. Why the search finds them is in proofs/.

pub spec fn possible_winners(election: Election, ballots: [Ranking]) -> [Book] {
  election.all_books().filter(book => could_win(election, ballots, book))
}

spec fn could_win(election: Election, ballots: [Ranking], book: Book) -> Bool {
  any order: List<Book> {
    is_tie_order(order, election) and winner_under(order, election, ballots) == book
  }
}

spec fn is_tie_order(order: [Book], election: Election) -> Bool {
  order.size == election.books.size
    and order.all_distinct(book => book)
    and every book in order { book < election.books.size }
}

// The winner, had the election had this tie order in place of its own.
spec fn winner_under(order: [Book], election: Election, ballots: [Ranking]) -> Book? {
  ranks = level_ranks(election.books.size)
  winner_from(order, election.tie_rule, ballots, election.all_books(), ranks)
}

// `winner_under` is no second opinion. For any tie order, it's the winner of the real count.
pub proof fn winner_under_is_counted(election: Election, redrawn: Election, ballots: [Ranking]) {
  require redrawn.books == election.books and redrawn.tie_rule == election.tie_rule
  require every ballot in ballots {
    not ballot.is_empty() and every book in ballot { book < election.books.size }
  }

  claim if rounds(redrawn, :first, ballots).last() is some(last) {
    last.outcome is :won(winner)
      and winner_under(redrawn.tie_order, election, ballots) == winner
      and possible_winners(election, ballots).has(winner)
  }

  counted = rounds(redrawn, :first, ballots)
  if not counted.is_empty() {
    count_follows_order(redrawn, ballots, counted, 0, level_ranks(election.books.size))
    if counted[counted.size - 1].outcome is :won(winner) {
      prove election.all_books()[winner] == winner
    }
  }
}
