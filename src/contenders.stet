// Finds the books that some tie order would make the winner.
//
// Twelve books have 479 million orders, so this doesn't try them. It follows the count, and
// wherever the order would be asked, it puts out each of the tied books in turn. That comes to the
// same thing: whichever choices are made, the order that lists the losers from last out to first
// out makes them.
part of count

// All that the rest of a count depends on. Many ways of settling the ties lead to the same one.
data Position {
  standing: List<Book>,
  // By book, how many others countback would put out before it. Under `order`, these stay 0.
  ranks: List<Size>,
}

// They're in the shortlist's order, which says nothing of how they did.
pub fn contenders(election: Election, ballots: [Ranking]) -> List<Book> {
  if ballots.is_empty() { return [] }

  // The votes only depend on which books are standing, so the ballots are read once for each set.
  var counted = Map<List<Book>, Round>()
  var winners = Set<Book>(), positions = Set<Position>()
  positions.put(Position {
    standing: election.all_books(),
    ranks: List.filled(election.books.size, 0),
  })

  while not positions.is_empty() {
    var next = Set<Position>()
    for position in positions {
      standing = position.standing
      round = counted.get_or_insert_by(standing, () => count_round(election, ballots, standing, []))
      if round.outcome is :won(winner) {
        winners.add(winner)
      } else {
        next.extend(position.successors(election, round.votes))
      }
    }

    positions = next
  }

  election.all_books().filter(book => winners.has(book))
}

// Where a round with these votes and no winner can lead.
fn Position.successors(self, election: Election, votes: [Size]) -> List<Position> {
  ranks = List.filled_by(@ranks.size, book => {
    Size(@standing.count(other => (votes[other], @ranks[other]) < (votes[book], @ranks[book])))
  })

  @standing.filter(book => ranks[book] == 0).map(loser => Position {
    standing: @standing.filter(book => book != loser),
    ranks: if election.tie_rule is :countback { ranks } else { @ranks },
  })
}
