// Why the search finds just the books that some tie order would make the winner.
part of count

// ## A count, told by positions

spec fn votes_for(book: Int, ballots: [Ranking], standing: [Book]) -> Int {
  ballots.count(ballot => top_choice(ballot, standing) == book)
}

spec fn leader(ballots: [Ranking], standing: [Book]) -> Book? {
  exhausted = ballots.count(ballot => top_choice(ballot, standing) is none)
  standing.first_where(book => 2 * votes_for(book, ballots, standing) > ballots.size - exhausted)
}

spec fn rank_in(ranks: [Int], book: Int) -> Int { ranks.get(book) else 0 }

spec fn is_behind(
  book: Int,
  other: Int,
  ballots: [Ranking],
  standing: [Book],
  ranks: [Int],
) -> Bool {
  gap = votes_for(book, ballots, standing) - votes_for(other, ballots, standing)
  gap < 0 or (gap == 0 and rank_in(ranks, book) < rank_in(ranks, other))
}

spec fn may_go_out(book: Book, ballots: [Ranking], standing: [Book], ranks: [Int]) -> Bool {
  standing.has(book)
    and every other in standing { not is_behind(other, book, ballots, standing, ranks) }
}

spec fn rank_of(book: Int, ballots: [Ranking], standing: [Book], ranks: [Int]) -> Int {
  standing.count(other => is_behind(other, book, ballots, standing, ranks))
}

spec fn level_ranks(books: Int) -> [Int] { range_list(0, books).map(_ => 0) }

spec fn ranks_after(rule: TieRule, ballots: [Ranking], standing: [Book], ranks: [Int]) -> [Int] {
  if rule is :order { return ranks }
  range_list(0, ranks.size).map(book => rank_of(book, ballots, standing, ranks))
}

spec fn without(standing: [Book], loser: Book) -> [Book] {
  claim if standing.has(loser) { result.size < standing.size }

  standing.filter(book => book != loser)
}

spec fn winner_from(
  order: [Book],
  rule: TieRule,
  ballots: [Ranking],
  standing: [Book],
  ranks: [Int],
) -> Book? {
  decreases standing.size

  if leader(ballots, standing) is some(winner) { return winner }
  loser = order.last_where(book => may_go_out(book, ballots, standing, ranks)) else return none
  winner_from(
    order,
    rule,
    ballots,
    without(standing, loser),
    ranks_after(rule, ballots, standing, ranks),
  )
}

// Whether a book wins if each tie may be settled at will.
spec fn can_win(
  book: Book,
  rule: TieRule,
  ballots: [Ranking],
  standing: [Book],
  ranks: [Int],
) -> Bool {
  decreases standing.size

  if leader(ballots, standing) is some(winner) { return winner == book }
  any loser in standing {
    may_go_out(loser, ballots, standing, ranks)
      and can_win(
        book,
        rule,
        ballots,
        without(standing, loser),
        ranks_after(rule, ballots, standing, ranks),
      )
  }
}

// ## What the search keeps true

spec fn Position.is_sound(self, election: Election, ballots: [Ranking]) -> Bool {
  @ranks.size == election.books.size
    and (every book in @standing { book < election.books.size })
    and has_live_ballot(ballots, @standing)
}

spec fn Position.can_elect(self, rule: TieRule, ballots: [Ranking], book: Book) -> Bool {
  can_win(book, rule, ballots, @standing, @ranks)
}

spec fn can_any_elect(
  positions: [Position],
  rule: TieRule,
  ballots: [Ranking],
  book: Book,
) -> Bool {
  any position in positions { position.can_elect(rule, ballots, book) }
}

spec fn are_counts(
  counted: Map<List<Book>, Round>,
  election: Election,
  ballots: [Ranking],
) -> Bool {
  every standing, round in counted {
    round.standing == standing and is_fair(round, election, ballots, [])
  }
}

proof fn round_has_leader(round: Round, election: Election, ballots: [Ranking], earlier: [Round]) {
  require is_fair(round, election, ballots, earlier)
  require every book in round.standing { book < election.books.size }
  claim every book, pile in round.votes { pile == votes_for(book, ballots, round.standing) }
  claim match round.outcome {
    :won(winner) => leader(ballots, round.standing) == winner
    :eliminated(_, _) => leader(ballots, round.standing) is none
  }

  if round.outcome is :won(winner)
      and leader(ballots, round.standing) is some(other)
      and other != winner {
    prove round.votes[winner] + round.votes[other] + round.exhausted <= ballots.size
  }
}

proof fn a_ballot_outlasts(ballots: [Ranking], standing: [Book], loser: Book) {
  require has_live_ballot(ballots, standing) and leader(ballots, standing) is none
  require standing.has(loser)
  claim has_live_ballot(ballots, without(standing, loser))

  prove any ballot in ballots { top_choice(ballot, standing) is some(book) and book != loser }
}

// ## Settling each tie at will is the same as choosing a tie order

proof fn search_tries_every_order(election: Election, ballots: [Ranking]) {
  spec books = election.all_books()
  spec ranks = level_ranks(election.books.size)
  claim every book: Book {
    could_win(election, ballots, book) == can_win(book, election.tie_rule, ballots, books, ranks)
  }

  claim if ballots.is_empty() { possible_winners(election, ballots).is_empty() }

  rule = election.tie_rule
  prove every book: Book, order: List<Book> {
    if winner_under(order, election, ballots) == book { can_win(book, rule, ballots, books, ranks) }
  } by {
    an_order_is_one_way(order, book, rule, ballots, books, ranks)
  }

  prove every book: Book {
    if can_win(book, rule, ballots, books, ranks) { could_win(election, ballots, book) }
  } by {
    each_way_has_an_order(book, rule, ballots, books, ranks)
  }

  prove every book: Book {
    if ballots.is_empty() { not can_win(book, rule, ballots, books, ranks) }
  } by {
    nobody_wins_unranked(book, rule, ballots, books, ranks)
  }
}

proof fn nobody_wins_unranked(
  book: Book,
  rule: TieRule,
  ballots: [Ranking],
  standing: [Book],
  ranks: [Int],
) {
  require ballots.is_empty()
  decreases standing.size
  claim not can_win(book, rule, ballots, standing, ranks)

  later = ranks_after(rule, ballots, standing, ranks)
  prove every loser in standing {
    not can_win(book, rule, ballots, without(standing, loser), later)
  } by {
    nobody_wins_unranked(book, rule, ballots, without(standing, loser), later)
  }
}

proof fn an_order_is_one_way(
  order: [Book],
  book: Book,
  rule: TieRule,
  ballots: [Ranking],
  standing: [Book],
  ranks: [Int],
) {
  require winner_from(order, rule, ballots, standing, ranks) == book
  decreases standing.size
  claim can_win(book, rule, ballots, standing, ranks)

  if leader(ballots, standing) is none
      and order.last_where(listed => may_go_out(listed, ballots, standing, ranks)) is some(loser) {
    later = ranks_after(rule, ballots, standing, ranks)
    an_order_is_one_way(order, book, rule, ballots, without(standing, loser), later)
  }
}

// A book whose going out leaves `book` a way to win.
spec fn next_out(
  book: Book,
  rule: TieRule,
  ballots: [Ranking],
  standing: [Book],
  ranks: [Int],
) -> Book? {
  if leader(ballots, standing) is not none { return none }
  standing.first_where(
    loser => may_go_out(loser, ballots, standing, ranks)
      and can_win(
        book,
        rule,
        ballots,
        without(standing, loser),
        ranks_after(rule, ballots, standing, ranks),
      )
  )
}

// The books that are left at the end, and then the losers, from last out to first out.
spec fn order_for(
  book: Book,
  rule: TieRule,
  ballots: [Ranking],
  standing: [Book],
  ranks: [Int],
) -> [Book] {
  decreases standing.size

  loser = next_out(book, rule, ballots, standing, ranks) else return standing
  later = ranks_after(rule, ballots, standing, ranks)
  order_for(book, rule, ballots, without(standing, loser), later) + [loser]
}

proof fn each_way_has_an_order(
  book: Book,
  rule: TieRule,
  ballots: [Ranking],
  standing: [Book],
  ranks: [Int],
) {
  require can_win(book, rule, ballots, standing, ranks) and standing.all_distinct(listed => listed)
  decreases standing.size

  spec order = order_for(book, rule, ballots, standing, ranks)
  claim order.size == standing.size and order.all_distinct(listed => listed)
  claim every listed in order { standing.has(listed) }
  claim winner_from(order, rule, ballots, standing, ranks) == book

  if next_out(book, rule, ballots, standing, ranks) is some(loser) {
    (left, later) = (without(standing, loser), ranks_after(rule, ballots, standing, ranks))
    one_goes_out(standing, loser)
    each_way_has_an_order(book, rule, ballots, left, later)
    rest = order_for(book, rule, ballots, left, later)
    loser_is_passed_over(rest, loser, rule, ballots, left, later)

    // Being last in the order, this book loses the present tie, and has no say in any later one.
    prove order.last_where(listed => may_go_out(listed, ballots, standing, ranks)) == loser
  }
}

proof fn one_goes_out(standing: [Book], loser: Book) {
  require standing.all_distinct(book => book) and standing.has(loser)
  claim without(standing, loser).size == standing.size - 1
  claim without(standing, loser).all_distinct(book => book)
}

proof fn loser_is_passed_over(
  order: [Book],
  out: Book,
  rule: TieRule,
  ballots: [Ranking],
  standing: [Book],
  ranks: [Int],
) {
  require not standing.has(out)
  decreases standing.size
  claim winner_from(order + [out], rule, ballots, standing, ranks)
    == winner_from(order, rule, ballots, standing, ranks)

  latest = order.last_where(book => may_go_out(book, ballots, standing, ranks))
  if latest is some(loser) {
    later = ranks_after(rule, ballots, standing, ranks)
    loser_is_passed_over(order, out, rule, ballots, without(standing, loser), later)
  }
}

// ## The real count goes through those positions

// Whether these ranks say all that the tie rule can learn from the earlier rounds.
spec fn sums_up(ranks: [Int], rule: TieRule, earlier: [Round], standing: [Book]) -> Bool {
  every book in standing {
    every other in standing {
      gap = if rule is :countback { latest_lead(earlier, book, other) } else { 0 }
      (rank_in(ranks, book) < rank_in(ranks, other)) == (gap < 0)
        and (rank_in(ranks, book) == rank_in(ranks, other)) == (gap == 0)
    }
  }
}

proof fn count_follows_order(
  election: Election,
  ballots: [Ranking],
  counted: [Round],
  at: Int,
  ranks: [Int],
) {
  require 0 <= at < counted.size and ranks.size == election.books.size
  require every index, round in counted {
    is_fair(round, election, ballots, counted[..index])
      and round.standing == standing_after(election, :first, counted[..index])
      and (round.outcome is :won(_)) == (index == counted.size - 1)
  }

  require every book in counted[at].standing { book < election.books.size }
  require sums_up(ranks, election.tie_rule, counted[..at], counted[at].standing)
  decreases counted.size - at
  claim counted[counted.size - 1].outcome is :won(winner)
    and winner < election.books.size
    and winner_from(election.tie_order, election.tie_rule, ballots, counted[at].standing, ranks)
      == winner

  round = counted[at]
  round_has_leader(round, election, ballots, counted[..at])
  if round.outcome is :eliminated(loser, _) {
    order_chose_loser(round, election, ballots, counted[..at], ranks, loser)
    ranks_keep_up(election, ballots, counted[..at + 1], ranks)
    prove counted[at + 1].standing == without(round.standing, loser)
    later = ranks_after(election.tie_rule, ballots, round.standing, ranks)
    count_follows_order(election, ballots, counted, at + 1, later)
  }
}

proof fn order_chose_loser(
  round: Round,
  election: Election,
  ballots: [Ranking],
  earlier: [Round],
  ranks: [Int],
  loser: Book,
) {
  require is_fair(round, election, ballots, earlier)
  require round.outcome is :eliminated(out, _) and out == loser
  require every book in round.standing { book < election.books.size }
  require sums_up(ranks, election.tie_rule, earlier, round.standing)
  claim election.tie_order.last_where(book => may_go_out(book, ballots, round.standing, ranks))
    == loser

  tie_order_has(election, loser)
  prove may_go_out(loser, ballots, round.standing, ranks)
  if election.tie_order.last_where(book => may_go_out(book, ballots, round.standing, ranks))
      is some(latest) {
    prove election.tie_order.last_where(listed => listed == loser or listed == latest) == loser
  }
}

proof fn ranks_keep_up(election: Election, ballots: [Ranking], so_far: [Round], ranks: [Int]) {
  require not so_far.is_empty() and ranks.size == election.books.size

  spec round = so_far[so_far.size - 1]

  require round.votes.size == election.books.size
  require every book, pile in round.votes { pile == votes_for(book, ballots, round.standing) }
  require every book in round.standing { book < election.books.size }
  require sums_up(ranks, election.tie_rule, so_far[..so_far.size - 1], round.standing)

  claim sums_up(
    ranks_after(election.tie_rule, ballots, round.standing, ranks),
    election.tie_rule,
    so_far,
    round.standing,
  )
}
