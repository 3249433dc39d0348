import ./samples { prize }

// The sample's tie order is 2, 0, 3, 1.
fn outcomes(tie_rule: TieRule, ballots: [Ranking]) -> List<Outcome> {
  rounds(prize(tie_rule), :first, ballots).map(round => round.outcome)
}

test "a majority wins at once, and no ballots make no winner" {
  expect outcomes(:order, [[0, 1], [1, 0], [1, 2]]) == [:won(1)]
  expect outcomes(:order, []).is_empty()
}

test "half is no majority, and an exhausted ballot stops counting" {
  counted = rounds(prize(), :first, [[0, 1], [2, 3]])
  expect counted.map(round => round.exhausted) == [0, 0, 0, 1]
  expect counted[2].outcome == :eliminated(0, :by_order([0, 2]))
  expect counted[3].outcome == :won(2)
}

test "the two tie rules can choose different winners" {
  // Book 1 leads book 2 by three votes to two, until a transfer from book 0 makes them level.
  ballots: List<Ranking> = [[0, 2], [1, 0], [1, 0], [1, 0], [2, 0], [2, 0]]
  expect outcomes(:order, ballots)[1..]
    == [:eliminated(0, none), :eliminated(1, :by_order([1, 2])), :won(2)]
  expect outcomes(:countback, ballots)[1..]
    == [:eliminated(0, none), :eliminated(2, :by_countback([1, 2])), :won(1)]
}

test "a tie that earlier rounds only narrow names the books that the tie order chose among" {
  // Book 3's two ballots bring books 0 and 2 level with book 1. That's the latest in the tie order,
  // but its lead in the first round saves it.
  ballots: List<Ranking> = [[0, 1], [0, 1], [1, 0], [1, 0], [1, 0], [2, 1], [2, 1], [3, 0], [3, 2]]
  expect outcomes(:countback, ballots)[1] == :eliminated(0, :by_both([0, 1, 2], [0, 2]))
  expect outcomes(:order, ballots)[1] == :eliminated(1, :by_order([0, 1, 2]))
}

// Counts as one would on paper, by crossing each loser off every ballot.
fn count_by_hand(
  election: Election,
  take papers: List<Ranking>,
  left_off: [Book] = [],
) -> List<Round> {
  var left = election.tie_order.reversed().filter(book => not left_off.has(book))
  var sheet = List<Round>(), exhausted: Size = 0
  var records = List.filled(4, List<Size>())
  while not papers.is_empty() {
    var votes = List.filled(4, Size(0))
    for paper in papers { votes[paper[0]] += 1 }
    standing = left.sorted()
    if votes.find_where(pile => pile > papers.size / 2) is some(winner) {
      return sheet + [Round { standing, votes, exhausted, outcome: :won(winner) }]
    }

    for book in left {
      if election.tie_rule is :order { records[book].clear() }
      records[book].insert(0, votes[book])
    }

    out = left.sorted_by(book => records[book])[0]
    same_votes = standing.filter(book => votes[book] == votes[out])
    same_record = standing.filter(book => records[book] == records[out])
    var tie: Tie? = :by_both(same_votes, same_record)
    if same_record == same_votes { tie = :by_order(same_votes) }
    if same_record == [out] { tie = :by_countback(same_votes) }
    if same_votes == [out] { tie = none }
    sheet.push(Round { standing, votes, exhausted, outcome: :eliminated(out, tie) })

    left.retain(book => book != out)
    for edit paper in papers { paper.retain(book => book != out) }
    exhausted += papers.count(paper => paper.is_empty())
    papers.retain(paper => not paper.is_empty())
  }

  sheet
}

type SampleBook = Size where it < 4

test "matches a count by hand" (tie_rule: TieRule, picks: List<[SampleBook; 3]>) {
  election = prize(tie_rule)
  ballots = picks.map(pick => Set.of(pick.map(book => Size(book))).keys())
  counted = rounds(election, :first, ballots)
  for round in counted { expect round.votes.sum() + round.exhausted == ballots.size }
  expect counted == count_by_hand(election, ballots)
}

test "a runoff matches a count by hand among its contenders" (
  tie_rule: TieRule,
  left_off: SampleBook,
  picks: List<[SampleBook; 2]>,
) {
  election = prize(tie_rule)
  books = election.all_books().filter(book => book != left_off)
  ballots = picks.map(pick => {
    Set.of(pick.map(book => Size(book)) + books).keys().filter(book => book != left_off)
  })

  expect rounds(election, :runoff(books), ballots) == count_by_hand(election, ballots, [left_off])
}

// Drawn ballots seldom tie three ways after a transfer, so this tries every way of moving book 3's
// ballots when the piles are close.
test "matches a count by hand in close contests" {
  election = prize(each(TieRule.all))
  close_piles = [2, 3, 4]
  for first in close_piles {
    for second in close_piles {
      for third in close_piles {
        for moves in 0..9 {
          ballots = List<Ranking>.filled(first, [0, 1])
            + List<Ranking>.filled(second, [1, 3])
            + List<Ranking>.filled(third, [2, 0])
            + [[3, moves / 3], [3, moves % 3]]
          expect rounds(election, :first, ballots) == count_by_hand(election, ballots)
        }
      }
    }
  }
}

test "the contenders are the books that a tie order could make the winner" {
  expect contenders(prize(), []).is_empty()
  expect contenders(prize(), [[3, 0], [1, 0], [1, 2]]) == [1]
  expect contenders(prize(), [[2, 3], [0, 1]]) == [0, 2]

  // The order is asked twice here, but book 0 wins whatever it says.
  expect contenders(prize(), [[0, 1], [0, 1], [1, 0], [2, 0]]) == [0]

  // Countback settles this tie, so the order is only asked under the other rule.
  ballots: List<Ranking> = [[0, 2], [1, 0], [1, 0], [1, 0], [2, 0], [2, 0]]
  expect contenders(prize(:countback), ballots) == [1]
  expect contenders(prize(:order), ballots) == [1, 2]
}

fn every_order(books: [Book]) -> List<List<Book>> {
  if books.is_empty() { return [[]] }
  books.flat_map(first => {
    every_order(books.filter(book => book != first)).map(rest => [first] + rest)
  })
}

fn election_with(tie_rule: TieRule, tie_order: [Book]) -> Election {
  Election("Drawn", tie_order.map(book => "{book}"), [], 1, tie_rule, tie_order)
}

fn check_against_every_order(tie_rule: TieRule, ballots: [Ranking]) {
  books: List<Book> = [0, 1, 2, 3, 4]
  winners = every_order(books).filter_map(order => {
    last = try rounds(election_with(tie_rule, order), :first, ballots).last()
    if last.outcome is :won(winner) { winner } else { none }
  })

  expect contenders(election_with(tie_rule, books), ballots) == Set.of(winners).keys().sorted()
}

type OneOfFive = Size where it < 5
type Picks = List<[OneOfFive; 3]> where it.size <= 12

test "they match a count under each of the 120 orders of five books" (
  tie_rule: TieRule,
  picks: Picks,
) {
  ballots = picks.map(pick => Set.of(pick.map(book => Size(book))).keys())
  check_against_every_order(tie_rule, ballots)
}

// Level piles that drift apart and meet again are where countback's history matters.
test "and they do when all five start level" (tie_rule: TieRule, picks: [[OneOfFive; 2]; 10]) {
  ballots = List.filled_by(picks.size, at => {
    Set.of([Size(at % 5)] + picks[at].map(book => Size(book))).keys()
  })

  check_against_every_order(tie_rule, ballots)
}
