import ./election { TieRule }
import ./samples { prize }

// The sample's tie order is 2, 0, 3, 1.
fn outcomes(tie_rule: TieRule, ballots: [Ranking]) -> List<Outcome> {
  rounds(prize(tie_rule), ballots).map(round => round.outcome)
}

test "a majority wins at once, and no ballots make no winner" {
  expect outcomes(:order, [[0, 1], [1, 0], [1, 2]]) == [:won(1)]
  expect outcomes(:order, []).is_empty()
}

test "half is no majority, and an exhausted ballot stops counting" {
  counted = rounds(prize(), [[0, 1], [2, 3]])
  expect counted.map(round => round.exhausted) == [0, 0, 0, 1]
  expect counted[2].outcome == :eliminated(0, :by_order([0, 2]))
  expect counted[3].outcome == :won(2)
}

test "the two tie rules can choose different winners" {
  // Book 1 leads book 2 by three votes to two, until a transfer from book 0 makes them level.
  ballots: List<Ranking> = [[0, 2], [1, 0], [1, 0], [1, 0], [2, 0], [2, 0]]
  expect outcomes(:order, ballots)[1..]
    == [:eliminated(0, none), :eliminated(1, :by_order([1, 2])), :won(2)]
  expect outcomes(:countback, ballots)[1..]
    == [:eliminated(0, none), :eliminated(2, :by_countback([1, 2])), :won(1)]
}

// Counts as one would on paper, by crossing each loser off every ballot. Returns each round's
// votes, and the book that went out or won.
fn count_by_hand(election: Election, take papers: List<Ranking>) -> List<(List<Size>, Book)> {
  var sheet = List<(List<Size>, Book)>(), left = election.tie_order.reversed()
  var records = List.filled(4, List<Size>())
  while not papers.is_empty() {
    var piles = List.filled(4, Size(0))
    for paper in papers { piles[paper[0]] += 1 }
    if piles.find_where(pile => pile > papers.size / 2) is some(winner) {
      return sheet + [(piles, winner)]
    }

    for book in left {
      if election.tie_rule is :order { records[book].clear() }
      records[book].insert(0, piles[book])
    }

    out = left.sorted_by(book => records[book])[0]
    sheet.push((piles, out))
    left.retain(book => book != out)
    for edit paper in papers { paper.retain(book => book != out) }
    papers.retain(paper => not paper.is_empty())
  }

  sheet
}

type SampleBook = Size where it < 4

test "matches a count by hand" (tie_rule: TieRule, picks: List<[SampleBook; 3]>) {
  election = prize(tie_rule)
  ballots = picks.map(pick => Set.of(pick.map(book => Size(book))).keys())
  counted = rounds(election, ballots)
  for round in counted { expect round.votes.sum() + round.exhausted == ballots.size }

  sheet = counted.map(round => match round.outcome {
    :won(book) | :eliminated(book, _) => (round.votes, book)
  })

  expect sheet == count_by_hand(election, ballots)
}
