import ./samples { prize }

fn box_after(votes: [(Seat, Ranking)]) -> BallotBox {
  var box = BallotBox.new(prize())
  for (seat, ranking) in votes { box.cast(seat, ranking) }
  box
}

test "neither the order of voting nor who cast which ranking changes the box" {
  box = box_after([(0, [2, 1]), (2, [0, 1])])
  expect box == box_after([(2, [0, 1]), (0, [2, 1])])
  expect box == box_after([(0, [0, 1]), (2, [2, 1])])
}

test "equal rankings are all kept" {
  var box = box_after([(0, [2, 1]), (1, [0, 3]), (2, [2, 1])])
  box.close(allow_absent: false)
  expect box.ballots_to_count() == [[0, 3], [2, 1], [2, 1]]
}

test "a refused vote changes nothing" {
  var box = box_after([(1, [0, 1])])
  expect box.cast(1, [1, 0]) fails Refusal.already_voted
  expect box.cast(0, [3, 0]) fails election.BadRanking.conflict
  expect box == box_after([(1, [0, 1])])
}

test "ballots come out only after closing, and go in only before" {
  var box = box_after([(1, [0, 1])])
  expect box.close(allow_absent: false) fails :judges_absent
  expect box.ballots_to_count() fails :still_open
  box.close(allow_absent: true)
  box.close(allow_absent: false)
  expect box.cast(0, [1, 0]) fails Refusal.closed
  expect box.ballots_to_count() == [[0, 1]]
}

test "a saved box reads back, unless it's cut short or any bit has flipped" {
  box = box_after([(0, [2, 1]), (2, [0, 1])])
  var saved = box.to_file()
  expect BallotBox.from_file(saved) == box
  for at in 0..saved.size {
    expect BallotBox.from_file(saved[..at]) is none
    for bit in 0..8 {
      saved[at] ^= u8(1 << bit)
      expect BallotBox.from_file(saved) is none
      saved[at] ^= u8(1 << bit)
    }
  }
}
