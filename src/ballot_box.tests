import codec
import ./election { BadRanking, Book, Judge, TieRule, TooFewBooksLeft }
import ./samples { moor_prize, prize }

fn box_after(votes: [(Seat, Ranking)]) -> BallotBox {
  var box = BallotBox.new(prize())
  for (seat, ranking) in votes { box.cast(seat, ranking) }
  box
}

test "neither the order of voting nor who cast which ranking changes the box" {
  box = box_after([(0, [2, 1]), (2, [0, 1])])
  expect box == box_after([(2, [0, 1]), (0, [2, 1])])
  expect box == box_after([(0, [0, 1]), (2, [2, 1])])
}

test "equal rankings are all kept" {
  var box = box_after([(0, [2, 1]), (1, [0, 3]), (2, [2, 1])])
  box.close(allow_absent: false)
  expect box.ballots_to_count() == [[0, 3], [2, 1], [2, 1]]
}

test "a refused vote changes nothing" {
  var box = box_after([(1, [0, 1])])
  expect box.cast(1, [1, 0]) fails Refusal.already_voted
  expect box.cast(0, [3, 0]) fails BadRanking.conflict
  expect box == box_after([(1, [0, 1])])
}

test "ballots come out only after closing, and go in only before" {
  var box = box_after([(1, [0, 1])])
  expect box.close(allow_absent: false) fails :judges_absent
  expect box.ballots_to_count() fails :still_open
  box.close(allow_absent: true)
  box.close(allow_absent: false)
  expect box.cast(0, [1, 0]) fails Refusal.closed
  expect box.ballots_to_count() == [[0, 1]] and box.first_attendance() == [false, true, false]
}

fn first_vote_closed(votes: [(Seat, Ranking)], election: Election = moor_prize()) -> BallotBox {
  var box = BallotBox.new(election)
  for (seat, ranking) in votes { box.cast(seat, ranking) }
  box.close(allow_absent: true)
  box
}

const level_votes: List<(Seat, Ranking)> = [(0, [0]), (1, [2])]

test "closing opens a runoff only for two contenders and three judges" {
  expect first_vote_closed(level_votes).stage == :runoff([0, 2])
  expect first_vote_closed(level_votes, moor_prize([1])).stage == :runoff([0, 2])

  closed = each(
    first_vote_closed([]),
    first_vote_closed([(0, [0]), (1, [2]), (3, [0])]),
    first_vote_closed(level_votes, moor_prize([2])),
    first_vote_closed([(0, [0, 1]), (1, [2, 1])], prize()),
  )
  expect closed.is_closed and closed.stage is :first
}

test "a runoff takes one ballot from each judge who doesn't sit out, and keeps the first vote" {
  var box = first_vote_closed(level_votes)
  expect not box.is_unused()
  expect box.cast(2, [2, 0]) fails Refusal.sits_out
  expect box.cast(0, [0]) fails BadRanking.wrong_length
  box.cast(3, [2, 0])
  box.cast(0, [0, 2])
  expect box.cast(0, [0, 2]) fails Refusal.already_voted
  expect box.close(allow_absent: false) fails :judges_absent
  box.cast(1, [0, 2])
  expect box.ballots_to_count(each(:first, box.stage)) fails :still_open

  box.close(allow_absent: false)
  expect box.ballots_to_count(box.stage) == [[0, 2], [0, 2], [2, 0]]
  expect box.ballots_to_count(:first) == [[0], [2]]
  expect box.first_attendance() == [true, true, false, false]
}

test "a runoff doesn't close until it has a ballot, and a level one has no sequel" {
  var box = first_vote_closed(level_votes)
  box.close(allow_absent: each(true, false))
  expect box == first_vote_closed(level_votes)

  box.cast(0, [0, 2])
  box.cast(1, [2, 0])
  box.close(allow_absent: true)
  expect box.is_closed and box.ballots_to_count(box.stage).size == 2
}

test "a declaration makes the box that the election would have made with that conflict" {
  var box = BallotBox.new(moor_prize([2]))
  box.cast(0, [1])
  box.declare(3, 1)

  var expected = BallotBox.new(moor_prize([2, 1]))
  expected.cast(0, [1])
  expect box == expected
  expect box.cast(3, [1]) fails BadRanking.conflict
}

test "a judge has to be left with enough books to fill a ballot" {
  var box = box_after([])
  box.declare(0, 1)
  before = copy box
  expect box.declare(0, 2) fails TooFewBooksLeft {}
  expect box == before
  box.cast(0, [2, 0])
  expect box.declare(0, 2) fails TooFewBooksLeft {}
}

test "a conflict that's recorded can be declared again, even with a vote cast or no book to spare" {
  var box = box_after([])
  box.declare(0, 1)
  if each(true, false) { box.cast(0, [2, 0]) }
  before = copy box
  box.declare(0, each(1, 3))
  expect box == before
}

test "a judge who has voted can't declare a new conflict, whether or not a ballot has that book" {
  var box = box_after([(1, [0, 1])])
  expect box.declare(1, each(0..4)) fails Refusal.ballot_is_cast
  expect box == box_after([(1, [0, 1])])
}

test "nothing is declared once the first vote has closed, not even a conflict that's recorded" {
  (seat, book) = each((3, 1), (2, 0))
  var closed = first_vote_closed([]), in_runoff = first_vote_closed(level_votes)
  expect closed.declare(seat, book) fails Refusal.closed
  expect in_runoff.declare(seat, book) fails Refusal.in_runoff
  expect closed == first_vote_closed([]) and in_runoff == first_vote_closed(level_votes)
}

test "a saved box reads back, unless it's cut short or any bit has flipped" {
  box = box_after([(0, [2, 1]), (2, [0, 1])])
  var saved = box.to_file()
  expect BallotBox.from_file(saved) == box
  for at in 0..saved.size {
    expect BallotBox.from_file(saved[..at]) is none
    for bit in 0..8 {
      saved[at] ^= u8(1 << bit)
      expect BallotBox.from_file(saved) is none
      saved[at] ^= u8(1 << bit)
    }
  }
}

// An election that's under way has to outlast a new build of the program.
test "a box that the first version saved still reads" {
  hex = "10585769dd936338ad863f6718c018507650aea36a1e846cd5ad7feaf96045c0843139d6ac14f51d"
    + "fe430100010062420001420201865a0b6c2d2c2ffe45a65dc4b3a302df304ac343416e6e41034242"
    + "6f404643686c6fc3a94049546865205072697a65024402000301c0af8c6445416d62657245426972"
    + "636845436f6173744444756e65"
  saved = codec.from_hex(hex) else panic("that's hex")
  expect BallotBox.from_file(saved) == box_after([(0, [2, 1]), (2, [0, 1])])
}

test "that box, and one in its runoff, are saved as the bytes that later builds have to read" {
  plain = "d545774f83c89d8ce0353eb22d5b3e05bbbc541a010814883a8b78bcdb820ed0877712ed293139d6"
    + "ac14f586f51dfec0c0904043010001006242000142020160875a0b6c2d2c2ffe45a65dc4b32ec6a3"
    + "02df304ac343416e6e410342426f404643686c6fc3a94049546865205072697a65024402000301c0"
    + "af8c6445416d62657245426972636845436f6173744444756e6500"
  runoff = "a27947e2d4e0f91b75417b8c25a2a6ab5e8e73d1880469b2c5e59cd1d12114b6877712ed293139d6"
    + "ac14f586f51dfec1e5864200024401010000440000000100614202006241004102875a0b6c2d2c2f"
    + "fe45a65dc4b32ec6a402df304ac343416e6e4042426f404243794100424469404e546865204d6f6f"
    + "72205072697a650143020001c0bb636345416d62657245426972636845436f61737401"
  var in_runoff = first_vote_closed(level_votes)
  in_runoff.cast(3, [2, 0])
  for (box, hex) in [(box_after([(0, [2, 1]), (2, [0, 1])]), plain), (in_runoff, runoff)] {
    expect codec.hex(box.to_file()) == hex and BallotBox.from_file(box.to_file()) == box
  }
}

// These are saved like a box and its election, but have none of their claims.
data LooseBox is Bytes {
  election: LooseElection = LooseElection {},
  has_voted: List<Bool> = [true, false],
  is_closed: Bool = false,
  ballots: List<Ranking> = [[1, 0]],
  stage: Stage = :first,
  first_has_voted: List<Bool> = [],
  first_ballots: List<Ranking> = [],
}

data LooseElection {
  title: Text = "Loose",
  books: List<Text> = ["Amber", "Birch", "Coast"],
  judges: List<Judge> = [
    Judge { name: "Ann", conflicts: [2] },
    Judge { name: "Bo", conflicts: [] },
  ],
  places: Size = 2,
  tie_rule: TieRule = :order,
  tie_order: List<Book> = [2, 0, 1],
  wants_runoff: Bool = true,
}

fn is_readable(box: LooseBox) -> Bool {
  body = bytes.encode(box)
  BallotBox.from_file(concat([sha256.sha256(body), body])) is not none
}

test "a box that breaks a rule is refused, even with the right checksum" {
  expect is_readable(LooseBox {})
  for has_voted in [[true, true], [false, false]] { expect not is_readable(LooseBox { has_voted }) }
  expect not is_readable(LooseBox { has_voted: [true] })
  expect not is_readable(LooseBox { has_voted: [true, true], ballots: [[1, 0], [0, 1]] })

  bad_ballots: List<Ranking> = [[], [1], [1, 0, 2], [1, 1], [1, 3]]
  for ballot in bad_ballots { expect not is_readable(LooseBox { ballots: [ballot] }) }
}

test "so is a runoff that breaks one" {
  sound = LooseBox {
    stage: :runoff([0, 1]),
    first_has_voted: [true, true],
    first_ballots: [[0, 1], [1, 2]],
  }

  expect is_readable(sound)

  unsound = each(
    LooseBox { ..sound, stage: :first },
    LooseBox { ..sound, election: LooseElection { wants_runoff: false } },
    LooseBox { ..sound, stage: :runoff([0]), ballots: [[0]] },
    LooseBox { ..sound, stage: :runoff([0, 3]), has_voted: [false, false], ballots: [] },
    LooseBox { ..sound, stage: :runoff([0, 0]), has_voted: [false, false], ballots: [] },
    LooseBox { ..sound, stage: :runoff([0, 2]), ballots: [[0, 2]] },
    LooseBox { ..sound, ballots: [[1, 2]] },
    LooseBox { ..sound, first_has_voted: [true, false] },
    LooseBox { ..sound, first_ballots: [[1, 2], [0, 1]] },
    LooseBox { ..sound, first_ballots: [[0, 1], [1]] },
  )
  expect not is_readable(unsound)
}

test "so is a box whose election breaks a rule" {
  election = each(
    LooseElection { tie_order: [2, 0] },
    LooseElection { tie_order: [2, 0, 0] },
    LooseElection { tie_order: [2, 0, 3] },
    LooseElection { places: 0 },
    LooseElection { places: 3 },
    LooseElection { judges: [Judge { name: "Ann", conflicts: [3] }] },
  )
  expect is_readable(LooseBox { has_voted: [false, false], ballots: [] })
  has_voted = List.filled(election.judges.size, false)
  expect not is_readable(LooseBox { election, has_voted, ballots: [] })
}
