import codec
import ./election { BadRanking, Book, Judge, TieRule }
import ./samples { prize }

fn box_after(votes: [(Seat, Ranking)]) -> BallotBox {
  var box = BallotBox.new(prize())
  for (seat, ranking) in votes { box.cast(seat, ranking) }
  box
}

test "neither the order of voting nor who cast which ranking changes the box" {
  box = box_after([(0, [2, 1]), (2, [0, 1])])
  expect box == box_after([(2, [0, 1]), (0, [2, 1])])
  expect box == box_after([(0, [0, 1]), (2, [2, 1])])
}

test "equal rankings are all kept" {
  var box = box_after([(0, [2, 1]), (1, [0, 3]), (2, [2, 1])])
  box.close(allow_absent: false)
  expect box.ballots_to_count() == [[0, 3], [2, 1], [2, 1]]
}

test "a refused vote changes nothing" {
  var box = box_after([(1, [0, 1])])
  expect box.cast(1, [1, 0]) fails Refusal.already_voted
  expect box.cast(0, [3, 0]) fails BadRanking.conflict
  expect box == box_after([(1, [0, 1])])
}

test "ballots come out only after closing, and go in only before" {
  var box = box_after([(1, [0, 1])])
  expect box.close(allow_absent: false) fails :judges_absent
  expect box.ballots_to_count() fails :still_open
  box.close(allow_absent: true)
  box.close(allow_absent: false)
  expect box.cast(0, [1, 0]) fails Refusal.closed
  expect box.ballots_to_count() == [[0, 1]]
}

test "a saved box reads back, unless it's cut short or any bit has flipped" {
  box = box_after([(0, [2, 1]), (2, [0, 1])])
  var saved = box.to_file()
  expect BallotBox.from_file(saved) == box
  for at in 0..saved.size {
    expect BallotBox.from_file(saved[..at]) is none
    for bit in 0..8 {
      saved[at] ^= u8(1 << bit)
      expect BallotBox.from_file(saved) is none
      saved[at] ^= u8(1 << bit)
    }
  }
}

// An election that's under way has to outlast a new build of the program.
test "a box that the first version saved still reads, and is saved as the same bytes" {
  hex = "10585769dd936338ad863f6718c018507650aea36a1e846cd5ad7feaf96045c0843139d6ac14f51d"
    + "fe430100010062420001420201865a0b6c2d2c2ffe45a65dc4b3a302df304ac343416e6e41034242"
    + "6f404643686c6fc3a94049546865205072697a65024402000301c0af8c6445416d62657245426972"
    + "636845436f6173744444756e65"
  saved = codec.from_hex(hex) else panic("that's hex")
  box = box_after([(0, [2, 1]), (2, [0, 1])])
  expect BallotBox.from_file(saved) == box and box.to_file() == saved
}

// These are saved like a box and its election, but have none of their claims.
data LooseBox is Bytes {
  election: LooseElection = LooseElection {},
  has_voted: List<Bool> = [true, false],
  is_closed: Bool = false,
  ballots: List<Ranking> = [[1, 0]],
}

data LooseElection {
  title: Text = "Loose",
  books: List<Text> = ["Amber", "Birch", "Coast"],
  judges: List<Judge> = [
    Judge { name: "Ann", conflicts: [2] },
    Judge { name: "Bo", conflicts: [] },
  ],
  places: Size = 2,
  tie_rule: TieRule = :order,
  tie_order: List<Book> = [2, 0, 1],
}

fn is_readable(box: LooseBox) -> Bool {
  body = bytes.encode(box)
  BallotBox.from_file(concat([sha256.sha256(body), body])) is not none
}

test "a box that breaks a rule is refused, even with the right checksum" {
  expect is_readable(LooseBox {})
  for has_voted in [[true, true], [false, false]] { expect not is_readable(LooseBox { has_voted }) }
  expect not is_readable(LooseBox { has_voted: [true] })
  expect not is_readable(LooseBox { has_voted: [true, true], ballots: [[1, 0], [0, 1]] })

  bad_ballots: List<Ranking> = [[], [1], [1, 0, 2], [1, 1], [1, 3]]
  for ballot in bad_ballots { expect not is_readable(LooseBox { ballots: [ballot] }) }
}

test "so is a box whose election breaks a rule" {
  election = each(
    LooseElection { tie_order: [2, 0] },
    LooseElection { tie_order: [2, 0, 0] },
    LooseElection { tie_order: [2, 0, 3] },
    LooseElection { places: 0 },
    LooseElection { places: 3 },
    LooseElection { judges: [Judge { name: "Ann", conflicts: [3] }] },
  )
  expect is_readable(LooseBox { has_voted: [false, false], ballots: [] })
  has_voted = List.filled(election.judges.size, false)
  expect not is_readable(LooseBox { election, has_voted, ballots: [] })
}
