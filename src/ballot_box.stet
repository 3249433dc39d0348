// The box as a value. It knows who has voted and what was voted, but not who voted what, or when.
import bytes { Bytes }
import sha256
import ./election { Election, Ranking, Seat }

pub type BallotBox {
  pub readonly election: Election,
  pub readonly has_voted: List<Bool>,  // by seat
  pub readonly is_closed: Bool,
  ballots: List<Ranking>,
}
  claim @has_voted.size == @election.judges.size
  // There are as many ballots as judges who have voted.
  claim @ballots.size == @has_voted.count(voted => voted)
  // allow(slow-guard): this is one pass over the shortlist for each ballot.
  claim every ballot in @ballots { @election.is_whole(:first, ballot) }
  // A ballot's position says nothing of when it was cast.
  claim @ballots.is_sorted()
  // The rules, including the one for ties, never change, and nor does a closed box.
  claim every method { @election == old @election }
  claim every method {
    if old @is_closed { self == old self }
  }

BallotBox is Bytes { is_saved = true }

const checksum_size = 32

pub table Refusal | message: LogLine {
  closed          | "voting has closed"
  still_open      | "there's no count until voting has closed"
  already_voted   | "this judge has already voted"
  judges_absent   | "some judges haven't voted; to close without them, add --allow-absent"
}

pub Refusal is Shown {
  fn text(self) -> LogLine { @message }
}

pub fn BallotBox.new(take election: Election) -> BallotBox {
  claim result.election == election and result.ballots.is_empty() and not result.is_closed

  has_voted = List.filled(election.judges.size, false)
  BallotBox { election, has_voted, is_closed: false, ballots: [] }
}

pub fn BallotBox.is_unused(self) -> Bool { not @is_closed and not @has_voted.has(true) }

pub fn BallotBox.check_may_vote(self, seat: Seat) {
  require seat < @election.judges.size

  if @is_closed { fail Refusal.closed }
  if @has_voted[seat] { fail Refusal.already_voted }
}

pub fn BallotBox.cast(edit self, seat: Seat, ranking: Ranking) {
  require seat < @election.judges.size

  // A judge votes once, while the box is open, and never for a book that they have a conflict with.
  claim succeeds
    == (not old @is_closed
      and not (old @has_voted)[seat]
      and @election.allows(:first, @election.judges[seat], ranking))
  claim if fails { self == old self }

  // Just this judge is marked, and just this ranking is added.
  claim if succeeds {
    every other, voted in @has_voted { voted == (other == seat or (old @has_voted)[other]) }
  }

  claim if succeeds { is_permutation(@ballots, old @ballots + [ranking]) }
  claim @is_closed == old @is_closed
  claim if succeeds {
    (old self).gains_vote(self, seat, ranking) and (old self).may_become(self)
  }

  @check_may_vote(seat)
  @election.check_ranking(:first, @election.judges[seat], ranking)
  @has_voted[seat] = true
  @ballots.push(ranking)
  proof rankings_can_be_sorted(@ballots)
  @ballots.sort()
  prove (old self).gains_vote(self, seat, ranking)
}

// Closing a closed box does nothing, so that an interrupted close can be run again.
pub fn BallotBox.close(edit self, allow_absent: Bool) {
  claim succeeds == (old @is_closed or allow_absent or every voted in @has_voted { voted })
  claim @is_closed == succeeds
  claim @ballots == old @ballots and @has_voted == old @has_voted

  if @is_closed { return }
  if not allow_absent and @has_voted.has(false) { fail Refusal.judges_absent }
  @is_closed = true
}

// This is the only way for another module to see a ballot, apart from `to_file`, which package.stet
// keeps for storage.
pub fn BallotBox.ballots_to_count(self) -> List<Ranking> {
  claim succeeds == @is_closed
  claim if succeeds { result == @ballots }

  if not @is_closed { fail Refusal.still_open }
  @ballots
}

// What every save has to keep: the rules, each judge's mark and each ballot. All that it may add is
// one judge's vote. A save erases the old file, so a closed box is never saved again, even
// unchanged.
pub spec fn BallotBox.may_become(self, next: BallotBox) -> Bool {
  not @is_closed
    and next.election == @election
    and (every seat, voted in @has_voted {
      if voted { next.has_voted.get(seat) == true }
    })
    and (every ballot in @ballots { next.ballots.count_of(ballot) >= @ballots.count_of(ballot) })
    and (next.has_voted == @has_voted and next.ballots == @ballots
      or any seat in 0..@has_voted.size {
        any ranking in next.ballots { @gains_vote(next, seat, ranking) }
      })
}

// Whether `next` is this box with just this judge's mark and this ranking added, which the judge
// was entitled to cast.
pub spec fn BallotBox.gains_vote(self, next: BallotBox, seat: Int, ranking: Ranking) -> Bool {
  0 <= seat < @has_voted.size
    and not @has_voted[seat]
    and @election.allows(:first, @election.judges[seat], ranking)
    and not @is_closed
    and not next.is_closed
    and next.election == @election
    and next.has_voted == @has_voted.with_item_at(seat, true)
    and is_permutation(next.ballots, @ballots + [ranking])
}

// The checksum comes first. Without it, one flipped bit could turn a ballot into another valid one.
pub fn BallotBox.to_file(self) -> List<u8> {
  body = bytes.encode(self)
  concat([sha256.sha256(body), body])
}

// Returns none if the file is damaged, or breaks one of the box's claims.
pub fn BallotBox.from_file(contents: [u8]) -> BallotBox? {
  body = try contents.slice(checksum_size, contents.size)
  if not contents.starts_with(sha256.sha256(body)) { return none }
  bytes.try_decode<BallotBox>(body)
}

// Saving and reading back loses nothing, so the checks on reading never refuse a sound box.
pub proof fn saved_box_reads_back(box: BallotBox) {
  claim if box.to_file() returns saved {
    if BallotBox.from_file(saved) returns found { found == box }
  }
}

// Boxes in which the same judges have cast the same rankings are saved as the same bytes, whatever
// the order of voting was and whoever cast which.
pub proof fn history_leaves_no_trace(one: BallotBox, other: BallotBox) {
  require one.election == other.election and one.is_closed == other.is_closed
  require one.has_voted == other.has_voted and is_permutation(one.ballots, other.ballots)
  claim one == other
  claim one.to_file() == other.to_file()

  sorted_all_through(one.ballots)
  permutation_sorted(one.ballots, other.ballots, (a, b) => a < b)
}

proof fn rankings_can_be_sorted(ballots: [Ranking]) {
  claim is_strict_weak_order(ballots, (a, b) => a < b)
}

proof fn sorted_all_through(ballots: [Ranking]) {
  require every i in 1..ballots.size { ballots[i - 1] <= ballots[i] }
  claim ballots.sorted((a, b) => a < b)
}
