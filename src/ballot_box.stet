// The box as a value. It knows who has voted and what was voted, but not who voted what, or when.
part ballot_box/file, ballot_box/saves, proofs/ballot_box

import bytes { Bytes }
import sha256
import ./count
import ./election { Book, Election, Ranking, Seat, Stage, are_different_books }

// The attendance and the ballots are those of the current stage. When a runoff opens, the first
// vote's are set aside, and the box stays open.
pub type BallotBox {
  pub readonly election: Election,
  pub readonly has_voted: List<Bool>,  // by seat
  pub readonly is_closed: Bool,
  ballots: List<Ranking>,
  pub readonly stage: Stage = :first,
  first_has_voted: List<Bool> = [],
  first_ballots: List<Ranking> = [],
}
  claim @has_voted.size == @election.judges.size
  // There are as many ballots as judges who have voted.
  claim @ballots.size == @has_voted.count(voted => voted)
  // allow(slow-guard): this is one pass over the shortlist for each ballot.
  claim every ballot in @ballots { @election.is_whole(@stage, ballot) }
  // A ballot's position says nothing of when it was cast.
  claim @ballots.is_sorted()
  // All of that goes for a first vote that has been set aside, too.
  claim @first_has_voted.size == if @stage is :first { 0 } else { @election.judges.size }
  claim @first_ballots.size == @first_has_voted.count(voted => voted)
  // allow(slow-guard): this is one pass over the shortlist for each ballot.
  claim every ballot in @first_ballots { @election.is_whole(:first, ballot) }
  claim @first_ballots.is_sorted()
  claim if @stage is :runoff(contenders) {
    @election.wants_runoff
      and contenders.size >= 2
      and are_different_books(contenders, @election.books)
  }
  // allow(slow-guard): this is one pass over the contenders for each conflict.
  claim every seat, voted in @has_voted { not voted or @stage.admits(@election.judges[seat]) }
  // The rules, including the one for ties, never change, and nor does a closed box. All that the
  // election may gain is a conflict, by a declaration.
  claim every method except [declare] { @election == old @election }
  claim every method { (old @election).has_same_rules_as(@election) }
  claim every method {
    if old @is_closed { self == old self }
  }
  // There's never a second runoff, and the one that there is never changes the first vote.
  claim every method {
    if old @stage is :runoff(_) { (old self).is_in_same_vote_as(self) }
  }

const min_runoff_voters = 3

pub table Refusal | message: LogLine {
  closed          | "voting has closed"
  still_open      | "there's no count until voting has closed"
  already_voted   | "this judge has already voted"
  sits_out        | "this judge declared a conflict with a book in the runoff, and sits it out"
  judges_absent   | "some judges haven't voted; to close without them, add --allow-absent"
  in_runoff       | "the first vote has closed, so it's too late to declare a conflict"
  ballot_is_cast  | "this judge has already voted, so it's too late to declare a conflict"
}

pub Refusal is Shown {
  fn text(self) -> LogLine { @message }
}

pub fn BallotBox.new(take election: Election) -> BallotBox {
  claim result.election == election and result.ballots.is_empty() and not result.is_closed
  claim result.stage is :first

  has_voted = List.filled(election.judges.size, false)
  BallotBox { election, has_voted, is_closed: false, ballots: [] }
}

pub fn BallotBox.is_unused(self) -> Bool {
  claim if result {
    @ballots.is_empty() and @first_ballots.is_empty() and not @is_closed
  }

  @stage is :first and not @is_closed and not @has_voted.has(true)
}

pub fn BallotBox.is_empty_runoff(self) -> Bool {
  claim result == (@stage is :runoff(_) and @ballots.is_empty())

  @stage is :runoff(_) and not @has_voted.has(true)
}

// Who voted in the first vote, by seat, whether or not a runoff has followed it.
pub fn BallotBox.first_attendance(self) -> [Bool] {
  claim result.size == @election.judges.size

  if @stage is :first { @has_voted } else { @first_has_voted }
}

// Whether some judge who could vote hasn't.
pub fn BallotBox.has_absent_judge(self) -> Bool {
  claim result == not every seat, judge in @election.judges {
    @has_voted[seat]
      or (@stage is :runoff(contenders) and any book in contenders { judge.conflicts.has(book) })
  }

  any seat, voted in @has_voted { not voted and @stage.admits(@election.judges[seat]) }
}

pub fn BallotBox.check_may_vote(self, seat: Seat) {
  require seat < @election.judges.size

  if @is_closed { fail Refusal.closed }
  if not @stage.admits(@election.judges[seat]) { fail Refusal.sits_out }
  if @has_voted[seat] { fail Refusal.already_voted }
}

pub fn BallotBox.cast(edit self, seat: Seat, ranking: Ranking) {
  require seat < @election.judges.size

  // A judge votes once, while the box is open, and never for a book that they have a conflict with.
  claim succeeds
    == (not old @is_closed
      and not (old @has_voted)[seat]
      and @stage.admits(@election.judges[seat])
      and @election.allows(@stage, @election.judges[seat], ranking))
  claim if fails { self == old self }

  // Just this judge is marked, and just this ranking is added.
  claim if succeeds {
    every other, voted in @has_voted { voted == (other == seat or (old @has_voted)[other]) }
  }

  claim if succeeds { is_permutation(@ballots, old @ballots + [ranking]) }
  claim @is_closed == old @is_closed and (old self).is_in_same_vote_as(self)
  claim if succeeds {
    (old self).gains_vote(self, seat, ranking) and (old self).may_become(self)
  }

  @check_may_vote(seat)
  @election.check_ranking(@stage, @election.judges[seat], ranking)
  @has_voted[seat] = true
  @ballots.push(ranking)
  proof rankings_can_be_sorted(@ballots)
  @ballots.sort()
  prove (old self).gains_vote(self, seat, ranking)
}

// So that an interrupted declaration can be made again, this does nothing if it's already recorded.
pub fn BallotBox.declare(edit self, seat: Seat, book: Book) {
  proved require seat < @election.judges.size and book < @election.books.size

  spec was = old self
  spec is_recorded = was.election.judges[seat].conflicts.has(book)
  claim succeeds
    == (not was.is_closed
      and was.stage is :first
      and (is_recorded or (was.election.can_spare_a_book(seat) and not was.has_voted[seat])))
  claim if fails or is_recorded { self == was } else { was.gains_conflict(self, seat, book) }

  if @is_closed { fail Refusal.closed }
  if @stage is :runoff(_) { fail Refusal.in_runoff }
  if @election.judges[seat].conflicts.has(book) { return }

  var amended = copy @election
  amended.add_conflict(seat, book)

  // This judge's ballot may rank the book, and can't be found to stop it from counting. Refusing
  // only if some ballot does would tell of the ballots.
  if @has_voted[seat] { fail Refusal.ballot_is_cast }
  @election = amended
}

// Ends the current vote, which either closes the box or opens its runoff. So that an interrupted
// close can be run again, this does nothing to a closed box, or to a runoff that has no ballots.
pub fn BallotBox.close(edit self, allow_absent: Bool) {
  spec was = old self
  spec does_nothing = was.is_closed or was.is_empty_runoff()
  claim succeeds == (does_nothing or allow_absent or not was.has_absent_judge())
  claim if fails or does_nothing { self == was } else { was.ends_vote(self) }

  if @is_closed or @is_empty_runoff() { return }
  if not allow_absent and @has_absent_judge() { fail Refusal.judges_absent }

  if @stage is :first and @election.wants_runoff {
    contenders = count.contenders(@election, @ballots)
    if contenders.size >= 2 and @election.voters_in(:runoff(contenders)) >= min_runoff_voters {
      @stage = :runoff(contenders)
      @first_has_voted = replace(edit @has_voted, List.filled(@election.judges.size, false))
      @first_ballots = replace(edit @ballots, [])
      return
    }
  }

  @is_closed = true
}

// This is the only way for another module to see a ballot, apart from `to_file`, which package.stet
// keeps for storage.
pub fn BallotBox.ballots_to_count(self, stage: Stage = :first) -> List<Ranking> {
  proved require stage is :first or stage == @stage
  claim succeeds == @is_closed
  claim if succeeds {
    result == if stage == @stage { @ballots } else { @first_ballots }
  }

  if not @is_closed { fail Refusal.still_open }
  if stage == @stage { @ballots } else { @first_ballots }
}

// Whether one save could have put `next` in this box's place. This works out which change that
// would have been, and makes it on a copy.
pub fn BallotBox.is_one_save_before(self, next: BallotBox) -> Bool {
  claim if result { @may_become(next) }

  var box = copy self
  {
    if first_difference(@election.judges, next.election.judges) is some(seat) {
      book = next.election.judges[seat].conflicts.last() else return false
      if book >= @election.books.size { return false }
      box.declare(seat, book)
    } else if next.is_closed or next.stage != @stage {
      box.close(allow_absent: true)
    } else {
      seat = first_difference(@has_voted, next.has_voted) else return false
      place = first_difference(@ballots, next.ballots) else @ballots.size
      box.cast(seat, next.ballots.get(place) else return false)
    }
  } catch _ {
    return false
  }

  box != self and box == next
}

// This only looks at the positions that both lists have.
fn first_difference<T: Equal>(one: [T], other: [T]) -> Size? {
  for at in 0..min(one.size, other.size) {
    if one[at] != other[at] { return at }
  }

  none
}
