// What one save may do to a box. This is only for claims, and is written apart from the box's
// operations so that it can check them.
part of ballot_box

// There are three kinds of save. Each erases the old file, so a closed box is never saved again,
// even unchanged.
pub spec fn BallotBox.may_become(self, next: BallotBox) -> Bool {
  not @is_closed and (@gains_some_vote(next) or @gains_some_conflict(next) or @ends_vote(next))
}

spec fn BallotBox.gains_some_vote(self, next: BallotBox) -> Bool {
  any seat in 0..@has_voted.size {
    any ranking in next.ballots { @gains_vote(next, seat, ranking) }
  }
}

spec fn BallotBox.gains_some_conflict(self, next: BallotBox) -> Bool {
  any seat, _ in @election.judges {
    any book, _ in @election.books { @gains_conflict(next, seat, book) }
  }
}

// Whether `next` is this box with just this judge's mark and this ranking added, which the judge
// was entitled to cast.
pub spec fn BallotBox.gains_vote(self, next: BallotBox, seat: Int, ranking: Ranking) -> Bool {
  0 <= seat < @has_voted.size
    and not @has_voted[seat]
    and @stage.admits(@election.judges[seat])
    and @election.allows(@stage, @election.judges[seat], ranking)
    and not @is_closed
    and not next.is_closed
    and @is_in_same_vote_as(next)
    and next.has_voted == @has_voted.with_item_at(seat, true)
    and is_permutation(next.ballots, @ballots + [ranking])
}

// Whether `next` is this box with just this conflict added, in the first vote and before this judge
// has voted.
pub spec fn BallotBox.gains_conflict(self, next: BallotBox, seat: Int, book: Book) -> Bool {
  @election.gains_conflict(next.election, seat, book)
    and not @has_voted[seat]
    and @stage is :first
    and next.stage is :first
    and not @is_closed
    and not next.is_closed
    and next.has_voted == @has_voted
    and next.ballots == @ballots
}

// Whether `next` is this box with its vote ended, and no mark or ballot added or lost.
pub spec fn BallotBox.ends_vote(self, next: BallotBox) -> Bool {
  if @is_runoff_due() {
    @sets_aside_vote(next)
      and next.stage is :runoff(contenders)
      and contenders == count.possible_winners(@election, @ballots)
  } else {
    @is_in_same_vote_as(next)
      and next.is_closed
      and next.has_voted == @has_voted
      and next.ballots == @ballots
      and (@stage is :first or not @ballots.is_empty())
  }
}

spec fn BallotBox.is_runoff_due(self) -> Bool {
  books = count.possible_winners(@election, @ballots)
  @stage is :first
    and @election.wants_runoff
    and books.size >= 2
    and @election.judges.count(judge => not judge.conflicts.any(book => books.has(book))) >= 3
}

// Whether `next` keeps this first vote as it is, and is open for a runoff in which nobody has
// voted.
spec fn BallotBox.sets_aside_vote(self, next: BallotBox) -> Bool {
  @stage is :first
    and next.election == @election
    and next.first_has_voted == @has_voted
    and next.first_ballots == @ballots
    and next.is_empty_runoff()
    and not next.is_closed
}

pub spec fn BallotBox.is_in_same_vote_as(self, next: BallotBox) -> Bool {
  next.election == @election
    and next.stage == @stage
    and next.first_has_voted == @first_has_voted
    and next.first_ballots == @first_ballots
}
