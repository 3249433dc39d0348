// What follows from the box's rules, and the lemmas for its proofs.
part of ballot_box

// Each kind of save should already keep every mark and every ballot. This says so without looking
// at the kinds, so that a slip in one of them, or a fourth kind, can't lose a vote unnoticed.
pub proof fn no_save_loses_a_vote(box: BallotBox, saved: BallotBox) {
  require box.may_become(saved)

  claim box.sets_aside_vote(saved)
    or saved.stage == box.stage
      and saved.first_has_voted == box.first_has_voted
      and saved.first_ballots == box.first_ballots
      and (every seat, voted in box.has_voted {
        if voted { saved.has_voted.get(seat) == true }
      })
      and (every ballot in box.ballots {
        saved.ballots.count_of(ballot) >= box.ballots.count_of(ballot)
      })
}

// If a save closes the box without the runoff that was chosen, then any other tie order would have
// given the same winner, or fewer than three judges were clear of the books that could have won.
pub proof fn lot_never_decides(box: BallotBox, saved: BallotBox, redrawn: Election) {
  spec election = box.election

  require election.wants_runoff
    and box.may_become(saved)
    and saved.is_closed
    and saved.stage is :first
  require redrawn.books == election.books and redrawn.tie_rule == election.tie_rule

  spec books = count.possible_winners(election, saved.ballots)
  claim election.judges.count(judge => not judge.conflicts.any(book => books.has(book))) < 3
    or count.rounds(election, :first, saved.ballots).last()?.outcome
      == count.rounds(redrawn, :first, saved.ballots).last()?.outcome

  count.winner_under_is_counted(election, election, saved.ballots)
  count.winner_under_is_counted(election, redrawn, saved.ballots)
}

// A ballot is checked against its judge's conflicts only as it's cast. So if a save could give that
// judge another, their vote might count for a book that they had declared. Nor does any save take a
// conflict back, change who sits out a runoff, or touch any other rule.
pub proof fn conflicts_never_come_too_late(box: BallotBox, saved: BallotBox, seat: Seat) {
  require box.may_become(saved) and seat < box.election.judges.size

  claim box.election.has_same_rules_as(saved.election)
  claim every book in box.election.judges[seat].conflicts {
    saved.election.judges[seat].conflicts.has(book)
  }

  claim if saved.has_voted[seat] or saved.is_closed or saved.stage is :runoff(_) {
    saved.election.judges[seat] == box.election.judges[seat]
  }
}

// Saving and reading back loses nothing, so the checks on reading never refuse a sound box.
pub proof fn saved_box_reads_back(box: BallotBox) {
  claim if box.to_file() returns saved {
    if BallotBox.from_file(saved) returns found { found == box }
  }
}

// Boxes in which the same judges have cast the same rankings are saved as the same bytes, whatever
// the order of voting was and whoever cast which. Each vote's ballots are shuffled separately here,
// so nothing pairs a first ballot with a second.
pub proof fn history_leaves_no_trace(one: BallotBox, other: BallotBox) {
  require one.election == other.election and one.is_closed == other.is_closed
  require one.stage == other.stage and one.first_has_voted == other.first_has_voted
  require is_permutation(one.first_ballots, other.first_ballots)
  require one.has_voted == other.has_voted and is_permutation(one.ballots, other.ballots)
  claim one == other
  claim one.to_file() == other.to_file()

  sorted_all_through(one.ballots)
  permutation_sorted(one.ballots, other.ballots, (a, b) => a < b)
  sorted_all_through(one.first_ballots)
  permutation_sorted(one.first_ballots, other.first_ballots, (a, b) => a < b)
}

pub spec fn BallotBox.would_name_other_contenders_than(self, other: BallotBox) -> Bool {
  @election.wants_runoff
    and @stage is :first
    and count.possible_winners(@election, @ballots)
      != count.possible_winners(@election, other.ballots)
}

proof fn rankings_can_be_sorted(ballots: [Ranking]) {
  claim is_strict_weak_order(ballots, (a, b) => a < b)
}

proof fn sorted_all_through(ballots: [Ranking]) {
  require every i in 1..ballots.size { ballots[i - 1] <= ballots[i] }
  claim ballots.sorted((a, b) => a < b)
}
