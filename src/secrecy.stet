// Proofs that an open box tells nothing of its ballots. Each takes two boxes that look alike, and
// does the same to both. Nothing calls these.
import ./ballot_box { BallotBox, Refusal }
import ./election { BadRanking, Book, Ranking, Seat, TooFewBooksLeft }
import ./report

// They may hold any ballots at all, from either vote.
spec fn look_alike(one: BallotBox, other: BallotBox) -> Bool {
  one.election == other.election
    and one.has_voted == other.has_voted
    and one.is_closed == other.is_closed
    and one.stage == other.stage
}

pub proof fn status_hides_ballots(one: BallotBox, other: BallotBox) {
  require look_alike(one, other)
  claim report.status(one) == report.status(other)
}

type Step = vote(Seat, Ranking) | declare(Seat, Book) | close(allow_absent: Bool) | count
type Reply = done | refused(Refusal) | bad_ranking(BadRanking) | too_few_books

// A refusal could give a ballot away too, as "that ranking is already in the box" would. All that
// may ever set the boxes apart is which books are contenders, once their first votes have closed.
pub fn refusals_hide_ballots(
  take one: BallotBox,
  take other: BallotBox,
  step: Step,
) -> ProofOnly<Bool> fails nothing {
  proved require look_alike(one, other)
  claim result

  spec may_part = step is :close(_) and one.would_name_other_contenders_than(other)
  (first, second) = (reply(edit one, step), reply(edit other, step))
  proof_only(first == second and (look_alike(one, other) or (may_part and first is :done)))
}

fn reply(edit box: BallotBox, step: Step) -> Reply {
  {
    match step {
      :vote(seat, ranking) => if seat < box.has_voted.size { box.cast(seat, ranking) }
      :declare(seat, book) => if seat < box.has_voted.size and book < box.election.books.size {
        box.declare(seat, book)
      }
      :close(allow_absent) => box.close(allow_absent)
      :count => _ = box.ballots_to_count()
    }
  } catch failure {
    return match failure {
      Refusal(refusal) => :refused(refusal)
      BadRanking(fault) => :bad_ranking(fault)
      TooFewBooksLeft(_) => :too_few_books
    }
  }

  :done
}
