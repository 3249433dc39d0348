// The judges, commands and model from which tests draw elections for `samples.prize_file`.
import server/scenarios { CommandResult, run_command }
import ../ballot_box { BallotBox }
import ../main { files_in, vote_as }

pub table Voter | typed: Str | books: Size {
  ann           | "Ann"      | 3  // She can't rank Dune, which is the last.
  bo            | "Bo"       | 4
  chloe         | "Chloé"    | 4
}

// Any number stands for one of the rankings that this judge may cast.
pub fn Voter.ranking(self, pick: u8) -> (Int, Int) {
  first = Int(pick) % @books
  (first, (first + 1 + Int(pick) / @books % (@books - 1)) % @books)
}

pub type Step = close(allow_absent: Bool) | status | count

pub fn Step.command(self, box: Str) -> Text {
  match self {
    :close(allow_absent) => "close {box}" + if allow_absent { " --allow-absent" } else { "" }
    :status => "status {box}"
    :count => "count {box}"
  }
}

// The model: a plain list of who voted what, which the program must never keep.
pub data Journal { votes: List<(Voter, (Int, Int))> = [], is_closed: Bool = false }

pub fn Journal.vote(edit self, voter: Voter, pick: u8, box: Str) -> CommandResult {
  (first, second) = voter.ranking(pick)
  is_accepted = not @is_closed and not @votes.any(((earlier, _)) => earlier == voter)
  if is_accepted { @votes.push((voter, (first, second))) }

  reply = vote_as(voter.typed, "{first + 1} {second + 1}", box)
  expect (reply.exit_code == 0) == is_accepted
  reply
}

pub fn Journal.step(edit self, step: Step, box: Str) -> CommandResult {
  if step is :close(allow_absent) and (allow_absent or @votes.size == 3) { @is_closed = true }

  reply = run_command(step.command(box))
  expect (reply.exit_code == 0) == (@is_closed or step is :status)
  reply
}

pub fn Journal.check_saved(self, folder: Str) {
  [(_, contents)] = files_in(folder) else panic("the folder should hold one file")
  var box = BallotBox.from_file(contents) else panic("the box should be readable")
  expect box.is_closed == @is_closed
  expect box.has_voted == Voter.all.map(judge => @votes.any(((voter, _)) => voter == judge))
  box.close(allow_absent: true)
  expect box.ballots_to_count().map(ballot => (Int(ballot[0]), Int(ballot[1])))
    == @votes.map(((_, ranking)) => ranking).sorted()
}
