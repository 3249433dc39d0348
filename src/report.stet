// The text that the commands print.
import unicode
import ./ballot_box { BallotBox }
import ./count { Outcome, Round }
import ./election { Book, Election, Judge }

pub fn status(box: BallotBox) -> Text {
  election = box.election
  state = if box.is_closed { "closed" } else { "open" }
  shortlist = election.all_books().map(book => row(["{book + 1}", election.books[book]]))
  var panel = List<List<Text>>()
  for seat, judge in election.judges {
    var cells = row([judge.name, if box.has_voted[seat] { "voted" } else { "not voted" }])
    if not judge.conflicts.is_empty() {
      cells.push("conflict: {titles(election, judge.conflicts)}")
    }

    panel.push(cells)
  }

  [
    "{election.title}\nVoting is {state}. {turnout(box)}\n",
    "Shortlist\n{unicode.format_table(shortlist, [:left, :right])}",
    "Judges\n{unicode.format_table(panel, [])}",
    rules(election),
  ].join("\n")
}

pub fn receipt(judge: Judge) -> Text { "{judge.name}'s ballot is in the box.\n" }

pub fn result(box: BallotBox, rounds: [Round]) -> Text {
  election = box.election
  var text = "{election.title}\nVoting is closed. {turnout(box)}\n\n{rules(election)}"
  for judge in election.judges {
    if judge.conflicts.is_empty() { continue }
    text.add(
      "{judge.name} declared a conflict, so couldn't rank {titles(election, judge.conflicts)}.\n"
    )
  }

  if rounds.is_empty() { text.add("\nNobody voted, so there's no winner.\n") }
  for index, round in rounds {
    text.add("\nRound {index + 1}\n{scores(election, round)}{verdict(election, round.outcome)}\n")
  }

  text
}

fn scores(election: Election, round: Round) -> Text {
  by_votes = round.standing.sorted_by(book => -round.votes[book])
  var rows = by_votes.map(book => row(["{round.votes[book]}", election.books[book]]))
  if round.exhausted > 0 {
    rows.push(row(["{round.exhausted}", "(no book left on the ballot)"]))
  }

  unicode.format_table(rows, [:left, :right])
}

fn verdict(election: Election, outcome: Outcome) -> Text {
  match outcome {
    :won(book) => "Winner: {election.books[book]}"
    :eliminated(book, tie) => "Out: {election.books[book]}" + match tie {
      none => ""
      some(:by_countback(tied)) => ", by earlier rounds (tied: {titles(election, tied)})"
      some(:by_order(tied)) => ", by the tie order (tied: {titles(election, tied)})"
      some(:by_both(tied, still_tied)) => ", by earlier rounds (tied: {titles(election, tied)})"
        + " and then the tie order (still tied: {titles(election, still_tied)})"
    }
  }
}

fn turnout(box: BallotBox) -> Text {
  "Judges who have voted: {box.has_voted.count(voted => voted)} of {box.has_voted.size}."
}

fn rules(election: Election) -> Text {
  tie_rule = match election.tie_rule {
    :order => "the book that's latest in this order goes out"
    :countback => "the book with fewer votes in the latest round where they differed\n"
      + "goes out. If they never differed, the one that's latest in this order does"
  }

  order = election.tie_order.map(book => "  {election.books[book]}\n").join("")
  "Each ballot ranks {election.places.with_noun("book", "books")}.\n"
    + "In a tie for last, {tie_rule}:\n{order}"
}

// Titles often have commas in them.
fn titles(election: Election, books: [Book]) -> Text {
  books.map(book => election.books[book]).join("; ")
}

// The empty first cell indents the table.
fn row(cells: [Text]) -> List<Text> { [""] + cells }
