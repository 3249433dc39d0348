// The text that the commands print.
import unicode
import ./ballot_box { BallotBox }
import ./count { Outcome, Round }
import ./election { Book, Election, Judge, Stage }

// What came after the first vote's count.
pub type Sequel = nothing | too_few_judges(contenders: List<Book>) | runoff(List<Round>)

pub fn status(box: BallotBox) -> Text {
  (election, stage) = (box.election, box.stage)
  state = if box.is_closed { "closed" } else { "open" }
  (subject, heading) = match stage {
    :first => ("Voting", "Shortlist")
    :runoff(_) => ("The runoff", "Runoff")
  }

  books = election.books_in(stage).map(book => row(["{book + 1}", election.books[book]]))
  var panel = List<List<Text>>()
  for seat, judge in election.judges {
    var cells = row([judge.name, attendance(stage, judge, box.has_voted[seat])])
    conflicts = judge.conflicts.filter(book => stage.has(book))
    if not conflicts.is_empty() { cells.push("conflict: {titles(election, conflicts)}") }

    panel.push(cells)
  }

  [
    "{election.title}\n{subject} is {state}. {turnout(election, stage, box.has_voted)}\n",
    "{heading}\n{unicode.format_table(books, [:left, :right])}",
    "Judges\n{unicode.format_table(panel, [])}",
    rules(election, stage),
  ].join("\n")
}

fn attendance(stage: Stage, judge: Judge, has_voted: Bool) -> Str {
  if not stage.admits(judge) { "sits out" } else if has_voted { "voted" } else { "not voted" }
}

pub fn receipt(judge: Judge) -> Text { "{judge.name}'s ballot is in the box.\n" }

pub fn declaration(judge: Judge, title: Str) -> Text {
  "{judge.name} has declared a conflict with {title}.\n"
}

pub fn result(box: BallotBox, first: [Round], sequel: Sequel) -> Text {
  election = box.election
  first_turnout = turnout(election, :first, box.first_attendance())
  var text = "{election.title}\nVoting is closed. {first_turnout}\n\n"
  text.add(rules(election, :first))
  for judge in election.judges {
    if judge.conflicts.is_empty() { continue }
    text.add(
      "{judge.name} declared a conflict, so couldn't rank {titles(election, judge.conflicts)}.\n"
    )
  }

  if first.is_empty() { text.add("\nNobody voted, so there's no winner.\n") }
  text.add(
    each_round(election, first, "Round", if sequel is :runoff(_) { "Ahead" } else { "Winner" })
  )
  text + match sequel {
    :nothing => ""
    :too_few_judges(contenders) => "\nToo few judges for a runoff: {titles(election, contenders)}\n"
    :runoff(rounds) => runoff_result(box, rounds)
  }
}

fn runoff_result(box: BallotBox, rounds: [Round]) -> Text {
  (election, stage) = (box.election, box.stage)
  var text = "\nRunoff: {titles(election, election.books_in(stage))}\n"
  text.add("{turnout(election, stage, box.has_voted)}\n")
  for judge in election.judges {
    if not stage.admits(judge) { text.add("{judge.name} sat out.\n") }
  }

  text + each_round(election, rounds, "Runoff round", "Winner")
}

fn each_round(election: Election, rounds: [Round], heading: Str, top_label: Str) -> Text {
  var text = ""
  for index, round in rounds {
    text.add("\n{heading} {index + 1}\n{scores(election, round)}")
    text.add("{verdict(election, round.outcome, top_label)}\n")
  }

  text
}

fn scores(election: Election, round: Round) -> Text {
  by_votes = round.standing.sorted_by(book => -round.votes[book])
  var rows = by_votes.map(book => row(["{round.votes[book]}", election.books[book]]))
  if round.exhausted > 0 {
    rows.push(row(["{round.exhausted}", "(no book left on the ballot)"]))
  }

  unicode.format_table(rows, [:left, :right])
}

fn verdict(election: Election, outcome: Outcome, top_label: Str) -> Text {
  match outcome {
    :won(book) => "{top_label}: {election.books[book]}"
    :eliminated(book, tie) => "Out: {election.books[book]}" + match tie {
      none => ""
      some(:by_countback(tied)) => ", by earlier rounds (tied: {titles(election, tied)})"
      some(:by_order(tied)) => ", by the tie order (tied: {titles(election, tied)})"
      some(:by_both(tied, still_tied)) => ", by earlier rounds (tied: {titles(election, tied)})"
        + " and then the tie order (still tied: {titles(election, still_tied)})"
    }
  }
}

fn turnout(election: Election, stage: Stage, has_voted: [Bool]) -> Text {
  "Judges who have voted: {has_voted.count(voted => voted)} of {election.voters_in(stage)}."
}

fn rules(election: Election, stage: Stage) -> Text {
  tie_rule = match election.tie_rule {
    :order => "the book that's latest in this order goes out"
    :countback => "the book with fewer votes in the latest round where they differed\n"
      + "goes out. If they never differed, the one that's latest in this order does"
  }

  listed = election.tie_order.filter(book => stage.has(book))
  order = listed.map(book => "  {election.books[book]}\n").join("")
  promise = if election.wants_runoff and stage is :first {
    "If that order could decide the prize, there's a runoff.\n"
  } else {
    ""
  }

  "Each ballot ranks {election.places_in(stage).with_noun("book", "books")}.\n"
    + "In a tie for last, {tie_rule}:\n{order}{promise}"
}

// Titles often have commas in them.
fn titles(election: Election, books: [Book]) -> Text {
  books.map(book => election.books[book]).join("; ")
}

// The empty first cell indents the table.
fn row(cells: [Text]) -> List<Text> { [""] + cells }
