// Declaring a conflict after the box has been made.
import server/scenarios { CommandResult, check_all_or_nothing, check_concurrent, run_command }
import ../main {
  copy_box, files_in, fill_disk, make_box, vote_as, with_box, with_machine, with_moor_box,
  with_runoff,
}
import ../samples { dale_file, moor_file, prize_file, weir_file }
import ./journal { Voter }
import ./messages { declared, receipt, refused }

test "a judge declares a conflict after the box is made" with scenarios {
  rules = """
    Each ballot ranks 2 books.
    In a tie for last, the book that's latest in this order goes out:
      Coast
      Amber
      Dry Stone
      Birch
    """
  made = """
    The Dale Prize
    Voting is open. Judges who have voted: 0 of 3.

    Shortlist
      1  Amber
      2  Birch
      3  Coast
      4  Dry Stone

    Judges
      Ann  not voted
      Bo   not voted
      Cy   not voted  conflict: Coast

    {rules}

    """
  counted = """
    The Dale Prize
    Voting is closed. Judges who have voted: 1 of 3.

    {rules}
    Cy declared a conflict, so couldn't rank Coast; Birch.

    Round 1
      1  Birch
      0  Amber
      0  Coast
      0  Dry Stone
    Winner: Birch

    """
  with_machine(dale_file, () => {
    expect run_command("init box election.json") == CommandResult { stdout: made }
    expect vote_as("Ann", "2 1\n") == receipt("Ann")
    expect run_command("declare box cy Birch") == declared("Cy", "Birch")
    expect run_command("declare box Cy 'Dry Stone'")
      == refused("this judge would have too few books left to fill a ballot")
    expect vote_as("Cy", "2 1\n") == refused(messages.ranks_conflict)
    expect run_command("status box") == CommandResult {
      stdout: made
        .replace("0 of 3", "1 of 3")
        .replace("Ann  not voted", "Ann  voted")
        .replace("conflict: Coast", "conflict: Coast; Birch"),
    }

    expect run_command("close box --allow-absent") == CommandResult { stdout: counted }
    expect run_command("declare box Bo Amber") == refused(messages.closed)
  })
}

test "a declaration needs a known judge and a known title" with scenarios {
  with_box(() => {
    before = files_in("box")
    expect run_command("declare box Zed Amber") == refused(messages.unknown_judge)
    for title in ["Zinc", "Ambér", "'Am ber'", "Amb", "1", "''"] {
      expect run_command("declare box Bo {title}") == refused(messages.unknown_title)
    }

    expect run_command("declare box Bo").exit_code == 2
    expect run_command("declare box Bo Amber Birch").exit_code == 2
    expect files_in("box") == before
  })
}

test "a title is found however it's capitalized, padded or encoded, and printed as it's listed"
    with scenarios {
  with_machine(weir_file, () => {
    made = run_command("init box election.json").stdout
    expect run_command("declare box Ann Caf\u{e9}") == declared("Ann", "Cafe\u{301}")
    expect run_command("declare box Bo Undertow") == declared("Bo", "Undertow ")
    expect run_command("declare box Bo ' dry STONE'") == declared("Bo", "Dry Stone")
    expect run_command("declare box Bo 'DRY stone '") == declared("Bo", "Dry Stone")
    expect run_command("declare box Cy Cafe") == refused(messages.unknown_title)
    expect vote_as("Ann", "4 1\n") == refused(messages.ranks_conflict)
    expect run_command("status box").stdout
      == made
        .replace("Ann  not voted", "Ann  not voted  conflict: Cafe\u{301}")
        .replace("Bo   not voted", "Bo   not voted  conflict: Undertow ; Dry Stone")
  })
}

test "a title that looks like an option can be declared after --" with scenarios {
  with_box(prize_file.replace("Amber", "-Amber-"), () => {
    expect run_command("declare box Bo -- -Amber-") == declared("Bo", "-Amber-")
  })
}

test "declaring again saves nothing, so it works on a full disk" with scenarios {
  has_voted = each(false, true)
  with_box(() => {
    expect run_command("declare box Ann Amber") == declared("Ann", "Amber")
    if has_voted { expect vote_as("Ann", "3 2").exit_code == 0 }
    before = files_in("box")
    fill_disk()
    for title in ["Amber", "Dune"] {
      expect run_command("declare box Ann {title}") == declared("Ann", title)
    }

    expect files_in("box") == before
  })
}

test "a judge who has voted is refused a new conflict, whatever their ballot says" with scenarios {
  ranking = each("1 2", "2 1", "3 4")
  with_box(() => {
    _ = vote_as("Bo", ranking)
    before = files_in("box")
    expect run_command("declare box Bo Amber")
      == refused("this judge has already voted, so it's too late to declare a conflict")
    expect files_in("box") == before
  })
}

test "nothing can be declared during a runoff or after it" with scenarios {
  command = each("declare box Di Amber", "declare box Di Birch", "declare box Cy Amber")
  with_runoff(() => {
    before = files_in("box")
    expect run_command(command)
      == refused("the first vote has closed, so it's too late to declare a conflict")
    expect files_in("box") == before

    _ = vote_as("Di", "1 3")
    _ = run_command("close box --allow-absent")
    expect run_command(command) == refused(messages.closed)
  })
}

test "a declared conflict keeps a judge from the runoff, and may leave too few for one"
    with scenarios {
  with_moor_box(moor_file.replace(`, "conflicts": ["Amber"]`, ""), () => {
    expect run_command("declare box Cy Amber") == declared("Cy", "Amber")
    copy_box("box", "other", is_link: false)
    expect run_command("close box --allow-absent").stdout == messages.runoff_status

    expect run_command("declare other Di Coast") == declared("Di", "Coast")
    expect run_command("close other --allow-absent").stdout
      .ends_with("Too few judges for a runoff: Amber; Coast\n")
  })
}

test "whatever fails, a declaration is saved whole or not at all" with scenarios {
  with_box(() => {
    _ = vote_as("Ann", "3 2")
    check_all_or_nothing("declare box Bo Amber", reads: ["status box"])
  })
}

test "a confirmed declaration outlasts a power cut, and the files don't show when it was made"
    with scenarios {
  with_box(() => {
    _ = vote_as("Ann", "3 2")
    is_confirmed = simulate(() => run_command("declare box Bo Amber")) == declared("Bo", "Amber")
    if not is_confirmed { expect run_command("declare box Bo Amber").exit_code == 0 }
    scenarios.power_loss()
    expect run_command("status box").exit_code == 0

    make_box("other")
    _ = run_command("declare other Bo Amber")
    _ = vote_as("Ann", "3 2", "other")
    expect files_in("box").size == 1 and files_in("box") == files_in("other")
  })
}

test "a declaration and another command at once act as if they took turns" with scenarios {
  other = each(
    "vote box Ann",
    "vote box Bo",
    "declare box Ann Amber",
    "declare box Ann Birch",  // She can only spare one of the two.
    "declare box Bo Birch",
    "close box --allow-absent",
  )
  with_box(() => {
    check_concurrent("declare box Ann Amber", other, busy: [messages.in_use], second_input: "1 2")
  })
}

const prize_titles: List<Text> = ["Amber", "Birch", "Coast", "Dune"]

type PrizeBook = Int where 0 <= it <= 3
type Act = vote(pick: u8) | declare(PrizeBook)
type Acts = List<(Voter, Act)> where it.size <= 10

// The election file, with these conflicts for each seat.
fn prize_file_with(conflicts: [List<Int>]) -> Text {
  var file = prize_file.replace(`, "conflicts": ["Dune"]`, "")
  for voter in Voter.all {
    titles = conflicts[Int(voter)].map(book => "\"{prize_titles[book]}\"").join(", ")
    file = file.replace("\"{voter.typed}\"", "\"{voter.typed}\", \"conflicts\": [{titles}]")
  }

  file
}

test "votes and declarations leave the box that a file with those conflicts would have" (acts: Acts)
    with scenarios {
  with_box(() => {
    var conflicts: List<List<Int>> = [[3], [], []], votes = List<(Voter, Text)>()
    for (voter, act) in acts {
      edit barred = conflicts[Int(voter)]
      has_voted = votes.any(((earlier, _)) => earlier == voter)
      match act {
        :vote(pick) => {
          (first, second) = voter.ranking(pick)
          ranking = "{first + 1} {second + 1}"
          is_accepted = not has_voted and not barred.has(first) and not barred.has(second)
          expect (vote_as(voter.typed, ranking).exit_code == 0) == is_accepted
          if is_accepted { votes.push((voter, ranking)) }
        }
        :declare(book) => {
          is_accepted = barred.has(book) or (barred.size < 2 and not has_voted)
          reply = run_command("declare box {voter.typed} {prize_titles[book]}")
          expect (reply == declared(voter.typed, prize_titles[book])) == is_accepted
          if is_accepted { barred.push_unique(book) }
        }
      }
    }

    // This box would refuse any of those ballots that ranked a book against a later declaration.
    scenarios.write_file("amended.json", prize_file_with(conflicts))
    expect run_command("init other amended.json").exit_code == 0
    for (voter, ranking) in votes { expect vote_as(voter.typed, ranking, "other").exit_code == 0 }
    expect files_in("box") == files_in("other")
  })
}
