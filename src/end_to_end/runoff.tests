// When a runoff is held, and what it shows and keeps.
import server/scenarios { CommandResult, check_all_or_nothing, check_concurrent, run_command }
import ../main {
  files_in, fill_disk, open_other_runoff, vote_as, with_box, with_machine, with_moor_box,
  with_runoff,
}
import ../samples { holt_file, moor_file }
import ./journal { Step }
import ./messages { declared, receipt, refused }

const moor_rules = """
  Each ballot ranks 1 book.
  In a tie for last, the book that's latest in this order goes out:
    Coast
    Amber
    Birch
  If that order could decide the prize, there's a runoff.
  """

test "a runoff is held when the tie order could decide the prize" with scenarios {
  made = """
    The Moor Prize
    Voting is open. Judges who have voted: 0 of 4.

    Shortlist
      1  Amber
      2  Birch
      3  Coast

    Judges
      Ann  not voted
      Bo   not voted
      Cy   not voted  conflict: Amber
      Di   not voted

    {moor_rules}

    """
  counted = """
    The Moor Prize
    Voting is closed. Judges who have voted: 2 of 4.

    {moor_rules}
    Cy declared a conflict, so couldn't rank Amber.

    Round 1
      1  Amber
      1  Coast
      0  Birch
    Out: Birch

    Round 2
      1  Amber
      1  Coast
    Out: Amber, by the tie order (tied: Amber; Coast)

    Round 3
      1  Coast
      1  (no book left on the ballot)
    Ahead: Coast

    Runoff: Amber; Coast
    Judges who have voted: 1 of 3.
    Cy sat out.

    Runoff round 1
      1  Amber
      0  Coast
    Winner: Amber

    """
  with_machine(moor_file, () => {
    expect run_command("init box election.json") == CommandResult { stdout: made }
    expect vote_as("Ann", "1\n") == receipt("Ann")
    expect vote_as("Bo", "3\n") == receipt("Bo")
    for command in [
      "close box --allow-absent",
      "close box --allow-absent",
      "close box",
      "status box",
    ] {
      expect run_command(command) == CommandResult { stdout: messages.runoff_status }
    }

    expect vote_as("Cy", "3 1\n") == refused(messages.sits_out)
    expect vote_as("Di", "1 2\n") == refused("the ranking has a book that isn't in the runoff")
    expect vote_as("Di", "1 3\n") == receipt("Di")
    expect run_command("count box") == refused(messages.still_open)
    expect run_command("close box") == refused(messages.judges_absent)

    for command in ["close box --allow-absent", "close box", "count box"] {
      expect run_command(command) == CommandResult { stdout: counted }
    }

    expect vote_as("Ann", "1 3") == refused(messages.closed)
    expect run_command("status box").stdout
      == messages.runoff_status
        .replace("open. Judges who have voted: 0", "closed. Judges who have voted: 1")
        .replace("Di   not voted", "Di   voted")
  })
}

test "with one contender, the count is printed at once" with scenarios {
  with_moor_box(choice_of_bo: "1", () => {
    closed = run_command("close box --allow-absent")
    expect closed.stdout.ends_with("  0  Coast\nWinner: Amber\n")
      and run_command("count box") == closed
  })
}

test "a runoff that was asked for isn't held if countback gives one winner under every tie order"
    with scenarios {
  rules = """
    Each ballot ranks 2 books.
    In a tie for last, the book with fewer votes in the latest round where they differed
    goes out. If they never differed, the one that's latest in this order does:
      Coast
      Amber
      Birch
    If that order could decide the prize, there's a runoff.
    """
  made = """
    The Holt Prize
    Voting is open. Judges who have voted: 0 of 4.

    Shortlist
      1  Amber
      2  Birch
      3  Coast

    Judges
      Ann  not voted
      Bo   not voted
      Cy   not voted
      Di   not voted

    {rules}

    """
  counted = """
    The Holt Prize
    Voting is closed. Judges who have voted: 4 of 4.

    {rules}

    Round 1
      2  Birch
      1  Amber
      1  Coast
    Out: Amber, by the tie order (tied: Amber; Coast)

    Round 2
      2  Birch
      2  Coast
    Out: Coast, by earlier rounds (tied: Birch; Coast)

    Round 3
      2  Birch
      2  (no book left on the ballot)
    Winner: Birch

    """
  with_machine(holt_file, () => {
    expect run_command("init box election.json") == CommandResult { stdout: made }
    for (judge, ranking) in [("Ann", "2 1\n"), ("Bo", "1 3\n"), ("Cy", "3 1\n")] {
      expect vote_as(judge, ranking) == receipt(judge)
    }

    expect run_command("close box") == refused(messages.judges_absent)
    expect vote_as("Di", "2 3\n") == receipt("Di")
    expect run_command("close box") == CommandResult { stdout: counted }
  })
}

test "with too few judges for a runoff, the tie order stands" with scenarios {
  with_moor_box(moor_file.replace(`"Di"`, `"Di", "conflicts": ["Coast"]`), () => {
    closed = run_command("close box --allow-absent")
    expect closed.stdout.ends_with("Winner: Coast\n\nToo few judges for a runoff: Amber; Coast\n")
    expect run_command("count box") == closed and run_command("close box") == closed
    expect run_command("status box").stdout.contains("Voting is closed.")
    expect vote_as("Ann", "1 3") == refused(messages.closed)
  })
}

test "a conflict with a book that's out keeps nobody from the runoff, and isn't shown"
    with scenarios {
  file = moor_file
    .replace(`["Amber"]`, `["Birch", "Amber"]`)
    .replace(`"Di"`, `"Di", "conflicts": ["Birch"]`)
  with_moor_box(file, () => {
    expect run_command("close box --allow-absent").stdout == messages.runoff_status
    expect vote_as("Di", "3 1").exit_code == 0
  })
}

test "whatever fails, a runoff opens, takes a vote and closes whole or not at all" with scenarios {
  commands = ["close box --allow-absent", "vote box Di", "close box --allow-absent"]
  at = each(0..3)
  with_moor_box(() => {
    for done in commands[..at] { expect run_command(done, input: "3 1").exit_code == 0 }
    check_all_or_nothing(commands[at], input: "3 1", reads: ["status box", "count box"])
  })
}

test "repeating an interrupted close never skips the runoff" with scenarios {
  with_moor_box(() => {
    _ = simulate(() => run_command("close box --allow-absent"))
    expect run_command("close box --allow-absent").stdout == messages.runoff_status

    fill_disk()
    expect run_command("close box --allow-absent")
      == CommandResult { stdout: messages.runoff_status }
  })
}

test "once the contenders have been seen, a power cut can't reopen the first vote" with scenarios {
  with_moor_box(() => {
    seen = simulate(() => run_command("close box --allow-absent")).stdout
    scenarios.power_loss()
    if not seen.is_empty() {
      expect run_command("status box").stdout == messages.runoff_status
    }
  })
}

test "commands at once act as if they took turns, as a runoff opens and during it" with scenarios {
  (is_open, ranking) = each((false, "1"), (true, "1 3"))
  other = each("vote box Ann", "vote box Di", "close box --allow-absent")
  with_moor_box(() => {
    if is_open { _ = run_command("close box --allow-absent") }
    check_concurrent(
      "vote box Di",
      other,
      busy: [messages.in_use],
      first_input: ranking,
      second_input: "3 1",
    )
  })
}

test "the files don't show the order of either vote, or which two ballots are one judge's"
    with scenarios {
  with_runoff(() => {
    _ = vote_as("Ann", "1 3")
    _ = simulate(() => vote_as("Bo", "3 1"))
    _ = vote_as("Bo", "3 1")

    // In that box both judges kept to their first choices, and in this one both change their minds.
    _ = open_other_runoff([("Bo", "1"), ("Ann", "3")])
    _ = vote_as("Bo", "3 1", "other")
    _ = vote_as("Ann", "1 3", "other")
    expect files_in("box").size == 1 and files_in("box") == files_in("other")
  })
}

test "until the runoff closes, nothing shows how its books stood, or how they stand"
    with scenarios {
  // Amber and Coast start level in one box. In the other, Amber has to catch up by a transfer.
  file = moor_file.replace(`"places": 1`, `"places": 2`)
  with_box(file, () => {
    for (judge, ranking) in [("Ann", "1 2"), ("Bo", "1 3"), ("Cy", "3 2"), ("Di", "3 1")] {
      _ = vote_as(judge, ranking)
    }

    opened = open_other_runoff([("Ann", "1 3"), ("Bo", "2 1"), ("Cy", "3 2"), ("Di", "3 2")])
    expect opened.stdout.contains("The runoff is open")
    expect run_command("close box") == opened
    expect vote_as("Di", "1 3") == vote_as("Di", "3 1", "other")
    for step in [Step.status, :count, :close(false)] {
      expect run_command(step.command("box")) == run_command(step.command("other"))
    }
  })
}
