// Closing a box that has no runoff, and printing its count.
import server/scenarios { check_all_or_nothing, run_command }
import ../main { fill_disk, vote_as, with_box }
import ./messages { declared, refused }

test "closing prints each round, and there's no count before it or vote after it" with scenarios {
  rounds = """
    Ann declared a conflict, so couldn't rank Dune.

    Round 1
      1  Amber
      1  Birch
      1  Dune
      0  Coast
    Out: Coast

    Round 2
      1  Amber
      1  Birch
      1  Dune
    Out: Birch, by the tie order (tied: Amber; Birch; Dune)

    Round 3
      1  Amber
      1  Dune
      1  (no book left on the ballot)
    Out: Dune, by the tie order (tied: Amber; Dune)

    Round 4
      2  Amber
      1  (no book left on the ballot)
    Winner: Amber

    """
  with_box(() => {
    for (judge, ranking) in [("Ann", "2 3"), ("Bo", "4 1"), ("Chloé", "1 2")] {
      expect vote_as(judge, ranking).exit_code == 0
      expect run_command("count box") == refused(messages.still_open)
    }

    closed = run_command("close box")
    expect closed.exit_code == 0 and closed.stdout.ends_with(rounds)
    expect run_command("count box") == closed and run_command("close box") == closed
    expect vote_as("Ann", "1 2") == refused(messages.closed)
  })
}

test "closing without some judges has to be asked for" with scenarios {
  with_box(() => {
    expect run_command("close box") == refused(messages.judges_absent)
    expect run_command("close box --allow-absent").stdout.ends_with("there's no winner.\n")
    expect vote_as("Ann", "1 2") == refused(messages.closed)
  })
}

test "closing again just prints the count, so it works on a full disk" with scenarios {
  with_box(() => {
    _ = vote_as("Bo", "4 1")
    closed = run_command("close box --allow-absent")
    fill_disk()
    expect closed.exit_code == 0 and run_command("close box") == closed
  })
}

test "whatever fails, closing happens whole or not at all" with scenarios {
  with_box(() => {
    _ = vote_as("Bo", "4 1")
    check_all_or_nothing("close box --allow-absent", reads: ["status box", "count box"])
  })
}

test "once a count has been seen, a power cut can't reopen the box" with scenarios {
  with_box(() => {
    _ = vote_as("Bo", "4 1")
    seen = simulate(() => run_command("close box --allow-absent")).stdout
      + run_command("count box").stdout
    scenarios.power_loss()
    if not seen.is_empty() {
      expect vote_as("Ann", "1 2").stderr.contains(messages.closed)
    }
  })
}
