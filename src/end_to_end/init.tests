// Making a box from an election file.
import server/scenarios { CommandResult, run_command }
import ../main { with_box, with_machine }
import ../samples { holt_file, prize_file }
import ./messages { refused }

test "status shows the shortlist, the attendance and the rules" with scenarios {
  expected = """
    The Prize
    Voting is open. Judges who have voted: 0 of 3.

    Shortlist
      1  Amber
      2  Birch
      3  Coast
      4  Dune

    Judges
      Ann    not voted  conflict: Dune
      Bo     not voted
      Chloé  not voted

    Each ballot ranks 2 books.
    In a tie for last, the book with fewer votes in the latest round where they differed
    goes out. If they never differed, the one that's latest in this order does:
      Coast
      Amber
      Dune
      Birch

    """
  with_box(() => {
    // The box has its own copy of the rules, so this comes too late.
    scenarios.write_file("election.json", prize_file.replace("countback", "order"))
    expect run_command("init box election.json") == refused("that folder already holds a box")
    expect run_command("status box") == CommandResult { stdout: expected }
  })
}

test "a bad election file makes no box" with scenarios {
  with_machine(prize_file.replace("2", "4"), () => {
    expect run_command("init box election.json") == refused("places is 4, but Ann may only rank 3")
    expect run_command("status box") == refused(messages.no_folder)
    expect run_command("init box").exit_code == 2
  })
}

test "a tie order that leaves out a book makes no box" with scenarios {
  with_machine(holt_file.replace(`"Amber", "Birch"]`, `"Amber"]`), () => {
    expect run_command("init box election.json")
      == refused("tie_order has to list every book on the shortlist")
    expect run_command("status box") == refused(messages.no_folder)
  })
}

test "within the election file, titles have to match exactly" with scenarios {
  with_machine(prize_file.replace(`["Dune"]`, `["dune"]`), () => {
    expect run_command("init box election.json") == refused(`"dune" isn't on the shortlist`)
  })
}

test "whatever interrupts init, running it again leaves a whole box" with scenarios {
  with_machine(() => {
    _ = simulate(() => run_command("init box election.json"))
    _ = run_command("init box election.json")
    expect run_command("status box") == run_command("init other election.json")
  })
}
