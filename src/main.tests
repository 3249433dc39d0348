// These tests run the real main on a simulated machine.
import server/scenarios { CommandResult, check_all_or_nothing, check_concurrent, run_command }
import ./samples { prize_file }

fn with_machine(scene: fn()) {
  scenarios.run(main, autostart: false, files: [("prize.json", prize_file)], scene)
}

fn with_box(scene: fn()) {
  with_machine(() => {
    expect run_command("init box prize.json").exit_code == 0
    scene()
  })
}

fn refused(message: Str) -> CommandResult {
  CommandResult { exit_code: 1, stderr: "ballotbox: {message}\n" }
}

test "status shows the shortlist, the attendance and the rules" with scenarios {
  expected = """
    The Prize
    Voting is open. Judges who have voted: 0 of 3.

    Shortlist
      1  Amber
      2  Birch
      3  Coast
      4  Dune

    Judges
      Ann    not voted  conflict: Dune
      Bo     not voted
      Chloé  not voted

    Each ballot ranks 2 books.
    In a tie for last, the book with fewer votes in the latest round where they differed
    goes out. If they never differed, the one that's latest in this order does:
      Coast
      Amber
      Dune
      Birch

    """
  with_box(() => {
    // The box has its own copy of the rules, so this comes too late.
    scenarios.write_file("prize.json", prize_file.replace("countback", "order"))
    expect run_command("init box prize.json") == refused("that folder already holds a box")
    expect run_command("status box") == CommandResult { stdout: expected }
  })
}

test "a bad election file makes no box" with scenarios {
  with_machine(() => {
    scenarios.write_file("bad.json", prize_file.replace("2", "4"))
    expect run_command("init box bad.json") == refused("places is 4, but Ann may only rank 3")
    expect run_command("status box") == refused(`"box": no such file or folder`)
    expect run_command("init box").exit_code == 2
  })
}

test "whatever interrupts init, running it again leaves a whole box" with scenarios {
  with_machine(() => {
    _ = simulate(() => run_command("init box prize.json"))
    _ = run_command("init box prize.json")
    expect run_command("status box") == run_command("init other prize.json")
  })
}
