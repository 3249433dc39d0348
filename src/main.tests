// Runs the real main on a simulated machine. The tests in end_to_end/ share these helpers.
import file_details
import sim
import server/scenarios { CommandResult, check_all_or_nothing, check_concurrent, run_command }
import ./end_to_end/journal { Journal, Step, Voter }
import ./end_to_end/messages { declared, receipt, refused }
import ./samples { holt_file, moor_file, prize_file }
import ./terminals { Tty }

// The machine has this election in election.json, and no box yet.
pub fn with_machine(election: Str = prize_file, scene: fn()) {
  scenarios.run(main, autostart: false, files: [("election.json", election)], scene)
}

// The folder "box" has a new box.
pub fn with_box(election: Str = prize_file, scene: fn()) {
  with_machine(election, () => {
    make_box("box")
    scene()
  })
}

// Ann and Bo have voted, and the first vote is still open.
pub fn with_moor_box(election: Str = moor_file, choice_of_bo: Str = "3", scene: fn()) {
  with_box(election, () => {
    expect vote_as("Ann", "1").exit_code == 0 and vote_as("Bo", choice_of_bo).exit_code == 0
    scene()
  })
}

pub fn with_runoff(scene: fn()) {
  with_moor_box(() => {
    expect run_command("close box --allow-absent").stdout == messages.runoff_status
    scene()
  })
}

pub const commands_on_a_box: List<Text> = [
  "vote box Ann",
  "declare box Ann Amber",
  "status box",
  "close box --allow-absent",
  "count box",
]

pub const commands_that_save: List<Text> = [
  "vote box Bo",
  "declare box Bo Amber",
  "close box --allow-absent",
]

pub fn make_box(folder: Str) {
  expect run_command("init {folder} election.json").exit_code == 0
}

pub fn vote_as(judge: Str, ranking: Str, box: Str = "box") -> CommandResult {
  run_command("vote {box} {judge}", input: ranking)
}

// Starts a judge's vote on a terminal, and waits until the paper shows this heading.
pub fn open_booth(judge: Str, heading: Str = "Shortlist") -> scenarios.HostProcess {
  process = scenarios.start_command("vote box {judge}", has_terminal: true)
  expect scenarios.becomes_true(1s, () => process.terminal_output().contains(heading))
  process
}

// Starts Bo's vote on a terminal, and ranks Birch and then Amber without confirming.
pub fn fill_in_paper() -> scenarios.HostProcess {
  process = open_booth("Bo")
  process.type_text("\x1b[B\r\x1b[A\r")
  expect scenarios.becomes_true(1s, () => process.terminal_output().contains("afterward"))
  process
}

// The window is 80 by 24.
pub fn screen_after(process: scenarios.HostProcess, keys: Str) -> Text {
  process.type_text(keys)
  expect process.wait_for_exit(1s) is none
  var tty = Tty(:modern)
  tty.catch_up(process.terminal_output())
  tty.screen()
}

// Casts the paper, and expects the judge to be told that it wasn't saved, for this reason.
pub fn cast_in_vain(process: scenarios.HostProcess, reason: Str) {
  process.type_text("y")
  expect process.wait_for_exit(1m) == 1
  expect process.terminal_output().contains("this judge hasn't voted: {reason}")
}

// Returns the name and the contents of every file in a folder.
pub fn files_in(folder: Str) -> List<(Text, List<u8>)> {
  scenarios.main_host().run_function(() => {
    io.list_names("./{folder}").map(name => (name, io.read("./{folder}/{name}")))
  })
}

pub fn names_in(folder: Str) -> List<Text> {
  scenarios.main_host().run_function(() => io.list_names("./{folder}"))
}

// Returns what's in the box's file.
pub fn box_bytes() -> List<u8> {
  scenarios.read_file_bytes("box/ballot-box") else panic("there should be a box")
}

// Gives one folder the other's box, as `cp -al` would, or else `cp -a`.
pub fn copy_box(from: Str, to: Str, is_link: Bool) {
  scenarios.main_host().run_function(() => {
    (original, duplicate): (Path, Path) = ("./{from}/ballot-box", "./{to}/ballot-box")
    io.make_folders("./{to}")
    io.remove(duplicate)
    if is_link {
      file_details.make_hard_link(original, duplicate)
    } else {
      io.copy_file(original, duplicate)
    }
  })
}

pub fn remove_folder(folder: Str) {
  scenarios.main_host().run_function(() => io.remove_tree("./{folder}"))
}

// The box's file is lost, and all that's left is a spare with the same bytes.
pub fn leave_only_a_spare() {
  scenarios.write_file("box/ballot-box.spare", box_bytes())
  scenarios.remove_file("box/ballot-box")
}

pub fn chmod(name: Str, mode: Int) {
  scenarios.main_host().run_function(() => file_details.chmod("box/{name}", mode))
}

pub fn fill_disk() {
  scenarios.main_host().edit_disk(disk => { disk.free_bytes = 0 })
}

// The folder "other" gets a box of the same election, in which Ann and Chloé have voted.
pub fn fill_other_box() {
  make_box("other")
  for judge in ["Ann", "Chloé"] { expect vote_as(judge, "3 2", "other").exit_code == 0 }
}

// Holds a first vote in the folder "other", and opens its runoff.
pub fn open_other_runoff(votes: [(Str, Str)]) -> CommandResult {
  make_box("other")
  for (judge, ranking) in votes { expect vote_as(judge, ranking, "other").exit_code == 0 }
  run_command("close other --allow-absent")
}

// Runs a command on a new box, and calls `meddle` just before one of its file operations. Returns
// none if the command has fewer operations than that.
pub fn run_meddled(command: Str, operation: Int, meddle: concurrent fn()) -> CommandResult? {
  for folder in ["box", "other"] { remove_folder(folder) }
  make_box("box")
  fill_other_box()
  (reply, meddled) = sim.pause_at_file_operation(
    operation,
    1m,
    () => run_command(command, input: "1 2"),
    _ => meddle(),
  )
  if meddled is none { none } else { reply }
}

test "status shows the shortlist, the attendance and the rules" with scenarios {
  expected = """
    The Prize
    Voting is open. Judges who have voted: 0 of 3.

    Shortlist
      1  Amber
      2  Birch
      3  Coast
      4  Dune

    Judges
      Ann    not voted  conflict: Dune
      Bo     not voted
      Chloé  not voted

    Each ballot ranks 2 books.
    In a tie for last, the book with fewer votes in the latest round where they differed
    goes out. If they never differed, the one that's latest in this order does:
      Coast
      Amber
      Dune
      Birch

    """
  with_box(() => {
    // The box has its own copy of the rules, so this comes too late.
    scenarios.write_file("election.json", prize_file.replace("countback", "order"))
    expect run_command("init box election.json") == refused("that folder already holds a box")
    expect run_command("status box") == CommandResult { stdout: expected }
  })
}

test "a bad election file makes no box" with scenarios {
  with_machine(prize_file.replace("2", "4"), () => {
    expect run_command("init box election.json") == refused("places is 4, but Ann may only rank 3")
    expect run_command("status box") == refused(messages.no_folder)
    expect run_command("init box").exit_code == 2
  })
}

test "whatever interrupts init, running it again leaves a whole box" with scenarios {
  with_machine(() => {
    _ = simulate(() => run_command("init box election.json"))
    _ = run_command("init box election.json")
    expect run_command("status box") == run_command("init other election.json")
  })
}

test "a judge votes once" with scenarios {
  with_box(() => {
    expect vote_as("bo", "4 1\n") == receipt("Bo")
    expect run_command("status box").stdout.contains("Bo     voted")
    expect vote_as("Bo", "1 2") == refused("this judge has already voted")
    expect vote_as("Zed", "1 2") == refused(messages.unknown_judge)
  })
}

test "a bad ranking is refused without being quoted, and the judge may try again" with scenarios {
  with_box(() => {
    before = files_in("box")
    expect vote_as("Ann", "1 4") == refused(messages.ranks_conflict)
    expect vote_as("Ann", "1")
      == refused("the ranking doesn't have one book for each place on the ballot")
    expect vote_as("Ann", "2 2") == refused("the ranking has the same book twice")
    expect vote_as("Ann", "\n") == refused("no ballot was cast")
    for word in ["0", "5", "-1", "Birch", "9223372036854775807", "99999999999999999999"] {
      expect vote_as("Ann", "1 {word}")
        == refused("the ranking has something that isn't the number of a book")
    }

    expect files_in("box") == before
    expect vote_as("Ann", "1 2").exit_code == 0
  })
}

test "whatever fails, a vote is saved whole or not at all" with scenarios {
  is_first = each(true, false)
  with_box(() => {
    if not is_first { _ = vote_as("Ann", "3 2") }
    check_all_or_nothing("vote box Bo", input: "4 1", reads: ["status box"])
  })
}

test "the files show neither the order, nor whose ranking is whose, nor a crash" with scenarios {
  with_box(() => {
    _ = vote_as("Ann", "3 2")
    _ = simulate(() => vote_as("Bo", "1 2"))
    _ = vote_as("Bo", "1 2")

    make_box("other")
    expect vote_as("Bo", "3 2", "other").exit_code == 0
    expect vote_as("Ann", "1 2", "other").exit_code == 0
    expect files_in("box").size == 1 and files_in("box") == files_in("other")
  })
}

test "a vote and another command at once act as if one ran after the other" with scenarios {
  other = each(
    "vote box Ann",
    "vote box Bo",
    "status box",
    "init box election.json",
    "close box --allow-absent",
  )
  with_box(
    () => check_concurrent(
      "vote box Bo",
      other,
      busy: [messages.in_use],
      first_input: "4 1",
      second_input: "1 2",
    )
  )
}

test "closing prints each round, and there's no count before it or vote after it" with scenarios {
  rounds = """
    Ann declared a conflict, so couldn't rank Dune.

    Round 1
      1  Amber
      1  Birch
      1  Dune
      0  Coast
    Out: Coast

    Round 2
      1  Amber
      1  Birch
      1  Dune
    Out: Birch, by the tie order (tied: Amber; Birch; Dune)

    Round 3
      1  Amber
      1  Dune
      1  (no book left on the ballot)
    Out: Dune, by the tie order (tied: Amber; Dune)

    Round 4
      2  Amber
      1  (no book left on the ballot)
    Winner: Amber

    """
  with_box(() => {
    for (judge, ranking) in [("Ann", "2 3"), ("Bo", "4 1"), ("Chloé", "1 2")] {
      expect vote_as(judge, ranking).exit_code == 0
      expect run_command("count box") == refused(messages.still_open)
    }

    closed = run_command("close box")
    expect closed.exit_code == 0 and closed.stdout.ends_with(rounds)
    expect run_command("count box") == closed and run_command("close box") == closed
    expect vote_as("Ann", "1 2") == refused(messages.closed)
  })
}

test "status doesn't depend on what was voted" with scenarios {
  with_box(() => {
    make_box("other")
    expect vote_as("Bo", "1 2") == vote_as("Bo", "4 3", "other")
    expect run_command("status box") == run_command("status other")
  })
}

type Turns = List<(Voter, [u8; 2], Step)> where it.size <= 6

test "two boxes hold just what was cast in each, yet answer alike until they close" (turns: Turns)
    with scenarios {
  with_box(() => {
    make_box("other")
    var journal = Journal {}, other = Journal {}
    for (voter, picks, step) in turns {
      expect journal.vote(voter, picks[0], "box") == other.vote(voter, picks[1], "other")
      (reply, other_reply) = (journal.step(step, "box"), other.step(step, "other"))
      if not journal.is_closed or step is :status { expect reply == other_reply }
      journal.check_saved("box")
      other.check_saved("other")
    }
  })
}

test "closing without some judges has to be asked for" with scenarios {
  with_box(() => {
    expect run_command("close box") == refused(messages.judges_absent)
    expect run_command("close box --allow-absent").stdout.ends_with("there's no winner.\n")
    expect vote_as("Ann", "1 2") == refused(messages.closed)
  })
}

test "closing again just prints the count, so it works on a full disk" with scenarios {
  with_box(() => {
    _ = vote_as("Bo", "4 1")
    closed = run_command("close box --allow-absent")
    fill_disk()
    expect closed.exit_code == 0 and run_command("close box") == closed
  })
}

test "whatever fails, closing happens whole or not at all" with scenarios {
  with_box(() => {
    _ = vote_as("Bo", "4 1")
    check_all_or_nothing("close box --allow-absent", reads: ["status box", "count box"])
  })
}

test "once a count has been seen, a power cut can't reopen the box" with scenarios {
  with_box(() => {
    _ = vote_as("Bo", "4 1")
    seen = simulate(() => run_command("close box --allow-absent")).stdout
      + run_command("count box").stdout
    scenarios.power_loss()
    if not seen.is_empty() {
      expect vote_as("Ann", "1 2").stderr.contains(messages.closed)
    }
  })
}

test "within the election file, titles have to match exactly" with scenarios {
  with_machine(prize_file.replace(`["Dune"]`, `["dune"]`), () => {
    expect run_command("init box election.json") == refused(`"dune" isn't on the shortlist`)
  })
}

test "a tie order that leaves out a book makes no box" with scenarios {
  with_machine(holt_file.replace(`"Amber", "Birch"]`, `"Amber"]`), () => {
    expect run_command("init box election.json")
      == refused("tie_order has to list every book on the shortlist")
    expect run_command("status box") == refused(messages.no_folder)
  })
}
