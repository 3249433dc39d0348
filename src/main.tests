// Runs the real main on a simulated machine. The tests in end_to_end/ share these helpers.
import file_details
import sim
import server/scenarios { CommandResult, run_command }
import ./end_to_end/messages
import ./samples { moor_file, prize_file }
import ./terminals { Tty }

// The machine has this election in election.json, and no box yet.
pub fn with_machine(election: Str = prize_file, scene: fn()) {
  scenarios.run(main, autostart: false, files: [("election.json", election)], scene)
}

// The folder "box" has a new box.
pub fn with_box(election: Str = prize_file, scene: fn()) {
  with_machine(election, () => {
    make_box("box")
    scene()
  })
}

// Ann and Bo have voted, and the first vote is still open.
pub fn with_moor_box(election: Str = moor_file, choice_of_bo: Str = "3", scene: fn()) {
  with_box(election, () => {
    expect vote_as("Ann", "1").exit_code == 0 and vote_as("Bo", choice_of_bo).exit_code == 0
    scene()
  })
}

pub fn with_runoff(scene: fn()) {
  with_moor_box(() => {
    expect run_command("close box --allow-absent").stdout == messages.runoff_status
    scene()
  })
}

pub const commands_on_a_box: List<Text> = [
  "vote box Ann",
  "declare box Ann Amber",
  "status box",
  "close box --allow-absent",
  "count box",
]

pub const commands_that_save: List<Text> = [
  "vote box Bo",
  "declare box Bo Amber",
  "close box --allow-absent",
]

pub fn make_box(folder: Str) {
  expect run_command("init {folder} election.json").exit_code == 0
}

pub fn vote_as(judge: Str, ranking: Str, box: Str = "box") -> CommandResult {
  run_command("vote {box} {judge}", input: ranking)
}

// Starts a judge's vote on a terminal, and waits until the paper shows this heading.
pub fn open_booth(judge: Str, heading: Str = "Shortlist") -> scenarios.HostProcess {
  process = scenarios.start_command("vote box {judge}", has_terminal: true)
  expect scenarios.becomes_true(1s, () => process.terminal_output().contains(heading))
  process
}

// Starts Bo's vote on a terminal, and ranks Birch and then Amber without confirming.
pub fn fill_in_paper() -> scenarios.HostProcess {
  process = open_booth("Bo")
  process.type_text("\x1b[B\r\x1b[A\r")
  expect scenarios.becomes_true(1s, () => process.terminal_output().contains("afterward"))
  process
}

// The window is 80 by 24.
pub fn screen_after(process: scenarios.HostProcess, keys: Str) -> Text {
  process.type_text(keys)
  expect process.wait_for_exit(1s) is none
  var tty = Tty(:modern)
  tty.catch_up(process.terminal_output())
  tty.screen()
}

// Casts the paper, and expects the judge to be told that it wasn't saved, for this reason.
pub fn cast_in_vain(process: scenarios.HostProcess, reason: Str) {
  process.type_text("y")
  expect process.wait_for_exit(1m) == 1
  expect process.terminal_output().contains("this judge hasn't voted: {reason}")
}

// Returns the name and the contents of every file in a folder.
pub fn files_in(folder: Str) -> List<(Text, List<u8>)> {
  scenarios.main_host().run_function(() => {
    io.list_names("./{folder}").map(name => (name, io.read("./{folder}/{name}")))
  })
}

pub fn names_in(folder: Str) -> List<Text> {
  scenarios.main_host().run_function(() => io.list_names("./{folder}"))
}

// Returns what's in the box's file.
pub fn box_bytes() -> List<u8> {
  scenarios.read_file_bytes("box/ballot-box") else panic("there should be a box")
}

// Gives one folder the other's box, as `cp -al` would, or else `cp -a`.
pub fn copy_box(from: Str, to: Str, is_link: Bool) {
  scenarios.main_host().run_function(() => {
    (original, duplicate): (Path, Path) = ("./{from}/ballot-box", "./{to}/ballot-box")
    io.make_folders("./{to}")
    io.remove(duplicate)
    if is_link {
      file_details.make_hard_link(original, duplicate)
    } else {
      io.copy_file(original, duplicate)
    }
  })
}

pub fn remove_folder(folder: Str) {
  scenarios.main_host().run_function(() => io.remove_tree("./{folder}"))
}

// The box's file is lost, and all that's left is a spare with the same bytes.
pub fn leave_only_a_spare() {
  scenarios.write_file("box/ballot-box.spare", box_bytes())
  scenarios.remove_file("box/ballot-box")
}

pub fn chmod(name: Str, mode: Int) {
  scenarios.main_host().run_function(() => file_details.chmod("box/{name}", mode))
}

pub fn fill_disk() {
  scenarios.main_host().edit_disk(disk => { disk.free_bytes = 0 })
}

// The folder "other" gets a box of the same election, in which Ann and Chloé have voted.
pub fn fill_other_box() {
  make_box("other")
  for judge in ["Ann", "Chloé"] { expect vote_as(judge, "3 2", "other").exit_code == 0 }
}

// Holds a first vote in the folder "other", and opens its runoff.
pub fn open_other_runoff(votes: [(Str, Str)]) -> CommandResult {
  make_box("other")
  for (judge, ranking) in votes { expect vote_as(judge, ranking, "other").exit_code == 0 }
  run_command("close other --allow-absent")
}

// Runs a command on a new box, and calls `meddle` just before one of its file operations. Returns
// none if the command has fewer operations than that.
pub fn run_meddled(command: Str, operation: Int, meddle: concurrent fn()) -> CommandResult? {
  for folder in ["box", "other"] { remove_folder(folder) }
  make_box("box")
  fill_other_box()
  (reply, meddled) = sim.pause_at_file_operation(
    operation,
    1m,
    () => run_command(command, input: "1 2"),
    _ => meddle(),
  )
  if meddled is none { none } else { reply }
}
