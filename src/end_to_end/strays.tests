// Other files in the box's folder, any of which may be a copy of the box.
import file_details
import io
import unix
import server/scenarios { CommandResult, run_command }
import ../main { box_bytes, copy_box, vote_as, with_box, with_machine }
import ../samples { fen_file }
import ./journal { Step }
import ./messages { declared, receipt, refused }

test "nobody votes while a copy lies beside the box" with scenarios {
  with_box(() => {
    scenarios.write_file("box/.backup", box_bytes())
    expect vote_as("Bo", "1 2") == refused(messages.stray_file(".backup"))
    scenarios.remove_file("box/.backup")
    expect vote_as("Bo", "1 2").exit_code == 0
  })
}

test "status, close and count warn of a copy beside the box" with scenarios {
  rules = """
    Each ballot ranks 2 books.
    In a tie for last, the book that's latest in this order goes out:
      Coast
      Amber
      Birch
    """
  attendance = """
    The Fen Prize
    Voting is open. Judges who have voted: 1 of 3.

    Shortlist
      1  Amber
      2  Birch
      3  Coast

    Judges
      Ann  voted
      Bo   not voted
      Cy   not voted  conflict: Amber

    {rules}

    """
  rounds = """
    The Fen Prize
    Voting is closed. Judges who have voted: 1 of 3.

    {rules}
    Cy declared a conflict, so couldn't rank Amber.

    Round 1
      1  Birch
      0  Amber
      0  Coast
    Winner: Birch

    """
  with_machine(fen_file, () => {
    expect run_command("init box election.json") == CommandResult {
      stdout: attendance.replace("1 of 3", "0 of 3").replace("Ann  voted", "Ann  not voted"),
    }

    expect vote_as("Ann", "2 1\n") == receipt("Ann")

    scenarios.write_file("box/ballot-box.bak", "an earlier version\n")
    of_copy = messages.stray_warning("ballot-box.bak")
    expect run_command("status box") == CommandResult { stdout: attendance, stderr: of_copy }
    expect vote_as("Bo", "3 2\n") == refused(messages.stray_file("ballot-box.bak"))
    expect run_command("count box")
      == CommandResult { exit_code: 1, stderr: of_copy + "ballotbox: {messages.still_open}\n" }

    expect run_command("close box --allow-absent")
      == CommandResult { stdout: rounds, stderr: of_copy }

    scenarios.write_file("box/minutes.txt", "Met at noon.\n")
    counted = CommandResult {
      stdout: rounds,
      stderr: of_copy + messages.stray_warning("minutes.txt"),
    }

    expect run_command("count box") == counted and run_command("close box") == counted
  })
}

// What else a box's folder might hold, in order of name.
table Stray  | file: Str           | shown: Str {
  hidden     | ".old"              | ".old"
  folder     | "Archive"           | "Archive"
  like_spare | "ballot-box.spare~" | `"ballot-box.spare~"`
  link       | "latest"            | "latest"
  pipe       | "pipe"              | "pipe"
  unreadable | "private"           | "private"
  two_lines  | "to do\nlater"      | `"to do\x0alater"`
  accented   | "été 2026"          | `"été 2026"`
}

fn Stray.put_in(self, folder: Str) {
  path: Path = "./{folder}/{@file}"
  match self {
    :folder => io.make_folders("{path}/inside")
    :link => file_details.make_symlink("nowhere", path)
    :pipe => file_details.make_pipe(path, 0o600)
    else => io.copy_file("./{folder}/ballot-box", path)
  }

  if self is :unreadable { file_details.chmod(path, 0) }
}

// This includes when each file was last read or changed.
fn details_of(strays: [Stray]) -> List<unix.Metadata?> {
  scenarios.main_host().run_function(() => {
    strays.map(stray => file_details.metadata("box/{stray.file}", follow: false))
  })
}

type Steps = List<Step> where 1 <= it.size <= 3

test "whatever is beside the box is named once, and nothing else changes" (
  drawn: List<Stray>,
  steps: Steps,
  was_interrupted: Bool,
) with scenarios {
  strays = Stray.all.filter(stray => drawn.has(stray))
  with_box(() => {
    _ = vote_as("Bo", "4 1")
    copy_box("box", "other", is_link: false)
    scenarios.main_host().run_function(() => for stray in strays { stray.put_in("box") })
    before = details_of(strays)

    for step in steps {
      var settled = ""
      if was_interrupted {
        scenarios.write_file("box/ballot-box.spare", "part of a box")
        settled = "ballotbox: settled an interrupted change, and erased the copy that it left\n"
      }

      alone = run_command(step.command("other"))
      warnings = strays.map(stray => messages.stray_warning(stray.shown)).join("")
      expect run_command(step.command("box"))
        == CommandResult { ..alone, stderr: settled + warnings + alone.stderr }
      expect details_of(strays) == before
    }
  })
}
