// The commands of `ballotbox`. Each one that opens a box recovers it first.
import cli
import io
import ./ballot_box { BallotBox }
import ./election_file
import ./report
import ./storage

// A ballot box that saves who voted and what was voted, but not who voted what.
type Command =
  | init(box: cli.File, election: cli.File)  // make a box in a new folder, and fix its rules
  | status(box: cli.File)                    // settle any interrupted vote, and show who has voted

Command is cli.Cli

// Returns what to print.
fn run(command: Command) -> Text {
  match command {
    :init(folder, file) => init(folder.path(), file.path())
    :status(folder) => report.status(storage.open(folder.path()).box)
  }
}

fn init(folder: Path, file: Path) -> Text {
  box = BallotBox.new(election_file.parse(io.read(file)))
  storage.create(folder, box)
  report.status(box)
}

fn main() -> u8 {
  command = cli.read<Command>("ballotbox") catch e { return cli.report(e) }
  output = run(command) catch e { return io.report(1, "ballotbox: {e}") }
  io.write_stdout(output) catch e {
    return io.report(3, "ballotbox: the command succeeded, but its output was lost: {e}")
  }

  0
}
