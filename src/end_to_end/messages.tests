// Each reply that's expected in more than one place. They're typed out here, and not taken from the
// program, so that a change of wording fails a test.
import server/scenarios { CommandResult }

pub fn receipt(judge: Str) -> CommandResult {
  CommandResult { stdout: "{judge}'s ballot is in the box.\n" }
}

pub fn declared(judge: Str, title: Str) -> CommandResult {
  CommandResult { stdout: "{judge} has declared a conflict with {title}.\n" }
}

pub fn refused(message: Str) -> CommandResult {
  CommandResult { exit_code: 1, stderr: "ballotbox: {message}\n" }
}

// Refusals by the rules of the election.
pub const closed = "voting has closed"
pub const still_open = "there's no count until voting has closed"
pub const judges_absent = "some judges haven't voted; to close without them, add --allow-absent"
pub const sits_out = "this judge declared a conflict with a book in the runoff, and sits it out"
pub const ranks_conflict = "the ranking has a book with which this judge declared a conflict"
pub const unknown_judge = "no judge has that name; status lists them"
pub const unknown_title = "no book on the shortlist has that title; status lists them"

// Refusals because of what's on the disk.
pub const no_folder = `"box": no such file or folder`
pub const in_use = "another command is using the box"

pub const changed =
  "the box has changed since this command read it, so nothing was saved; run status"

pub const hard_link =
  "the box's file has a hard link, which a save would wipe; remove the other one"

pub const read_only = "the box's file is read-only, so a save couldn't erase it; make it writable"
pub const only_good_copy = "ballot-box.spare may be the only good copy, and has been left as it is"
pub const missing_beside_spare = "that folder holds no box; {only_good_copy}"

pub const damaged_beside_spare =
  "the box's file is damaged, and has been left as it is; {only_good_copy}"

pub fn stray_file(name: Str) -> Text {
  "the box needs a folder to itself, with no copies, but {name} is in it"
}

// Unlike the others, this is a whole line of standard error.
pub fn stray_warning(name: Str) -> Text {
  "ballotbox: {name} is beside the box, and a copy of the box can give a vote away\n"
}

// The Moor Prize's status as its runoff opens.
pub const runoff_status = """
  The Moor Prize
  The runoff is open. Judges who have voted: 0 of 3.

  Runoff
    1  Amber
    3  Coast

  Judges
    Ann  not voted
    Bo   not voted
    Cy   sits out   conflict: Amber
    Di   not voted

  Each ballot ranks 2 books.
  In a tie for last, the book that's latest in this order goes out:
    Coast
    Amber

  """
