// Keeps a box in a folder, as one file that's replaced whole. A second file, the spare, is only
// there while that's being done.
part storage/recovery, storage/saving, storage/spare, storage/strays

import file_details
import io
import ./ballot_box { BallotBox }
import ./interruptions { ctrl_z_is_held_off }

const box_name = "ballot-box"
const spare_name = "ballot-box.spare"

// This outlasts another command's save, but not a judge's time in the booth.
const lock_wait = 3s

// A recovered box. Other commands are kept out until this is dropped.
pub type Session {
  path: Path,
  folder: io.Folder,
  lock: io.Lock,
  contents: List<u8>,  // the box's file, as it was read
  pub readonly box: BallotBox,
}

pub type Failure =
  | in_use
  | no_box
  | damaged
  | unreadable(io.Error)
  | already_a_box
  | spare_without_sound_box(Failure)  // the box is missing, damaged or unreadable
  | unrelated_spare
  | stray_file(Text)
  | blocked(Obstacle)
  | inaccessible_spare  // it can't be read, or can't be written
  | cannot_exchange
  | not_erased(io.Error)
  | unsettled(io.Error)

pub Failure is Shown {
  fn text(self) -> LogLine {
    match self {
      :in_use => "another command is using the box"
      :no_box => "that folder holds no box"
      :damaged => "the box's file is damaged, and has been left as it is"
      :unreadable(cause) => "{cause}"
      :already_a_box => "that folder already holds a box"
      :spare_without_sound_box(cause) =>
        "{cause}; ballot-box.spare may be the only good copy, and has been left as it is"
      :unrelated_spare =>
        "ballot-box.spare is a different box, so both are left; README.md says how to keep either"
      :stray_file(name) => "the box needs a folder to itself, with no copies, but {name} is in it"
      :blocked(obstacle) => obstacle.message
      :inaccessible_spare =>
        "ballot-box.spare can't be erased; make that file writable and readable, and try again"
      :cannot_exchange => "nothing was saved, as this file system can't exchange two files"
      :not_erased(cause) => "a second version of the box couldn't be erased ({cause}); run status"
      :unsettled(cause) => "the change may not have been saved ({cause}); run status"
    }
  }
}

// Something about the box's file that stops a save before it has taken effect.
pub table Obstacle | message: LogLine {
  changed          | "the box has changed since this command read it, so nothing was saved; run status"
  hard_link        | "the box's file has a hard link, which a save would wipe; remove the other one"
  read_only        | "the box's file is read-only, so a save couldn't erase it; make it writable"
}

pub fn create(path: Path, box: BallotBox) {
  // A box starts out open and empty, and never takes the place of another.
  proved require box.is_unused()
  claim before write_spare(_, written) {
    written == box and io.Folder.exists(_, box_name) returned false
  }

  // With no box beside it, a spare is only erased if no vote and no closing can be read from it.
  claim before erase_spare(_) {
    any BallotBox.from_file(contents) returned found {
      io.Folder.read(_, spare_name, _) returned contents
        and if found is some(earlier) { earlier.is_unused() }
    }
  }

  claim if succeeds { io.Folder.rename_new(_, spare_name, box_name) returned _ }
  claim before io.Folder.rename_new(_, _, _, _, _) { write_spare returned _ }

  // Ctrl-Z is held off while a spare is erased, and from before one is written until it's gone.
  claim before erase_spare(_) { ctrl_z_is_held_off() }
  claim before write_spare(_, _) { ctrl_z_is_held_off() }
  claim before io.Folder.rename_new(_, _, _, _, _) { ctrl_z_is_held_off() }

  claim never uses files except [
    files.read,
    io.make_private_folders,
    io.Folder.open_to_edit,
    take_turn,
    erase_spare,
    write_spare,
    io.Folder.rename_new,
  ]

  interruptions.without_suspending(() => {
    io.make_private_folders(path)
    folder = io.Folder.open_to_edit(path)
    _lock = take_turn(folder)
    if folder.exists(box_name) {
      _ = read_box(folder) catch _ { fail naming_spare(folder, :already_a_box) }
      fail Failure.already_a_box
    }

    check_no_strays(folder) catch Failure(stray) { fail naming_spare(folder, stray) }
    if folder.exists(spare_name) {
      // An interrupted `create` leaves an unused box, or part of one.
      if read_spare(folder) is some(earlier) and not earlier.is_unused() {
        fail Failure.spare_without_sound_box(:no_box)
      }

      erase_spare(folder)
    }

    write_spare(folder, box)
    folder.rename_new(spare_name, box_name)
  })
}

fn take_turn(folder: io.Folder) -> io.Lock {
  claim before io.Folder.lock(_, _, is_shared) { not is_shared }
  claim before io.Folder.sync(_, _) { io.Folder.lock returned _ }
  claim if succeeds { io.Folder.sync returned _ }
  claim never uses files except [io.Folder.lock, io.Folder.sync]

  lock = folder.lock(lock_wait) catch io.Error { reason: :busy, .. } { fail Failure.in_use }

  // The last command may have stopped before its sync, and this one mustn't report anything that a
  // power cut could still undo.
  folder.sync()
  lock
}
