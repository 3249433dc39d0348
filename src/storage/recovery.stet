// Opens a box, and settles any save that was interrupted.
//
// Wherever a save stops, the box's name has a whole version and the spare has one that mustn't be
// kept. So recovery just erases the spare, and needs no record of what was going on. But a spare
// that's further than one save from the box wasn't left that way, and may be the better of the two.
part of storage

pub fn open(path: Path) -> Session {
  // Nobody gets to use the box while a spare is left beside it.
  claim if succeeds {
    io.Folder.exists(_, spare_name) returned false or erase_spare returned _
  }

  // The box is the one in the file, as it was once other commands had been locked out.
  claim before io.Folder.read(_, name, _) {
    (name == box_name or name == spare_name) and take_turn returned _
  }

  claim if succeeds {
    any BallotBox.from_file(contents) returned some(box) {
      box == result.box
        and contents == result.contents
        and io.Folder.read(_, box_name, _) returned contents
    }
  }

  // All that recovery does is erase the spare, and only beside a sound box. If the spare is sound
  // too, then a save could have left the pair.
  claim before erase_spare(_) {
    any BallotBox.from_file(kept) returned some(box) {
      io.Folder.read(_, box_name, _) returned kept
        and any BallotBox.from_file(left) returned found {
          io.Folder.read(_, spare_name, _) returned left
            and if found is some(spare) {
              spare == box or box.may_become(spare) or spare.may_become(box)
            }
        }
    }
  }

  claim before erase_spare(_) { ctrl_z_is_held_off() }
  claim never uses files except [files.read, io.Folder.open_to_edit, take_turn, erase_spare]

  interruptions.without_suspending(() => {
    folder = io.Folder.open_to_edit(path)
    lock = take_turn(folder)
    (contents, box) = read_box(folder) catch Failure(cause) { fail naming_spare(folder, cause) }
    if folder.exists(spare_name) {
      recover(folder, box) catch io.Error(cause) { fail Failure.not_erased(cause) }
      Log.line("ballotbox: settled an interrupted change, and erased the copy that it left")
    }

    Session { path, folder, lock, contents, box }
  })
}

fn recover(folder: io.Folder, box: BallotBox) {
  if read_spare(folder) is some(spare)
      and not (spare == box or box.is_one_save_before(spare) or spare.is_one_save_before(box)) {
    fail Failure.unrelated_spare
  }

  erase_spare(folder)
}

fn read_box(folder: io.Folder) -> (List<u8>, BallotBox) {
  if not folder.exists(box_name) { fail Failure.no_box }
  contents = folder.read(box_name) catch cause { fail Failure.unreadable(cause) }
  box = BallotBox.from_file(contents) else fail Failure.damaged
  (contents, box)
}

// For a refusal in a folder that has no sound box.
fn naming_spare(folder: io.Folder, failure: Failure) -> Failure {
  if folder.exists(spare_name) { :spare_without_sound_box(failure) } else { failure }
}
