// Keeps a box in a folder, as one file that's replaced whole.
//
// Any two versions of a box show, by their difference, how someone voted. `io.save` won't do here,
// since its rename frees the old version's blocks with the ballots still in them. So a change
//
//   1. writes the new version under the spare name, and syncs it,
//   2. exchanges the two names in one step, which is when the change takes effect, and
//   3. overwrites the spare, which is now the old version, with zeros, and removes it.
//
// Wherever that stops, the box's name has a whole version and the spare has one that mustn't be
// kept. So recovery is just step 3, and needs no record of what was going on. But a spare that's
// further than one save from the box wasn't left that way, and may be the better of the two.
//
// Step 3 would also wipe a box that another program has put in place, or a hard link to the old
// version, which may be another folder's box. So step 2 is refused if there is either, or if the
// old version is read-only, which would stop step 3.
import file_details
import io
import sockets
import ./ballot_box { BallotBox }

const box_name = "ballot-box"
const spare_name = "ballot-box.spare"

// This outlasts another command's save, but not a judge's time in the booth.
const lock_wait = 3s

// A recovered box. Other commands are kept out until this is dropped.
pub type Session {
  path: Path,
  folder: io.Folder,
  lock: io.Lock,
  contents: List<u8>,  // the box's file, as it was last read or saved
  pub readonly box: BallotBox,
}

pub type Failure =
  | in_use
  | no_box
  | damaged
  | unreadable(io.Error)
  | already_a_box
  | spare_without_sound_box(Failure)  // the box is missing, damaged or unreadable
  | unrelated_spare
  | stray_file(Text)
  | changed
  | hard_link
  | read_only
  | inaccessible_spare  // it can't be read, or can't be written
  | cannot_exchange
  | not_erased(io.Error)
  | unsettled(io.Error)

pub Failure is Shown {
  fn text(self) -> LogLine {
    match self {
      :in_use => "another command is using the box"
      :no_box => "that folder holds no box"
      :damaged => "the box's file is damaged, and has been left as it is"
      :unreadable(cause) => "{cause}"
      :already_a_box => "that folder already holds a box"
      :spare_without_sound_box(cause) =>
        "{cause}; ballot-box.spare may be the only good copy, and has been left as it is"
      :unrelated_spare =>
        "ballot-box.spare is a different box, so both are left; README.md says how to keep either"
      :stray_file(name) => "the box needs a folder to itself, with no copies, but {name} is in it"
      :changed => "the box has changed since this command read it, so nothing was saved; run status"
      :hard_link => "the box's file has a hard link, which a save would wipe; remove the other one"
      :read_only => "the box's file is read-only, so a save couldn't erase it; make it writable"
      :inaccessible_spare =>
        "ballot-box.spare can't be erased; make that file writable and readable, and try again"
      :cannot_exchange => "nothing was saved, as this file system can't exchange two files"
      :not_erased(cause) => "a second version of the box couldn't be erased ({cause}); run status"
      :unsettled(cause) => "the change may not have been saved ({cause}); run status"
    }
  }
}

pub fn create(path: Path, box: BallotBox) {
  // A box starts out open and empty, and never takes the place of another.
  proved require box.is_unused()
  claim before write_spare(_, written) {
    written == box and io.Folder.exists(_, box_name) returned false
  }

  // With no box beside it, a spare is only erased if no vote and no closing can be read from it.
  claim before erase_spare(_) {
    any BallotBox.from_file(contents) returned found {
      io.Folder.read(_, spare_name, _) returned contents
        and if found is some(earlier) { earlier.is_unused() }
    }
  }

  claim if succeeds { io.Folder.rename_new(_, spare_name, box_name) returned _ }
  claim before io.Folder.rename_new(_, _, _, _, _) { write_spare returned _ }
  claim never uses files except [
    files.read,
    io.make_private_folders,
    io.Folder.open_to_edit,
    take_turn,
    erase_spare,
    write_spare,
    io.Folder.rename_new,
  ]

  without_suspending(() => {
    io.make_private_folders(path)
    folder = io.Folder.open_to_edit(path)
    _lock = take_turn(folder)
    if folder.exists(box_name) {
      _ = read_box(folder) catch _ { fail naming_spare(folder, :already_a_box) }
      fail Failure.already_a_box
    }

    check_no_strays(folder) catch Failure(stray) { fail naming_spare(folder, stray) }
    if folder.exists(spare_name) {
      // An interrupted `create` leaves an unused box, or part of one.
      if read_spare(folder) is some(earlier) and not earlier.is_unused() {
        fail Failure.spare_without_sound_box(:no_box)
      }

      erase_spare(folder)
    }

    _ = write_spare(folder, box)
    folder.rename_new(spare_name, box_name)
  })
}

pub fn open(path: Path) -> Session {
  // Nobody gets to use the box while a spare is left beside it.
  claim if succeeds {
    io.Folder.exists(_, spare_name) returned false or erase_spare returned _
  }

  // The box is the one in the file, as it was once other commands had been locked out.
  claim before io.Folder.read(_, name, _) {
    (name == box_name or name == spare_name) and take_turn returned _
  }

  claim if succeeds {
    any BallotBox.from_file(contents) returned some(box) {
      box == result.box
        and contents == result.contents
        and io.Folder.read(_, box_name, _) returned contents
    }
  }

  // All that recovery does is erase the spare, and only beside a sound box. If the spare is sound
  // too, then a save could have left the pair.
  claim before erase_spare(_) {
    any BallotBox.from_file(kept) returned some(box) {
      io.Folder.read(_, box_name, _) returned kept
        and any BallotBox.from_file(left) returned found {
          io.Folder.read(_, spare_name, _) returned left
            and if found is some(spare) {
              spare == box or box.may_become(spare) or spare.may_become(box)
            }
        }
    }
  }

  claim never uses files except [files.read, io.Folder.open_to_edit, take_turn, erase_spare]

  without_suspending(() => {
    folder = io.Folder.open_to_edit(path)
    lock = take_turn(folder)
    (contents, box) = read_box(folder) catch Failure(cause) { fail naming_spare(folder, cause) }
    if folder.exists(spare_name) {
      recover(folder, box) catch io.Error(cause) { fail Failure.not_erased(cause) }
      Log.line("ballotbox: settled an interrupted change, and erased the copy that it left")
    }

    Session { path, folder, lock, contents, box }
  })
}

fn read_box(folder: io.Folder) -> (List<u8>, BallotBox) {
  if not folder.exists(box_name) { fail Failure.no_box }
  contents = folder.read(box_name) catch cause { fail Failure.unreadable(cause) }
  box = BallotBox.from_file(contents) else fail Failure.damaged
  (contents, box)
}

// Returns none if the spare isn't a sound box.
fn read_spare(folder: io.Folder) -> BallotBox? {
  contents = folder.read(spare_name) catch io.Error { reason: :denied, .. } {
    fail Failure.inaccessible_spare
  }

  BallotBox.from_file(contents)
}

// For a refusal in a folder that has no sound box.
fn naming_spare(folder: io.Folder, failure: Failure) -> Failure {
  if folder.exists(spare_name) { :spare_without_sound_box(failure) } else { failure }
}

fn recover(folder: io.Folder, box: BallotBox) {
  if read_spare(folder) is some(spare)
      and not (spare == box or box.is_one_save_before(spare) or spare.is_one_save_before(box)) {
    fail Failure.unrelated_spare
  }

  erase_spare(folder)
}

// A stray is any other file in the folder. It may be someone's copy of the box, but it isn't ours
// to delete, so this only fails.
pub fn Session.check_no_strays(self) {
  claim if succeeds { check_no_strays returned _ }

  check_no_strays(@folder)
}

pub fn Session.warn_of_strays(self) {
  claim if succeeds { strays_were_named() }
  claim never uses files except [io.Folder.list_names]

  names = @folder.list_names()
  for at, name in names {
    invariant every done in names[..at] { done == box_name or Log.line(stray_warning(done)) called }

    if name != box_name { Log.line(stray_warning(name)) }
  }
}

// A save ends by overwriting the box's present file, so that has to be writable, and have no other
// name that would be wiped with it.
pub fn Session.check_safe_to_erase(self) {
  claim never uses files except [files.read, is_read_only]

  if has_hard_link(@folder) { fail Failure.hard_link }
  if is_read_only(@folder) { fail Failure.read_only }
}

pub fn Session.replace(edit self, box: BallotBox) {
  proved require @box.may_become(box)

  // A change is only confirmed once it has taken effect and the old version is gone.
  claim if succeeds { io.Folder.swap returned true and erase_spare returned _ }
  claim if succeeds { @box == box }
  claim after io.Folder.swap(_, _, _, _) returned true { erase_spare called }

  // The box's file only changes by an exchange with a spare that holds all of the new box.
  claim before write_spare(_, written) { written == box }
  claim before io.Folder.swap(_, one, other, _) {
    one == spare_name
      and other == box_name
      and io.File.sync returned _
      and write_spare returned _
      and erase_spare never called
  }

  // What's exchanged gets erased, so it has to be the box that the new one was made from, and
  // mustn't be another folder's box too. That's looked at after the slow part, to leave as little
  // time as can be for a new box or a new link.
  claim before io.Folder.swap(_, _, _, is_durable) {
    not is_durable and after write_spare(_, _) returned _ {
      box_had_one_name() and any io.Folder.read(_, name, _) returned found {
        name == box_name and found == old @contents
      }
    }
  }

  // And it has to be a file that can be erased.
  claim before io.Folder.swap(_, _, _, _) {
    after write_spare(_, _) returned _ { box_was_writable() }
  }

  // Nor is a spare erased that was there before this save made its own.
  claim before erase_spare(_) {
    every io.Folder.create_new(_, _, _, _, _) failed error { error.reason is not :exists }
  }

  claim io.Folder.swap.calls.size <= 1
  claim never uses files except [
    files.read,
    is_read_only,
    write_spare,
    io.Folder.swap,
    io.Folder.sync,
    erase_own_spare,
  ]

  @contents = without_suspending(() => {
    @check_replaceable()
    written = @put_in_place(box) catch failure {
      fail match failure {
        SpareNameTaken(_) => Failure.changed
        Failure(refusal) => give_up(@folder, refusal)
        io.Error(cause) => give_up(@folder, :unsettled(cause))
      }
    }

    erase_own_spare(@folder) catch io.Error(cause) { fail Failure.not_erased(cause) }
    written
  })

  @box = box
}

// A spare that's already there is someone else's, and may hold ballots, so it mustn't be erased.
type SpareNameTaken {}

// Steps 1 and 2. Returns what it wrote.
fn Session.put_in_place(self, box: BallotBox) -> List<u8> {
  written = write_spare(@folder, box) catch io.Error { reason: :exists, .. } {
    fail SpareNameTaken {}
  }

  // A durable swap would first sync both files, which is long enough for this look to go stale.
  @check_replaceable()
  if not @folder.swap(spare_name, box_name, durable: false) { fail Failure.cannot_exchange }

  // Step 3 begins with the same sync, which recovery needs. But an error there is reported as a
  // version that wasn't erased, and one here has to say that the change may not have been saved.
  @folder.sync()
  written
}

// Ctrl-Z would give a prompt with two versions in the folder, and with the lock still held, so
// that nothing could recover.
pub fn without_suspending<R: Owned, E>(work: fn() -> R fails E) -> R fails E {
  sockets.receive_signals([:tstp], _ => work())
}

// Erases the spare of a save that has failed, and returns what to report.
fn give_up(folder: io.Folder, failure: Failure) -> Failure {
  erase_own_spare(folder) catch io.Error(cause) {
    // Whatever removed the box may have removed the spare too. After a disk error, the next command
    // erases it, or reports that it can't.
    if cause.reason is not :missing and failure is not :unsettled(_) { return :not_erased(cause) }
  }

  failure
}

// The lock only keeps other commands out, and not `mv`, `cp`, `ln` or `chmod`.
fn Session.check_replaceable(self) {
  if not @is_unchanged() { fail Failure.changed }
  @check_safe_to_erase()
}

fn Session.is_unchanged(self) -> Bool {
  place = file_details.metadata(@path, follow: true) else return false
  if not place.is_same_file(file_details.metadata_of(@folder)) { return false }

  found = @folder.read(box_name) catch e {
    if e.reason is :missing | :changed | :link | :is_folder | :not_file { return false }

    // After `chmod 0` it can't be read either, but read-only is the more useful reason.
    if e.reason is :denied { @check_safe_to_erase() }
    fail e
  }

  found == @contents
}

// Whether the system has been asked about the box's file, and showed no other hard link to it.
pub spec fn box_had_one_name() -> Bool {
  any file_details.metadata_in(_, name) returned found {
    name == box_name and if found is some(file) { file.links <= 1 }
  }
}

pub spec fn box_was_writable() -> Bool { io.Folder.open_to_write(_, box_name) returned _ }

fn has_hard_link(folder: io.Folder) -> Bool {
  claim never uses files except [files.read]

  file_details.metadata_in(folder, box_name) is some(file) and file.links > 1
}

// The mode wouldn't tell, since root ignores it, and an attribute or the mount may forbid writing.
fn is_read_only(folder: io.Folder) -> Bool {
  claim before io.Folder.open_to_write(_, _, may_create, _, _) { not may_create }
  claim never uses files except [io.Folder.open_to_write]

  _ = folder.open_to_write(box_name, create: false) catch e {
    if forbids_writing(e) { return true }
    fail e
  }

  false
}

fn forbids_writing(error: io.Error) -> Bool { error.reason is :denied | :read_only }

fn take_turn(folder: io.Folder) -> io.Lock {
  claim before io.Folder.lock(_, _, is_shared) { not is_shared }
  claim before io.Folder.sync(_, _) { io.Folder.lock returned _ }
  claim if succeeds { io.Folder.sync returned _ }

  lock = folder.lock(lock_wait) catch io.Error { reason: :busy, .. } { fail Failure.in_use }

  // The last command may have stopped before its sync, and this one mustn't report anything that a
  // power cut could still undo.
  folder.sync()
  lock
}

fn check_no_strays(folder: io.Folder) {
  claim if succeeds {
    any io.Folder.list_names(_, _) returned names {
      every name in names { name == box_name or name == spare_name }
    }
  }

  for name in folder.list_names() {
    if name != box_name and name != spare_name { fail Failure.stray_file(name) }
  }
}

// Whether the folder has been listed, with a warning for everything in it but the box.
pub spec fn strays_were_named() -> Bool {
  any io.Folder.list_names(_, _) returned names {
    every name in names { name == box_name or Log.line(stray_warning(name)) called }
  }
}

fn stray_warning(name: Str) -> LogLine {
  "ballotbox: {name} is beside the box, and a copy of the box can give a vote away"
}

// Returns what it wrote.
fn write_spare(folder: io.Folder, box: BallotBox) -> List<u8> {
  // The spare is a new, private file that holds the box's bytes and nothing else.
  claim before io.Folder.create_new(_, name, _, mode, _) { name == spare_name and mode == 0o600 }
  claim before io.File.add(_, contents) { BallotBox.to_file(box) returned contents }
  claim io.File.add.calls.size <= 1
  claim before io.File.sync(_) { io.File.add returned _ }
  claim if succeeds { io.File.sync returned _ }
  claim never uses files except [io.Folder.create_new, io.File.add, io.File.sync, io.File.close]

  spare = folder.create_new(spare_name, replacing: none, mode: 0o600)
  saved = box.to_file()
  spare.add(saved)
  spare.sync()
  spare.close()
  saved
}

// A `chmod` in the middle of a save mustn't leave two versions.
fn erase_own_spare(folder: io.Folder) {
  claim before file_details.set_metadata(_, name, mode, _, _, _, _) {
    name == spare_name and mode == 0o600
  }

  claim never uses files except [erase_spare, file_details.set_metadata]

  erase_spare(folder) catch Failure.inaccessible_spare {
    file_details.set_metadata(folder, spare_name, mode: 0o600)
    erase_spare(folder)
  }
}

fn erase_spare(folder: io.Folder) {
  // Otherwise a power cut could undo an exchange, and give the box's name back to the zeros.
  claim before io.File.write_at(_, _, _) { io.Folder.sync returned _ }

  // The kernel drops a removed file's unsynced writes, which would leave the ballots on the disk.
  claim before io.Folder.remove(_, name, _) { name == spare_name and io.File.sync returned _ }
  claim before io.File.sync(_) { io.File.write_at returned _ or is_the_box returned true }

  // All of the spare is overwritten, and the box never is.
  claim before io.Folder.open_to_write(_, name, _, _, _) { name == spare_name }
  claim before io.File.write_at(_, at, data) {
    is_the_box returned false
      and at == 0
      and io.File.size returned data.size
      and every byte in data { byte == 0 }
  }

  claim if succeeds { io.Folder.remove returned _ }

  folder.sync()
  spare = folder.open_to_write(spare_name, create: false) catch e {
    if forbids_writing(e) { fail Failure.inaccessible_spare }
    fail e
  }

  if not is_the_box(folder, spare) { spare.write_at(0, List.filled(spare.size(), u8(0))) }
  spare.sync()
  spare.close()
  folder.remove(spare_name)
}

// On some file systems `rename_new` links and then unlinks, so a crash can give the box both names.
fn is_the_box(folder: io.Folder, file: io.File) -> Bool {
  // Saying yes to any other file would leave its ballots on the disk.
  claim if succeeds {
    not result or any file_details.metadata_in(_, name) returned some(box) {
      any file_details.metadata_of(_) returned found {
        name == box_name and found.device == box.device and found.inode == box.inode
      }
    }
  }

  box = file_details.metadata_in(folder, box_name) else return false
  box.is_same_file(file_details.metadata_of(file))
}
