// Replaces a box with its next version.
//
// Any two versions of a box show, by their difference, how someone voted. `io.save` won't do here,
// since its rename frees the old version's blocks with the ballots still in them. So a change
//
//   1. writes the new version under the spare name, and syncs it,
//   2. exchanges the two names in one step, which is when the change takes effect, and
//   3. overwrites the spare, which is now the old version, with zeros, and removes it.
//
// Step 3 would also wipe a box that another program has put in place, or a hard link to the old
// version, which may be another folder's box. So step 2 is refused if there is either, or if the
// old version is read-only, which would stop step 3.
part of storage

// This ends the session, so that other commands needn't wait for a count that follows.
pub fn Session.replace(take self, box: BallotBox) {
  proved require @box.may_become(box)

  // A change is only confirmed once it has taken effect and the old version is gone.
  claim if succeeds { io.Folder.swap returned true and erase_spare returned _ }
  claim after io.Folder.swap(_, _, _, _) returned true { erase_spare called }

  // The box's file only changes by an exchange with a spare that holds all of the new box.
  claim before write_spare(_, written) { written == box }
  claim before io.Folder.swap(_, one, other, _) {
    one == spare_name
      and other == box_name
      and io.File.sync returned _
      and write_spare returned _
      and erase_spare never called
  }

  // What's exchanged gets erased, so it has to be the box that the new one was made from, and
  // mustn't be another folder's box too. That's looked at after the slow part, to leave as little
  // time as can be for a new box or a new link.
  claim before io.Folder.swap(_, _, _, is_durable) {
    not is_durable and after write_spare(_, _) returned _ {
      box_had_one_name() and any io.Folder.read(_, name, _) returned found {
        name == box_name and found == @contents
      }
    }
  }

  // And it has to be a file that can be erased.
  claim before io.Folder.swap(_, _, _, _) {
    after write_spare(_, _) returned _ { box_was_writable() }
  }

  // Nor is a spare erased that was there before this save made its own.
  claim before erase_spare(_) {
    every io.Folder.create_new(_, _, _, _, _) failed error { error.reason is not :exists }
  }

  // Ctrl-Z is held off from before the spare is written until it's gone.
  claim before write_spare(_, _) { ctrl_z_is_held_off() }
  claim before io.Folder.swap(_, _, _, _) { ctrl_z_is_held_off() }
  claim before erase_spare(_) { ctrl_z_is_held_off() }
  claim before erase_own_spare(_) { ctrl_z_is_held_off() and write_spare called }

  claim io.Folder.swap.calls.size <= 1
  claim never uses files except [
    files.read,
    is_read_only,
    write_spare,
    io.Folder.swap,
    io.Folder.sync,
    erase_own_spare,
  ]

  interruptions.during_save(() => {
    @check_replaceable()
    @put_in_place(box) catch failure {
      fail match failure {
        SpareNameTaken(_) => Failure.blocked(:changed)
        Failure(refusal) => give_up(@folder, refusal)
        io.Error(cause) => give_up(@folder, :unsettled(cause))
      }
    }

    erase_own_spare(@folder) catch io.Error(cause) { fail Failure.not_erased(cause) }
  })
}

// A spare that's already there is someone else's, and may hold ballots, so it mustn't be erased.
type SpareNameTaken {}

// Steps 1 and 2.
fn Session.put_in_place(self, box: BallotBox) {
  write_spare(@folder, box) catch io.Error { reason: :exists, .. } { fail SpareNameTaken {} }

  // A durable swap would first sync both files, which is long enough for this look to go stale.
  @check_replaceable()
  if not @folder.swap(spare_name, box_name, durable: false) { fail Failure.cannot_exchange }

  // Step 3 begins with the same sync, which recovery needs. But an error there is reported as a
  // version that wasn't erased, and one here has to say that the change may not have been saved.
  @folder.sync()
}

// Erases the spare of a save that has failed, and returns what to report.
fn give_up(folder: io.Folder, failure: Failure) -> Failure {
  erase_own_spare(folder) catch io.Error(cause) {
    // Whatever removed the box may have removed the spare too. After a disk error, the next command
    // erases it, or reports that it can't.
    if cause.reason is not :missing and failure is not :unsettled(_) { return :not_erased(cause) }
  }

  failure
}

// A `chmod` in the middle of a save mustn't leave two versions.
fn erase_own_spare(folder: io.Folder) {
  claim before file_details.set_metadata(_, name, mode, _, _, _, _) {
    name == spare_name and mode == 0o600
  }

  claim never uses files except [erase_spare, file_details.set_metadata]

  erase_spare(folder) catch Failure.inaccessible_spare {
    file_details.set_metadata(folder, spare_name, mode: 0o600)
    erase_spare(folder)
  }
}

// The lock only keeps other commands out, and not `mv`, `cp`, `ln` or `chmod`.
fn Session.check_replaceable(self) {
  if not @is_unchanged() { fail Failure.blocked(:changed) }
  @check_safe_to_erase()
}

fn Session.is_unchanged(self) -> Bool {
  place = file_details.metadata(@path, follow: true) else return false
  if not place.is_same_file(file_details.metadata_of(@folder)) { return false }

  found = @folder.read(box_name) catch e {
    if e.reason is :missing | :changed | :link | :is_folder | :not_file { return false }

    // After `chmod 0` it can't be read either, but read-only is the more useful reason.
    if e.reason is :denied { @check_safe_to_erase() }
    fail e
  }

  found == @contents
}

// A save ends by overwriting the box's present file, so that has to be writable, and have no other
// name that would be wiped with it.
pub fn Session.check_safe_to_erase(self) {
  claim never uses files except [files.read, is_read_only]

  if has_hard_link(@folder) { fail Failure.blocked(:hard_link) }
  if is_read_only(@folder) { fail Failure.blocked(:read_only) }
}

fn has_hard_link(folder: io.Folder) -> Bool {
  claim never uses files except [files.read]

  file_details.metadata_in(folder, box_name) is some(file) and file.links > 1
}

// The mode wouldn't tell, since root ignores it, and an attribute or the mount may forbid writing.
fn is_read_only(folder: io.Folder) -> Bool {
  claim before io.Folder.open_to_write(_, _, may_create, _, _) { not may_create }
  claim never uses files except [io.Folder.open_to_write]

  _ = folder.open_to_write(box_name, create: false) catch e {
    if forbids_writing(e) { return true }
    fail e
  }

  false
}

// Whether the system has been asked about the box's file, and showed no other hard link to it.
pub spec fn box_had_one_name() -> Bool {
  any file_details.metadata_in(_, name) returned found {
    name == box_name and if found is some(file) { file.links <= 1 }
  }
}

pub spec fn box_was_writable() -> Bool { io.Folder.open_to_write(_, box_name) returned _ }
