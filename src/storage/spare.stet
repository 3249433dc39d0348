// Writes, reads and erases the spare, for a new box, a save and recovery alike.
part of storage

fn write_spare(folder: io.Folder, box: BallotBox) {
  // The spare is a new, private file that holds the box's bytes and nothing else.
  claim before io.Folder.create_new(_, name, _, mode, _) { name == spare_name and mode == 0o600 }
  claim before io.File.add(_, contents) { BallotBox.to_file(box) returned contents }
  claim io.File.add.calls.size <= 1
  claim before io.File.sync(_) { io.File.add returned _ }
  claim if succeeds { io.File.sync returned _ }
  claim never uses files except [io.Folder.create_new, io.File.add, io.File.sync, io.File.close]

  spare = folder.create_new(spare_name, replacing: none, mode: 0o600)
  spare.add(box.to_file())
  spare.sync()
  spare.close()
}

// Returns none if the spare isn't a sound box.
fn read_spare(folder: io.Folder) -> BallotBox? {
  contents = folder.read(spare_name) catch io.Error { reason: :denied, .. } {
    fail Failure.inaccessible_spare
  }

  BallotBox.from_file(contents)
}

fn erase_spare(folder: io.Folder) {
  // Otherwise a power cut could undo an exchange, and give the box's name back to the zeros.
  claim before io.File.write_at(_, _, _) { io.Folder.sync returned _ }

  // The kernel drops a removed file's unsynced writes, which would leave the ballots on the disk.
  claim before io.Folder.remove(_, name, _) { name == spare_name and io.File.sync returned _ }
  claim before io.File.sync(_) { io.File.write_at returned _ or is_the_box returned true }

  // All of the spare is overwritten, and the box never is.
  claim before io.Folder.open_to_write(_, name, _, _, _) { name == spare_name }
  claim before io.File.write_at(_, at, data) {
    is_the_box returned false
      and at == 0
      and io.File.size returned data.size
      and every byte in data { byte == 0 }
  }

  claim if succeeds { io.Folder.remove returned _ }
  claim never uses files except [
    files.read,
    io.Folder.sync,
    io.Folder.open_to_write,
    io.File.write_at,
    io.File.sync,
    io.File.close,
    io.Folder.remove,
  ]

  folder.sync()
  spare = folder.open_to_write(spare_name, create: false) catch e {
    if forbids_writing(e) { fail Failure.inaccessible_spare }
    fail e
  }

  if not is_the_box(folder, spare) { spare.write_at(0, List.filled(spare.size(), u8(0))) }
  spare.sync()
  spare.close()
  folder.remove(spare_name)
}

// On some file systems `rename_new` links and then unlinks, so a crash can give the box both names.
fn is_the_box(folder: io.Folder, file: io.File) -> Bool {
  // Saying yes to any other file would leave its ballots on the disk.
  claim if succeeds {
    not result or any file_details.metadata_in(_, name) returned some(box) {
      any file_details.metadata_of(_) returned found {
        name == box_name and found.device == box.device and found.inode == box.inode
      }
    }
  }

  box = file_details.metadata_in(folder, box_name) else return false
  box.is_same_file(file_details.metadata_of(file))
}

fn forbids_writing(error: io.Error) -> Bool { error.reason is :denied | :read_only }
