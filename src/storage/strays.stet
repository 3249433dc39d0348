// A stray is any file in the folder but the box and its spare. It may be someone's copy of the box,
// but it isn't ours to delete, so a command only refuses or warns.
part of storage

pub fn Session.check_no_strays(self) {
  claim if succeeds { check_no_strays returned _ }
  claim never uses files except [io.Folder.list_names]

  check_no_strays(@folder)
}

fn check_no_strays(folder: io.Folder) {
  claim if succeeds {
    any io.Folder.list_names(_, _) returned names {
      every name in names { name == box_name or name == spare_name }
    }
  }

  for name in folder.list_names() {
    if name != box_name and name != spare_name { fail Failure.stray_file(name) }
  }
}

pub fn Session.warn_of_strays(self) {
  claim if succeeds { strays_were_named() }
  claim never uses files except [io.Folder.list_names]

  names = @folder.list_names()
  for at, name in names {
    invariant every done in names[..at] { done == box_name or Log.line(stray_warning(done)) called }

    if name != box_name { Log.line(stray_warning(name)) }
  }
}

// Whether the folder has been listed, with a warning for everything in it but the box.
pub spec fn strays_were_named() -> Bool {
  any io.Folder.list_names(_, _) returned names {
    every name in names { name == box_name or Log.line(stray_warning(name)) called }
  }
}

fn stray_warning(name: Str) -> LogLine {
  "ballotbox: {name} is beside the box, and a copy of the box can give a vote away"
}
