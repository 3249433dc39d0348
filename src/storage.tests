import file_details
import sockets
import system { FakeDisk, FakeLog }
import unix
import ./election { Election, Ranking }
import ./samples { moor_prize, prize }

with Fs, Disk, FileInfo, FileControl = FakeDisk.new(), Log = FakeLog.new()
with Signals = sockets.FakeSignals.new()

fn empty_box() -> BallotBox { BallotBox.new(prize()) }

fn voted_box() -> BallotBox {
  var box = empty_box()
  box.cast(1, [3, 0])
  box
}

fn vote() {
  session = open("box")
  session.replace(voted_box())
}

test "a power cut at any step leaves one whole version, and keeps a confirmed vote" {
  create("box", empty_box())
  Disk.power_loss_after = each(0..20)
  var is_confirmed = true
  vote() catch _ { is_confirmed = false }
  Disk.restart(each(0..10))

  session = open("box")
  box = session.box
  expect box == voted_box() or (box == empty_box() and not is_confirmed)
  expect io.list_names("box") == [box_name]
  expect io.read("box/ballot-box") == box.to_file()
}

// Two judges have voted, so a change has ballots to lose. The title makes the file long enough for
// a write to be torn.
fn busy_box() -> BallotBox {
  sample = prize()
  title = "A Long Title ".repeat(100)
  var box = BallotBox.new(
    Election(title, sample.books, sample.judges, sample.places, sample.tie_rule, sample.tie_order)
  )
  box.cast(0, [2, 1])
  box.cast(2, [0, 1])
  box
}

// A power cut's seed chooses which of the unsynced changes survive it.
type Fault = kill | disk_error | power_cut(seed: Int)

const faults: List<Fault> = [:kill, :disk_error, :power_cut(0), :power_cut(1), :power_cut(2)]

// Runs `work` with a fault after that many changes to the disk, and returns the disk that's left.
// Its result is none if it was stopped, or failed.
fn interrupt(fault: Fault, changes: Int, work: fn() -> BallotBox?) -> (FakeDisk, BallotBox?) {
  if fault is :disk_error { Disk.failing_changes = [changes] } else { Disk.snapshot_at = changes }
  reported = work()
  was_stopped = Disk.has_snapshot()

  var disk = Disk.at_snapshot()
  disk.failing_changes = []
  disk.snapshot_at = -1
  if fault is :power_cut(seed) { disk.restart(seed) }
  (disk, if was_stopped { none } else { reported })
}

fn try_to_save(box: BallotBox) -> BallotBox? {
  open("box").replace(box) catch _ { return none }
  box
}

// Says that every file has one name, and otherwise answers as the disk does.
type HiddenLinks {}

HiddenLinks is FileInfo {
  fn stat(self, at: system.At, follow: Bool) -> FileInfo.stat {
    match FileInfo.stat(at, follow) {
      :ok(file) => :ok(unix.Metadata { ..file, links: 1 })
      :failed(error) => :failed(error)
    }
  }

  forward stat_of, id_of, open_parent, read_folder, read_names, read_link_in, disk_space
  forward get_attribute, read_attributes, check_access, has_writer_in, real_path_of, take_cause
  forward forget_causes, are_new_files_private
}

// A hard link shows what becomes of the old version's bytes, but would stop the save. So this one
// can't see it, as if it had been made just after the save's last look.
fn try_to_save_with_links_hidden(box: BallotBox) -> BallotBox? {
  with FileInfo = HiddenLinks {} { try_to_save(box) }
}

fn try_to_recover() -> BallotBox? {
  session = open("box") catch _ { return none }
  session.box
}

// How many changes to the disk a save and a recovery make, at most.
const save_changes = 13
const recovery_changes = 7

test "a save and then its recovery can both be interrupted, at any step" {
  before = busy_box()
  var after = copy before
  if each(true, false) { after.cast(1, [1, 3]) } else { after.close(allow_absent: true) }
  create("box", before)
  file_details.make_hard_link("box/ballot-box", "old-version")
  io.sync(".")

  (interrupted, confirmed) =
    interrupt(each(faults), each(0..=save_changes), () => try_to_save_with_links_hidden(after))
  with Fs, Disk, FileInfo, FileControl = take interrupted {
    (twice_interrupted, seen) =
      interrupt(each(faults), each(0..=recovery_changes), () => try_to_recover())
    with Fs, Disk, FileInfo, FileControl = take twice_interrupted {
      // Whatever a command has reported has to outlast one more power cut, as does the recovery.
      if each(true, false) { Disk.restart(0) }
      box = try_to_recover() else panic("the box is lost")
      Disk.restart(0)

      expect box == before or box == after
      for reported in [confirmed, seen] { expect reported is none or reported == box }
      expect io.list_names("box") == [box_name] and io.read("box/ballot-box") == box.to_file()
      if box == after { expect io.read("old-version").all(byte => byte == 0) }
    }
  }
}

test "those faults reach the last step of a save and of a recovery" {
  create("box", empty_box())
  if each(true, false) {
    expect interrupt(:kill, save_changes, () => try_to_save(voted_box())).1 == voted_box()
  } else {
    io.save("box/ballot-box.spare", voted_box().to_file())
    expect interrupt(:kill, recovery_changes, () => try_to_recover()).1 == empty_box()
  }
}

test "the old version's bytes are overwritten, as a link that was made too late shows" {
  create("box", empty_box())
  file_details.make_hard_link("box/ballot-box", "link")
  expect try_to_save_with_links_hidden(voted_box()) == voted_box()
  expect io.read("link") == List.filled(empty_box().to_file().size, u8(0))
}

test "whatever interrupts a save that a link stops, both names keep the box" {
  create("box", empty_box())
  file_details.make_hard_link("box/ballot-box", "link")
  io.sync(".")

  (interrupted, _) = interrupt(each(faults), each(0..=save_changes), () => {
    vote() catch _ { return none }
    panic("the save should be refused")
  })

  with Fs, Disk, FileInfo, FileControl = take interrupted {
    expect try_to_recover() == empty_box() and io.list_names("box") == [box_name]
    expect io.read("link") == empty_box().to_file()
  }
}

test "the second name that an interrupted init can leave isn't taken for a link" {
  create("box", empty_box())
  file_details.make_hard_link("box/ballot-box", "box/ballot-box.spare")
  session = open("box")
  session.check_safe_to_erase()
  session.replace(voted_box())
}

test "recovery erases the spare, whether it's the newer version or the older" {
  (kept, spare) = each((empty_box(), voted_box()), (voted_box(), empty_box()))
  create("box", kept)
  io.save("box/ballot-box.spare", spare.to_file())
  file_details.make_hard_link("box/ballot-box.spare", "link")
  expect open("box").box == kept
  expect io.list_names("box") == [box_name] and io.read("link").all(byte => byte == 0)
}

// Every box that one command could save in place of this one, for an election of three books.
fn next_versions(box: BallotBox) -> List<BallotBox> {
  rankings: List<Ranking> = [
    [0],
    [1],
    [2],
    [0, 1],
    [0, 2],
    [1, 0],
    [1, 2],
    [2, 0],
    [2, 1],
    [0, 1, 2],
    [0, 2, 1],
    [1, 0, 2],
    [1, 2, 0],
    [2, 0, 1],
    [2, 1, 0],
  ]

  var versions: List<BallotBox> = [changed_by(box, (edit next) => next.close(allow_absent: true))]
  for seat, _ in box.has_voted {
    for book in 0..3 {
      versions.push(changed_by(box, (edit next) => next.declare(seat, book)))
    }

    for ranking in rankings {
      versions.push(changed_by(box, (edit next) => next.cast(seat, ranking)))
    }
  }

  versions.filter(version => version != box)
}

fn changed_by<E>(take box: BallotBox, change: fn(edit BallotBox) fails E) -> BallotBox {
  change(edit box) catch _ {}
  box
}

// Each number picks one of the saves that could come next.
fn after_saves(take box: BallotBox, picks: [u8]) -> BallotBox {
  for pick in picks {
    versions = next_versions(box)
    if not versions.is_empty() { box = versions[Int(pick) % versions.size] }
  }

  box
}

// The first vote is empty or level, or else its runoff is open.
fn moor_box(steps: Int) -> BallotBox {
  var box = BallotBox.new(moor_prize())
  if steps >= 1 {
    box.cast(0, [0])
    box.cast(1, [2])
  }

  if steps >= 2 { box.close(allow_absent: true) }
  box
}

// A sound spare has to be erased just if some command could have made either box from the other.
fn check_recovery(box: BallotBox, spare: BallotBox) {
  io.make_folders("box")
  io.save("box/ballot-box", box.to_file())
  io.save("box/ballot-box.spare", spare.to_file())
  recovered = try_to_recover()
  if spare == box or next_versions(box).has(spare) or next_versions(spare).has(box) {
    expect recovered == box and io.list_names("box") == [box_name]
  } else {
    expect recovered is none and io.read("box/ballot-box.spare") == spare.to_file()
  }

  expect io.read("box/ballot-box") == box.to_file()
}

type Saves = List<u8> where it.size <= 2

test "of two boxes that went their own ways, recovery only erases one that's a save from the other" (
  in_common: Saves,
  of_box: Saves,
  of_spare: Saves,
) {
  fork = after_saves(moor_box(each(0..=2)), in_common)
  check_recovery(after_saves(fork, of_box), after_saves(fork, of_spare))
}

test "recovery settles every kind of save, on either side of its exchange" {
  box = after_saves(moor_box(each(0..=2)), List.filled(each(0, 1), u8(1)))
  for next in next_versions(box) {
    check_recovery(box, next)
    check_recovery(next, box)
  }
}

test "recovery keeps a spare from another election" {
  check_recovery(
    moor_box(each(0..=2)),
    each(empty_box(), voted_box(), BallotBox.new(moor_prize([1, 0]))),
  )
}

test "the spare is kept if the box is damaged or missing" {
  create("box", empty_box())
  io.copy_file("box/ballot-box", "box/ballot-box.spare")
  io.save("box/ballot-box", "rubbish")
  expect open("box") fails Failure.spare_without_sound_box(:damaged)
  io.remove("box/ballot-box")
  expect open("box") fails Failure.spare_without_sound_box(:no_box)
  expect io.read("box/ballot-box.spare") == empty_box().to_file()
}

test "recovery doesn't erase the box through a link at the spare's name" {
  create("box", voted_box())
  if each(true, false) {
    file_details.make_symlink("ballot-box", "box/ballot-box.spare")
    expect open("box") fails Failure.not_erased(_)
  } else {
    file_details.make_hard_link("box/ballot-box", "box/ballot-box.spare")
    expect open("box").box == voted_box() and io.list_names("box") == [box_name]
  }

  expect io.read("box/ballot-box") == voted_box().to_file()
}

test "a disk that's full, or can't exchange files, keeps the old box and no spare" {
  create("box", empty_box())
  if each(true, false) {
    Fs.free_bytes = 10
    expect vote() fails Failure.unsettled(_)
  } else {
    Fs.supports_swaps = false
    expect vote() fails Failure.cannot_exchange
  }

  expect io.list_names("box") == [box_name] and open("box").box == empty_box()
}

test "a failed sync only puts the change in doubt until the exchange is on the disk" {
  create("box", empty_box())
  session = open("box")

  // A save syncs the spare, the folder, the folder again and then the zeros.
  syncs = each(0..4)
  Disk.syncs_before_failure = syncs
  if syncs < 2 {
    expect session.replace(voted_box()) fails Failure.unsettled(_)
  } else {
    expect session.replace(voted_box()) fails Failure.not_erased(_)
  }
}

test "a new box never replaces one, or shares a folder" {
  create("box", voted_box())
  expect create("box", empty_box()) fails Failure.already_a_box
  io.rename("box/ballot-box", "box/backup")
  expect create("box", empty_box()) fails Failure.stray_file("backup")
}
