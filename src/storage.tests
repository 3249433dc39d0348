import file_details
import system { FakeDisk, FakeLog }
import ./samples { prize }

with Fs, Disk, FileInfo, FileControl = FakeDisk.new(), Log = FakeLog.new()

fn empty_box() -> BallotBox { BallotBox.new(prize()) }

fn voted_box() -> BallotBox {
  var box = empty_box()
  box.cast(1, [3, 0])
  box
}

fn vote() {
  var session = open("box")
  session.replace(voted_box())
}

test "a power cut at any step leaves one whole version, and keeps a confirmed vote" {
  create("box", empty_box())
  Disk.power_loss_after = each(0..20)
  var is_confirmed = true
  vote() catch _ { is_confirmed = false }
  Disk.restart(each(0..10))

  session = open("box")
  box = session.box
  expect box == voted_box() or (box == empty_box() and not is_confirmed)
  expect io.list_names("box") == [box_name]
  expect io.read("box/ballot-box") == box.to_file()
}

test "the old version's bytes are overwritten, as a hard link to it shows" {
  create("box", empty_box())
  file_details.make_hard_link("box/ballot-box", "link")
  vote()
  expect io.read("link") == List.filled(empty_box().to_file().size, u8(0))
}

test "recovery erases the spare, whether it's the newer version or the older" {
  (kept, spare) = each((empty_box(), voted_box()), (voted_box(), empty_box()))
  create("box", kept)
  io.save("box/ballot-box.spare", spare.to_file())
  file_details.make_hard_link("box/ballot-box.spare", "link")
  expect open("box").box == kept
  expect io.list_names("box") == [box_name] and io.read("link").all(byte => byte == 0)
}

test "the spare is kept if the box is damaged or missing" {
  create("box", empty_box())
  io.copy_file("box/ballot-box", "box/ballot-box.spare")
  io.save("box/ballot-box", "rubbish")
  expect open("box") fails Failure.damaged
  io.remove("box/ballot-box")
  expect open("box") fails Failure.no_box
  expect io.read("box/ballot-box.spare") == empty_box().to_file()
}

test "recovery doesn't erase the box through a link at the spare's name" {
  create("box", voted_box())
  if each(true, false) {
    file_details.make_symlink("ballot-box", "box/ballot-box.spare")
    expect open("box") fails Failure.not_erased(_)
  } else {
    file_details.make_hard_link("box/ballot-box", "box/ballot-box.spare")
    expect open("box").box == voted_box() and io.list_names("box") == [box_name]
  }

  expect io.read("box/ballot-box") == voted_box().to_file()
}

test "a disk that's full, or can't exchange files, keeps the old box and no spare" {
  create("box", empty_box())
  if each(true, false) {
    Fs.free_bytes = 10
    expect vote() fails Failure.unsettled(_)
  } else {
    Fs.supports_swaps = false
    expect vote() fails Failure.cannot_exchange
  }

  expect io.list_names("box") == [box_name] and open("box").box == empty_box()
}

test "a new box never replaces one, or shares a folder" {
  create("box", voted_box())
  expect create("box", empty_box()) fails Failure.already_a_box
  io.rename("box/ballot-box", "box/backup")
  expect create("box", empty_box()) fails Failure.stray_file("backup")
}
