// A box that another program replaces, damages or removes while a command is using it.
import file_details
import io
import server/scenarios { run_command }
import ../main {
  cast_in_vain, commands_that_save, copy_box, files_in, fill_in_paper, fill_other_box, names_in,
  run_meddled, with_box, with_machine,
}
import ./messages

test "a box that's put in place while a judge is in the booth is left as it is" with scenarios {
  is_closed = each(false, true)
  with_box(() => {
    fill_other_box()
    if is_closed {
      expect run_command("close other --allow-absent").exit_code == 0
    }

    process = fill_in_paper()
    copy_box("other", "box", is_link: false)
    cast_in_vain(process, messages.changed)
    expect files_in("box") == files_in("other")
  })
}

// What a program that ignores the lock might do to the folder "box", given a box in "other".
type Meddling =
  | move_in
  | copy_over
  | remove
  | damage
  | link_in
  | symlink_in
  | add_spare
  | replace_folder
  | move_folder_in

fn Meddling.carry_out(self) {
  scenarios.main_host().run_function(() => {
    (ours, theirs): (Path, Path) = ("box/ballot-box", "other/ballot-box")
    if self is :remove | :link_in | :symlink_in { io.remove(ours) }
    match self {
      :move_in => io.rename(theirs, ours)
      :copy_over => io.open_to_write(ours).write_at(0, io.read(theirs))
      :remove => {}
      :damage => io.open_to_write(ours).resize(40)
      :link_in => file_details.make_hard_link(theirs, ours)
      :symlink_in => file_details.make_symlink("../other/ballot-box", ours)
      :add_spare => io.rename(theirs, "box/ballot-box.spare")
      :replace_folder => {
        io.remove_tree("box")
        io.rename("other", "box")
      }
      :move_folder_in => {
        io.rename("box", "stale")
        io.rename("other", "box")
      }
    }
  })
}

test "whatever is done to the box while a judge is in the booth, the vote leaves it so"
    with scenarios {
  meddling = each(Meddling.all)
  with_box(() => {
    fill_other_box()
    process = fill_in_paper()
    meddling.carry_out()
    found = if meddling is :symlink_in { none } else { some(files_in("box")) }
    cast_in_vain(process, messages.changed)
    if found is some(files) {
      expect files_in("box") == files
    } else {
      expect names_in("box") == ["ballot-box"]
    }
  })
}

test "a box that's replaced at any step of a command is kept, but for the instant of the exchange"
    with scenarios {
  (command, meddling) = (each(commands_that_save), each(Meddling.move_in, :copy_over))
  with_machine(() => {
    // What's right is this box as it came, or with the command's change made to it.
    fill_other_box()
    copy_box("other", "box", is_link: false)
    as_it_came = files_in("box")
    confirmed = run_command(command, input: "1 2")
    with_change = files_in("box")

    // A letter for each operation: the box came in time to be used, was refused, was lost, or came
    // after the exchange.
    var outcomes = ""
    while run_meddled(command, outcomes.size + 1, () => meddling.carry_out()) is some(reply) {
      left = files_in("box")
      outcomes.add(
        if left == with_change and reply == confirmed {
          "u"
        } else if left != as_it_came {
          "L"
        } else if reply.exit_code == 0 {
          "a"
        } else {
          expect reply.exit_code == 1
            and reply.stdout == ""
            and reply.stderr.contains(messages.changed)
          "r"
        }
      )
    }

    // The instant is what it takes to look at the box once more, and exchange it.
    expect outcomes.chars.list().chunks_by(outcome => outcome).map(run => run[0])
      == ['u', 'r', 'L', 'a']
    expect outcomes.count("L") <= 5
  })
}
