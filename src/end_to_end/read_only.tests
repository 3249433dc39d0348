// A box whose file is read-only, so that a save couldn't erase the old version.
import server/scenarios { run_command }
import ../main {
  cast_in_vain, chmod, commands_on_a_box, commands_that_save, copy_box, files_in, fill_in_paper,
  names_in, remove_folder, run_meddled, vote_as, with_box, with_moor_box,
}
import ./messages { refused }

test "a read-only box is refused, and status still works" with scenarios {
  command = each(commands_that_save)
  with_box(() => {
    (before, shown) = (files_in("box"), run_command("status box"))
    chmod("ballot-box", 0o400)
    reply = run_command(command, input: "1 2")
    expect files_in("box") == before and reply == refused(messages.read_only)
    expect run_command("status box") == shown

    chmod("ballot-box", 0o600)
    expect run_command(command, input: "1 2").exit_code == 0
  })
}

test "read-only comes after a hard link, and before every other reason" with scenarios {
  command = each("vote box Zed", "declare box Cy Amber", "declare box Bo Zinc", "close box")
  is_in_runoff = each(false, true)
  with_moor_box(() => {
    if is_in_runoff { _ = run_command("close box --allow-absent") }
    chmod("ballot-box", 0o400)
    copy_box("box", "other", is_link: true)
    expect run_command(command) == refused(messages.hard_link)

    remove_folder("other")
    scenarios.write_file("box/old", "")
    reply = run_command(command)
    expect reply.exit_code == 1 and reply.stderr.ends_with("ballotbox: {messages.read_only}\n")
  })
}

test "a closed box may be read-only" with scenarios {
  command = each(commands_on_a_box)
  with_box(() => {
    _ = vote_as("Bo", "4 1")
    _ = run_command("close box --allow-absent")
    reply = run_command(command, input: "1 2")
    chmod("ballot-box", 0o400)
    expect run_command(command, input: "1 2") == reply
  })
}

test "a box that turns read-only while a judge is in the booth stops the save" with scenarios {
  mode = each(0o400, 0)
  with_box(() => {
    before = files_in("box")
    process = fill_in_paper()
    chmod("ballot-box", mode)
    cast_in_vain(process, messages.read_only)
    chmod("ballot-box", 0o600)
    expect files_in("box") == before
  })
}

test "a chmod at any step of a command leaves one version, with the change just if it was confirmed"
    with scenarios {
  (command, mode, is_on_all) = (each(commands_that_save), each(0o400, 0), each(false, true))
  with_box(() => {
    before = files_in("box")
    confirmed = run_command(command, input: "1 2")
    after = files_in("box")

    var operation = 1
    while run_meddled(command, operation, () => {
      for name in names_in("box") {
        if is_on_all or name == "ballot-box" { chmod(name, mode) }
      }
    }) is some(reply) {
      expect names_in("box") == ["ballot-box"]
      chmod("ballot-box", 0o600)
      expect files_in("box") == if reply == confirmed { after } else { before }
      if reply != confirmed {
        expect reply.exit_code == 1 and reply.stdout == ""
        expect reply.stderr.contains(messages.read_only)
          or mode == 0 and reply.stderr.contains("denied")
      }

      operation += 1
    }
  })
}
