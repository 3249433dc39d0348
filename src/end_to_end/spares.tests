// What the commands do with a spare that a crash or a restored backup has left.
import file_details
import io
import server/scenarios { run_command }
import ../main {
  box_bytes, chmod, commands_on_a_box, files_in, leave_only_a_spare, names_in, vote_as, with_box,
  with_runoff,
}
import ./messages { refused }

test "every command first erases the copy that an interrupted vote left" with scenarios {
  command = each(commands_on_a_box)
  with_box(() => {
    empty = box_bytes()
    _ = vote_as("Bo", "4 1")
    scenarios.write_file("box/ballot-box.spare", empty)
    expect run_command(command).stderr.contains("settled an interrupted change")
    expect files_in("box").map(((name, _)) => name) == ["ballot-box"]
    expect run_command("status box").stdout.contains("Bo     voted")
  })
}

test "recovery says to make the spare writable, and works once it is" with scenarios {
  (command, mode) = (each(commands_on_a_box + ["init box election.json"]), each(0o400, 0))
  with_box(() => {
    scenarios.write_file("box/ballot-box.spare", box_bytes())
    if command.starts_with("init") { scenarios.remove_file("box/ballot-box") }
    chmod("ballot-box.spare", mode)
    expect run_command(command, input: "1 2") == refused(
      "ballot-box.spare can't be erased; make that file writable and readable, and try again"
    )

    chmod("ballot-box.spare", 0o600)
    _ = run_command(command, input: "1 2")
    expect names_in("box") == ["ballot-box"]
  })
}

test "every command refuses a damaged or missing box, and leaves its folder alone" with scenarios {
  command = each(commands_on_a_box)
  with_box(() => {
    saved = box_bytes()
    scenarios.write_file("box/ballot-box.spare", saved)
    scenarios.write_file("box/ballot-box", saved[1..])
    damaged = files_in("box")
    expect run_command(command, input: "1 2") == refused(messages.damaged_beside_spare)
    expect files_in("box") == damaged

    scenarios.remove_file("box/ballot-box")
    expect run_command(command, input: "1 2") == refused(messages.missing_beside_spare)
    expect files_in("box") == [("ballot-box.spare", saved)]
  })
}

type Harm = removed | emptied | unreadable | folder | symlink

test "however the box is lost, every refusal names the spare, and only if there is one"
    with scenarios {
  (command, harm) = (each(commands_on_a_box + ["init box election.json"]), each(Harm.all))
  with_box(() => {
    _ = vote_as("Bo", "4 1")
    saved = box_bytes()
    scenarios.remove_file("box/ballot-box")
    scenarios.main_host().run_function(() => match harm {
      :removed => {}
      :emptied => io.save("box/ballot-box", "")
      :unreadable => {
        io.save("box/ballot-box", saved)
        file_details.chmod("box/ballot-box", 0)
      }
      :folder => io.make_folders("box/ballot-box")
      :symlink => file_details.make_symlink("nowhere", "box/ballot-box")
    })

    scenarios.write_file("box/ballot-box.spare", saved)
    reply = run_command(command, input: "1 2")
    expect reply.exit_code == 1 and reply.stderr.contains(messages.only_good_copy)
    expect scenarios.read_file_bytes("box/ballot-box.spare") == saved

    scenarios.remove_file("box/ballot-box.spare")
    expect not run_command(command, input: "1 2").stderr.contains("spare")
  })
}

test "with no sound box beside it, no command touches a spare that was in use" with scenarios {
  command = each(commands_on_a_box + ["init box election.json"])
  uses =
    each(["vote box Bo"], ["close box --allow-absent"], ["vote box Bo", "close box --allow-absent"])
  is_box_damaged = each(true, false)
  with_box(() => {
    for use in uses { expect run_command(use, input: "4 1").exit_code == 0 }
    leave_only_a_spare()
    if is_box_damaged { scenarios.write_file("box/ballot-box", "") }

    before = files_in("box")
    expect run_command(command, input: "1 2").exit_code == 1 and files_in("box") == before
  })
}

test "init doesn't erase a spare that's the only copy of the votes" with scenarios {
  with_box(() => {
    _ = vote_as("Bo", "4 1")
    saved = box_bytes()
    leave_only_a_spare()
    expect run_command("init box election.json") == refused(messages.missing_beside_spare)
    expect files_in("box") == [("ballot-box.spare", saved)]
  })
}

test "init doesn't take a runoff that has no ballots yet for an unused box" with scenarios {
  with_runoff(() => {
    leave_only_a_spare()
    before = files_in("box")
    expect run_command("init box election.json").exit_code == 1 and files_in("box") == before
  })
}

test "restoring an old backup doesn't erase the only good copy" with scenarios {
  command = each(commands_on_a_box)
  with_box(() => {
    backup = box_bytes()
    for judge in ["Ann", "Bo", "Chloé"] { expect vote_as(judge, "1 2").exit_code == 0 }
    spare = box_bytes()
    scenarios.write_file("box/ballot-box.spare", spare)
    scenarios.write_file("box/ballot-box", "damaged")
    of_damage = run_command(command, input: "1 2")

    scenarios.write_file("box/ballot-box", backup)
    expect run_command(command, input: "1 2") == refused(
      "ballot-box.spare is a different box, so both are left; README.md says how to keep either"
    )
    expect files_in("box") == [("ballot-box", backup), ("ballot-box.spare", spare)]
    expect of_damage == refused(messages.damaged_beside_spare)
  })
}
