// A box whose file has a hard link, which a save would wipe along with the old version.
import server/scenarios { run_command }
import ../main {
  box_bytes, cast_in_vain, copy_box, files_in, fill_in_paper, remove_folder, vote_as, with_box,
  with_runoff,
}
import ./journal { Journal, Step, Voter }
import ./messages { refused }

type Errand = vote(Voter, u8) | run(Step) | copy_to_other(is_link: Bool)
type Errands = List<(Bool, Errand)> where it.size <= 8

test "each folder keeps its own ballots, and only a link to an open box stops a command" (
  errands: Errands,
) with scenarios {
  with_box(() => {
    var journal = Journal {}
    _ = journal.vote(:ann, 0, "box")
    copy_box("box", "other", is_link: true)

    folders = ["box", "other"]
    var journals = [journal, journal], is_linked = true
    for (is_in_box, errand) in errands {
      (here, there) = if is_in_box { (0, 1) } else { (1, 0) }
      folder = folders[here]
      is_stopped = is_linked and not journals[here].is_closed
      match errand {
        :vote(voter, _) if is_stopped =>
          expect vote_as(voter.typed, "1 2", folder) == refused(messages.hard_link)
        :run(step) if is_stopped and step is :close(_) =>
          expect run_command(step.command(folder)) == refused(messages.hard_link)
        :vote(voter, pick) => _ = journals[here].vote(voter, pick, folder)
        :run(step) => _ = journals[here].step(step, folder)
        :copy_to_other(is_link) => {
          copy_box(folder, folders[there], is_link)
          journals[there] = journals[here]
          is_linked = is_link
        }
      }

      for at, kept in journals { kept.check_saved(folders[at]) }
    }
  })
}

test "a link that's made while a judge is in the booth stops the save, until it's gone"
    with scenarios {
  with_box(() => {
    _ = vote_as("Ann", "3 2")
    before = files_in("box")
    process = fill_in_paper()
    copy_box("box", "other", is_link: true)
    cast_in_vain(process, messages.hard_link)
    expect files_in("box") == before and files_in("other") == before

    remove_folder("other")
    expect vote_as("Bo", "2 1").exit_code == 0
  })
}

test "an open runoff is guarded from links and copies, as an open box is" with scenarios {
  has_a_ballot = each(false, true)
  with_runoff(() => {
    if has_a_ballot { _ = vote_as("Ann", "1 3") }
    before = files_in("box")
    copy_box("box", "other", is_link: true)
    for command in ["vote box Di", "vote other Di", "close box", "close box --allow-absent"] {
      expect run_command(command, input: "1 3") == refused(messages.hard_link)
    }

    expect files_in("box") == before and files_in("other") == before
    remove_folder("other")
    scenarios.write_file("box/old", box_bytes())
    expect vote_as("Di", "1 3") == refused(messages.stray_file("old"))
    expect run_command("close box --allow-absent").stderr == messages.stray_warning("old")
  })
}

test "a copy, a hard link or a judge in the booth stops a declaration, even a repeated one"
    with scenarios {
  command = each("declare box Ann Amber", "declare box Ann Dune")
  with_box(() => {
    before = files_in("box")
    process = fill_in_paper()
    expect run_command(command) == refused(messages.in_use)
    process.type_text("\x1b")
    expect process.wait_for_exit(1m) == 1

    copy_box("box", "other", is_link: true)
    scenarios.write_file("box/old", box_bytes())
    expect run_command(command) == refused(messages.hard_link) and files_in("other") == before
    remove_folder("other")
    expect run_command(command) == refused(messages.stray_file("old"))

    scenarios.remove_file("box/old")
    expect files_in("box") == before and run_command(command).exit_code == 0
  })
}
