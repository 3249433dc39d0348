// Casting a first ballot from a pipe.
import server/scenarios { check_all_or_nothing, check_concurrent, run_command }
import ../main { files_in, make_box, vote_as, with_box }
import ./journal { Journal, Step, Voter }
import ./messages { receipt, refused }

test "a judge votes once" with scenarios {
  with_box(() => {
    expect vote_as("bo", "4 1\n") == receipt("Bo")
    expect run_command("status box").stdout.contains("Bo     voted")
    expect vote_as("Bo", "1 2") == refused("this judge has already voted")
    expect vote_as("Zed", "1 2") == refused(messages.unknown_judge)
  })
}

test "a bad ranking is refused without being quoted, and the judge may try again" with scenarios {
  with_box(() => {
    before = files_in("box")
    expect vote_as("Ann", "1 4") == refused(messages.ranks_conflict)
    expect vote_as("Ann", "1")
      == refused("the ranking doesn't have one book for each place on the ballot")
    expect vote_as("Ann", "2 2") == refused("the ranking has the same book twice")
    expect vote_as("Ann", "\n") == refused("no ballot was cast")
    for word in ["0", "5", "-1", "Birch", "9223372036854775807", "99999999999999999999"] {
      expect vote_as("Ann", "1 {word}")
        == refused("the ranking has something that isn't the number of a book")
    }

    expect files_in("box") == before
    expect vote_as("Ann", "1 2").exit_code == 0
  })
}

test "whatever fails, a vote is saved whole or not at all" with scenarios {
  is_first = each(true, false)
  with_box(() => {
    if not is_first { _ = vote_as("Ann", "3 2") }
    check_all_or_nothing("vote box Bo", input: "4 1", reads: ["status box"])
  })
}

test "a vote and another command at once act as if one ran after the other" with scenarios {
  other = each(
    "vote box Ann",
    "vote box Bo",
    "status box",
    "init box election.json",
    "close box --allow-absent",
  )
  with_box(
    () => check_concurrent(
      "vote box Bo",
      other,
      busy: [messages.in_use],
      first_input: "4 1",
      second_input: "1 2",
    )
  )
}

test "the files show neither the order, nor whose ranking is whose, nor a crash" with scenarios {
  with_box(() => {
    _ = vote_as("Ann", "3 2")
    _ = simulate(() => vote_as("Bo", "1 2"))
    _ = vote_as("Bo", "1 2")

    make_box("other")
    expect vote_as("Bo", "3 2", "other").exit_code == 0
    expect vote_as("Ann", "1 2", "other").exit_code == 0
    expect files_in("box").size == 1 and files_in("box") == files_in("other")
  })
}

test "status doesn't depend on what was voted" with scenarios {
  with_box(() => {
    make_box("other")
    expect vote_as("Bo", "1 2") == vote_as("Bo", "4 3", "other")
    expect run_command("status box") == run_command("status other")
  })
}

type Turns = List<(Voter, [u8; 2], Step)> where it.size <= 6

test "two boxes hold just what was cast in each, yet answer alike until they close" (turns: Turns)
    with scenarios {
  with_box(() => {
    make_box("other")
    var journal = Journal {}, other = Journal {}
    for (voter, picks, step) in turns {
      expect journal.vote(voter, picks[0], "box") == other.vote(voter, picks[1], "other")
      (reply, other_reply) = (journal.step(step, "box"), other.step(step, "other"))
      if not journal.is_closed or step is :status { expect reply == other_reply }
      journal.check_saved("box")
      other.check_saved("other")
    }
  })
}
