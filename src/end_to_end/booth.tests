// Voting on the screen, and what the next judge can read there afterward.
import server/scenarios { run_command }
import ../main {
  files_in, fill_in_paper, make_box, open_booth, open_other_runoff, screen_after, vote_as, with_box,
  with_runoff,
}
import ../terminals { Kind, Tty }
import ./messages { refused }

test "a judge in the booth keeps others out, and the ballot is the one on the screen"
    with scenarios {
  with_box(() => {
    process = fill_in_paper()
    expect vote_as("Ann", "1 2") == refused(messages.in_use)
    process.type_text("y")
    expect process.wait_for_exit(1m) == 0

    make_box("other")
    _ = vote_as("Bo", "2 1", "other")
    expect files_in("box") == files_in("other")
  })
}

test "Esc or Ctrl-C leaves the booth without a vote" with scenarios {
  key = each("\x1b", "\x03")
  with_box(() => {
    before = files_in("box")
    process = fill_in_paper()
    process.type_text(key)
    expect process.wait_for_exit(1m) == 1 and files_in("box") == before
  })
}

test "a judge can scroll back to the first of 24 places, and still casts that ranking"
    with scenarios {
  numbers = List.filled_by(24, book => "{book + 1}")
  titles = numbers.map(number => "\"Book {number}\"").join(", ")
  file = """
    \{"title": "Long", "shortlist": [{titles}], "judges": [\{"name": "Bo"}], "places": 24,
     "tie_rule": "order", "tie_order": [{titles}]}
    """
  with_box(file, () => {
    process = open_booth("Bo")
    filled = screen_after(process, "\r\x1b[B".repeat(24))
    expect filled.contains("│24. Book 24 ") and not filled.contains("│5. Book 5 ")
    expect screen_after(process, "\x1b[A".repeat(5)).contains("│1. Book 1 ")
    expect filled.contains("Up and Down scroll")

    process.type_text("y")
    expect process.wait_for_exit(1m) == 0
    make_box("other")
    _ = vote_as("Bo", numbers.join(" "), "other")
    expect files_in("box") == files_in("other")
  })
}

test "the booth marks a declared conflict, and won't take that book" with scenarios {
  with_box(() => {
    _ = run_command("declare box Bo Amber")
    process = open_booth("Bo")
    screen = screen_after(process, "\r\x1b[B\r\x1b[B\r")
    expect screen.contains("(conflict) Amber")
    expect screen.contains("1. Birch") and screen.contains("2. Coast")
    process.type_text("y")
    expect process.wait_for_exit(1m) == 0
  })
}

test "the booth takes a runoff ballot, and doesn't open for a judge who sits out" with scenarios {
  with_runoff(() => {
    turned_away = scenarios.start_command("vote box Cy", has_terminal: true)
    expect turned_away.wait_for_exit(1m) == 1
    expect turned_away.terminal_output().trim().lines() == ["ballotbox: {messages.sits_out}"]

    process = open_booth("Di", "Runoff ballot")
    expect screen_after(process, "\x1b[B\r\x1b[A\r").contains("1. Coast")
    process.type_text("y")
    expect process.wait_for_exit(1m) == 0 and not process.terminal_output().contains("Birch")

    _ = open_other_runoff([("Ann", "1"), ("Bo", "3")])
    _ = vote_as("Di", "3 1", "other")
    expect files_in("box") == files_in("other")
  })
}

test "the paper is never drawn into a pipe, such as a log's" with scenarios {
  with_box(() => {
    process = scenarios.start_command("vote box Bo", has_piped_output: true, has_terminal: true)
    expect process.wait_for_exit(1m) == 1 and process.stdout() == ""
  })
}

// Ctrl-C is left out here, because it's one of the ways to leave.
type ControlKey = u8 where 1 <= it <= 26 and it != 3
type Action = up | down | choose | undo | control(ControlKey) | resize
type Actions = List<Action> where it.size <= 6
type Leaving = cast | escape | ctrl_c | sigterm | hang_up

// Fills in Bo's paper, acts on it and leaves. Returns all that can then be read on the terminal.
fn left_on_terminal(kind: Kind, actions: [Action], leaving: Leaving) -> Text {
  var tty = Tty(kind)
  process = fill_in_paper()
  tty.catch_up(process.terminal_output())
  expect tty.screen().contains("1. Birch")

  for at, action in actions {
    match action {
      :up => process.type_text("\x1b[A")
      :down => process.type_text("\x1b[B")
      :choose => process.type_text("\r")
      :undo => process.type_text("\x7f")
      :control(key) => process.type_bytes([key])
      // No program could get back what a resize has pushed into a scrollback that can't be erased.
      :resize => if kind.can_erase_scrollback {
        tty.resize(70 - at, 12)
        process.resize(70 - at, 12)
      }
    }

    expect process.wait_for_exit(1s) is none
    tty.catch_up(process.terminal_output())
  }

  match leaving {
    :cast => process.type_text("y\x1b")  // Esc is for a paper that's no longer full.
    :escape => process.type_text("\x1b")
    :ctrl_c => process.type_text("\x03")
    :sigterm => process.signal(:term)
    :hang_up => process.signal(:hup)
  }

  expect process.wait_for_exit(1m) is not none
  tty.catch_up(process.terminal_output())
  tty.readable()
}

fn names_a_book(text: Str) -> Bool {
  ["Amber", "Birch", "Coast", "Dune"].any(title => text.contains(title))
}

test "whatever a judge does, no book is left on the screen or in the scrollback" (
  kind: Kind,
  actions: Actions,
  leaving: Leaving,
) with scenarios {
  with_box(() => {
    expect not names_a_book(left_on_terminal(kind, actions, leaving))
  })
}

test "nor after Ctrl-L or a resize, which redraw the paper" with scenarios {
  (kind, action) = (each(Kind.all), each(Action.control(12), Action.resize))
  with_box(() => {
    expect not names_a_book(left_on_terminal(kind, [action], :cast))
  })
}
