import ./samples { prize }

table Key   | bytes: Str {
  up        | "\x1b[A"
  down      | "\x1b[B"
  enter     | "\r"
  backspace | "\x7f"
  yes       | "y"
}

// Returns Ann's paper and the screen after these keys.
fn after(keys: [Key], rows: Size = 12) -> (Paper, Text) {
  election = prize()
  var paper = Paper {}, session = ui.Session.new((80, rows))
  session.send_keys(keys.map(key => key.bytes).join(""))
  frame = session.render((edit provider) => with ui.View = edit provider {
    paper.show(election, election.judges[0])
  })

  (paper, frame.text())
}

test "books are ranked in the order chosen, and a choice can be undone" {
  (paper, screen) = after([:down, :enter, :down, :enter, :backspace, :up, :up, :enter, :enter])
  expect paper.ranking == [1, 0] and not paper.is_confirmed
  expect screen.contains("1. Birch") and screen.contains("2. Amber") and screen.contains("Press y")
}

test "a book can't be chosen twice, or despite a conflict" {
  (paper, screen) = after([:enter, :enter, :down, :down, :down, :enter, :yes])
  expect paper.ranking == [0] and not paper.is_confirmed
  expect screen.contains("(conflict) Dune")
}

test "keys that follow the confirmation don't change the ballot" {
  (paper, _) = after([:enter, :down, :enter, :yes, :backspace, :down, :enter])
  expect paper.ranking == [0, 1] and paper.is_confirmed
}

test "whatever is pressed, the box would accept a confirmed paper" (keys: List<Key>) {
  (paper, _) = after(keys.first_items(60))
  election = prize()
  if paper.is_confirmed { election.check_ranking(election.judges[0], paper.ranking) }
}

test "on a short screen, the latest choice stays in view" {
  (_, screen) = after([:enter, :down, :enter], rows: 6)
  expect screen.contains("2. Birch")
}
