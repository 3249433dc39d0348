import ./samples { prize }

table Key   | bytes: Str {
  up        | "\x1b[A"
  down      | "\x1b[B"
  enter     | "\r"
  backspace | "\x7f"
  yes       | "y"
  page_up   | "\x1b[5~"
  page_down | "\x1b[6~"
  home      | "\x1b[H"
  end       | "\x1b[F"
  tab       | "\t"
}

// Returns Ann's paper and the screen after these keys.
fn after(keys: [Key], rows: Size = 12, stage: Stage = :first) -> (Paper, Text) {
  election = prize()
  var paper = Paper {}, session = ui.Session.new((80, rows))
  session.send_keys(keys.map(key => key.bytes).join(""))
  frame = session.render((edit provider) => with ui.View = edit provider {
    paper.show(election, stage, election.judges[0])
  })

  (paper, frame.text())
}

test "books are ranked in the order chosen, and a choice can be undone" {
  (paper, screen) = after([:down, :enter, :down, :enter, :backspace, :up, :up, :enter, :enter])
  expect paper.ranking == [1, 0] and not paper.is_confirmed
  expect screen.contains("1. Birch") and screen.contains("2. Amber") and screen.contains("Press y")
}

test "a book can't be chosen twice, or despite a conflict" {
  (paper, screen) = after([:enter, :enter, :down, :down, :down, :enter, :yes])
  expect paper.ranking == [0] and not paper.is_confirmed
  expect screen.contains("(conflict) Dune")
}

test "keys that follow the confirmation don't change the ballot" {
  (paper, _) = after([:enter, :down, :enter, :yes, :backspace, :down, :enter])
  expect paper.ranking == [0, 1] and paper.is_confirmed
}

test "whatever is pressed, the box would accept a confirmed paper" (keys: List<Key>) {
  (paper, _) = after(keys.first_items(60))
  election = prize()
  if paper.is_confirmed {
    election.check_ranking(:first, election.judges[0], paper.ranking)
  }
}

test "a runoff's paper says so, and offers only the contenders" {
  (paper, screen) = after([:down, :down, :enter, :up, :enter], stage: :runoff([0, 2]))
  expect paper.ranking == [2, 0] and screen.contains("Press y")
  expect screen.contains("Runoff ballot for Ann: The Prize")
  expect screen.contains("1. Coast") and screen.contains("2. Amber")
  expect not screen.contains("Birch") and not screen.contains("Dune")
}

test "it has a place for each contender, however many the first ballot had" {
  (paper, screen) = after([:enter, :down, :enter, :yes], stage: :runoff([0, 1, 2]))
  expect not paper.is_confirmed and screen.contains("Choose book 3 of 3")
}

test "whatever is pressed, the box would accept a runoff's confirmed paper" (keys: List<Key>) {
  runoff: Stage = :runoff([1, 2])
  (paper, _) = after(keys.first_items(60), stage: runoff)
  election = prize()
  if paper.is_confirmed {
    election.check_ranking(runoff, election.judges[0], paper.ranking)
  }
}

test "on a short screen, the latest choice stays in view" {
  (_, screen) = after([:enter, :down, :enter], rows: 6)
  expect screen.contains("2. Birch")
}

// How many words each book's title has. The longest titles are taller than the smallest windows.
type Words = Size where it <= 24
type Lengths = List<Words> where 1 <= it.size <= 24
type Columns = Size where 40 <= it <= 120
type Rows = Size where 9 <= it <= 30

// A judge at a paper that has a place for every book.
type Desk { election: Election, session: ui.Session, paper: Paper = Paper {}, screen: Text = "" }

// Ranks the books in the shortlist's order. No word is in two titles, or twice in one.
fn Desk.filled(lengths: Lengths, columns: Columns, rows: Rows) -> Desk {
  books: List<Text> = List.filled_by(lengths.size, book => {
    List.filled_by(lengths[book] + 1, word => "b{book}w{word}x").join(" ")
  })

  judges: List<Judge> = [Judge { name: "Ann", conflicts: [] }]
  order: List<Book> = List.filled_by(books.size, book => book)
  election = Election("The Prize", books, judges, books.size, :order, order)

  var desk = Desk { election, session: ui.Session.new((columns, rows)) }
  desk.send("\r\x1b[B".repeat(books.size))
  expect desk.paper.ranking == order
  desk
}

fn Desk.send(edit self, keys: Str) {
  @session.send_keys(keys)
  frame = @session.render((edit provider) => with ui.View = edit provider {
    @paper.show(@election, :first, @election.judges[0])
  })

  @screen = frame.text()
}

// The words in the ranking's panel, with the places' numbers.
fn Desk.in_view(self) -> List<Text> {
  panel = @screen.lines().map(line => line.cut_text("││").1 else "").join(" ")
  panel.replace("│", " ").replace("┃", " ").words().map(word => "{word}")
}

fn Desk.whole_ranking(self) -> List<Text> {
  List.filled_by(@paper.ranking.size, place => place).flat_map(place => {
    "{place + 1}. {@election.books[@paper.ranking[place]]}".words().map(word => "{word}")
  })
}

fn Desk.names_the_keys(self) -> Bool { @screen.words().list().join(" ").contains("Up and Down") }

test "all of a full ranking can be read, and the keys are named just when they're needed" (
  lengths: Lengths,
  columns: Columns,
  rows: Rows,
) {
  var desk = Desk.filled(lengths, columns, rows)
  filled = copy desk.paper.ranking
  whole = desk.whole_ranking()
  expect desk.names_the_keys() == (desk.in_view() != whole)

  for key in [Key.up, Key.down] {
    var seen = Set<Text>(), last = List<Text>()
    while desk.in_view() != last {
      last = desk.in_view()
      seen.extend(last)
      expect desk.names_the_keys() == (last != whole)
      desk.send(key.bytes)
    }

    expect seen == Set.of(whole) and desk.paper.ranking == filled
  }
}

test "wherever the view is, y casts the ranking, Backspace undoes a place and Escape leaves" (
  lengths: Lengths,
  rows: Rows,
  keys: List<Key>,
) {
  for last in ["y", "\x7f", "\x1b"] {
    var desk = Desk.filled(lengths, 80, rows)
    filled = copy desk.paper.ranking
    for key in keys.first_items(12) {
      if key is not :yes | :backspace { desk.send(key.bytes) }
    }

    desk.send(last)
    expect desk.paper.is_confirmed == (last == "y")
    if last == "\x7f" {
      expect desk.paper.ranking == filled[..filled.size - 1]
      expect desk.in_view().last() == desk.whole_ranking().last() and not desk.names_the_keys()
    } else {
      expect desk.paper.ranking == filled and desk.session.has_quit()
    }
  }
}

test "the paging keys scroll too, and the view follows the choices again after an undo" {
  var desk = Desk.filled(List.filled(24, 0), 80, 12)
  moves: List<(Key, Str)> = [
    (:page_up, "11."),
    (:home, "1."),
    (:page_down, "8."),
    (:end, "18."),
    (:home, "1."),
    (:backspace, "17."),
    (:enter, "18."),
  ]
  for (key, top) in moves {
    desk.send(key.bytes)
    expect desk.in_view()[0] == top
  }
}

test "while the ranking fits, the arrows still move in the shortlist" {
  (paper, _) = after([:enter, :down, :enter, :down, :backspace, :enter])
  expect paper.ranking == [0, 2]
}
