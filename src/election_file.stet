// Reads the JSON file in which the organizer sets out an election.
import json { Json }
import system
import unicode
import ./election { Book, Election, Judge, TieRule, max_books_for_runoff }

data ElectionFile is Json {
  title: Name,
  shortlist: List<Name>,
  judges: List<JudgeEntry>,
  places: Places,
  tie_rule: TieRule,
  tie_order: List<Name>,
  runoff: Bool = false,
}

data JudgeEntry { name: Name, conflicts: List<Name> = [] }

type Places = Size where it >= 1, "must be at least 1"
type Name = Text where is_printable(it), "can't be blank or hold a control character"

pub data Invalid { message: Text }

pub Invalid is Shown {
  fn text(self) -> LogLine { system.unquoted_line(@message) }
}

pub fn parse(source: [u8]) -> Election {
  claim if succeeds {
    any json.decode_strict<ElectionFile>(text) returned file {
      text == source and ElectionFile.election(file) returned result
    }
  }

  // Strict, so that a misspelled "conflicts" is refused and not skipped.
  file = json.decode_strict<ElectionFile>(source) catch e { fail Invalid { message: "{e}" } }
  file.election()
}

fn ElectionFile.election(self) -> Election {
  // The rules are the ones that the organizer wrote, and no declared conflict is dropped.
  claim if succeeds {
    result.places == @places
      and result.tie_rule == @tie_rule
      and result.wants_runoff == @runoff
      and result.books.size == @shortlist.size
      and (every book, title in result.books { title == @shortlist[book] })
      and @are_titles_of(@tie_order, result.tie_order)
      and result.judges.size == @judges.size
      and every seat, judge in result.judges { @describes(@judges[seat], judge) }
  }

  check_names("shortlist", @shortlist)
  check_names("judges", @judges.map(judge => judge.name))
  check_names("tie_order", @tie_order)

  if @runoff and @shortlist.size > max_books_for_runoff {
    fail Invalid {
      message: "with a runoff, the shortlist can have {max_books_for_runoff} books at most",
    }
  }

  tie_order = @find_books(@tie_order)
  if tie_order.size != @shortlist.size {
    fail Invalid { message: "tie_order has to list every book on the shortlist" }
  }

  judges = @judges.map(entry => @judge(entry))

  // There's at least one judge, who can fill a ballot, so there are enough books for its places.
  prove @describes(@judges[0], judges[0]) and @places <= @shortlist.size
  books: List<Text> = @shortlist.map(title => "{title}")
  Election(@title, books, judges, @places, @tie_rule, tie_order, @runoff)
}

fn ElectionFile.judge(self, entry: JudgeEntry) -> Judge {
  proved require @shortlist.all_distinct(title => title)
  claim if succeeds {
    @describes(entry, result)
      and result.conflicts.all_distinct(book => book)
      and (every book in result.conflicts { book < @shortlist.size })
      and @places <= @shortlist.size - result.conflicts.size
  }

  declared = @find_books(entry.conflicts)
  conflicts = Set.of(declared).keys()
  allowed = @shortlist.size - conflicts.size
  if allowed < @places {
    fail Invalid { message: "places is {@places}, but {entry.name} may only rank {allowed}" }
  }

  Judge { name: entry.name, conflicts }
}

fn ElectionFile.find_books(self, titles: [Name]) -> List<Book> {
  claim if succeeds { @are_titles_of(titles, result) }

  titles.map(title => {
    @shortlist.find_where(listed => listed == title)
      else fail Invalid { message: "\"{title}\" isn't on the shortlist" }
  })
}

spec fn ElectionFile.are_titles_of(self, titles: [Name], books: [Book]) -> Bool {
  books.size == titles.size
    and every at, book in books { book < @shortlist.size and @shortlist[book] == titles[at] }
}

spec fn ElectionFile.describes(self, entry: JudgeEntry, judge: Judge) -> Bool {
  judge.name == entry.name
    and every book, title in @shortlist { judge.conflicts.has(book) == entry.conflicts.has(title) }
}

fn check_names(field: Str, names: [Name]) {
  claim if succeeds { not names.is_empty() and names.all_distinct(name => name) }

  if names.is_empty() { fail Invalid { message: "{field} is empty" } }
  var seen = Set<Text>()
  for name in names {
    if not seen.add(unicode.name_key(name)) {
      fail Invalid { message: "{field} has \"{name}\" twice" }
    }
  }
}

fn is_printable(name: Str) -> Bool {
  not unicode.trim(name).is_empty() and not name.chars.any(c => c.is_unsafe_to_print())
}
