// Reads the JSON file in which the organizer sets out an election.
import json { Json }
import system
import unicode
import ./election { Book, Election, Judge, TieRule }

data ElectionFile is Json {
  title: Name,
  shortlist: List<Name>,
  judges: List<JudgeEntry>,
  places: Places,
  tie_rule: TieRule,
  tie_order: List<Name>,
}

data JudgeEntry { name: Name, conflicts: List<Name> = [] }

type Places = Size where it >= 1, "must be at least 1"
type Name = Text where is_printable(it), "can't be blank or hold a control character"

pub data Invalid { message: Text }

pub Invalid is Shown {
  fn text(self) -> LogLine { system.unquoted_line(@message) }
}

pub fn parse(source: [u8]) -> Election {
  // Strict, so that a misspelled "conflicts" is refused and not skipped.
  file = json.decode_strict<ElectionFile>(source) catch e { fail Invalid { message: "{e}" } }
  check_names("shortlist", file.shortlist)
  check_names("judges", file.judges.map(judge => judge.name))
  check_names("tie_order", file.tie_order)

  tie_order = file.tie_order.map(title => file.find_book(title))
  if tie_order.size != file.shortlist.size {
    fail Invalid { message: "tie_order has to list every book on the shortlist" }
  }

  Election {
    title: file.title,
    books: file.shortlist.map(title => "{title}"),
    judges: file.judges.map(entry => file.judge(entry)),
    places: file.places,
    tie_rule: file.tie_rule,
    tie_order,
  }
}

fn ElectionFile.judge(self, entry: JudgeEntry) -> Judge {
  conflicts = Set.of(entry.conflicts.map(title => @find_book(title))).keys()
  allowed = @shortlist.size - conflicts.size
  if allowed < @places {
    fail Invalid { message: "places is {@places}, but {entry.name} may only rank {allowed}" }
  }

  Judge { name: entry.name, conflicts }
}

fn ElectionFile.find_book(self, title: Str) -> Book {
  @shortlist.find_where(listed => listed == title)
    else fail Invalid { message: "\"{title}\" isn't on the shortlist" }
}

fn check_names(field: Str, names: [Name]) {
  if names.is_empty() { fail Invalid { message: "{field} is empty" } }
  var seen = Set<Text>()
  for name in names {
    if not seen.add(unicode.name_key(name)) {
      fail Invalid { message: "{field} has \"{name}\" twice" }
    }
  }
}

fn is_printable(name: Str) -> Bool {
  not unicode.trim(name).is_empty() and not name.chars.any(c => c.is_unsafe_to_print())
}
