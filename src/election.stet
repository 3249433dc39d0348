// What is fixed before anyone votes: the shortlist, the panel and the rules of the count. All that
// can be added later is a judge's conflict.
import bytes { Bytes }
import unicode

// A position in the shortlist, from 0.
pub type Book = Size

// A position in the panel, from 0.
pub type Seat = Size

// Books in order of preference, with the favorite first.
pub type Ranking = List<Book>

pub data Judge { name: Text, conflicts: List<Book> }

// How to choose among the books that share the fewest votes.
pub type TieRule =
  | order      // the one that's latest in the tie order goes out
  | countback  // earlier rounds decide, from the latest back, and then the tie order

// Which of an election's votes is meant. A runoff's contenders keep their positions in the
// shortlist.
pub type Stage = first | runoff(contenders: List<Book>)

// Finding the contenders takes more than twice as long with each further book.
pub const max_books_for_runoff = 12

pub type Election {
  pub readonly title: Text,
  pub readonly books: List<Text>,
  pub readonly judges: List<Judge>,
  // Every ballot ranks exactly this many books. If lengths could differ, a short ballot would point
  // to the judge with a conflict.
  pub readonly places: Size,
  pub readonly tie_rule: TieRule,
  pub readonly tie_order: List<Book>,
  // Whether the judges vote again if the tie order could decide the prize.
  pub readonly wants_runoff: Bool = false,
}
  claim 1 <= @places <= @books.size
  // The tie order lists each book once, so it settles every tie.
  claim @tie_order.size == @books.size and are_different_books(@tie_order, @books)
  // allow(slow-guard): this is one pass over the shortlist for each judge.
  claim every judge in @judges { can_fill_ballot(judge, @places, @books) }
  claim not @wants_runoff or @books.size <= max_books_for_runoff

pub Election is Bytes

// This is code, and not a spec, because it runs whenever a box is read.
pub fn are_different_books(books: [Book], shortlist: [Text]) -> Bool {
  claim never panics
  claim result
    == (books.all_distinct(book => book) and every book in books { book < shortlist.size })

  var is_listed = List.filled(shortlist.size, false)
  for at, book in books {
    invariant every other, listed in is_listed { listed == books[..at].has(other) }

    if book >= shortlist.size or is_listed[book] { return false }
    is_listed[book] = true
  }

  true
}

pub spec fn can_fill_ballot(judge: Judge, places: Size, shortlist: [Text]) -> Bool {
  are_different_books(judge.conflicts, shortlist)
    and places <= shortlist.size - judge.conflicts.size
}

pub fn Election.new(
  take title: Text,
  take books: List<Text>,
  take judges: List<Judge>,
  places: Size,
  tie_rule: TieRule,
  take tie_order: List<Book>,
  wants_runoff: Bool = false,
) -> Election {
  proved require 1 <= places <= books.size
  proved require tie_order.size == books.size and are_different_books(tie_order, books)
  proved require every judge in judges { can_fill_ballot(judge, places, books) }
  proved require not wants_runoff or books.size <= max_books_for_runoff

  Election { title, books, judges, places, tie_rule, tie_order, wants_runoff }
}

pub type TooFewBooksLeft {}

pub TooFewBooksLeft is Shown {
  fn text(self) -> LogLine { "this judge would have too few books left to fill a ballot" }
}

pub fn Election.add_conflict(edit self, seat: Seat, book: Book) {
  proved require seat < @judges.size and book < @books.size
  proved require not @judges[seat].conflicts.has(book)

  spec was = old self
  claim succeeds == was.can_spare_a_book(seat)
  claim if succeeds { was.gains_conflict(self, seat, book) } else { self == was }

  if @books.size - @judges[seat].conflicts.size <= @places { fail TooFewBooksLeft {} }
  @judges[seat].conflicts.push(book)
}

// Whether this judge could still fill a ballot with one more conflict.
pub spec fn Election.can_spare_a_book(self, seat: Seat) -> Bool {
  seat < @judges.size and @judges[seat].conflicts.size + 1 + @places <= @books.size
}

// Whether `next` is this election with just this book added, at the end of this judge's conflicts.
pub spec fn Election.gains_conflict(self, next: Election, seat: Int, book: Book) -> Bool {
  0 <= seat < @judges.size and @has_same_rules_as(next) and every other, judge in @judges {
    next.judges[other].conflicts
      == if other == seat { judge.conflicts + [book] } else { judge.conflicts }
  }
}

// Whether the two differ in nothing but their judges' conflicts.
pub spec fn Election.has_same_rules_as(self, next: Election) -> Bool {
  next.title == @title
    and next.books == @books
    and next.places == @places
    and next.tie_rule == @tie_rule
    and next.tie_order == @tie_order
    and next.wants_runoff == @wants_runoff
    and next.judges.size == @judges.size
    and every seat, judge in @judges { next.judges[seat].name == judge.name }
}

// These messages may end up in a log, so they say nothing of what the ranking holds.
pub table BadRanking | message: LogLine {
  wrong_length       | "the ranking doesn't have one book for each place on the ballot"
  unknown_book       | "the ranking has something that isn't the number of a book"
  not_contender      | "the ranking has a book that isn't in the runoff"
  repeated_book      | "the ranking has the same book twice"
  conflict           | "the ranking has a book with which this judge declared a conflict"
}

pub BadRanking is Shown {
  fn text(self) -> LogLine { @message }
}

// Whether a ranking fills each place with a different book that's in this vote.
pub spec fn Election.is_whole(self, stage: Stage, ranking: [Book]) -> Bool {
  are_different_books(ranking, @books) and match stage {
    :first => ranking.size == @places
    :runoff(contenders) => ranking.size == contenders.size
      and every book in ranking { contenders.has(book) }
  }
}

pub spec fn Election.allows(self, stage: Stage, judge: Judge, ranking: [Book]) -> Bool {
  ranking.all_distinct(book => book)
    and (every book in ranking { book < @books.size and not judge.conflicts.has(book) })
    and match stage {
      :first => ranking.size == @places
      :runoff(contenders) => ranking.size == contenders.size
        and every book in ranking { contenders.has(book) }
    }
}

pub fn Election.check_ranking(self, stage: Stage, judge: Judge, ranking: [Book]) {
  claim succeeds == @allows(stage, judge, ranking)

  if ranking.size != @places_in(stage) { fail BadRanking.wrong_length }
  for place, book in ranking {
    if book >= @books.size { fail BadRanking.unknown_book }
    if not stage.has(book) { fail BadRanking.not_contender }
    if ranking[..place].has(book) { fail BadRanking.repeated_book }
    if judge.conflicts.has(book) { fail BadRanking.conflict }
  }
}

pub fn Stage.has(self, book: Book) -> Bool {
  match self {
    :first => true
    :runoff(contenders) => contenders.has(book)
  }
}

// A judge who has a conflict with any contender sits out the runoff.
pub fn Stage.admits(self, judge: Judge) -> Bool {
  claim result == match self {
    :first => true
    :runoff(contenders) => every book in contenders { not judge.conflicts.has(book) }
  }

  self is :first or not judge.conflicts.any(book => @has(book))
}

pub fn Election.voters_in(self, stage: Stage) -> Size {
  @judges.count(judge => stage.admits(judge))
}

pub fn Election.places_in(self, stage: Stage) -> Size {
  match stage {
    :first => @places
    :runoff(contenders) => contenders.size
  }
}

// They're in the shortlist's order.
pub fn Election.books_in(self, stage: Stage) -> List<Book> {
  claim match stage {
    :first => result == @all_books()
    :runoff(contenders) => result == @all_books().filter(book => contenders.has(book))
  }

  @all_books().filter(book => stage.has(book))
}

pub fn Election.all_books(self) -> List<Book> {
  claim result.size == @books.size and every at, book in result { book == at }

  List.filled_by(@books.size, book => book)
}

pub fn Election.find_judge(self, name: Str) -> Seat? {
  claim match result {
    some(seat) => seat < @judges.size and is_same_name(@judges[seat].name, name)
    none => every judge in @judges { not is_same_name(judge.name, name) }
  }

  key = unicode.name_key(name)
  @judges.find_where(judge => unicode.name_key(judge.name) == key)
}

pub fn Election.find_book(self, title: Str) -> Book? {
  claim match result {
    some(book) => book < @books.size and is_same_name(@books[book], title)
    none => every listed in @books { not is_same_name(listed, title) }
  }

  key = unicode.name_key(title)
  @books.find_where(listed => unicode.name_key(listed) == key)
}

pub spec fn is_same_name(listed: Str, typed: Str) -> Bool {
  unicode.name_key(listed) == unicode.name_key(typed)
}
