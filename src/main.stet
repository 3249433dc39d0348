// The commands of `ballotbox`. Each one that opens a box recovers it first.
import cli
import io
import ./ballot_box { BallotBox }
import ./booth
import ./count
import ./election { Election }
import ./election_file
import ./interruptions
import ./report
import ./secrecy
import ./storage

// A ballot box that saves who voted and what was voted, but not who voted what.
type Command =
  | init(box: cli.File, election: cli.File)  // make a box in a new folder, and fix its rules
  | vote(box: cli.File, judge: Text)  // take one judge's ranking
  | declare(box: cli.File, judge: Text, title: Text)  // record a judge's conflict with a book
  | status(box: cli.File)  // settle any interrupted vote, and show who has voted
  | close(box: cli.File, Close)  // end the vote, and print the count or open a runoff
  | count(box: cli.File)  // print a closed box's count again

data Close {
  allow_absent: Bool,  // close even though some judges haven't voted
}

Command is cli.Cli
Close is cli.Cli

table Unknown | message: LogLine {
  judge       | "no judge has that name; status lists them"
  title       | "no book on the shortlist has that title; status lists them"
}

Unknown is Shown {
  fn text(self) -> LogLine { @message }
}

table NoVote    | message: LogLine {
  abandoned     | "no ballot was cast"
  may_dump_core | "core dumps can't be turned off, and one would show how a judge voted"
}

NoVote is Shown {
  fn text(self) -> LogLine { @message }
}

// A judge has cast a ballot in the booth, and it's certain not to be in the box.
type NotSaved { obstacle: storage.Obstacle }

NotSaved is Shown {
  fn text(self) -> LogLine { "this judge hasn't voted: {@obstacle.message}" }
}

// The only ballots that are ever counted are those that a closed box gave out, and by its own
// rules.
claim before count.rounds(election, stage, ballots) {
  any BallotBox.ballots_to_count(box, asked) returned given {
    given == ballots and box.election == election and asked == stage
  }
}

// The box has to be closed on the disk. Closing a copy in memory gives no way to peek.
claim before BallotBox.ballots_to_count(box, _) {
  storage.Session.replace(box: box) returned _
    or any storage.open(_) returned session { session.box == box }
}

// Nothing is written to a file, except by making, recovering or replacing a box. The only other
// file that's read is the election's.
claim never uses files except [
  read_election,
  storage.create,
  storage.open,
  storage.Session.check_no_strays,
  storage.Session.check_safe_to_erase,
  storage.Session.warn_of_strays,
  storage.Session.replace,
]

// The attendance that's shown is that of the box on the disk. So contenders aren't named while the
// first vote could still go on.
claim before report.status(shown) {
  storage.create(box: shown) returned _
    or storage.Session.replace(box: shown) returned _
    or any storage.open(_) returned session { session.box == shown }
}

// All that's shown is a command's own output, and the booth, which is never given the box.
claim before io.write_stdout(output) {
  any run(_) returned text { text.bytes == output }
}

claim never uses Stdout except [cli.read, cli.report, booth.ask, io.write_stdout]

// Returns what to print.
fn run(command: Command) -> Text {
  claim if succeeds {
    match command {
      :init(_, _) | :status(_) => report.status returned result
      :vote(_, _) => report.receipt returned result
      :declare(_, _, _) => report.declaration returned result
      :close(_, _) => report.result returned result or report.status returned result
      :count(_) => report.result returned result
    }
  }

  // No command that opens a box succeeds in silence while another file is beside it. Only `vote`
  // and `declare`, which would refuse, needn't warn.
  claim if succeeds and command is not :vote(_, _) and command is not :declare(_, _, _) {
    after storage.open(_) returned _ { storage.strays_were_named() }
  }

  // The judge, the title and `--allow-absent` are the ones that were typed.
  claim before vote(_, name) { command is :vote(_, typed) and name == typed }
  claim before declare(_, name, title) {
    command is :declare(_, typed_name, typed_title) and name == typed_name and title == typed_title
  }

  claim before close(_, options) { command is :close(_, typed) and options == typed }

  match command {
    :init(folder, file) => init(folder.path(), file.path())
    :vote(folder, judge) => interruptions.during_vote(() => vote(folder.path(), judge))
    :declare(folder, judge, title) => declare(folder.path(), judge, title)
    :status(folder) => report.status(open_and_warn(folder.path()).box)
    :close(folder, options) => close(folder.path(), options)
    :count(folder) => tally(open_and_warn(folder.path()).box)
  }
}

// The warnings come first, so that they're given even if the command then refuses.
fn open_and_warn(folder: Path) -> storage.Session {
  session = storage.open(folder)
  session.warn_of_strays()
  session
}

// For `vote` and `declare`, which make these checks before any of their own.
fn open_to_change(folder: Path) -> storage.Session {
  session = storage.open(folder)

  // A closed box is never saved again, so it may have links or be read-only, as an archive might.
  if not session.box.is_closed { session.check_safe_to_erase() }
  session.check_no_strays()
  session
}

fn init(folder: Path, file: Path) -> Text {
  claim before storage.create(_, made) { election_file.parse returned made.election }

  box = BallotBox.new(read_election(file))
  storage.create(folder, box)
  report.status(box)
}

fn read_election(file: Path) -> Election {
  claim before election_file.parse(source) { io.read returned source }
  claim never uses files except [io.read]

  election_file.parse(io.read(file))
}

fn vote(folder: Path, name: Str) -> Text {
  // A judge only sits down once the box is recovered, and has no other file beside it.
  claim before booth.ask(_, _, _) {
    storage.open returned _ and storage.Session.check_no_strays returned _
  }

  // Nor while a hard link or a read-only file would keep the ballot from being saved.
  claim before booth.ask(_, _, _) {
    after storage.open(_) returned _ { storage.box_had_one_name() and storage.box_was_writable() }
  }

  // A judge who sits out never gets a paper.
  claim before booth.ask(_, stage, judge) { stage.admits(judge) }

  // What's saved is the box that was opened, with the named judge's mark and the ranking that this
  // judge gave in the booth.
  claim before storage.Session.replace(session, saved) {
    was = session.box
    was.election.find_judge(name) is some(seat)
      and any booth.ask(election, stage, judge) returned some(ranking) {
        election == was.election
          and stage == was.stage
          and judge == election.judges[seat]
          and was.gains_vote(saved, seat, ranking)
      }
  }

  claim before storage.open(path) { identical(path, folder) }
  claim storage.open.calls.size <= 1 and booth.ask.calls.size <= 1
  claim if succeeds { storage.Session.replace returned _ }
  claim before report.receipt(named) { booth.ask(judge: named) returned _ }

  // A log or a core dump would keep the name and the ranking together.
  claim before booth.ask(_, _, _) {
    any ProcessControl.set_resource_limit(resource, soft, hard) returned :done {
      resource is :core and soft <= 1 and hard <= 1
    }
  }

  claim never uses Log except [storage.open, storage.Session.replace, booth.ask]

  forbid_core_dumps()
  session = open_to_change(folder)
  var box = copy session.box
  seat = box.election.find_judge(name) else fail Unknown.judge
  box.check_may_vote(seat)

  judge = box.election.judges[seat]
  ranking = booth.ask(box.election, box.stage, judge) else fail NoVote.abandoned
  box.cast(seat, ranking)
  session.replace(box) catch storage.Failure.blocked(obstacle) { fail NotSaved { obstacle } }
  report.receipt(judge)
}

// A voting process is the one place where a name and a ranking are together.
fn forbid_core_dumps() {
  // Linux ignores a limit of 0 when it pipes dumps to a crash reporter, but a limit of 1 stops both
  // those and files. 0 is for when the hard limit is already too low to allow 1.
  for limit in [1, 0] {
    if ProcessControl.set_resource_limit(:core, limit, limit) is :done { return }
  }

  fail NoVote.may_dump_core
}

fn declare(folder: Path, name: Str, title: Str) -> Text {
  // As for a vote, the box is recovered and writable, and has no other file beside it and no hard
  // link.
  claim before storage.Session.replace(_, _) { storage.Session.check_no_strays returned _ }
  claim if succeeds {
    storage.Session.check_no_strays returned _ and after storage.open(_) returned _ {
      storage.box_had_one_name() and storage.box_was_writable() and BallotBox.declare returned _
    }
  }

  // What's saved is the box that was opened, with the named book added to the named judge's
  // conflicts.
  claim before storage.Session.replace(session, saved) {
    was = session.box
    was.election.find_judge(name) is some(seat)
      and was.election.find_book(title) is some(book)
      and was.gains_conflict(saved, seat, book)
  }

  // A conflict is only confirmed if it has been saved, or was already in the box that was opened.
  claim before report.declaration(judge, named) {
    any storage.open(_) returned session {
      election = session.box.election
      election.find_judge(name) is some(seat)
        and election.find_book(title) is some(book)
        and judge.name == election.judges[seat].name
        and named == election.books[book]
        and (storage.Session.replace returned _ or election.judges[seat].conflicts.has(book))
    }
  }

  claim before storage.open(path) { identical(path, folder) }
  claim storage.open.calls.size <= 1

  session = open_to_change(folder)
  var box = copy session.box
  seat = box.election.find_judge(name) else fail Unknown.judge
  book = box.election.find_book(title) else fail Unknown.title

  box.declare(seat, book)
  if box.election != session.box.election { session.replace(box) }
  report.declaration(box.election.judges[seat], box.election.books[book])
}

fn close(folder: Path, options: Close) -> Text {
  claim if succeeds {
    report.result returned result or report.status returned result
  }

  // Nobody sees a count that could still be followed by a vote.
  claim before tally(counted) {
    storage.Session.replace(box: counted) returned _
      or any storage.open(_) returned session { session.box == counted and counted.is_closed }
  }

  // Closing adds no vote, and leaves nobody out unless that was asked for.
  claim before storage.Session.replace(session, saved) {
    session.box.ends_vote(saved) and (options.allow_absent or not session.box.has_absent_judge())
  }

  // It only stops short of the count for a runoff that nobody has voted in.
  claim before report.status(shown) { shown.is_empty_runoff() }

  session = open_and_warn(folder)
  if session.box.is_closed { return tally(session.box) }

  session.check_safe_to_erase()
  if session.box.is_empty_runoff() { return report.status(session.box) }

  var box = copy session.box
  box.close(options.allow_absent)
  session.replace(box)
  if box.is_closed { tally(box) } else { report.status(box) }
}

fn tally(box: BallotBox) -> Text {
  claim if succeeds { report.result returned result }
  claim before report.result(shown, first, sequel) {
    shown == box
      and BallotBox.ballots_to_count(box) returned _
      and count.rounds(stage: :first) returned first
      and (sequel is :runoff(_)) == (box.stage is :runoff(_))
      and if sequel is :runoff(second) { count.rounds(stage: box.stage) returned second }
  }

  // The count ends by naming the contenders just when their runoff wasn't held.
  claim before report.result(_, _, sequel) {
    any BallotBox.ballots_to_count(_, asked) returned first_ballots {
      books = count.possible_winners(box.election, first_ballots)
      asked is :first
        and if box.election.wants_runoff and box.stage is :first and books.size >= 2 {
          sequel is :too_few_judges(named) and named == books
        } else {
          sequel is not :too_few_judges(_)
        }
    }
  }

  election = box.election
  ballots = box.ballots_to_count(:first)
  var sequel: report.Sequel = :nothing
  if box.stage is :runoff(_) {
    sequel = :runoff(count.rounds(election, box.stage, box.ballots_to_count(box.stage)))
  } else if election.wants_runoff {
    // Only a lack of judges lets such a box close with two contenders and no runoff.
    contenders = count.contenders(election, ballots)
    if contenders.size >= 2 { sequel = :too_few_judges(contenders) }
  }

  report.result(box, count.rounds(election, :first, ballots), sequel)
}

fn main() -> u8 {
  claim before run(command) { cli.read<Command> returned command }

  command = cli.read<Command>("ballotbox") catch e { return cli.report(e) }
  output = run(command) catch e { return io.report(1, "ballotbox: {e}") }
  io.write_stdout(output) catch e {
    return io.report(3, "ballotbox: the command succeeded, but its output was lost: {e}")
  }

  0
}
