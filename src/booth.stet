// Takes a ranking from a judge. It's never an argument, which `ps` and the shell's history would
// show.
import io
import screen_io { ScreenIo }
import terminal
import extra/term_ui as ui
import ./election { BadRanking, Book, Election, Judge, Ranking, Stage }
import ./paper { Paper }

// How long the booth has to clear its screen after a signal.
const time_to_stop = 5s

// A terminal may put a screen that's erased all at once into its scrollback, so this erases from
// the second row down, and then the first.
const erase_screen = "\x1b[2;1H\x1b[J\x1b[H\x1b[2K"
const erase_scrollback = "\x1b[3J"

// Returns none if the judge leaves without voting.
pub fn ask(election: Election, stage: Stage, judge: Judge) -> Ranking? {
  if is_on_screen() { return ask_on_screen(election, stage, judge) }

  line = io.read_stdin()
  if line.trim().is_empty() { return none }
  parse_ranking(line)
}

pub fn is_on_screen() -> Bool { Terminal.is_terminal(:input) }

// The alternate screen has no scrollback for the next judge to read.
fn ask_on_screen(election: Election, stage: Stage, judge: Judge) -> Ranking? {
  var paper = Paper {}
  (_, received) = terminal.full_screen(time_to_stop, screen => with ScreenIo = screen.io() {
    _ = ui.run_without_undo((edit provider) => with ui.View = edit provider {
      paper.show(election, stage, judge)
    })

    // Some terminals have no alternate screen, and others keep its contents after it's left.
    // Without one, a resize pushes the paper into the scrollback.
    Stdout.write(erase_screen + erase_scrollback)
  })

  if received is some(signal) {
    Signals.exit_with_signal(signal)
    return none
  }

  if paper.is_confirmed { paper.ranking } else { none }
}

// Reads the books' numbers, which start at 1, as in "3 1 4".
fn parse_ranking(line: [u8]) -> Ranking {
  line.words().map(word => {
    number = word.parse_digits(10) else fail BadRanking.unknown_book
    if number == 0 { fail BadRanking.unknown_book }
    Book.of(number - 1) else fail BadRanking.unknown_book
  })
}
