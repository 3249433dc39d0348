// Takes a ranking from a judge. It's never an argument, which `ps` and the shell's history would
// show.
import io
import ./election { BadRanking, Book, Election, Judge, Ranking }

// Returns none if the judge leaves without voting.
pub fn ask(_election: Election, _judge: Judge) -> Ranking? {
  line = io.read_stdin()
  if line.trim().is_empty() { return none }
  parse_ranking(line)
}

// Reads the books' numbers, which start at 1, as in "3 1 4".
fn parse_ranking(line: [u8]) -> Ranking {
  line.words().map(word => {
    number = word.parse_digits(10) else fail BadRanking.unknown_book
    if number == 0 { fail BadRanking.unknown_book }
    Book.of(number - 1) else fail BadRanking.unknown_book
  })
}
