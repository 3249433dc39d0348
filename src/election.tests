import ./samples { prize }

test "a ranking fills each place with a different book that the judge may rank" {
  election = prize()
  (ann, bo) = (election.judges[0], election.judges[1])
  election.check_ranking(:first, bo, [3, 0])
  expect election.check_ranking(:first, ann, [0, 3]) fails :conflict
  expect election.check_ranking(:first, bo, []) fails :wrong_length
  expect election.check_ranking(:first, bo, [0, 1, 2]) fails :wrong_length
  expect election.check_ranking(:first, bo, [0, 4]) fails :unknown_book
  expect election.check_ranking(:first, bo, [1, 1]) fails :repeated_book
}

test "a runoff's ranking has every contender, and nothing else" {
  election = prize()
  runoff: Stage = :runoff([0, 2, 3])
  bo = election.judges[1]
  election.check_ranking(runoff, bo, [3, 0, 2])
  expect election.check_ranking(runoff, bo, [3, 0]) fails :wrong_length
  expect election.check_ranking(runoff, bo, [3, 0, 2, 1]) fails :wrong_length
  expect election.check_ranking(runoff, bo, [3, 0, 1]) fails :not_contender
  expect election.check_ranking(runoff, bo, [3, 0, 4]) fails :unknown_book
  expect election.check_ranking(runoff, bo, [3, 0, 0]) fails :repeated_book
}

test "a judge is found however the name is capitalized or its accents are encoded" {
  expect prize().find_judge("bo") == 1
  expect prize().find_judge("CHLOE\u{301}") == 2
  expect prize().find_judge("Bob") is none
}
