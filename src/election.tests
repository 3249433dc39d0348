import ./samples { prize }

test "a ranking fills each place with a different book that the judge may rank" {
  election = prize()
  (ann, bo) = (election.judges[0], election.judges[1])
  election.check_ranking(bo, [3, 0])
  expect election.check_ranking(ann, [0, 3]) fails :conflict
  expect election.check_ranking(bo, []) fails :wrong_length
  expect election.check_ranking(bo, [0, 1, 2]) fails :wrong_length
  expect election.check_ranking(bo, [0, 4]) fails :unknown_book
  expect election.check_ranking(bo, [1, 1]) fails :repeated_book
}

test "a judge is found however the name is capitalized or its accents are encoded" {
  expect prize().find_judge("bo") == 1
  expect prize().find_judge("CHLOE\u{301}") == 2
  expect prize().find_judge("Bob") is none
}
