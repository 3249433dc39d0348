import ./samples { prize }

test "the wording follows the tie rule" {
  expect verdict(prize(), :eliminated(2, :by_countback([1, 2])), "Winner")
    == "Out: Coast, by earlier rounds (tied: Birch; Coast)"
  expect verdict(prize(), :eliminated(0, :by_both([0, 1, 2], [0, 2])), "Winner")
    == "Out: Amber, by earlier rounds (tied: Amber; Birch; Coast)"
      + " and then the tie order (still tied: Amber; Coast)"
  expect rules(prize(:order), :first)
    .contains("the book that's latest in this order goes out:\n  Coast\n")
}
