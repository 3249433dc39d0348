// An election that the tests share.
import ./election { Election, Judge, TieRule }

// Ann has declared a conflict with Dune, which is book 3.
pub fn prize(tie_rule: TieRule = :countback) -> Election {
  Election(
    title: "The Prize",
    books: ["Amber", "Birch", "Coast", "Dune"],
    judges: [
      Judge { name: "Ann", conflicts: [3] },
      Judge { name: "Bo", conflicts: [] },
      Judge { name: "Chloé", conflicts: [] },
    ],
    places: 2,
    tie_rule: tie_rule,
    tie_order: [2, 0, 3, 1],
  )
}

// The same election, as its organizer would write it.
pub const prize_file = """
  \{
    "title": "The Prize",
    "shortlist": ["Amber", "Birch", "Coast", "Dune"],
    "judges": [\{"name": "Ann", "conflicts": ["Dune"]}, \{"name": "Bo"}, \{"name": "Chloé"}],
    "places": 2,
    "tie_rule": "countback",
    "tie_order": ["Coast", "Amber", "Dune", "Birch"]
  }
  """
