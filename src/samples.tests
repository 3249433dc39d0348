// The elections that the tests share.
import ./election { Book, Election, Judge, TieRule }

// Ann has declared a conflict with Dune, which is book 3.
pub fn prize(tie_rule: TieRule = :countback) -> Election {
  Election(
    title: "The Prize",
    books: ["Amber", "Birch", "Coast", "Dune"],
    judges: [
      Judge { name: "Ann", conflicts: [3] },
      Judge { name: "Bo", conflicts: [] },
      Judge { name: "Chloé", conflicts: [] },
    ],
    places: 2,
    tie_rule: tie_rule,
    tie_order: [2, 0, 3, 1],
  )
}

// With one ballot for Amber and one for Coast, these two go to a runoff, which Cy sits out. Unless
// Di has a conflict with one of them too, and then too few judges are left.
pub fn moor_prize(conflicts_of_di: [Book] = []) -> Election {
  Election(
    title: "The Moor Prize",
    books: ["Amber", "Birch", "Coast"],
    judges: [
      Judge { name: "Ann", conflicts: [] },
      Judge { name: "Bo", conflicts: [] },
      Judge { name: "Cy", conflicts: [0] },
      Judge { name: "Di", conflicts: conflicts_of_di },
    ],
    places: 1,
    tie_rule: :order,
    tie_order: [2, 0, 1],
    wants_runoff: true,
  )
}

// The first election, as its organizer would write it.
pub const prize_file = """
  \{
    "title": "The Prize",
    "shortlist": ["Amber", "Birch", "Coast", "Dune"],
    "judges": [\{"name": "Ann", "conflicts": ["Dune"]}, \{"name": "Bo"}, \{"name": "Chloé"}],
    "places": 2,
    "tie_rule": "countback",
    "tie_order": ["Coast", "Amber", "Dune", "Birch"]
  }
  """
