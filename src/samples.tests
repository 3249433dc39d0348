// The elections that the tests share. Each `_file` is one as its organizer would write it.
import ./election { Book, Election, Judge, TieRule }

// Ann has declared a conflict with Dune, which is book 3.
pub fn prize(tie_rule: TieRule = :countback) -> Election {
  Election(
    title: "The Prize",
    books: ["Amber", "Birch", "Coast", "Dune"],
    judges: [
      Judge { name: "Ann", conflicts: [3] },
      Judge { name: "Bo", conflicts: [] },
      Judge { name: "Chloé", conflicts: [] },
    ],
    places: 2,
    tie_rule: tie_rule,
    tie_order: [2, 0, 3, 1],
  )
}

pub const prize_file = """
  \{
    "title": "The Prize",
    "shortlist": ["Amber", "Birch", "Coast", "Dune"],
    "judges": [\{"name": "Ann", "conflicts": ["Dune"]}, \{"name": "Bo"}, \{"name": "Chloé"}],
    "places": 2,
    "tie_rule": "countback",
    "tie_order": ["Coast", "Amber", "Dune", "Birch"]
  }
  """

// With one ballot for Amber and one for Coast, these two go to a runoff, which Cy sits out. Unless
// Di has a conflict with one of them too, and then too few judges are left.
pub fn moor_prize(conflicts_of_di: [Book] = []) -> Election {
  Election(
    title: "The Moor Prize",
    books: ["Amber", "Birch", "Coast"],
    judges: [
      Judge { name: "Ann", conflicts: [] },
      Judge { name: "Bo", conflicts: [] },
      Judge { name: "Cy", conflicts: [0] },
      Judge { name: "Di", conflicts: conflicts_of_di },
    ],
    places: 1,
    tie_rule: :order,
    tie_order: [2, 0, 1],
    wants_runoff: true,
  )
}

pub const moor_file = """
  \{
    "title": "The Moor Prize",
    "shortlist": ["Amber", "Birch", "Coast"],
    "judges": [\{"name": "Ann"}, \{"name": "Bo"}, \{"name": "Cy", "conflicts": ["Amber"]}, \{"name": "Di"}],
    "places": 1,
    "tie_rule": "order",
    "tie_order": ["Coast", "Amber", "Birch"],
    "runoff": true
  }
  """

// Cy has a conflict with Amber, and the tie order alone settles a tie.
pub const fen_file = """
  \{
    "title": "The Fen Prize",
    "shortlist": ["Amber", "Birch", "Coast"],
    "judges": [\{"name": "Ann"}, \{"name": "Bo"}, \{"name": "Cy", "conflicts": ["Amber"]}],
    "places": 2,
    "tie_rule": "order",
    "tie_order": ["Coast", "Amber", "Birch"]
  }
  """

// Cy can spare one more book, and one title has a space in it.
pub const dale_file = """
  \{
    "title": "The Dale Prize",
    "shortlist": ["Amber", "Birch", "Coast", "Dry Stone"],
    "judges": [\{"name": "Ann"}, \{"name": "Bo"}, \{"name": "Cy", "conflicts": ["Coast"]}],
    "places": 2,
    "tie_rule": "order",
    "tie_order": ["Coast", "Amber", "Dry Stone", "Birch"]
  }
  """

// One title has its accent as a separate character, and one ends in a space.
pub const weir_file = """
  \{
    "title": "The Weir Prize",
    "shortlist": ["Cafe\u{301}", "Undertow ", "Dry Stone", "Moss"],
    "judges": [\{"name": "Ann"}, \{"name": "Bo"}, \{"name": "Cy"}],
    "places": 2,
    "tie_rule": "order",
    "tie_order": ["Cafe\u{301}", "Undertow ", "Dry Stone", "Moss"]
  }
  """

// It's counted by countback, and asks for a runoff.
pub const holt_file = """
  \{
    "title": "The Holt Prize",
    "shortlist": ["Amber", "Birch", "Coast"],
    "judges": [\{"name": "Ann"}, \{"name": "Bo"}, \{"name": "Cy"}, \{"name": "Di"}],
    "places": 2,
    "tie_rule": "countback",
    "tie_order": ["Coast", "Amber", "Birch"],
    "runoff": true
  }
  """
