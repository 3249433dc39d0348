import ./samples { moor_file, moor_prize, prize, prize_file }

// Returns why the sample is refused once `from` is replaced by `to`.
fn refusal(from: Str, to: Str) -> Text {
  _ = parse(prize_file.replace(from, to)) catch e { return e.message }
  "accepted"
}

test "titles become positions in the shortlist" { expect parse(prize_file) == prize() }

test "the Moor Prize is the same election in both of its forms" {
  expect parse(moor_file) == moor_prize()
  expect parse(moor_file.replace(`"Di"`, `"Di", "conflicts": ["Coast"]`)) == moor_prize([2])
}

test "a mistyped conflict is never dropped" {
  expect refusal(`["Dune"]`, `["Dunes"]`) == `"Dunes" isn't on the shortlist`
  expect refusal("conflicts", "conflict").contains("conflict")
}

test "the tie rule has to be given in full" {
  expect refusal(`"tie_rule": "countback",`, "").contains("tie_rule")
  expect refusal("countback", "coin").contains("tie_rule")
  expect refusal(`, "Birch"]`, "]") == "tie_order has to list every book on the shortlist"
  expect refusal(`"Birch"]`, `"Coast"]`) == `tie_order has "Coast" twice`
}

test "every judge has to be able to fill a ballot" {
  expect refusal("2", "3") == "accepted"
  expect refusal("2", "4") == "places is 4, but Ann may only rank 3"
  expect refusal("2", "0").contains("places")
  expect refusal(`["Dune"]`, `["Dune", "Dune", "Dune"]`) == "accepted"
}

test "names are distinct, and safe to print" {
  expect refusal(`"Bo"`, `"ANN"`) == `judges has "ANN" twice`
  expect refusal(`"Amber", "Birch", "Coast", "Dune"`, "") == "shortlist is empty"
  expect refusal(`"Bo"`, each(`" "`, `"B\u001bo"`)).contains("can't be blank")
}

fn file_with(books: Size, runoff: Str) -> Text {
  titles = List.filled_by(books, book => "\"Book {book}\"").join(", ")
  """
    \{"title": "Long", "shortlist": [{titles}], "judges": [\{"name": "Bo"}], "places": 1,
     "tie_rule": "order", "tie_order": [{titles}], "runoff": {runoff}}
    """
}

test "a runoff has to be asked for, and allows 12 books" {
  expect parse(prize_file.replace(`"places"`, `"runoff": false, "places"`)) == prize()
  expect parse(file_with(12, "true")).wants_runoff
  expect not parse(file_with(13, "false")).wants_runoff
  expect parse(file_with(13, "true")) fails Invalid {
    message: "with a runoff, the shortlist can have 12 books at most",
  }

  expect parse(file_with(3, each(`"true"`, "1"))) fails Invalid { .. }
}
