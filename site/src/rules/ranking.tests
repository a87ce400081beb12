import ./fixtures { book_with, design_of, panel, panel_id }
import ./products { Panel }

test "stock comes first, then fewest unworkable, then fewest to restring, then the name" {
  var book = book_with([design_of([20], [(1, 0, 13)]), design_of([20], [(1, 0, 11)])])

  // At 50 V a string has at most 11, at 60 V it has 9, and with a Vmp of 18 V it needs 7.
  for other in [
    Panel { ..panel, name: "A, sold out", is_in_stock: false },
    Panel { ..panel, name: "B, one lost", voc: 50, vmp: 18 },
    Panel { ..panel, name: "C, two restrung", voc: 60 },
    Panel { ..panel, name: "D, one restrung", voc: 50 },
    Panel { ..panel, name: "Fine 1000" },
    Panel { ..panel, name: "Fine 400" },
    Panel { ..panel, name: "equally fine" },
  ] {
    book.save_panel(none, other)
  }

  ranked = best_first(book, panel_id, 0, 5, book.jobs.keys())
  expect ranked.map(it => "{it.product.name}: {it.fine} {it.restring} {it.unworkable}") == [
    "equally fine: 2 0 0", "Fine 400: 2 0 0", "Fine 1000: 2 0 0", "D, one restrung: 1 1 0",
    "C, two restrung: 0 2 0", "B, one lost: 1 0 1", "A, sold out: 2 0 0",
  ]
  expect best_first(book, panel_id, 0, 5, [])[0].product.name == "B, one lost"
}
