import ./fixtures { book_with, customer_id, day, design_of, panel_id }

const thirteen = design_of([20], [(1, 0, 13)])

test "a quote follows a corrected datasheet, and an installed job doesn't" {
  var book = book_with([thirteen, thirteen])
  book.install(1, day)
  book.save_panel(panel_id, Panel { ..fixtures.panel, voc: 50 })
  book.install(1, day)
  expect book.kit_for(book.jobs[1]) == fixtures.kit
  expect book.kit_for(book.jobs[2])?.panel.voc == 50
}

test "an installed job can't be redesigned" {
  var book = book_with([thirteen])
  other = book.save_panel(none, Panel { ..fixtures.panel, name: "Other" })
  book.install(1, day)
  before = copy book
  book.redesign(1, (edit design) => design.conditions.coldest = 0)
  book.requote(1, other, fixtures.inverter_id, thirteen)
  expect book == before
}

test "a product can be removed once no quote needs it" {
  var book = book_with([thirteen])
  book.remove_product(panel_id)
  expect book.panels.size == 1

  book.install(1, day)
  book.remove_product(panel_id)
  expect book.panels.is_empty() and book.kit_for(book.jobs[1]) == fixtures.kit
  expect book.add_quote(copy book.jobs[1]) is none
}

test "a new product can't have another's name, in any capitals or with spaces at its ends" {
  var book = book_with([])
  name = each("Plain 400", "plain 5k", "\u{a0}PLAIN 400 ")
  expect book.save_panel(none, Panel { ..fixtures.panel, name }) fails NameTaken {}
  expect book.save_inverter(none, Inverter { ..fixtures.inverter, name }) fails NameTaken {}
  expect book == book_with([])
  expect book.save_panel(none, Panel { ..fixtures.panel, name: "Plain400" }) succeeds
}

test "a deleted product's name is free, though an installed job keeps it" {
  var book = book_with([thirteen])
  book.install(1, day)
  book.remove_product(panel_id)
  expect book.save_panel(none, fixtures.panel) succeeds
}

test "a customer can be removed once they have no jobs" {
  var book = book_with([thirteen])
  book.remove_customer(customer_id)
  expect book.customers.size == 1

  book.remove_job(1)
  book.remove_customer(customer_id)
  expect book.customers.is_empty()
}

test "a saved book reads back, unless it breaks a rule" {
  var book = book_with([thirteen, thirteen])
  book.install(1, day)
  saved = json.encode(book)
  expect json.try_decode<Book>(saved) == book
  expect json.try_decode<Book>(saved.replace("-0.250", "0.250")) is none
  expect json.try_decode<Book>(saved.replace(`"panel":1`, `"panel":9`)) is none
  expect json.try_decode<Book>(saved.replace(`"next_job":3`, `"next_job":1`)) is none
  expect json.try_decode<Book>(`{}`) is none
}
