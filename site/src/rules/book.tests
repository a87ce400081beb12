import ./fixtures { book_with, customer_id, day, design_of, panel_id }
import ./sale { SoldProduct }

const thirteen = design_of([20], [(1, 0, 13)])

test "a quote follows a corrected datasheet, and an installed job doesn't" {
  var book = book_with([thirteen, thirteen])
  book.install(1, day)
  book.save_panel(panel_id, Panel { ..fixtures.panel, voc: 50 })
  book.install(1, day)
  expect book.kit_for(book.jobs[1]) == fixtures.kit
  expect book.kit_for(book.jobs[2])?.panel.voc == 50
}

test "an installed job can't be redesigned" {
  var book = book_with([thirteen])
  other = book.save_panel(none, Panel { ..fixtures.panel, name: "Other" })
  book.install(1, day)
  before = copy book
  book.redesign(1, (edit design) => design.conditions.coldest = 0)
  book.requote(1, other, fixtures.inverter_id, thirteen)
  expect book == before
}

test "a product can be removed once no quote needs it" {
  var book = book_with([thirteen])
  book.remove_product(panel_id)
  expect book.panels.size == 1

  book.install(1, day)
  book.remove_product(panel_id)
  expect book.panels.is_empty() and book.kit_for(book.jobs[1]) == fixtures.kit
  expect book.add_quote(copy book.jobs[1]) is none
}

test "a new product can't have another's name, in any capitals or with spaces at its ends" {
  var book = book_with([])
  name = each("Plain 400", "plain 5k", "\u{a0}PLAIN 400 ")
  expect book.save_panel(none, Panel { ..fixtures.panel, name }) fails NameTaken {}
  expect book.save_inverter(none, Inverter { ..fixtures.inverter, name }) fails NameTaken {}
  expect book == book_with([])
  expect book.save_panel(none, Panel { ..fixtures.panel, name: "Plain400" }) succeeds
}

test "a deleted product's name is free, though an installed job keeps it" {
  var book = book_with([thirteen])
  book.install(1, day)
  book.remove_product(panel_id)
  expect book.save_panel(none, fixtures.panel) succeeds
}

test "a customer can be removed once they have no jobs" {
  var book = book_with([thirteen])
  book.remove_customer(customer_id)
  expect book.customers.size == 1

  book.remove_job(1)
  book.remove_customer(customer_id)
  expect book.customers.is_empty()
}

test "a saved book reads back, unless it breaks a rule" {
  var book = book_with([thirteen, thirteen])
  book.install(1, day)
  saved = json.encode(book)
  expect json.try_decode<Book>(saved) == book
  expect json.try_decode<Book>(saved.replace("-0.250", "0.250")) is none
  expect json.try_decode<Book>(saved.replace(`"panel":1`, `"panel":9`)) is none
  expect json.try_decode<Book>(saved.replace(`"next_job":3`, `"next_job":1`)) is none
  expect json.try_decode<Book>(`{}`) is none
}

test "a counter that has run out gives the lowest number that nothing uses" {
  var book = book_with([thirteen, thirteen, thirteen])
  other = book.save_panel(none, Panel { ..fixtures.panel, name: "Other" })
  book.requote(3, other, fixtures.inverter_id, thirteen)
  book.install(1, day)
  book.remove_job(2)
  book.remove_product(panel_id)
  var edited = json.decode<Book>(
    json.encode(book).replace(
      `"next_id":5,"next_job":4`,
      `"next_id":9223372036854775807,"next_job":9223372036854775807`,
    )
  )
  expect edited != book and not edited.panels.has(panel_id)

  // The installed job still names panel 1.
  expect edited.save_customer(none, Customer { name: "Bo" }) == 5
  for number in [2, 4] {
    expect edited.add_quote(copy book.jobs[3]) == JobNumber(number)
  }
}

const thirteen_sold = Sale(
  13,
  SoldProduct { name: "Plain 400", watts: 400 },
  SoldProduct { name: "Plain 5K", watts: 5000 },
)

test "a sale outlasts changes to its job and its products, until it's replaced or cancelled" {
  var book = book_with([thirteen])
  book.sell(1)
  book.save_panel(panel_id, Panel { ..fixtures.panel, name: "Renamed", watts: 410 })
  other = book.save_panel(none, Panel { ..fixtures.panel, name: "Other", watts: 450 })
  book.requote(1, other, fixtures.inverter_id, design_of([20], [(1, 0, 7), (1, 1, 5)]))
  book.remove_product(panel_id)
  expect book.panels.size == 1 and book.jobs[1].sale == thirteen_sold

  book.sell(1)
  expect book.jobs[1].sale
    == Sale(12, SoldProduct { name: "Other", watts: 450 }, thirteen_sold.inverter)
  book.cancel_sale(1)
  expect book.jobs[1].sale is none
}

test "a quote that fails can be sold, but not one with no strings" {
  var book = book_with([design_of([20], [(1, 0, 14)]), design_of([20], []), thirteen])
  for number in 1..=4 { book.sell(JobNumber(number)) }
  book.redesign(3, (edit design) => design.remove_string(1))
  book.sell(3)
  expect book.jobs.values().map(job => job.sale?.watts()) == [some(5600), none, some(5200)]
}

test "installing keeps a sale or the lack of one for good, and a copy isn't sold" {
  var book = book_with([thirteen, thirteen])
  book.sell(1)
  book.redesign(1, (edit design) => design.strings[1].panels = 12)
  for number in 1..=2 {
    book.install(JobNumber(number), day)
    book.cancel_sale(JobNumber(number))
    book.sell(JobNumber(number))
  }

  expect book.add_quote(copy book.jobs[1]) == 3
  expect book.jobs.values().map(job => job.sale) == [some(thirteen_sold), none, none]
}

test "a saved sale reads back, unless it has no panels, or over ten million" {
  var book = book_with([thirteen])
  book.sell(1)
  saved = json.encode(book)
  expect json.try_decode<Book>(saved) == book
  expect json.try_decode<Book>(saved.replace(`"sale":{"panels":13`, `"sale":{"panels":0`)) is none
  for (count, is_read) in [(10_000_000, true), (10_000_001, false)] {
    edited = saved.replace(`"sale":{"panels":13`, `"sale":{"panels":` + "{count}")
    expect (json.try_decode<Book>(edited) is not none) == is_read
  }
}

test "a book that was saved before there were sales opens with nothing sold" {
  saved = [
    `{"panels":[[1,{"name":"Plain 400","watts":400,"voc":40.00,"vmp":33.00,"isc":10.00,`,
    `"voc_coefficient":-0.250,"vmp_coefficient":-0.300,"max_volts":1000,"length":1700,`,
    `"width":1000,"is_in_stock":true}]],"inverters":[[2,{"name":"Plain 5K","watts":5000,`,
    `"min_volts":100,"max_volts":600,"inputs":[{"max_amps":25.00,"sockets":2},`,
    `{"max_amps":20.00,"sockets":1}],"is_in_stock":true}]],`,
    `"customers":[[3,{"name":"Ada","phone":"","email":""}]],`,
    `"jobs":[[1,{"details":{"customer":3,"address":"1 High St","notes":""},"panel":1,"inverter":2,`,
    `"design":{"conditions":{"coldest":-5.0,"hottest":75.0,"max_volts":1000,"current_factor":1.25},`,
    `"faces":[[1,{"name":"Face 1","direction":"north","width":20.50,"slope":1.80}]],`,
    `"strings":[[1,{"face":1,"input":0,"panels":13}]]}}]],`,
    `"usual":{"coldest":-5.0,"hottest":75.0,"max_volts":600,"current_factor":1.25},`,
    `"next_id":4,"next_job":2}`,
  ].join("")
  opened = json.decode<Book>(saved)
  expect opened == book_with([thirteen]) and opened.jobs[1].sale is none
}
