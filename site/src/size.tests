// The page at the largest sizes that one installer would reach.
import test_tabs { css }
import ./rules/book { Book }
import ./rules/design { Design, FaceId }
import ./rules/fixtures { book_with, day, design_of }
import ./rules/job { JobNumber }
import ./rules/products { Input, Inverter, Panel, Watts }
import ./views/steps { open_with }

with test_tabs

// The book has one job, whose inverter takes three strings on each of six inputs, up to 1,000 V.
fn book_with_six_inputs(design: Design, watts: Watts = 5000) -> Book {
  var book = book_with([design])
  book.save_inverter(fixtures.inverter_id, Inverter {
    ..fixtures.inverter,
    watts,
    max_volts: 1000,
    inputs: List.filled(6, Input { max_amps: 40, sockets: 3 }),
  })

  book
}

test "a swap is tried on the hundred quotes in a book of a thousand jobs" {
  set_time_limit(120s)
  var large = book_with(List.filled(1000, design_of([16, 12], [(1, 0, 13), (2, 1, 8)])))
  for number in 1..=900 { large.install(JobNumber(number), day) }
  for i in 0..20 {
    large.save_panel(none, Panel { ..fixtures.panel, name: "Other {i}", voc: 50 })
  }

  tab = open_with(large, "/swap")
  tab.click("Swap 100 workable jobs")
  expect tab.has_text(css(".toast"), "Swapped 100 jobs")
}

test "a 100 kW roof with six inputs gets its strings" {
  set_time_limit(120s)
  tab = open_with(book_with_six_inputs(design_of([90, 90, 80, 70], [(1, 0, 10)])), "/jobs/1")
  tab.click("Suggest strings")
  tab.type("Panels wanted", "250")
  tab.click("Use these strings")
  expect tab.texts(css(".totals dd"))[..2] == ["Passes", "100.00 kW"]
}

test "a 100 kW job is swapped without adding to its south face" {
  set_time_limit(120s)
  var design = design_of([90, 90, 80, 70], List.filled_by(12, i => (i / 3 + 1, i / 3, 21)))
  design.faces[FaceId(1)].direction = :south
  var large = book_with_six_inputs(design)

  // A string has at most 18 of these, so four inputs take 216, and the other two make up the rest.
  large.save_panel(none, Panel { ..fixtures.panel, name: "Other", voc: 50 })
  tab = open_with(large, "/swap")
  tab.click("Swap job 1")
  tab.visit("/jobs/1")
  expect tab.texts(css(".totals dd"))[..2] == ["Passes", "100.80 kW"]
  expect tab.texts(css("figcaption small"))[0] == "54 of 90 places"
}

test "a hundred sold jobs are ranked, swapped and totalled, in a book of a thousand" {
  set_time_limit(120s)
  var large = book_with(List.filled(1000, design_of([16, 12], [(1, 0, 13), (2, 1, 8)])))
  for number in 1..=1000 { large.sell(JobNumber(number)) }
  for number in 1..=900 { large.install(JobNumber(number), day) }
  for i in 0..20 {
    large.save_panel(none, Panel { ..fixtures.panel, name: "Other {i}", watts: 350 - i })
  }

  // 24 panels of 350 W make up the 8,400 W that was sold.
  tab = open_with(large, "/swap")
  expect tab.texts(css(".quantity")) == ["The workable jobs would take 2,400 panels."]
  tab.click("Swap 100 workable jobs")
  tab.visit("/products")
  expect tab.texts(css(".panels tbody tr:first-child > :nth-child(7)")) == ["2400"]
}

test "a job that was sold at 100 kW gets there with a smaller panel" {
  set_time_limit(120s)
  var design = design_of([90, 90, 80, 70], List.filled_by(12, i => (i / 3 + 1, i / 3, 21)))
  design.faces[FaceId(1)].direction = :south
  var large = book_with_six_inputs(design, watts: 80_000)
  large.sell(1)
  large.save_panel(none, Panel { ..fixtures.panel, name: "Other", watts: 360 })
  tab = open_with(large, "/swap")
  tab.click("Swap job 1")
  tab.visit("/jobs/1")
  expect tab.texts(css(".totals dd"))[..2] == ["Passes", "100.80 kW"]
  expect tab.texts(css(".totals dt"))[1] == "Array of 280 panels"
  expect tab.texts(css("figcaption small"))[0] == "63 of 90 places"
}

test "a hundred unworkable quotes show their nearest, and one is swapped to it" {
  set_time_limit(120s)
  var large = book_with(List.filled(1000, design_of([13, 8], [(1, 0, 13), (2, 1, 8)])))
  for number in 1..=900 { large.install(JobNumber(number), day) }
  for i in 0..20 {
    large.save_panel(none, Panel { ..fixtures.panel, name: "Other {i}", voc: 50 })
  }

  tab = open_with(large, "/swap")
  tab.click("Swap to the nearest for job 1000")
  expect tab.has_text(css(".toast"), "Swapped job 1000 to the Other 0, with 20 panels, 8.00 kW.")
  expect tab.count(css(".only-nearest")) == 99
}

test "a 100 kW job is swapped to its nearest" {
  set_time_limit(120s)
  strings = List.filled_by(12, i => (i / 3 + 1, i / 3, 21))
  var large = book_with_six_inputs(design_of([63, 63, 63, 63], strings))

  // One input takes at most 54 of these, so only the two faces that get a second can stay full.
  large.save_panel(none, Panel { ..fixtures.panel, name: "Other", voc: 50 })
  tab = open_with(large, "/swap")
  tab.click("Swap to the nearest for job 1")
  expect tab.has_text(css(".toast"), "with 234 panels, 93.60 kW.")
  tab.visit("/jobs/1")
  expect tab.texts(css(".totals dd"))[..2] == ["Passes", "93.60 kW"]
}
