import test_tabs { css, open_tab }
import ../rules/fixtures { book_with, design_of }
import ../rules/products { Inverter, Panel }
import ./steps { open_with }

with test_tabs

test "a job shows each string's voltages and current, and the working" {
  tab = open_tab("/jobs/3")
  expect tab.texts(css(".totals dd")) == ["Passes", "6.60 kW", "4 to 14", "132%"]
  expect tab.texts(css(".working b"))
    == ["42.355 V", "14 panels", "28.044 V", "4 panels", "17.375 A"]
  expect tab.texts(css(".working small")) == [
    "39.40 V × (1 + 0.25% × 30.0 °C below 25)",
    "600 V ÷ 42.355 V, rounded down",
    "32.80 V × (1 − 0.29% × 50.0 °C above 25)",
    "90 V ÷ 28.044 V, rounded up",
    "13.90 A × 1.25",
  ]

  // Eight panels give 224.352 V and 338.84 V, which are both rounded toward their limits.
  expect tab.texts(css(".figures b"))
    == ["224.3 V", "338.9 V", "17.38 A", "196.3 V", "296.5 V", "17.38 A"]
  expect tab.texts(css(".figures small"))[..3] == ["needs 90 V", "limit 600 V", "limit 20.00 A"]
  expect tab.texts(css(".string .badge")) == ["Passes", "Passes"]
}

test "a string that's under the limit on the datasheet, but over it in the cold, fails" {
  // 14 × 42.5 V is 595 V, and 641.1125 V at -6 °C.
  tab = open_tab("/jobs/9")
  expect tab.texts(css(".totals dd")) == ["Fails", "6.65 kW", "3 to 13", "133%"]
  expect tab.texts(css(".string .badge")) == ["Fails"]
  expect tab.texts(css(".over b")) == ["641.2 V"]
  expect tab.texts(css(".fault"))
    == ["On the coldest morning it's over the inverter's 600 V limit, which allows 13 panels."]
}

test "the limit that's shown is the lowest of the site's, the inverter's and the panel's" {
  (site, inverter, panel) = each((500, 600, 700), (700, 500, 600), (600, 700, 500))
  var quoted = design_of([20], [(1, 0, 12)])
  quoted.conditions.max_volts = site
  var book = book_with([quoted])
  book.save_panel(fixtures.panel_id, Panel { ..fixtures.panel, max_volts: panel })
  book.save_inverter(fixtures.inverter_id, Inverter { ..fixtures.inverter, max_volts: inverter })

  tab = open_with(book, "/jobs/1")
  expect tab.texts(css(".over dd > *")) == ["516.0 V", "limit 500 V"]
  expect tab.texts(css(".gauge span")) == ["100 V", "500 V"]
  expect tab.texts(css(".working small"))[1] == "500 V ÷ 43 V, rounded down"
}

test "only the figure that's at fault is marked" {
  tab = open_with(book_with([design_of([20], [(1, 0, 3)])]), "/jobs/1")
  expect tab.texts(css(".over dd > *")) == ["84.1 V", "needs 100 V"]
}

test "the gauge draws the swing and the limits on one scale" {
  // The scale is 750 V, and the string swings between its printed 421.3 V and 641.2 V.
  tab = open_tab("/jobs/9")
  expect (tab.attribute(css(".too-low"), "style") else "").contains("width: 12%")
  expect (tab.attribute(css(".too-high"), "style") else "").contains("left: 80%")
  swing = tab.attribute(css(".swing"), "style") else ""
  expect swing.contains("left: 56.17") and swing.contains("width: 29.32")
}

test "a job that isn't in the book says so" {
  expect open_tab("/jobs/99").is_visible("There's no job 99")
}
