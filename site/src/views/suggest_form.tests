import test_tabs { css, open_tab }

with test_tabs

test "a failing string is replaced by two that pass" {
  tab = open_tab("/jobs/9")
  tab.click("Suggest strings")
  expect tab.texts(css(".suggestion li div"))
    == ["7 panels · North roof · Input A", "7 panels · North roof · Input B"]
  expect tab.texts(css(".suggestion li span")) == ["320.6 V cold", "320.6 V cold"]
  tab.click("Use these strings")
  expect tab.texts(css(".string .badge")) == ["Passes", "Passes"]
}

test "a count that can't be had gets the nearest, and a blank gets nothing" {
  tab = open_tab("/jobs/3")
  tab.click("Suggest strings")
  tab.type("Panels wanted", "25")
  expect tab.texts(css(".suggestion p")) == [
    "25 panels can't be wired here. The nearest is 18.",
    "That makes 7.92 kW, in place of any strings that the job has now.",
  ]
  tab.type("Panels wanted", "")
  expect tab.is_disabled("Use these strings")
  tab.click("Cancel")
  expect tab.texts(css("figcaption small")) == ["8 of 10 places", "7 of 8 places"]
}
