import test_tabs { css, open_tab, wait }
import ./steps { fill }

with test_tabs

test "a tenth of a degree can fail a string" {
  // Fourteen panels give 599.865 V at -10 °C, and 600.0029 V at -10.1 °C.
  tab = open_tab("/jobs/4")
  for (coldest, volts, badge) in [("-10", "599.9 V", "Passes"), ("-10.1", "600.1 V", "Fails")] {
    tab.click("Edit temperatures and limits")
    fill(tab, "Coldest morning", coldest)
    tab.click("Save")
    expect tab.texts(css(".cold b")) == [volts] and tab.texts(css(".string .badge")) == [badge]
  }
}

test "the site's limit applies where it's the lowest, and only to its own job" {
  tab = open_tab("/jobs/4")
  tab.click("Edit temperatures and limits")
  fill(tab, "Site voltage limit", "592")
  tab.click("Save")
  expect tab.texts(css(".conditions dd")) == ["-7.0 °C", "75.0 °C", "592 V", "× 1.25"]
  expect tab.texts(css(".fault"))
    == ["On the coldest morning it's over the site's 592 V limit, which allows 13 panels."]
  tab.visit("/jobs/3")
  expect tab.texts(css(".conditions dd"))[2] == "600 V"
}

test "temperatures that are the wrong way round aren't saved" {
  tab = open_tab("/jobs/4")
  tab.click("Edit temperatures and limits")
  fill(tab, "Coldest morning", "75")
  fill(tab, "Hottest cells", "-7")
  tab.click("Save")
  expect tab.texts(css(".field-error")) == ["Enter from -40 to 25 °C.", "Enter from 25 to 120 °C."]
}

test "a form that's open doesn't undo another tab's change" {
  (first, second) = (open_tab("/jobs/4"), open_tab("/jobs/4"))
  first.click("Edit temperatures and limits")
  fill(first, "Hottest cells", "80")
  second.click("Edit temperatures and limits")
  fill(second, "Coldest morning", "-12")
  second.click("Save")

  // The first press only points out what has changed.
  first.click("Save")
  wait(2s)
  first.click("Save")
  expect first.texts(css(".conditions .facts dd"))[..2] == ["-12.0 °C", "80.0 °C"]
}

test "a colder morning isn't dropped in silence when another tab has installed the job" {
  (first, second) = (open_tab("/jobs/4"), open_tab("/jobs/4"))
  first.click("Edit temperatures and limits")
  fill(first, "Coldest morning", "-20")
  for label in ["Mark installed", "Lock the record"] { second.click(label) }
  first.click("Save")
  expect first.has_text(css("body"), "Job 4 has been marked as installed, so this wasn't saved.")
}
