import test_tabs { css, open_tab }
import ./steps { fill }

with test_tabs

const warning = "This job hasn't passed its check, and its record will say so."

test "an installed job is locked, keeps its figures and is left out of swaps" {
  tab = open_tab("/jobs/4")
  controls = css(".job-columns :is(button, input, select)")
  expect tab.count(controls) > 0
  tab.click("Mark installed")
  expect not tab.is_visible(warning)
  tab.type("Installed on", "2999-01-01")
  tab.click("Lock the record")
  expect tab.is_visible("That day hasn't come yet.")
  tab.type("Installed on", "2020-03-09")
  tab.click("Lock the record")
  expect tab.has_text(css(".installed"), "2020") and tab.count(controls) == 0

  tab.visit("/products")
  tab.click("Banksia 440")
  fill(tab, "Open circuit", "40")
  tab.click("Save")
  tab.click("Swap 5 quotes")
  expect not tab.texts(css(".outcome a")).has("Pat O'Brien")
  tab.visit("/jobs/4")
  expect tab.texts(css(".cold b")) == ["595.8 V"]

  // A copy is a quote, so it takes today's figures.
  tab.click("More")
  tab.click("Copy to a new quote")
  expect tab.address() == "/jobs/10" and tab.texts(css(".cold b")) == ["604.8 V"]
}

test "installing a job that fails doesn't make it pass" {
  tab = open_tab("/jobs/9")
  tab.click("Mark installed")
  expect tab.is_visible(warning)
  tab.click("Lock the record")
  expect tab.is_visible(css(".installed")) and tab.texts(css(".string .badge")) == ["Fails"]
  tab.click("Undo")
  expect tab.is_visible("Mark installed")
}

test "an installed job's notes can still be written" {
  tab = open_tab("/jobs/1")
  tab.click("More")
  tab.click("Edit details and notes")
  tab.type("Notes", "Isolator replaced.")
  tab.click("Save")
  expect tab.texts(css(".notes")) == ["Isolator replaced."]
  expect tab.texts(css(".wiring"))
    == ["10 panels · North roof · Input A", "7 panels · West roof · Input B"]
}

test "a job is deleted only after a yes, and its number isn't used again" {
  tab = open_tab("/jobs/9")
  for answer in ["Cancel", "Delete"] {
    tab.click("More")
    tab.click("Delete job")
    tab.click(answer)
  }

  expect tab.count(css("tbody tr")) == 8
  tab.click("Josie Tran")
  tab.click("More")
  tab.click("Copy to a new quote")
  expect tab.address() == "/jobs/10"
}
