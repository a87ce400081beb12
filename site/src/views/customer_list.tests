import test_tabs { css, open_tab }
import ./steps { fill }

with test_tabs

test "a customer needs a name of their own, and can be deleted while they have no job" {
  tab = open_tab("/customers")
  tab.click("New customer")
  fill(tab, "Name", "linh nguyen ")
  tab.click("Save")
  expect tab.is_visible("Another customer has this name. Add their suburb.")
  fill(tab, "Name", "Ada Byron")
  fill(tab, "Email", "ada@example.com")
  tab.click("Save")
  expect tab.texts(css("tbody tr:first-child > *"))[..3] == ["Ada Byron", "", "ada@example.com"]
  tab.click("Ada Byron")
  tab.click("Delete")
  expect tab.count(css("tbody tr")) == 9
}

test "a new name shows on the customer's job" {
  tab = open_tab("/customers")
  tab.click("Linh Nguyen")
  expect not tab.is_visible("Delete")
  fill(tab, "Name", "Linh Harris")
  tab.click("Save")
  tab.click("Job 3 · 14 Sturt St, Ballarat VIC")
  expect tab.texts(css("h1")) == ["Linh Harris"]
}
