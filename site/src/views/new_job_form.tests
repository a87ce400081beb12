import test_tabs { css, open_tab }
import ./steps { add_face, fill }

with test_tabs

test "a job goes from a name and an address to strings that pass" {
  tab = open_tab("/")
  tab.click("New job")
  tab.click("Start the job")
  expect tab.count(css(".field-error")) == 2
  tab.type(css("[name=customer]"), "Ada Byron")
  fill(tab, "Site address", "1 Engine Rd")
  tab.type(css("[name=panel]"), "Wattle 435")
  tab.click("Start the job")
  expect tab.address() == "/jobs/10" and tab.is_disabled("Add string")
  expect tab.texts(css(".totals dd")) == ["No strings", "0.00 kW", "3 to 10", "0%"]

  add_face(tab, "Main", "10", "4")
  tab.click("Suggest strings")
  tab.click("Use these strings")
  expect tab.texts(css(".totals dd")) == ["Passes", "6.53 kW", "3 to 10", "131%"]
}

test "a second job for a customer doesn't add them again" {
  tab = open_tab("/")
  tab.click("New job")
  fill(tab, "Site address", "The shack")
  tab.type(css("[name=customer]"), "josie tran")
  tab.press("enter")
  expect tab.texts(css("h1")) == ["Josie Tran"]
  tab.visit("/customers")
  expect tab.count(css("tbody tr")) == 9
}

test "a job starts with its own site's cold and limit" {
  tab = open_tab("/")
  tab.click("New job")
  for (label, text) in [
    ("Site address", "Perisher"), ("Coldest", "-19.5"), ("voltage limit", "1000"),
  ] {
    fill(tab, label, text)
  }

  tab.type(css("[name=customer]"), "The lodge")
  tab.press("enter")
  expect tab.texts(css(".conditions dd")) == ["-19.5 °C", "75.0 °C", "1000 V", "× 1.25"]
}
