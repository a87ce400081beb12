import json
import test_tabs { BrowserTab, css, open_tab, role, wait }
import ../rules/fixtures
import ./steps { choose_backup, open_with, sample_with_sold, set_power, store_book }

with test_tabs

const first_sale = "Sold as 15 × Banksia 440 (440 W) with the Kestrel 5K (5000 W), 6.60 kW."
const no_difference = "The array is the size that was sold."
const sale_buttons = css("button", showing: "Mark sold")

fn sale_on(tab: BrowserTab) -> List<Text> { tab.texts(css(".sale p")) }

fn stages(tab: BrowserTab) -> List<Text> {
  tab.click(role(:link, "Jobs"))
  tab.texts(css("tbody tr > :nth-child(5)")).reversed()
}

test "a sale keeps its size when its panel's power is changed, and a copy isn't sold" {
  tab = open_tab("/jobs/3")
  expect sale_on(tab) == []
  tab.click("Mark sold")
  expect sale_on(tab) == [first_sale, no_difference]
  expect stages(tab)[2] == "Sold, awaiting stock"

  set_power(tab, "Banksia 440", 450)
  tab.visit("/jobs/3")
  expect sale_on(tab) == [first_sale, "The array is now 0.15 kW over."]
  for label in ["More", "Copy to a new quote"] { tab.click(label) }
  expect tab.address() == "/jobs/10" and sale_on(tab) == []
  expect stages(tab)[9] == "Awaiting stock"
}

test "an installed job's sale stays on its sheet, is locked, and comes back from a backup" {
  tab = open_with(sample_with_sold([3]), "/jobs/3")
  expect tab.count(sale_buttons) == 1 and tab.is_visible("Cancel sale")
  for label in ["Mark installed", "Lock the record"] { tab.click(label) }
  expect sale_on(tab) == [first_sale, no_difference]
  expect tab.count(sale_buttons) == 0 and not tab.is_visible("Cancel sale")
  expect stages(tab)[2] == "Installed"
  set_power(tab, "Banksia 440", 450)
  for label in [role(:link, "Settings"), "Download"] { tab.click(label) }

  phone = open_tab("/settings", browser: "phone")
  choose_backup(phone, tab.downloads()[0].body)
  phone.click("Replace")
  phone.visit("/jobs/3")
  expect sale_on(phone) == [first_sale, no_difference]
  phone.visit("/jobs/2")
  expect sale_on(phone) == [] and phone.count(sale_buttons) == 0
}

test "a quote that fails can be sold, but one with no strings can't be, or be sold again" {
  tab = open_tab("/jobs/9")
  tab.click("Mark sold")
  tab.click("Remove string 1")
  expect sale_on(tab) == [
    "Sold as 14 × Jarrah 475 (475 W) with the Kestrel 5K (5000 W), 6.65 kW.",
    "The array is now 6.65 kW under.",
  ]
  expect tab.is_disabled("Mark sold again")
  tab.click("Cancel sale")
  expect tab.is_disabled("Mark sold")
  tab.click("Undo")
  expect stages(tab)[8] == "Sold"
}

test "Undo and Redo cover selling, selling again and cancelling" {
  tab = open_tab("/jobs/3")
  var seen: List<List<Text>> = [sale_on(tab)]
  for label in ["Mark sold", "Take a panel from string 1", "Mark sold again", "Cancel sale"] {
    tab.click(label)
    seen.push(sale_on(tab))
  }

  expect seen[1..].map(sale => sale.join(" ")) == [
    "{first_sale} {no_difference}",
    "{first_sale} The array is now 0.44 kW under.",
    "Sold as 14 × Banksia 440 (440 W) with the Kestrel 5K (5000 W), 6.16 kW. {no_difference}",
    "",
  ]
  for earlier in seen[..4].reversed() {
    tab.click("Undo")
    expect sale_on(tab) == earlier
  }

  for later in seen[1..] {
    tab.click("Redo")
    expect sale_on(tab) == later
  }
}

test "a length that's still being typed is saved before the job is sold" {
  tab = open_tab("/jobs/3")
  tab.type("Panels in string 1", "6")
  tab.click("Mark sold")
  expect sale_on(tab)[0].starts_with("Sold as 13 ×")
}

test "a tab that has missed an installation can't cancel or replace its sale" {
  tab = open_with(sample_with_sold([3]), "/jobs/3")
  tab.click("Take a panel from string 1")
  var theirs = sample_with_sold([3])
  theirs.install(3, fixtures.day)
  store_book(tab, theirs, is_heard: false)
  tab.click(each("Cancel sale", "Mark sold again"))
  expect tab.stored(:unsent, "book") == json.encode(theirs)
  expect tab.texts(css(".toast")).all(toast => not toast.contains("The sale has been"))
  expect tab.has_text(css("body"), "Another tab has changed the book")
}

test "the list can be filtered to the sold jobs that await stock" {
  tab = open_with(sample_with_sold([3, 9]), "/")
  tab.click(css("button:not(th *)", showing: "Stage"))
  tab.click(css("[role=menuitemcheckbox], [role=option], label", showing: "Sold, awaiting stock"))
  wait(1s)
  expect tab.texts(css(".row-link")) == ["Linh Nguyen"]
}
