// A backup can be edited by hand. Whatever is in it, it has to be refused or else work.
import json
import test_tabs { BrowserTab, css, open_tab, role }
import ./steps { fill, sample_with_sold, saved_in }

with test_tabs

const backup = json.encode(sample_with_sold([3]))

fn edited(part: Str, replacement: Str) -> Text {
  if not backup.contains(part) { panic("the backup has no {part}") }
  backup.replace(part, replacement)
}

// Returns whether the backup was taken.
fn restore(tab: BrowserTab, text: Str) -> Bool {
  tab.add_file("book.json", "application/json", text.bytes)
  tab.type(css("input[type=file]"), "book.json")
  if not tab.is_visible(css("dialog")) {
    expect tab.has_text(css(".toast"), "Nothing has changed.") and tab.is_disabled("Undo")
    return false
  }

  tab.click("Replace")
  true
}

fn expect_the_book_to_work(tab: BrowserTab) {
  before = saved_in(tab)
  tab.visit("/jobs/3")
  expect tab.is_visible(css(".sale"))
  for label in ["Add string", "More", "Copy to a new quote"] { tab.click(label) }
  expect tab.address() != "/jobs/3" and tab.count(css(".string")) == 3

  for label in [role(:link, "Customers"), "New customer"] { tab.click(label) }
  fill(tab, "Name", "Ada")
  for label in ["Save", role(:link, "Swap")] { tab.click(label) }
  expect tab.count(css(".outcome")) == 7

  after = saved_in(tab)
  expect after.jobs.size == before.jobs.size + 1
    and after.customers.size == before.customers.size + 1
}

test "a backup with an enormous number is refused, or works" {
  set_time_limit(120s)
  (part, replacement) = each(
    (`"next_job":10`, `"next_job":9223372036854775807`),
    (`"next_id":19`, `"next_id":9223372036854775807`),
    (`"sale":{"panels":15`, `"sale":{"panels":10000000000000`),
  )
  tab = open_tab("/settings")
  if restore(tab, edited(part, replacement)) { expect_the_book_to_work(tab) }
}

test "the sample's own backup, with a job sold, restores" {
  tab = open_tab("/settings")
  expect restore(tab, backup) and saved_in(tab) == sample_with_sold([3])
  expect_the_book_to_work(tab)
}
