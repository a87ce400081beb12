import test_tabs { css, open_tab, role }
import ../rules/book { Book }
import ../rules/fixtures
import ../rules/job { Customer }
import ../rules/products { Inverter, Panel }
import ../sample
import ./errands
import ./steps { fill, open_with, saved_in, store_book }

with test_tabs

test "a half-copied datasheet isn't lost to Back" {
  tab = open_tab("/")
  for label in [role(:link, "Products"), "New panel"] { tab.click(label) }
  fill(tab, "Make and model", "Acacia 400")
  tab.back()
  expect tab.is_visible(css("dialog")) and tab.value("Make and model") == "Acacia 400"
}

test "every form asks before Escape or a reload loses what was typed" {
  set_time_limit(120s)
  errand = errands.forms[each(0..errands.forms.size)]
  tab = open_tab(errand.address)
  errand.prepare(tab)
  typed = tab.screen()
  tab.press("escape")
  tab.click("Keep editing")
  expect tab.screen() == typed

  tab.reload()
  expect tab.browser_messages() == ["Leave site?"]
}

test "a form closes, and asks nothing more, once it's saved or given up" {
  (text, keys, button) =
    each(("", 1, ""), ("Ada", 1, "Discard"), ("Ada", 0, "Cancel"), ("Ada", 0, "Save"))
  tab = open_tab("/customers")
  tab.click("New customer")
  if text != "" { fill(tab, "Name", text) }
  for _ in 0..keys { tab.press("escape") }
  if button != "" { tab.click(button) }
  expect not tab.is_visible(css("dialog"))

  tab.reload()
  expect tab.browser_messages().is_empty() and tab.is_visible("Ada") == (button == "Save")
}

test "pressing Escape over and over loses nothing" {
  tab = open_tab("/customers")
  tab.click("New customer")
  fill(tab, "Name", "Ada")
  for _ in 0..7 { tab.press("escape") }
  for label in ["Keep editing", "Save"] { tab.click(label) }
  expect tab.is_visible(role(:button, "Ada"))
}

type Record = panel | inverter | customer

fn sample_with(record: Record, name: Str) -> Book {
  var book = sample.sample_book()
  match record {
    :panel => book.save_panel(none, Panel { ..fixtures.panel, name })
    :inverter => book.save_inverter(none, Inverter { ..fixtures.inverter, name })
    :customer => book.save_customer(none, Customer { name })
  }

  book
}

test "a form closes, and says why, before another tab can give its record's place to a new one" {
  set_time_limit(120s)
  record = Record.all[each(0..Record.all.size)]
  tab = open_with(
    sample_with(record, "First"),
    if record == :customer { "/customers" } else { "/products" },
  )
  tab.click(role(:button, "First"))

  // The other tab undoes the addition, and makes another.
  for theirs in [sample.sample_book(), sample_with(record, "Second")] { store_book(tab, theirs) }

  if tab.is_visible(css("dialog")) { tab.click("Delete") }
  expect saved_in(tab) == sample_with(record, "Second")
  expect tab.has_text(css(".toast"), "First has gone")

  // Her own deletion is no news.
  for label in [role(:button, "Second"), "Delete"] { tab.click(label) }
  expect tab.count(css(".toast")) == 1 and not tab.is_visible(role(:button, "Second"))
}
