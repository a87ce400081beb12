import test_tabs { css, open_blank_tab, open_tab, role, wait }
import ./errands
import ./steps { choose_backup, fill, store_book }

with test_tabs

test "the usual conditions go to new jobs, and leave the others alone" {
  tab = open_tab("/settings")
  tab.click("Edit temperatures and limits")
  fill(tab, "Coldest morning", "-20")
  tab.click("Save")
  tab.visit("/")
  tab.click("New job")
  fill(tab, "Site address", "Charlotte Pass")
  tab.type(css("[name=customer]"), "The lodge")
  tab.press("enter")
  expect tab.texts(css(".conditions dd"))[0] == "-20.0 °C"
  tab.visit("/jobs/3")
  expect tab.texts(css(".conditions dd"))[0] == "-5.0 °C"
}

test "starting again keeps the usual conditions" {
  tab = open_tab("/settings")
  tab.click("Edit temperatures and limits")
  fill(tab, "Coldest morning", "-12")
  for label in ["Save", each("Empty the book", "Load the sample"), "Replace"] { tab.click(label) }
  expect tab.texts(css(".conditions dd"))[0] == "-12.0 °C"
}

test "a backup carries the book to another device" {
  tab = open_tab("/jobs/9")
  tab.click("Take a panel from string 1")
  tab.visit("/settings")
  tab.click("Download")

  phone = open_tab("/settings", browser: "phone")
  choose_backup(phone, tab.downloads()[0].body)
  expect phone.is_visible("Replace this book with a backup of 9 jobs?")
  phone.click("Replace")
  phone.visit("/jobs/9")
  expect phone.value("Panels in string 1") == "13"
}

test "a backup is named for the installer's own day" {
  // A test begins on 1 March at 09:00 UTC, which is 20:00 in Sydney.
  tab = open_blank_tab()
  tab.set_time_zone("Australia/Sydney")
  tab.visit("/settings")
  tab.click("Download")
  wait(5h)
  tab.click("Download")
  expect tab.downloads().map(file => file.name)
    == ["job-book-2027-03-01.json", "job-book-2027-03-02.json"]
}

test "a backup that's refused for another tab's change can be chosen again" {
  tab = open_tab("/settings")
  store_book(tab, Book(), is_heard: false)
  for answer in ["Another tab has changed the book.", "The book has been replaced."] {
    choose_backup(tab, json.encode(sample.sample_book()).bytes)
    tab.click("Replace")
    expect tab.has_text(css("body"), answer)
  }
}

test "a file that isn't a backup changes nothing" {
  tab = open_tab("/settings")
  choose_backup(tab, each(`{}`, "hello").bytes)
  expect tab.has_text(css(".toast"), "Nothing has changed.") and tab.is_disabled("Undo")
}

test "the book isn't replaced without a yes" {
  tab = open_tab("/settings")
  tab.click("Empty the book")
  tab.click("Cancel")
  tab.visit("/")
  expect tab.count(css("tbody tr")) == 9
}

test "every screen of an empty book says so" {
  tab = open_tab("/settings")
  tab.click("Empty the book")
  tab.click("Replace")
  for (link, words) in [
    ("Swap", "There are no products to swap yet."),
    ("Customers", "There are no customers yet."),
    ("Jobs", "There are no jobs yet."),
  ] {
    tab.click(role(:link, link))
    expect tab.is_visible(words)
  }

  tab.click("New job")
  tab.click("Go to the products")
  expect tab.is_visible("There are no panels yet.")
}

test "a saved book that can't be read is reported, and can be rescued" {
  tab = open_tab("/")
  tab.store(:unsent, "book", "damaged")
  tab.reload()
  tab.click("Download the unreadable book")
  expect tab.downloads()[0].body == "damaged".bytes
}

test "an unreadable book can be rescued, whatever has been saved in its place" {
  set_time_limit(240s)
  errand = errands.all[each(0..errands.all.size)]
  tab = open_tab(errand.address)
  tab.store(:unsent, "book", "damaged")
  tab.reload()
  errand.prepare(tab)
  errand.finish(tab)
  expect tab.stored(:unsent, "book") != "damaged"

  tab.click(role(:link, "Settings"))
  tab.click("Download the unreadable book")
  tab.reload()
  tab.click("Download the unreadable book")
  expect tab.downloads().map(file => file.text()) == ["damaged", "damaged"]
}

test "there's nothing to rescue if the book has always been readable" {
  tab = open_tab("/settings")
  for label in ["Empty the book", "Replace"] { tab.click(label) }
  tab.reload()
  expect not tab.is_visible("Download the unreadable book")
}
