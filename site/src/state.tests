import json
import random
import test_tabs { BrowserTab, css, open_tab, role, wait }
import ./rules/electrics { Conditions }
import ./rules/fixtures { day }
import ./rules/job { ProductId }
import ./rules/products { Hundredths, Panel }
import ./views/errands { Errand }
import ./views/steps { fill, open_with, saved_in, store_book }
import ./sample

with test_tabs

fn install_unheard(tab: BrowserTab, number: JobNumber) -> Book {
  var theirs = saved_in(tab)
  theirs.install(number, day)
  store_book(tab, theirs, is_heard: false)
  theirs
}

test "Undo and Redo don't erase an installation that this tab hasn't heard of" {
  button = each("Undo", "Redo")
  tab = open_tab("/jobs/3")
  tab.click("Add a panel to string 1")
  if button == "Redo" { tab.click("Undo") }
  theirs = install_unheard(tab, 3)
  tab.click(button)
  expect saved_in(tab).jobs[3].is_installed() and saved_in(tab) == theirs
  expect tab.is_visible(css(".installed")) and tab.is_disabled("Undo") and tab.is_disabled("Redo")
}

test "after a later change, Undo doesn't go back past another tab's installation" {
  tab = open_tab("/jobs/3")
  tab.click("Add a panel to string 1")
  theirs = install_unheard(tab, 4)

  // The first press is refused, and brings the tab up to date.
  for _ in 0..2 { tab.click("Add a panel to string 2") }
  tab.click("Undo")
  expect saved_in(tab) == theirs and tab.is_disabled("Undo")
}

test "a tab that has missed a corrected Voc doesn't put the old one back" {
  tab = open_tab("/products")
  var theirs = saved_in(tab)
  theirs.save_panel(ProductId(1), Panel { ..copy theirs.panels[1], voc: 40 })
  store_book(tab, theirs, is_heard: false)
  tab.click("Banksia 440")
  fill(tab, "Length", "1800")
  tab.click("Save")
  expect saved_in(tab).panels[1].voc == 40

  // What was typed is still there. The next press points out the new Voc, and the last saves both.
  for _ in 0..2 {
    wait(2s)
    tab.click("Save")
  }

  expect saved_in(tab).panels[1] == Panel { ..theirs.panels[1], length: 1800 }
  tab.visit("/jobs/4")
  expect tab.texts(css(".over b")) == ["604.8 V"]
}

test "no control changes a book that its tab hasn't shown, and each says so" {
  set_time_limit(240s)
  errand = errands.all[each(0..errands.all.size)]
  tab = open_tab(errand.address)
  errand.prepare(tab)
  theirs = install_unheard(tab, 9)
  errand.finish(tab)
  expect saved_in(tab) == theirs

  // A form stays open, so that what was typed isn't lost.
  place = if errands.forms.has(errand) { "dialog" } else { "body" }
  expect tab.has_text(css(place), "Another tab has changed the book")
}

test "a job's form either saves or stays open and says why, when another tab installs the job" {
  set_time_limit(120s)
  errand = errands.job_forms[each(0..errands.job_forms.size)]
  tab = open_tab(errand.address)
  errand.prepare(tab)
  var theirs = saved_in(tab)
  theirs.install(3, day)
  store_book(tab, theirs)
  errand.finish(tab)
  expect (saved_in(tab) == theirs) == tab.is_visible(css("dialog", showing: "this wasn't saved"))
}

test "the usual conditions are changed by their own form, and by no other control" {
  set_time_limit(240s)
  errand = errands.all[each(0..errands.all.size)]
  var hers = sample.sample_book()
  hers.set_usual(Conditions { coldest: -12, hottest: 85, max_volts: 550, current_factor: 1.3 })
  tab = open_with(hers, errand.address)
  errand.prepare(tab)
  is_their_form = tab.is_visible(css("dialog", showing: "New jobs start with"))
  errand.finish(tab)
  expect saved_in(tab) != hers
  expect (saved_in(tab).usual != hers.usual) == is_their_form
}

test "a change that couldn't be saved can still be undone" {
  tab = open_tab("/jobs/3")
  tab.click("Add a panel to string 1")
  tab.set_storage_full(true)
  tab.click("Add a panel to string 1")
  for panels in ["9", "8"] {
    tab.click("Undo")
    expect tab.value("Panels in string 1") == panels
  }
}

// A warning that can be sent away for good doesn't count.
fn dismiss_any_notice(tab: BrowserTab) {
  if tab.is_visible("Dismiss") { tab.click("Dismiss") }
}

test "a second change that couldn't be saved is reported too" {
  tab = open_tab("/jobs/3")
  tab.set_storage_full(true)
  tab.click("Add a panel to string 1")
  dismiss_any_notice(tab)
  for label in ["Mark installed", "Lock the record"] { tab.click(label) }
  expect tab.has_text(css("body"), "couldn't be saved")
}

test "every screen warns for just as long as the latest change is unsaved" {
  set_time_limit(120s)
  var dice = random.new(each(1, 2))
  tab = open_tab("/products")
  for _ in 0..10 {
    is_full = dice.below(3) > 0
    tab.set_storage_full(is_full)
    open_job(tab, 9)
    tab.click("Add string")
    dismiss_any_notice(tab)
    tab.click(role(:link, ["Jobs", "Products", "Customers", "Settings"][dice.below(4)]))
    wait(10m)
    expect tab.has_text(css("body"), "couldn't be saved") == is_full
  }

  // Nothing is lost if she then takes a backup.
  for label in [role(:link, "Settings"), "Download"] { tab.click(label) }
  expect json.decode<Book>(tab.downloads()[0].text()).jobs[9].design.strings.size == 11
}

fn add_unsaved_string(tab: BrowserTab) {
  tab.set_storage_full(true)
  tab.click("Add string")
  tab.set_storage_full(false)
}

const overtaken_warning = css("main > .alert", showing: "Another tab has changed the book")

test "a tab with an unsaved change can't swap a job that another has since installed" {
  tab = open_tab("/jobs/3")
  tab.click("Mark sold")
  add_unsaved_string(tab)
  other = open_tab("/jobs/4")
  for label in ["Mark installed", "Lock the record"] { other.click(label) }

  for label in [role(:link, "Swap"), "Swap job 4"] { tab.click(label) }
  expect not tab.has_text(css("body"), "Swapped") and tab.is_visible("Swap job 4")
  expect tab.has_text(overtaken_warning, "A backup from here lacks the other tab's changes")
  expect tab.has_text(overtaken_warning, "reloading drops this tab's")

  for label in ["Undo", "Download a backup in Settings", "Download"] { tab.click(label) }
  backup = json.decode<Book>(tab.downloads()[0].text())
  expect backup.jobs[3].design.panel_count() == 17 and backup.jobs[4].panel == 1

  tab.reload()
  tab.click(role(:link, "Jobs"))
  expect tab.has_text(css("tr:has(a[href='/jobs/3'])"), "15 × Banksia 440")
    and tab.has_text(css("tr:has(a[href='/jobs/3'])"), "Sold")
  expect tab.has_text(css("tr:has(a[href='/jobs/4'])"), "14 × Banksia 440")
    and tab.has_text(css("tr:has(a[href='/jobs/4'])"), "Installed")

  open_job(tab, 3)
  tab.click("Add a panel to string 1")
  expect saved_in(tab).jobs[3].design.panel_count() == 16 and not tab.is_visible(overtaken_warning)
}

fn backup_from(tab: BrowserTab) -> Book {
  for label in [role(:link, "Settings"), "Download"] { tab.click(label) }
  json.decode<Book>(tab.downloads()[0].text())
}

test "once another tab has saved, no control changes an unsaved book, and each says so" {
  set_time_limit(240s)
  ways =
    errands.all + ["Undo", "Redo"].map(label => Errand { address: "/", moves: [:click(label)] })
  index = each(0..ways.size)
  errand = ways[index]

  // This leaves a change to undo and one to redo, and comes back with no reload.
  tab = open_tab(errand.address)
  start = tab.address()
  tab.set_storage_full(true)
  tab.click(role(:link, "Products"))
  for label in ["Jarrah 475 is in stock", "Mulga 370 is in stock", "Undo"] { tab.click(label) }
  tab.set_storage_full(false)
  if tab.address() != start { tab.back() }
  var ours = sample.sample_book()
  ours.set_stock(4, false)

  errand.prepare(tab)
  var theirs = sample.sample_book()
  theirs.install(9, day)
  store_book(tab, theirs, is_heard: index % 2 == 0)
  errand.finish(tab)
  expect tab.is_visible(overtaken_warning) and not tab.is_visible(css(".toast"))
  expect tab.has_text(css(if errands.forms.has(errand) { "dialog" } else { "body" }), "Nothing was")

  if tab.is_visible(css("dialog")) { tab.click("Cancel") }
  expect saved_in(tab) == theirs and backup_from(tab) == ours
}

test "the warning comes as soon as the other tab saves, and stays if that's undone" {
  (tab, other) = (open_tab("/jobs/3"), open_tab("/jobs/4"))
  tab.click("Mark sold")
  add_unsaved_string(tab)
  for label in ["Add string", "Undo"] {
    other.click(label)
    expect tab.is_visible(overtaken_warning) and not other.is_visible(overtaken_warning)
  }

  tab.click("Remove string 1")
  expect tab.count(css(".string")) == 3 and saved_in(tab) == steps.sample_with_sold([3])
}

// Presses in two tabs, whose storage fills and empties, are compared with a plain model.
test "a tab takes a change just when it has every change that has been saved" {
  set_time_limit(240s)
  var dice = random.new(each(1, 2, 3))
  tabs = [open_tab("/jobs/9"), open_tab("/jobs/9")]
  var saved = 1, shown = [1, 1], is_behind = [false, false]
  for _ in 0..25 {
    at = dice.below(2)
    if dice.below(5) == 0 {
      tabs[at].reload()
      (shown[at], is_behind[at]) = (saved, false)
    } else {
      is_full = dice.below(3) == 0
      tabs[at].set_storage_full(is_full)
      tabs[at].click("Add string")
      tabs[at].set_storage_full(false)
      if not is_behind[at] { shown[at] += 1 }
      if not is_behind[at] and not is_full {
        if shown[1 - at] != saved { is_behind[1 - at] = true }
        saved = shown[at]
        if not is_behind[1 - at] { shown[1 - at] = saved }
      }
    }

    expect saved_in(tabs[0]).jobs[9].design.strings.size == saved
    for i, tab in tabs {
      expect tab.count(css(".string")) == shown[i]
      expect tab.is_visible(overtaken_warning) == is_behind[i]
    }
  }
}

test "with no other tab, the next change saves an unsaved one too" {
  tab = open_tab("/jobs/3")
  add_unsaved_string(tab)
  expect tab.has_text(css("body"), "couldn't be saved") and not tab.is_visible(overtaken_warning)
  tab.click("Add a panel to string 1")
  expect not tab.has_text(css("body"), "couldn't be saved")
  tab.reload()
  expect tab.texts(css(".totals dt"))[1] == "Array of 18 panels"
  expect tab.texts(css(".totals dd"))[1] == "7.92 kW"
}

test "Undo goes back a hundred changes" {
  set_time_limit(120s)
  tab = open_tab("/jobs/9")
  for count in 0..101 {
    tab.type("Panels in string 1", "{count % 90 + 1}")
    tab.press("enter")
  }

  for _ in 0..100 { tab.click("Undo") }
  expect tab.value("Panels in string 1") == "1" and tab.is_disabled("Undo")
}

type Deed = install | correct_panel | delete | load_sample

// Returns the book that the deed should leave. One that can't be done leaves it as it was.
fn carry_out(tab: BrowserTab, deed: Deed, number: JobNumber, take expected: Book) -> Book {
  match deed {
    :install if expected.jobs.get(number) is some(job) and not job.is_installed() => {
      open_job(tab, number)
      for label in ["Mark installed", "Lock the record"] { tab.click(label) }
      expected.install(number, time.date(Clock.now()))
    }
    :delete if expected.jobs.has(number) => {
      open_job(tab, number)
      for label in ["More", "Delete job", "Delete"] { tab.click(label) }
      expected.remove_job(number)
    }
    :correct_panel => {
      tab.click(role(:link, "Products"))
      tab.click("Banksia 440")
      fill(tab, "Open circuit", "4{number}")
      tab.click("Save")
      expected.save_panel(ProductId(1), Panel {
        ..copy expected.panels[1],
        voc: Hundredths(40 + Int(number)),
      })
    }
    :load_sample => {
      for label in [role(:link, "Settings"), "Load the sample", "Replace"] { tab.click(label) }
      expected = sample.sample_book()
    }
    else => {}
  }

  expected
}

fn open_job(tab: BrowserTab, number: JobNumber) {
  tab.click(role(:link, "Jobs"))
  tab.click(css("tbody a[href='/jobs/{number}']"))
}

test "Undo and Redo walk through exactly the books that there have been" {
  set_time_limit(240s)
  var dice = random.new(each(1, 2, 3))
  tab = open_tab("/")
  var books: List<Book> = [sample.sample_book()], at = 0
  for _ in 0..30 {
    match dice.below(4) {
      0 if at > 0 => {
        tab.click("Undo")
        at -= 1
      }
      1 | 2 if at < books.size - 1 => {
        tab.click("Redo")
        at += 1
      }
      else => {
        next = carry_out(tab, Deed.all[dice.below(4)], JobNumber(2 + dice.below(3)), books[at])
        if next != books[at] {
          at += 1
          books = books[..at] + [next]
        }
      }
    }

    expect saved_in(tab) == books[at]
    expect tab.is_disabled("Undo") == (at == 0)
      and tab.is_disabled("Redo") == (at == books.size - 1)
  }

  for earlier in books[..at].reversed() {
    tab.click("Undo")
    expect saved_in(tab) == earlier
  }

  for later in books[1..] {
    tab.click("Redo")
    expect saved_in(tab) == later
  }
}
