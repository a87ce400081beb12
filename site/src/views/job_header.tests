import test_tabs { css, open_blank_tab, open_tab, role, wait }
import time
import ./steps { fill, wattle_swap }

with test_tabs

const warning = "This job hasn't passed its check, and its record will say so."

test "an installed job is locked, keeps its figures and is left out of swaps" {
  tab = open_tab("/jobs/4")
  controls = css(".job-columns :is(button, input, select)")
  expect tab.count(controls) > 0
  tab.click("Mark installed")
  expect not tab.is_visible(warning)
  tab.type("Installed on", "2999-01-01")
  tab.click("Lock the record")
  expect tab.is_visible("That day hasn't come yet.")
  tab.type("Installed on", "2020-03-09")
  tab.click("Lock the record")
  expect tab.has_text(css(".installed"), "2020") and tab.count(controls) == 0

  tab.visit("/products")
  tab.click("Banksia 440")
  fill(tab, "Open circuit", "40")
  tab.click("Save")
  tab.click("Swap 5 quotes")
  expect not tab.texts(css(".outcome a")).has("Pat O'Brien")
  tab.visit("/jobs/4")
  expect tab.texts(css(".cold b")) == ["595.8 V"]

  // A copy is a quote, so it takes today's figures.
  tab.click("More")
  tab.click("Copy to a new quote")
  expect tab.address() == "/jobs/10" and tab.texts(css(".cold b")) == ["604.8 V"]
}

test "installing a job that fails doesn't make it pass" {
  tab = open_tab("/jobs/9")
  tab.click("Mark installed")
  expect tab.is_visible(warning)
  tab.click("Lock the record")
  expect tab.is_visible(css(".installed")) and tab.texts(css(".string .badge")) == ["Fails"]
  tab.click("Undo")
  expect tab.is_visible("Mark installed")
}

const backdated = "These are today's figures. Check them against what was fitted."

fn days_from_now(days: Int) -> Text { "{time.date(Clock.now() + 24h * days)}" }

test "the form names what it will lock, and warns while the day is before today" {
  tab = open_tab(wattle_swap)
  tab.click("Swap job 3")
  tab.visit("/jobs/3")
  tab.click("Mark installed")
  expect tab.texts(css("dialog dd")) == ["Wattle 435, 435 W, Voc 52.60 V", "Kestrel 5K"]
  expect tab.value("Installed on") == days_from_now(0) and not tab.is_visible(backdated)
  for days in [-400, 1, -1, 0, -1] {
    tab.type("Installed on", days_from_now(days))
    expect tab.is_visible(backdated) == (days < 0)
  }

  tab.click("Lock the record")
  expect tab.has_text(css(".installed"), "Installed 28 Feb 2027.")
  expect tab.texts(css(".kit b")) == ["Wattle 435", "Kestrel 5K"]
  expect tab.texts(css(".kit dd"))[..2] == ["435 W", "52.60 V, 44.30 V"]
}

test "a job isn't locked without a day" {
  tab = open_tab("/jobs/3")
  tab.click("Mark installed")
  tab.type("Installed on", "")
  tab.click("Lock the record")
  expect tab.count(css(".field-error")) == 1 and tab.is_disabled("Undo")
}

test "today is the installer's own, and ends at her midnight with the form open" {
  // A test begins on 1 March at 09:00 UTC, which is 20:00 in Sydney.
  tab = open_blank_tab()
  tab.set_time_zone("Australia/Sydney")
  tab.visit("/jobs/3")
  tab.click("Mark installed")
  wait(3h)
  expect not tab.is_visible(backdated)
  wait(2h)
  expect tab.value("Installed on") == "2027-03-01" and tab.is_visible(backdated)
  tab.type("Installed on", "2027-03-02")
  expect not tab.is_visible(backdated)
  tab.click("Lock the record")
  expect tab.has_text(css(".installed"), "Installed 2 Mar 2027.")
}

test "an open form shows another tab's swap, and locks what it shows" {
  (first, second) = (open_tab("/jobs/3"), open_tab(wattle_swap))
  first.click("Mark installed")
  expect first.texts(css("dialog dd"))[0] == "Banksia 440, 440 W, Voc 39.40 V"
  second.click("Swap job 3")
  wait(2s)
  expect first.texts(css("dialog dd"))[0] == "Wattle 435, 435 W, Voc 52.60 V"
  first.click("Lock the record")
  expect first.is_visible(css(".installed")) and first.texts(css(".kit b"))[0] == "Wattle 435"
}

test "an installed job's notes can still be written" {
  tab = open_tab("/jobs/1")
  tab.click("More")
  tab.click("Edit details and notes")
  tab.type("Notes", "Isolator replaced.")
  tab.click("Save")
  expect tab.texts(css(".notes")) == ["Isolator replaced."]
  expect tab.texts(css(".wiring"))
    == ["10 panels · North roof · Input A", "7 panels · West roof · Input B"]
}

test "a job is deleted only after a yes, and its number isn't used again" {
  tab = open_tab("/jobs/9")
  for answer in ["Cancel", "Delete"] {
    tab.click("More")
    tab.click("Delete job")
    tab.click(answer)
  }

  expect tab.count(css("tbody tr")) == 8
  tab.click("Josie Tran")
  tab.click("More")
  tab.click("Copy to a new quote")
  expect tab.address() == "/jobs/10"
}

test "a job is moved to another customer, which frees the first to be deleted" {
  tab = open_tab("/jobs/3")
  for label in ["More", "Edit details and notes"] { tab.click(label) }
  tab.type("Customer", "Josie Tran")
  tab.click("Save")
  expect tab.texts(css("hgroup > *"))
    == ["Josie Tran", "Job 3 · 14 Sturt St, Ballarat VIC · 02 5550 0174"]

  tab.click(role(:link, "Customers"))
  her_job = "Job 3 · 14 Sturt St, Ballarat VIC"
  expect tab.texts(css("tr:has(a[href='/jobs/3']) :is(.link, a)"))
    == ["Josie Tran", her_job, "Job 8 · 27 Range St, Toowoomba QLD"]
  for label in ["Linh Nguyen", "Delete"] { tab.click(label) }
  expect tab.count(css("tbody tr")) == 8 and not tab.is_visible("Linh Nguyen")

  for label in ["Undo", "Undo", her_job] { tab.click(label) }
  expect tab.texts(css("h1")) == ["Linh Nguyen"]
}

test "a job whose product has been deleted isn't copied, and uses up no number" {
  tab = open_tab("/products")
  for label in ["Mulga 370", "Delete"] { tab.click(label) }
  for (job, address, message) in [
    (1, "/jobs/1", "This job can't be copied, since one of its products has been deleted."),
    (2, "/jobs/10", "This is the copy, job 10."),
  ] {
    tab.visit("/jobs/{job}")
    for label in ["More", "Copy to a new quote"] { tab.click(label) }
    expect tab.address() == address and tab.has_text(css(".toast"), message)
  }
}
