// Leaving a job's sheet with the cursor still in a string's length.
import test_tabs { BrowserTab, css, open_tab, role }
import ./steps { saved_in }

with test_tabs

fn open_job_9_from_the_list() -> BrowserTab {
  tab = open_tab("/")
  tab.click(css("tbody a[href='/jobs/9']"))
  tab
}

fn saved_length(tab: BrowserTab) -> Int { saved_in(tab).jobs[9].design.strings[1].panels }

test "Back asks before it drops a typed length" {
  tab = open_job_9_from_the_list()
  tab.type("Panels in string 1", "12")
  tab.back()
  expect tab.browser_messages() == ["String 1's new length hasn't been saved. Leave anyway?"]
  expect tab.address() == "/jobs/9" and tab.value("Panels in string 1") == "12"

  tab.press_in("Panels in string 1", "enter")
  tab.back()
  expect tab.browser_messages().size == 1
  expect tab.texts(css("tr:has(a[href='/jobs/9']) :is(.two-lines > span, .badge)"))
    == ["12 × Jarrah 475", "Passes"]
  expect tab.has_text(css("tr:has(a[href='/jobs/9'])"), "5.70 kW")
}

test "a reload asks before it drops a typed length" {
  tab = open_job_9_from_the_list()
  tab.type("Panels in string 1", "12")
  tab.reload()
  expect tab.browser_messages() == ["Leave site?"]
}

type WayOut = link | back | forward | reload | another_address | another_app

fn WayOut.take_it(self, tab: BrowserTab) {
  match self {
    :link => tab.click(role(:link, "Products"))
    :back => tab.back()
    :forward => tab.forward()
    :reload => tab.reload()
    :another_address => tab.visit("/customers")
    // A phone may close a hidden tab, and can't ask first.
    :another_app => tab.hide()
  }
}

test "however the sheet is left, a valid length is saved or asked about, and no other is either" {
  set_time_limit(240s)
  way_out = WayOut.all[each(0..WayOut.all.size)]
  typed = each(1, 99, 14, 0, 100)
  tab = open_job_9_from_the_list()
  tab.click(role(:link, "Settings"))
  tab.back()
  tab.type("Panels in string 1", "{typed}")
  way_out.take_it(tab)

  was_asked = not tab.browser_messages().is_empty()
  if 1 <= typed <= 99 and typed != 14 {
    expect saved_length(tab) == typed or (was_asked and saved_length(tab) == 14)
    if way_out is :link | :another_app { expect not was_asked }
  } else {
    expect saved_length(tab) == 14 and not was_asked
  }
}

test "a length that she agrees to drop doesn't follow her to another job" {
  tab = open_job_9_from_the_list()
  for label in ["More", "Copy to a new quote"] { tab.click(label) }
  tab.type("Panels in string 1", "12")
  tab.set_allowed(:dialogs, true)
  tab.back()
  expect tab.address() == "/jobs/9" and tab.value("Panels in string 1") == "14"
  tab.click(css("h1"))
  expect saved_length(tab) == 14
}
