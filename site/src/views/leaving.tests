// Leaving a job's sheet with the cursor still in a string's length.
import test_tabs { BrowserTab, css, open_tab }
import ./steps { saved_in }

with test_tabs

fn open_job_9_from_the_list() -> BrowserTab {
  tab = open_tab("/")
  tab.click(css("tbody a[href='/jobs/9']"))
  tab
}

fn saved_length(tab: BrowserTab) -> Int { saved_in(tab).jobs[9].design.strings[1].panels }

test "Back asks before it drops a typed length" {
  tab = open_job_9_from_the_list()
  tab.type("Panels in string 1", "12")
  tab.back()
  expect tab.browser_messages() == ["String 1's new length hasn't been saved. Leave anyway?"]
  expect tab.address() == "/jobs/9" and tab.value("Panels in string 1") == "12"

  tab.press_in("Panels in string 1", "enter")
  tab.back()
  expect tab.browser_messages().size == 1
  expect tab.texts(css("tr:has(a[href='/jobs/9']) :is(.two-lines > span, .badge)"))
    == ["12 × Jarrah 475", "Passes"]
  expect tab.has_text(css("tr:has(a[href='/jobs/9'])"), "5.70 kW")
}

test "and so does a reload" {
  tab = open_job_9_from_the_list()
  tab.type("Panels in string 1", "12")
  tab.reload()
  expect tab.browser_messages() == ["Leave site?"]
}
