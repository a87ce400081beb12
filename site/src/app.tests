import test_tabs { css, open_tab }
import ./rules/fixtures
import ./rules/products { Panel }
import ./sample
import ./views/steps { open_with }

with test_tabs

test "an unknown address leads back to the jobs" {
  tab = open_tab("/nowhere")
  tab.click("Back to the jobs")
  expect tab.texts(css("h1")) == ["Jobs"]
}

const screens: List<Text> = [
  "/", "/jobs/1", "/jobs/5", "/swap", "/products", "/customers", "/settings",
]

test "every screen fits a phone" {
  set_time_limit(120s)
  tab = open_tab("/")
  tab.resize(360, 740)
  for screen in screens {
    tab.visit(screen)
    expect not tab.overflows_horizontally(css("html"))
  }
}

test "a long model code doesn't push the swap screen off a phone" {
  var book = sample.sample_book()
  book.save_panel(none, Panel { ..fixtures.panel, name: "XYZ440N54HL4RBDV/1500V/MC4EVO2/BLACK" })
  tab = open_with(book, "/swap?to=19")
  tab.resize(360, 740)
  expect not tab.overflows_horizontally(css("html"))
}

test "clicking and typing at random breaks nothing" {
  set_time_limit(240s)
  tab = open_tab("/")
  for screen in screens {
    tab.visit(screen)
    tab.run_random_steps(20)
  }

  tab.visit("/")
  expect not tab.is_visible("Download the unreadable book")
}
