import json
import test_tabs { css, open_tab }
import ./rules/book { Book }
import ./views/steps { open_with, sample_with_sold }

with test_tabs

test "an unknown address leads back to the jobs" {
  tab = open_tab("/nowhere")
  tab.click("Back to the jobs")
  expect tab.texts(css("h1")) == ["Jobs"]
}

const screens: List<Text> = [
  "/", "/jobs/1", "/jobs/5", "/swap", "/products", "/customers", "/settings",
]

test "every screen fits a phone" {
  set_time_limit(120s)
  tab = open_tab("/")
  tab.resize(360, 740)
  for screen in screens {
    tab.visit(screen)
    expect not tab.overflows_horizontally(css("html"))
  }
}

test "every screen fits a phone when every name is a long code with no spaces" {
  set_time_limit(120s)
  var text = json.encode(sample_with_sold([3, 7]))
  for field in [`"name":"`, `"address":"`, `"email":"`, `"notes":"`] {
    text = text.replace(field, "{field}XYZ440N54HL4RBDV/1500V/MC4EVO2/BLACK/")
  }

  tab = open_with(json.decode<Book>(text), "/")
  tab.resize(360, 740)
  for screen in screens + ["/jobs/3", "/swap?to=5", "/swap?from=6&to=8"] {
    tab.visit(screen)
    expect not tab.overflows_horizontally(css("html, .card, .sky, .candidate, .sale"))
  }
}

test "clicking and typing at random breaks nothing" {
  set_time_limit(240s)
  tab = open_tab("/")
  for screen in screens {
    tab.visit(screen)
    tab.run_random_steps(20)
  }

  tab.visit("/")
  expect not tab.is_visible("Download the unreadable book")
}
