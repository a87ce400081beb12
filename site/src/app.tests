import json
import test_tabs { css, open_tab, role }
import ./rules/book { Book }
import ./views/steps { on_card, open_with, sample_with_sold }

with test_tabs

test "the example in README.md runs as shown" {
  tab = open_tab("/")
  expect tab.is_visible("Banksia 440 is out of stock")
  for label in ["See which survive a swap", "Wattle 435"] { tab.click(label) }
  expect tab.texts(css(".pile h3 .end")) == ["2", "3", "1"]
  expect on_card(tab, 4, "dd")[0] == "14 (A) → 7 (A) + 7 (B)"
  expect on_card(tab, 4, ".why")[0].contains("over the inverter's 600 V limit")

  for label in ["Swap job 4", role(:link, "Jobs"), "Pat O'Brien"] { tab.click(label) }
  expect [1, 2].map(label => tab.value("Panels in string {label}")) == ["7", "7"]
  expect tab.texts(css(".string .badge")) == ["Passes", "Passes"]
}

test "an unknown address leads back to the jobs" {
  tab = open_tab("/nowhere")
  tab.click("Back to the jobs")
  expect tab.texts(css("h1")) == ["Jobs"]
}

const screens: List<Text> = [
  "/", "/jobs/1", "/jobs/5", "/swap", "/products", "/customers", "/settings",
]

test "every screen fits a phone" {
  set_time_limit(120s)
  tab = open_tab("/")
  tab.resize(360, 740)
  for screen in screens {
    tab.visit(screen)
    expect not tab.overflows_horizontally(css("html"))
  }
}

test "every screen fits a phone when every name is a long code with no spaces" {
  set_time_limit(120s)
  var text = json.encode(sample_with_sold([3, 7]))
  for field in [`"name":"`, `"address":"`, `"email":"`, `"notes":"`] {
    text = text.replace(field, "{field}XYZ440N54HL4RBDV/1500V/MC4EVO2/BLACK/")
  }

  tab = open_with(json.decode<Book>(text), "/")
  tab.resize(360, 740)
  for screen in screens + ["/jobs/3", "/swap?to=5", "/swap?from=6&to=8"] {
    tab.visit(screen)
    expect not tab.overflows_horizontally(css("html, .card, .sky, .candidate, .sale"))
  }
}

test "clicking and typing at random breaks nothing" {
  set_time_limit(240s)
  tab = open_tab("/")
  for screen in screens {
    tab.visit(screen)
    tab.run_random_steps(20)
  }

  tab.visit("/")
  expect not tab.is_visible("Download the unreadable book")
}
