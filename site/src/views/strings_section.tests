import random
import test_tabs { BrowserTab, css, open_tab, wait }
import ../rules/fixtures { book_with, day, design_of }
import ./steps { open_with, store_book }

with test_tabs

test "taking a panel off mends a string, and that's saved" {
  tab = open_tab("/jobs/9")
  tab.click("Take a panel from string 1")
  tab.reload()
  expect tab.texts(css(".totals dd")) == ["Passes", "6.18 kW", "3 to 13", "124%"]
  expect tab.texts(css(".cold b")) == ["595.4 V"]
  tab.click("Add a panel to string 1")
  expect tab.texts(css(".string .badge")) == ["Fails"]
}

test "a length that makes no sense changes nothing" {
  tab = open_tab("/jobs/9")
  tab.type("Panels in string 1", each("0", "ten", "", "100"))
  tab.press("tab")
  expect tab.value("Panels in string 1") == "14" and tab.is_disabled("Undo")
}

test "a length that makes no sense is put back, with a message that gives the range" {
  tab = open_tab("/jobs/4")
  tab.type("Panels in string 1", each("0", "150", "abc"))
  tab.press("tab")
  expect tab.value("Panels in string 1") == "14" and verdicts(tab) == ["Passes", "Passes"]
  expect tab.has_text(
    css("body"),
    "Enter a whole number from 1 to 99. String 1 is back to 14 panels.",
  )
}

test "however its field is left, a length is either saved, or put back with one message" {
  set_time_limit(240s)
  tab = open_tab("/jobs/3")
  way_out = each("tab", "enter, then tab", "another field", "the page")
  var saved = 7
  for text in [
    "",
    "1",
    " ",
    "99",
    "100",
    "-3",
    " 8 ",
    "7.5",
    "1e1",
    "8",
    "9 panels",
    "9".repeat(30),
  ] {
    tab.type("Panels in string 2", text)
    if way_out == "enter, then tab" { tab.press("enter") }
    match way_out {
      "another field" => tab.click("Panels in string 1")
      "the page" => tab.click(css("h1"))
      else => tab.press("tab")
    }

    length = text.trim().to_int() else 0
    is_valid = 1 <= length <= 99
    if is_valid { saved = length }
    expect tab.value("Panels in string 2") == if is_valid { text } else { "{saved}" }
    expect tab.texts(css(".totals dt"))[1] == "Array of {8 + saved} panels"
    expect tab.count(css(".toast"), showing: "from 1 to 99") == if is_valid { 0 } else { 1 }
    wait(1m)
  }
}

test "a length that's over the limit isn't shown as passing while it's being typed" {
  // Fifteen panels give 638.28 V.
  tab = open_tab("/jobs/4")
  tab.type("Panels in string 1", "15")
  expect tab.texts(css(".string .badge")) != ["Passes"]
  tab.press("enter")
  expect tab.texts(css(".string .badge")) == ["Fails"]
}

// The job's String check, and then each card's verdict.
fn verdicts(tab: BrowserTab) -> List<Text> {
  tab.texts(css(".totals > :first-child dd, .string .badge"))
}

test "a job is unchecked while one of its lengths is being typed" {
  tab = open_tab("/jobs/4")
  tab.type("Panels in string 1", "15")
  expect verdicts(tab) == ["Unchecked", "Unchecked"]
  tab.press("enter")
  expect verdicts(tab) == ["Fails", "Fails"]
}

test "an unchecked job's totals fit a phone" {
  tab = open_tab("/jobs/4")
  tab.resize(360, 740)
  tab.type("Panels in string 1", "15")
  expect verdicts(tab)[0] == "Unchecked" and not tab.overflows_horizontally(css(".totals > div"))
}

test "a card's verdict and voltage are only ever those of the length in its field" {
  set_time_limit(120s)
  var dice = random.new(each(1, 2, 3))
  tab = open_with(book_with([design_of([90], [(1, 0, 13)])]), "/jobs/1")
  field = "Panels in string 1"
  for _ in 0..25 {
    match dice.below(5) {
      0 => tab.type(field, ["", "0", "130", "ten"][dice.below(4)])
      1 => tab.press_in(field, ["enter", "tab"][dice.below(2)])
      else => tab.type(field, "{12 + dice.below(3)}")
    }

    // Each panel gives 43 V, so 13 pass.
    saved = tab.count(css(".module"))
    expect tab.texts(css(".string :is(.badge, .cold b)"))
      == if tab.value(field) == "{saved}" {
        [if saved <= 13 { "Passes" } else { "Fails" }, "{saved * 43}.0 V"]
      } else {
        ["Unchecked"]
      }
  }
}

fn expect_the_check_to_sum_up_the_cards(tab: BrowserTab) {
  shown = verdicts(tab)
  worst = ["Unchecked", "Fails", "Passes"].first_where(word => shown[1..].has(word))
  expect shown[0] == (worst else "No strings")
}

test "the job's check is always the sum of its cards, whatever is typed, removed or undone" {
  set_time_limit(240s)
  var dice = random.new(each(1, 2, 3))
  tab = open_with(book_with([design_of([90], [(1, 0, 13), (1, 1, 12)])]), "/jobs/1")
  for _ in 0..30 {
    labels = tab.texts(css(".string h3")).map(title => title.lower_ascii())
    if labels.is_empty() {
      tab.click("Add string")
    } else {
      string = labels[dice.below(labels.size)]
      match dice.below(8) {
        0 => tab.click("Remove {string}")
        1 if tab.is_enabled("Undo") => tab.click("Undo")
        2 => tab.press_in("Panels in {string}", ["enter", "tab"][dice.below(2)])
        else => tab.type("Panels in {string}", ["12", "13", "14", "", "ten"][dice.below(5)])
      }
    }

    expect_the_check_to_sum_up_the_cards(tab)
  }
}

test "a job is checked again when another tab changes, removes or locks the string being typed" {
  var book = book_with([design_of([90], [(1, 0, 13), (1, 1, 12)])])
  tab = open_with(book, "/jobs/1")
  tab.type("Panels in string 2", each("14", "ten"))
  expect verdicts(tab) == ["Unchecked", "Passes", "Unchecked"]

  match each("change", "remove", "lock") {
    "change" => book.redesign(1, (edit design) => design.strings[2].panels = 11)
    "remove" => book.redesign(1, (edit design) => design.remove_string(2))
    else => book.install(1, day)
  }

  store_book(tab, book)
  expect verdicts(tab) == List.filled(1 + book.jobs[1].design.strings.size, Text("Passes"))
}

test "a short string and a crowded face are explained" {
  tab = open_tab("/jobs/3")
  tab.type("Panels in string 2", "3")
  tab.press("enter")
  expect tab.texts(css(".fault"))
    == ["On the hottest afternoon it's too low for the inverter, which needs 4 panels."]
  tab.click("Add a panel to string 2")
  tab.type("Face of string 2", "North roof")
  expect tab.texts(css(".fault"))[0] == "North roof has room for 10 panels, not 12."
  expect tab.texts(css("figcaption small")) == ["No room for 2 of 12", "0 of 8 places"]
}

test "two strings on one input show their combined current" {
  tab = open_tab("/jobs/3")
  tab.type("Input of string 2", "Input A")
  expect tab.texts(css(".over small"))[0] == "34.75 A in parallel, limit 20.00 A"
  expect tab.texts(css(".fault"))[..3] == [
    "Input A isn't rated for this much current.",
    "Input A can't take 2 strings.",
    "Strings that share an input need the same length and the same roof face.",
  ]
}

test "a new string takes the free input and the emptiest face" {
  tab = open_tab("/jobs/3")
  tab.click("Remove string 2")
  tab.click("Add string")
  expect tab.texts(css("figcaption small")) == ["8 of 10 places", "8 of 8 places"]
  expect tab.texts(css(".string .badge")) == ["Passes", "Passes"]
}

test "a change can be undone and redone" {
  tab = open_tab("/jobs/3")
  tab.click("Remove string 1")
  tab.click("Undo")
  expect tab.texts(css("h3")) == ["String 1", "String 2"]
  tab.click("Redo")
  expect tab.texts(css("h3")) == ["String 2"]
}

test "two tabs keep each other's changes, and neither can undo the other's" {
  (first, second) = (open_tab("/jobs/3"), open_tab("/jobs/3"))
  first.click("Add a panel to string 1")
  second.click("Add a panel to string 2")
  wait(1s)
  expect first.texts(css("figcaption small")) == ["9 of 10 places", "8 of 8 places"]
  expect first.is_disabled("Undo")
  second.click("Undo")
  expect second.texts(css("figcaption small")) == ["9 of 10 places", "7 of 8 places"]
}
