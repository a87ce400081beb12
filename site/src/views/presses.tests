// Presses on a job's sheet, which grows and shrinks as its strings change. These press a spot of
// the screen, as a person does, and not whatever has a certain label.
import random
import test_tabs { BrowserTab, css, open_blank_tab, wait }
import ../rules/job { JobNumber }
import ./steps { sample_with_sold, saved_in, store_book }

with test_tabs

// In pixels from the window's top left corner.
data Spot { x: F64, y: F64 }

// `across` and `down` go from 0 at the control's top left corner to 1 at the opposite one.
fn spot_on(tab: BrowserTab, control: Str, across: F64 = 0.5, down: F64 = 0.5) -> Spot {
  box = tab.bounding_box(control)
  Spot { x: box.x + box.width * across, y: box.y + box.height * down }
}

fn Spot.tap(self, tab: BrowserTab) {
  body = tab.bounding_box(css("body"))
  tab.finger_down(css("body"), @x - body.x, @y - body.y)
  tab.finger_up()
}

// The mouse's button is held for a tenth of a second.
fn Spot.click(self, tab: BrowserTab) {
  body = tab.bounding_box(css("body"))
  tab.point_at(css("body"), @x - body.x, @y - body.y)
  tab.pointer_down()
  wait(100ms)
  tab.pointer_up()
}

fn has_touch_screen(width: Int) -> Bool { width < 1000 }

fn Spot.press(self, tab: BrowserTab, width: Int) {
  if has_touch_screen(width) { @tap(tab) } else { @click(tab) }
}

fn open_device(width: Int, height: Int, address: Str) -> BrowserTab {
  tab = open_blank_tab()
  if has_touch_screen(width) { tab.add_touch_screen() }
  tab.resize(width, height)
  tab.visit(address)
  tab
}

// Scrolls until the control is so far down the screen, or as near to that as the page goes.
fn scroll_to(tab: BrowserTab, control: Str, top: F64) {
  tab.scroll_by(css(".brand"), 0.0, tab.bounding_box(control).y - top)
}

fn lengths(tab: BrowserTab, number: JobNumber) -> List<Int> {
  saved_in(tab).jobs[number].design.strings.values().map(it => Int(it.panels))
}

test "taps on the second string's + and − all count, as the first string fails and passes" {
  set_time_limit(120s)
  tab = open_device(each(390, 360, 412), 844, "/jobs/4")
  tab.type("Panels in string 1", "8")
  tab.press("enter")
  tab.click("Add string")
  scroll_to(tab, "Add a panel to string 1", 300.0)

  plus = spot_on(tab, "Add a panel to string 2")
  for _ in 0..2 {
    wait(1s)
    plus.tap(tab)
  }

  expect lengths(tab, 4) == [8, 10] and tab.texts(css(".totals dd"))[1] == "7.92 kW"
  expect tab.texts(css(".fault"))
    == List.filled(2, Text("North roof has room for 16 panels, not 18."))

  minus = spot_on(tab, "Take a panel from string 2")
  for _ in 0..3 { minus.tap(tab) }
  expect lengths(tab, 4) == [8, 7] and tab.texts(css(".totals dd"))[..2] == ["Passes", "6.60 kW"]
}

test "a second tap on + counts, when the first has made the array oversized" {
  tab = open_device(412, 915, "/jobs/6")
  scroll_to(tab, "Add a panel to string 1", 740.0)
  plus = spot_on(tab, "Add a panel to string 1")
  for _ in 0..2 {
    plus.tap(tab)
    wait(1s)
  }

  expect lengths(tab, 6) == [11] and tab.texts(css(".totals dd"))[1] == "4.84 kW"
  expect tab.texts(css(".fault")) == ["North-west roof has room for 10 panels, not 11."]
}

test "Add string, straight after a length is typed, saves that and adds a string" {
  tab = open_device(1280, 900, "/jobs/3")
  tab.type("Panels in string 1", "9")
  spot_on(tab, "Add string").click(tab)
  expect lengths(tab, 3) == [9, 7, 1]
}

test "another string's +, straight after a length is typed, saves that and adds a panel" {
  tab = open_device(1280, 900, "/jobs/3")
  scroll_to(tab, "Add a panel to string 2", 800.0)
  tab.type("Panels in string 1", "12")
  spot_on(tab, "Add a panel to string 2").click(tab)
  expect lengths(tab, 3) == [12, 8] and tab.texts(css(".totals dd"))[1] == "8.80 kW"
}

// Two phones, a tablet, a laptop, and a screen that's taller than any sheet.
const windows: List<(Int, Int)> = [(360, 740), (412, 915), (820, 1180), (1280, 900), (1440, 2400)]

// Job 3 is sold, and has a third string, so a length can bring out any of the sheet's notes.
fn open_crowded_job(width: Int, height: Int) -> BrowserTab {
  var book = sample_with_sold([3])
  book.redesign(3, (edit design) => {
    design.strings[1].panels = 5
    design.strings[3] = copy design.strings[1]
  })

  tab = open_device(width, height, "/")
  store_book(tab, book)
  tab.visit("/jobs/3")
  tab
}

fn shown_lengths(tab: BrowserTab) -> List<Int> {
  List.filled_by(tab.count(css(".string")), i => {
    tab.value("Panels in string {i + 1}").to_int() else panic("a field holds its length")
  })
}

test "every press in one spot of + or − changes its own string by one, wherever the sheet is" {
  set_time_limit(240s)
  (width, height) = windows[each(0..windows.size)]
  var dice = random.new(width)
  tab = open_crowded_job(width, height)
  var expected: List<Int> = [5, 7, 5]
  for _ in 0..5 {
    index = dice.below(3)
    (words, step) = [("Add a panel to", 1), ("Take a panel from", -1)][dice.below(2)]
    button = "{words} string {index + 1}"
    scroll_to(tab, button, F64([100, height / 2, height - 140][dice.below(3)]))
    spot = spot_on(tab, button, [0.2, 0.5, 0.8][dice.below(3)], [0.05, 0.5, 0.95][dice.below(3)])
    for _ in 0..6 {
      // The warning about a failed save comes and goes above the sheet.
      tab.set_storage_full(dice.below(4) == 0)
      spot.press(tab, width)
      wait([50ms, 1s][dice.below(2)])
      expected[index] = max(expected[index] + step, 1)
      expect shown_lengths(tab) == expected
    }
  }
}

test "no control moves while a press on it saves a typed length" {
  set_time_limit(240s)
  (width, height) = windows[each(0..windows.size)]
  tab = open_crowded_job(width, height)
  for i, control in [
    "Mark installed", "Cancel sale", "Add face", "Edit North roof", "Edit West roof", "Add string",
    "Remove string 1", "Add a panel to string 2", "Take a panel from string 3", "Remove string 3",
    "Panels in string 2", "Edit temperatures and limits",
  ] {
    for length in [15 + i, 5] {
      tab.type("Panels in string 1", "{length}")
      scroll_to(tab, control, F64(height / 2))
      before = spot_on(tab, control)
      tab.hover(control)
      tab.pointer_down()
      wait(100ms)
      after = spot_on(tab, control)
      expect lengths(tab, 3) == [length, 7, 5]
      expect (after.x - before.x).abs() < 1.0 and (after.y - before.y).abs() < 1.0

      // Letting go somewhere else leaves the control unpressed.
      tab.point_at(css("body"), 1.0, after.y - tab.bounding_box(css("body")).y)
      tab.pointer_up()
    }
  }
}

test "+ and − count from a length that's been typed, as far as its limits" {
  set_time_limit(240s)
  width = each(390, 1280)
  tab = open_crowded_job(width, 844)
  for (saved, typed, step) in [(1, 2, -1), (99, 98, 1), (5, 1, -1), (5, 99, 1)] {
    button = if step > 0 { "Add a panel to string 3" } else { "Take a panel from string 3" }
    tab.type("Panels in string 3", "{saved}")
    tab.press("enter")
    tab.type("Panels in string 3", "{typed}")
    scroll_to(tab, button, 400.0)

    // On a phone, the top edge is the nearest to Remove.
    spot = spot_on(tab, button, down: 0.02)
    for presses in 1..=2 {
      spot.press(tab, width)
      wait(1s)
      expect lengths(tab, 3) == [5, 7, (typed + step * presses).clamp(1, 99)]
    }
  }
}

test "a tap that's refused, and brings in another tab's change, leaves + in its spot" {
  tab = open_crowded_job(390, 844)
  scroll_to(tab, "Add a panel to string 2", 700.0)
  var theirs = saved_in(tab)
  theirs.redesign(3, (edit design) => design.strings[1].panels = 15)
  store_book(tab, theirs, is_heard: false)

  before = spot_on(tab, "Add a panel to string 2")
  before.tap(tab)
  wait(1s)
  expect lengths(tab, 3) == [15, 7, 5] and shown_lengths(tab) == [15, 7, 5]
  expect (spot_on(tab, "Add a panel to string 2").y - before.y).abs() < 1.0
}
