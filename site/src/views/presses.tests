// Presses on a job's sheet, which grows and shrinks as its strings change. These press a spot of
// the screen, as a person does, and not whatever has a certain label.
import test_tabs { BrowserTab, css, open_blank_tab, wait }
import ../rules/job { JobNumber }
import ./steps { saved_in }

with test_tabs

// In pixels from the window's top left corner.
data Spot { x: F64, y: F64 }

// `across` and `down` go from 0 at the control's top left corner to 1 at the opposite one.
fn spot_on(tab: BrowserTab, control: Str, across: F64 = 0.5, down: F64 = 0.5) -> Spot {
  box = tab.bounding_box(control)
  Spot { x: box.x + box.width * across, y: box.y + box.height * down }
}

fn Spot.tap(self, tab: BrowserTab) {
  body = tab.bounding_box(css("body"))
  tab.finger_down(css("body"), @x - body.x, @y - body.y)
  tab.finger_up()
}

// The mouse's button is held for a tenth of a second.
fn Spot.click(self, tab: BrowserTab) {
  body = tab.bounding_box(css("body"))
  tab.point_at(css("body"), @x - body.x, @y - body.y)
  tab.pointer_down()
  wait(100ms)
  tab.pointer_up()
}

fn open_device(width: Int, height: Int, address: Str) -> BrowserTab {
  tab = open_blank_tab()
  if width < 1000 { tab.add_touch_screen() }
  tab.resize(width, height)
  tab.visit(address)
  tab
}

// Scrolls until the control is so far down the screen, or as near to that as the page goes.
fn scroll_to(tab: BrowserTab, control: Str, top: F64) {
  tab.scroll_by(css(".brand"), 0.0, tab.bounding_box(control).y - top)
}

fn lengths(tab: BrowserTab, number: JobNumber) -> List<Int> {
  saved_in(tab).jobs[number].design.strings.values().map(it => Int(it.panels))
}

test "taps on the second string's + and − all count, as the first string fails and passes" {
  set_time_limit(120s)
  tab = open_device(each(390, 360, 412), 844, "/jobs/4")
  tab.type("Panels in string 1", "8")
  tab.press("enter")
  tab.click("Add string")
  scroll_to(tab, "Add a panel to string 1", 300.0)

  plus = spot_on(tab, "Add a panel to string 2")
  for _ in 0..2 {
    wait(1s)
    plus.tap(tab)
  }

  expect lengths(tab, 4) == [8, 10] and tab.texts(css(".totals dd"))[1] == "7.92 kW"
  expect tab.texts(css(".fault"))
    == List.filled(2, Text("North roof has room for 16 panels, not 18."))

  minus = spot_on(tab, "Take a panel from string 2")
  for _ in 0..3 { minus.tap(tab) }
  expect lengths(tab, 4) == [8, 7] and tab.texts(css(".totals dd"))[..2] == ["Passes", "6.60 kW"]
}

test "a second tap on + counts, when the first has made the array oversized" {
  tab = open_device(412, 915, "/jobs/6")
  scroll_to(tab, "Add a panel to string 1", 740.0)
  plus = spot_on(tab, "Add a panel to string 1")
  for _ in 0..2 {
    plus.tap(tab)
    wait(1s)
  }

  expect lengths(tab, 6) == [11] and tab.texts(css(".totals dd"))[1] == "4.84 kW"
  expect tab.texts(css(".fault")) == ["North-west roof has room for 10 panels, not 11."]
}

test "Add string, straight after a length is typed, saves that and adds a string" {
  tab = open_device(1280, 900, "/jobs/3")
  tab.type("Panels in string 1", "9")
  spot_on(tab, "Add string").click(tab)
  expect lengths(tab, 3) == [9, 7, 1]
}

test "and another string's + saves it and adds a panel" {
  tab = open_device(1280, 900, "/jobs/3")
  scroll_to(tab, "Add a panel to string 2", 800.0)
  tab.type("Panels in string 1", "12")
  spot_on(tab, "Add a panel to string 2").click(tab)
  expect lengths(tab, 3) == [12, 8] and tab.texts(css(".totals dd"))[1] == "8.80 kW"
}
