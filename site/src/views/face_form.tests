import test_tabs { css, open_tab, role, wait }
import ./steps { add_face, fill, saved_in, store_book }

with test_tabs

test "a face is added once its measurements make sense" {
  tab = open_tab("/jobs/4")
  tab.click("Add face")
  tab.type("Name", "Garage")
  tab.type("Facing", "West")
  tab.type("Along the gutter m", "3500")
  tab.type("Up the slope m", "1.8")
  tab.click("Save")
  expect tab.texts(css(".field-error")) == ["Enter from 0.1 to 100 metres."]
  tab.type(css("[aria-invalid=true]"), "3.5")
  tab.double_click("Save")
  expect tab.texts(css("figcaption small")) == ["14 of 16 places", "0 of 3 places"]
  expect tab.attribute(css("figure:last-child .compass"), "aria-label") == "Faces West"
}

test "a face that's measured smaller fails its string, unless that's cancelled" {
  tab = open_tab("/jobs/4")
  tab.click("Edit North roof")
  tab.type("Along the gutter m", "7")
  tab.click("Cancel")
  expect tab.texts(css(".string .badge")) == ["Passes"]

  tab.click("Edit North roof")
  expect tab.value("Along the gutter m") == "9.40"
  tab.type("Along the gutter m", "7")
  tab.click("Save")
  expect tab.texts(css(".fault")) == ["North roof has room for 12 panels, not 14."]
}

test "removing a face removes its strings, and no others" {
  tab = open_tab("/jobs/3")
  tab.click("Edit North roof")
  tab.click("Remove, with its strings")
  expect tab.texts(css("h3")) == ["String 2"]
  expect tab.texts(css("figcaption b")) == ["West roof"]
}

test "a blank form says what's missing" {
  tab = open_tab("/jobs/3")
  tab.click("Add face")
  tab.click("Save")
  expect tab.count(css(".field-error")) == 3
}

test "a form whose face another tab has removed says so, and leaves the next face alone" {
  (tab, other) = (open_tab("/jobs/3"), open_tab("/jobs/3"))
  tab.click("Edit West roof")
  if each(true, false) { fill(tab, "gutter", "5") }
  for label in ["Edit West roof", "Remove, with its strings"] { other.click(label) }
  add_face(other, "Garage", "6", "4")
  other.click("Add string")

  // She may be a while in the other tab.
  wait(10m)
  button = each("Remove, with its strings", "Save")
  if tab.is_visible(css("dialog")) { tab.click(button) }
  expect tab.texts(css("figcaption :is(b, .size, small)")) == [
    "North roof", "6.00 by 4.00 m", "8 of 10 places", "Garage", "6.00 by 4.00 m", "10 of 10 places",
  ]
  expect tab.has_text(css(".toast"), "West roof has gone")
    and saved_in(tab).jobs[3].design.faces.size == 2
}

test "however a face goes, its form can't reach one that's just like it, even in a sleeping tab" {
  set_time_limit(240s)

  // The other tab has a browser of its own, so this one sees nothing but the book that it ends
  // with.
  (tab, other) = (open_tab("/jobs/3"), open_tab("/jobs/3", browser: "other"))
  add_face(other, "Garage", "6", "4")
  store_book(tab, saved_in(other))
  tab.click("Edit Garage")
  fill(tab, "gutter", "5")
  ways_to_go: List<List<Text>> = [
    ["Edit Garage", "Remove, with its strings"],
    ["Undo"],
    [role(:link, "Settings"), "Load the sample", "Replace"],
  ]
  for label in ways_to_go[each(0..ways_to_go.size)] { other.click(label) }

  other.visit("/jobs/3")
  add_face(other, "Garage", "6", "4")
  (is_heard, button) = each((true, ""), (false, "Save"), (false, "Remove, with its strings"))
  store_book(tab, saved_in(other), is_heard: is_heard)
  if not is_heard { tab.click(button) }
  expect not tab.is_visible(css("dialog")) and tab.has_text(css(".toast"), "Garage has gone")
  expect saved_in(tab) == saved_in(other)
}

test "a face that another tab renames is still the form's own" {
  (tab, other) = (open_tab("/jobs/3"), open_tab("/jobs/3"))
  for each_tab in [tab, other] { each_tab.click("Edit West roof") }
  fill(other, "Name", "Garage")
  other.click("Save")
  tab.click("Remove, with its strings")
  expect tab.texts(css("figcaption b")) == ["North roof"] and not tab.is_visible(css(".toast"))
}
