import test_tabs { css, open_tab }

with test_tabs

test "a face is added once its measurements make sense" {
  tab = open_tab("/jobs/4")
  tab.click("Add face")
  tab.type("Name", "Garage")
  tab.type("Facing", "West")
  tab.type("Along the gutter m", "3500")
  tab.type("Up the slope m", "1.8")
  tab.click("Save")
  expect tab.texts(css(".field-error")) == ["Enter from 0.1 to 100 metres."]
  tab.type(css("[aria-invalid=true]"), "3.5")
  tab.double_click("Save")
  expect tab.texts(css("figcaption small")) == ["14 of 16 places", "0 of 3 places"]
  expect tab.attribute(css("figure:last-child .compass"), "aria-label") == "Faces West"
}

test "a face that's measured smaller fails its string, unless that's cancelled" {
  tab = open_tab("/jobs/4")
  tab.click("Edit North roof")
  tab.type("Along the gutter m", "7")
  tab.click("Cancel")
  expect tab.texts(css(".string .badge")) == ["Passes"]

  tab.click("Edit North roof")
  expect tab.value("Along the gutter m") == "9.40"
  tab.type("Along the gutter m", "7")
  tab.click("Save")
  expect tab.texts(css(".fault")) == ["North roof has room for 12 panels, not 14."]
}

test "removing a face removes its strings, and no others" {
  tab = open_tab("/jobs/3")
  tab.click("Edit North roof")
  tab.click("Remove, with its strings")
  expect tab.texts(css("h3")) == ["String 2"]
  expect tab.texts(css("figcaption b")) == ["West roof"]
}

test "a blank form says what's missing" {
  tab = open_tab("/jobs/3")
  tab.click("Add face")
  tab.click("Save")
  expect tab.count(css(".field-error")) == 3
}
