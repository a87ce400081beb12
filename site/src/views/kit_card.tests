import test_tabs { css, open_tab }

with test_tabs

test "another panel changes the figures" {
  tab = open_tab("/jobs/3")
  tab.type("Panel", "Wattle 435")
  expect tab.texts(css(".kit dd")) == [
    "435 W", "52.60 V, 44.30 V", "10.70 A", "1500 V", "1762 × 1134 mm", "5000 W", "90 to 600 V",
    "20.00 A, 1 string", "20.00 A, 1 string",
  ]
  expect tab.texts(css(".cold b")) == ["452.4 V", "395.9 V"]
}

test "an inverter with fewer inputs fails the string that's left over" {
  tab = open_tab("/jobs/3")
  tab.type("Inverter", "Wren 3K")
  expect tab.texts(css(".string .badge")) == ["Passes", "Fails"]
  expect tab.texts(css(".fault")) == ["Input B isn't on the Wren 3K."]
}

test "a string's missing input is offered only until the string is moved off it" {
  tab = open_tab("/jobs/3")
  tab.type("Inverter", "Wren 3K")
  choices = css("[aria-label='Input of string 2'] option")
  current_notes = css(".figures > :last-child small")
  expect tab.texts(choices) == ["Input A", "Input B (missing)"]
  expect tab.texts(current_notes) == ["limit 17.50 A", "no input"]

  tab.type("Input of string 2", "Input A")
  expect tab.texts(choices) == ["Input A"]
  expect tab.texts(current_notes) == List.filled(2, Text("34.75 A in parallel, limit 17.50 A"))
}

test "products that can't work together get no suggestion" {
  tab = open_tab("/jobs/6")
  tab.type("Panel", "Jarrah 475")
  tab.click("Suggest strings")
  expect tab.is_disabled("Use these strings")
  expect tab.texts(css(".suggestion p"))
    == ["One string carries 17.75 A, which is more than any input on the Wren 3K can take."]
}
