import test_tabs { css, open_tab }
import ./steps { fill }

with test_tabs

test "a panel is copied from its datasheet, and used in a quote" {
  tab = open_tab("/products")
  tab.click("New panel")
  for (label, text) in [
    ("Make and model", "Acacia 400"), ("Power", "400"), ("Open circuit", "40"), ("Working", "33"),
    ("Voc coefficient", "-0.25"), ("Vmp coefficient", "-0.3"), ("Short circuit", "10"),
    ("system voltage", "500"), ("Length", "1700"), ("Width", "1000"),
  ] {
    fill(tab, label, text)
  }

  tab.click("Save")
  expect tab.texts(css(".panels tbody tr:first-child > *"))[..6]
    == ["Acacia 400", "400", "40.00", "33.00", "10.00", "-0.250"]
  tab.visit("/jobs/3")
  tab.type("Panel", "Acacia 400")
  expect tab.texts(css(".working b")) == ["43 V", "11 panels", "28.05 V", "4 panels", "12.5 A"]
}

test "a slip that would make a string look safer isn't saved" {
  (label, text, message) = each(
    ("Voc coefficient", "0.25", "Enter a negative percentage"),
    ("Voc coefficient", "-0.003", "Enter a negative percentage"),
    ("Open circuit", "32.8", "Vmp has to be lower than Voc"),
  )
  tab = open_tab("/products")
  tab.click("Banksia 440")
  fill(tab, label, text)
  tab.click("Save")
  expect tab.has_text(css("dialog"), message)
  tab.click("Cancel")
  expect tab.is_disabled("Undo")
}

test "an inverter is entered with a rating for each input" {
  tab = open_tab("/products")
  tab.click("New inverter")
  tab.click("Save")
  expect tab.count(css(".field-error")) == 5
  for button in ["Add an MPPT input", "Add an MPPT input", "Remove the last"] { tab.click(button) }
  for (label, text) in [
    ("Make and model", "Avocet 6K"), ("Rated", "6000"), ("Lowest", "120"), ("DC voltage", "550"),
    ("Input A, max", "32"), ("Input B, max", "16"),
  ] {
    fill(tab, label, text)
  }

  tab.click("Save")
  expect tab.texts(css(".inverters tbody tr:first-child > *"))[2..5]
    == ["120", "550", "32.00 / 16.00"]
}

test "a corrected datasheet changes a quote, and not an installed job" {
  tab = open_tab("/products")
  tab.click("Banksia 440")
  expect tab.is_visible("Used in 6 quotes") and not tab.is_visible("Delete")
  fill(tab, "Open circuit", "40")
  tab.click("Save")
  tab.visit("/jobs/4")
  expect tab.texts(css(".over b")) == ["604.8 V"]
  tab.visit("/jobs/2")
  expect tab.texts(css(".kit dd"))[1] == "39.40 V, 32.80 V"
  expect tab.texts(css(".cold b")) == ["382.1 V", "254.8 V"]
}

test "an installed job outlasts its product" {
  tab = open_tab("/products")
  tab.click("Mulga 370")
  tab.click("Delete")
  expect not tab.is_visible("Mulga 370")
  tab.visit("/jobs/1")
  expect tab.texts(css(".kit b")) == ["Mulga 370", "Kestrel 5K"]
}

test "a product that runs out leads to its swap" {
  tab = open_tab("/products")
  tab.click("Jarrah 475 is in stock")
  tab.click("Swap 1 quote")
  expect tab.texts(css(".outcome a")) == ["Col Whitlock"]
}
