import json
import test_tabs { BrowserTab, css, open_tab }
import ../sample
import ./steps { choose_backup, fill, open_with, sample_with_sold }

with test_tabs

test "a panel is copied from its datasheet, and used in a quote" {
  tab = open_tab("/products")
  tab.click("New panel")
  for (label, text) in [
    ("Make and model", "Acacia 400"), ("Power", "400"), ("Open circuit", "40"), ("Working", "33"),
    ("Voc coefficient", "-0.25"), ("Vmp coefficient", "-0.3"), ("Short circuit", "10"),
    ("system voltage", "500"), ("Length", "1700"), ("Width", "1000"),
  ] {
    fill(tab, label, text)
  }

  tab.click("Save")
  expect tab.texts(css(".panels tbody tr:first-child > *"))[..6]
    == ["Acacia 400", "400", "40.00", "33.00", "10.00", "-0.250"]
  tab.visit("/jobs/3")
  tab.type("Panel", "Acacia 400")
  expect tab.texts(css(".working b")) == ["43 V", "11 panels", "28.05 V", "4 panels", "12.5 A"]
}

test "a slip that would make a string look safer isn't saved" {
  (label, text, message) = each(
    ("Voc coefficient", "0.25", "Enter a negative percentage"),
    ("Voc coefficient", "-0.003", "Enter a negative percentage"),
    ("Open circuit", "32.8", "Vmp has to be lower than Voc"),
  )
  tab = open_tab("/products")
  tab.click("Banksia 440")
  fill(tab, label, text)
  tab.click("Save")
  expect tab.has_text(css("dialog"), message)
  tab.click("Cancel")
  expect tab.is_disabled("Undo")
}

test "an inverter is entered with a rating for each input" {
  tab = open_tab("/products")
  tab.click("New inverter")
  tab.click("Save")
  expect tab.count(css(".field-error")) == 5
  for button in ["Add an MPPT input", "Add an MPPT input", "Remove the last"] { tab.click(button) }
  for (label, text) in [
    ("Make and model", "Avocet 6K"), ("Rated", "6000"), ("Lowest", "120"), ("DC voltage", "550"),
    ("Input A, max", "32"), ("Input B, max", "16"),
  ] {
    fill(tab, label, text)
  }

  tab.click("Save")
  expect tab.texts(css(".inverters tbody tr:first-child > *"))[2..5]
    == ["120", "550", "32.00 / 16.00"]
}

test "an inverter's form takes one to six inputs, and refuses an MPPT voltage at its maximum" {
  tab = open_tab("/products")
  tab.click("Wren 3K")
  expect tab.is_visible("Used in 1 quote") and tab.is_disabled("Remove the last")
  for button in ["Add an MPPT input", "Remove the last"] {
    for _ in 0..5 { tab.click(button) }
    expect tab.is_disabled(button)
  }

  fill(tab, "Lowest MPPT voltage", "500")
  tab.click("Save")
  expect tab.has_text(css("dialog"), "The lowest MPPT voltage has to be under the maximum voltage.")
}

test "a corrected datasheet changes a quote, and not an installed job" {
  tab = open_tab("/products")
  tab.click("Banksia 440")
  expect tab.is_visible("Used in 6 quotes") and not tab.is_visible("Delete")
  fill(tab, "Open circuit", "40")
  tab.click("Save")
  tab.visit("/jobs/4")
  expect tab.texts(css(".over b")) == ["604.8 V"]
  tab.visit("/jobs/2")
  expect tab.texts(css(".kit dd"))[1] == "39.40 V, 32.80 V"
  expect tab.texts(css(".cold b")) == ["382.1 V", "254.8 V"]
}

test "an installed job outlasts its product" {
  tab = open_tab("/products")
  tab.click("Mulga 370")
  tab.click("Delete")
  expect not tab.is_visible("Mulga 370")
  tab.visit("/jobs/1")
  expect tab.texts(css(".kit b")) == ["Mulga 370", "Kestrel 5K"]
}

test "a product that runs out leads to its swap" {
  tab = open_tab("/products")
  tab.click("Jarrah 475 is in stock")
  tab.click("Swap 1 quote")
  expect tab.texts(css(".outcome a")) == ["Col Whitlock"]
}

const name_taken = "Another panel or inverter has this name."

test "a name that another panel or inverter has is refused, and the typing is kept" {
  set_time_limit(120s)
  tab = open_tab("/products")
  (product, power) = each(("Mallee 455", "Power"), ("Wren 3K", "Rated"))
  tab.click(product)
  fill(tab, power, "321")
  for name in [" wattle 435 ", "Kestrel 5K"] {
    fill(tab, "Make and model", name)
    tab.click("Save")
    expect tab.texts(css(".field-error")) == [name_taken]
    expect tab.value("Make and model") == name and tab.stored(:unsent, "book") is none
  }

  fill(tab, "Make and model", "Acacia")
  tab.click("Save")
  expect tab.texts(css("tr > *")).join(", ").contains("Acacia, 321,")
}

test "a product is saved under its own name, however that's written" {
  tab = open_tab("/products")
  tab.click("Mallee 455")
  name = each("Mallee 455", "MALLEE 455")
  fill(tab, "Make and model", name)
  fill(tab, "Open circuit", "41.5")
  tab.click("Save")
  expect tab.texts(css(".panels tbody tr:nth-child(3) > *"))[..3] == [name, "455", "41.50"]
}

// The Mallee 455 is called Wattle 435 too.
fn restore_namesakes() -> BrowserTab {
  backup = json.encode(sample.sample_book()).replace("Mallee 455", "Wattle 435")
  tab = open_tab("/settings")
  choose_backup(tab, backup.bytes)
  tab.click("Replace")
  tab
}

test "a backup with two panels of one name restores, and a job can be swapped to either" {
  set_time_limit(120s)
  (place, volts) = each((3, "52.60 V, 44.30 V"), (2, "41.10 V, 34.50 V"))
  tab = restore_namesakes()
  tab.visit("/swap")
  expect tab.texts(css(".candidate b"))[..3] == ["Mulga 370", "Wattle 435", "Wattle 435"]
  tab.click(css(".candidate:nth-child({place})"))
  tab.click("Swap job 3")
  tab.visit("/jobs/3")
  expect tab.texts(css(".kit dd"))[1] == volts
}

test "either of two panels with one name needs a new name before its form saves" {
  set_time_limit(120s)
  tab = restore_namesakes()
  tab.visit("/products")
  tab.click(css(".panels tbody tr:nth-child({each(4, 5)}) .link"))
  if each(false, true) { fill(tab, "Length", "1800") }
  tab.click("Save")
  expect tab.texts(css(".field-error")) == [name_taken]
  fill(tab, "Make and model", "Wattle 435 B")
  tab.click("Save")
  expect tab.texts(css(".panels .link"))[3..] == ["Wattle 435", "Wattle 435 B"]
}

test "two tabs can't give two products one new name" {
  (first, second) = (open_tab("/products"), open_tab("/products"))
  for (tab, product) in [(first, "Mallee 455"), (second, "Wren 3K")] {
    tab.click(product)
    fill(tab, "Make and model", "Acacia")
  }

  for tab in [first, second] { tab.click("Save") }
  expect first.count(css(".link", text: "Acacia")) == 1
  expect second.texts(css(".field-error")) == [name_taken]
}

// Each product that any are needed of, and how many.
fn needed(tab: BrowserTab) -> List<Text> {
  tab.visit("/products")
  (names, counts) = (tab.texts(css("tbody .link")), tab.texts(css("tbody tr > :nth-last-child(2)")))
  expect names.size == 9 and counts.size == 9
  List.filled_by(9, i => "{counts[i]} {names[i]}").filter(line => not line.starts_with("0 "))
}

test "what's needed follows the sold jobs through a swap, until they're installed" {
  set_time_limit(120s)
  tab = open_with(sample_with_sold([3, 4, 5, 6, 7, 8]), "/")
  expect needed(tab)
    == ["105 Banksia 440", "1 Brolga 10K", "3 Kestrel 5K", "1 Kestrel 8K", "1 Wren 3K"]
  tab.visit("/swap")
  expect tab.texts(css(".quantity")) == ["The workable jobs would take 103 panels."]
  tab.click("Swap 6 workable jobs")
  expect needed(tab)
    == ["103 Mallee 455", "1 Brolga 10K", "3 Kestrel 5K", "1 Kestrel 8K", "1 Wren 3K"]

  tab.visit("/jobs/3")
  for label in ["Mark installed", "Lock the record"] { tab.click(label) }
  expect needed(tab)
    == ["89 Mallee 455", "1 Brolga 10K", "2 Kestrel 5K", "1 Kestrel 8K", "1 Wren 3K"]
}

test "nothing is needed for a quote, and a sold job needs what it's wired with now" {
  tab = open_tab("/")
  expect needed(tab) == []
  tab.visit("/jobs/9")
  for label in ["Mark sold", "Take a panel from string 1"] { tab.click(label) }
  tab.type("Inverter", "Kestrel 8K")
  expect needed(tab) == ["13 Jarrah 475", "1 Kestrel 8K"]
  tab.visit("/jobs/9")
  tab.click("Remove string 1")
  expect needed(tab) == ["1 Kestrel 8K"]
}
