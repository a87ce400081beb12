// The nearest wiring on an unworkable job's card.
import test_tabs { BrowserTab, css, open_tab }
import ./steps { on_card, open_with, sample_with_sold, try_panel, try_swap, wattle_swap }

with test_tabs

fn unworkable(tab: BrowserTab) -> List<Text> { tab.texts(css(".pile-unworkable a")) }

fn turn_face(tab: BrowserTab, name: Str, facing: Str) {
  tab.click("Edit {name}")
  tab.type("Facing", facing)
  tab.click("Save")
}

test "an unworkable card keeps its reasons, and shows the nearest wiring" {
  tab = open_tab(wattle_swap)
  expect on_card(tab, 6, ":is(.only-nearest, .why, .obstacle)") == [
    "Only the nearest wiring",
    "String 1 fails with the Wattle 435. On the coldest morning it's over the inverter's 500 V limit, which allows 8 panels.",
    "No wiring of 9 panels fits this roof and inverter. The nearest has 8.",
  ]
  expect on_card(tab, 6, "dt") == ["North-west roof", "Highest voltage", "Panels", "Array"]
  expect on_card(tab, 6, "dd")
    == ["9 (A) → 8 (A)", "386.6 V → 458.7 V", "9 → 8", "3.96 kW → 3.48 kW"]
  expect tab.count(css(".pile-unworkable .module")) == 8 and tab.count(css(".failing")) == 0
  expect tab.count(css(".only-nearest")) == 1
}

test "a job with a nearest still counts as unworkable, and isn't swapped with the others" {
  tab = open_tab(wattle_swap)
  expect unworkable(tab) == ["Harpreet Singh"]
  expect tab.texts(css(".candidate:nth-child(3) :is(b, .tally)"))
    == ["Wattle 435", "2 fine · 3 to restring · 1 unworkable"]
  expect tab.texts(css(".quantity")) == ["The workable jobs would take 96 panels."]
  tab.click("Swap 5 workable jobs")
  tab.visit("/jobs/6")
  expect tab.value("Panel") == "1" and tab.value("Panels in string 1") == "9"
}

test "the nearest is the wiring that more leeway would give, and some cards have none" {
  set_time_limit(120s)
  tab = open_tab("/")
  try_panel(tab, "Jarrah 475")
  nearest: List<Text> = [
    "12 (A) → 9 (A)", "6 (B)", "5 (C) → 6 (C)", "508.3 V → 411.2 V", "23 → 21",
    "10.12 kW → 9.98 kW",
  ]
  expect unworkable(tab) == ["Eleni Pappas", "Harpreet Singh"]
  expect on_card(tab, 5, "dd") == nearest
  expect on_card(tab, 6, ":is(.only-nearest, .obstacle, dd, button)")
    == ["One string carries 17.75 A, which is more than any input on the Wren 3K can take."]

  tab.type("Each job may gain or lose", "2 panels")
  expect unworkable(tab) == ["Harpreet Singh"] and on_card(tab, 5, "dd") == nearest
  expect on_card(tab, 5, ":is(.only-nearest, button)") == ["Swap this job"]
}

test "an inverter's nearest may empty faces, and warns of an oversized array" {
  set_time_limit(120s)
  tab = open_tab("/")
  try_swap(tab, "Kestrel 8K", "Wren 3K")
  tab.type("Each job may gain or lose", "5 panels")
  expect unworkable(tab) == ["Eleni Pappas"]
  expect on_card(tab, 5, "dd") == [
    "12 (A) → 11 (A)", "6 (B) → none", "5 (C) → none", "508.3 V → 466.0 V", "23 → 11",
    "10.12 kW → 4.84 kW",
  ]
  expect on_card(tab, 5, ".oversize")
    == ["The array is 157% of the inverter's rating, over the usual 133%."]
}

test "the nearest adds no panels to a southerly face" {
  set_time_limit(120s)
  tab = open_tab("/")
  try_swap(tab, "Kestrel 8K", "Kestrel 5K")
  expect on_card(tab, 5, "dd b") == ["8 (B)", "none", "20", "8.80 kW"]
  tab.visit("/jobs/5")
  turn_face(tab, "East roof", "South-east")
  turn_face(tab, "West roof", "South-west")
  try_swap(tab, "Kestrel 8K", "Kestrel 5K")
  expect on_card(tab, 5, "dd")
    == ["12 (A)", "6 (B)", "5 (C) → none", "508.3 V", "23 → 18", "10.12 kW → 7.92 kW"]
}

test "a sold job's card shows its nearest too" {
  set_time_limit(120s)
  tab = open_with(sample_with_sold([7]), "/")
  try_panel(tab, "Mulga 370")
  expect unworkable(tab) == ["Hall Orchards"]
  expect on_card(tab, 7, ":is(.only-nearest, .sold)")
    == ["Only the nearest wiring", "Sold at 12.76 kW"]

  // At -9 °C the old panel gives 42.749 V, and the new one 44.3765 V.
  expect on_card(tab, 7, "dd")
    == ["20 (A) → 22 (A)", "9 (B) → 10 (B)", "855.0 V → 976.3 V", "29 → 32", "12.76 kW → 11.84 kW"]
}
