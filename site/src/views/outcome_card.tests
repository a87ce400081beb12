// What a job's card says, mostly when the job is sold.
import test_tabs { BrowserTab, css, open_tab }
import ./steps { on_card, open_with, sample_with_sold, set_power, try_panel, try_swap }

with test_tabs

const piles: List<Text> = ["fine", "restring", "unworkable"]
const outside_margin = "which is outside the 5% margin."

// The job's pile, and then its faces' wiring and its array, or else why it's unworkable.
fn verdict_on(tab: BrowserTab, number: Int) -> List<Text> {
  pile = piles.filter(name => tab.is_visible(css(".pile-{name} a[href='/jobs/{number}']")))
  if pile == ["unworkable"] { return pile + on_card(tab, number, ".obstacle") }
  facts = on_card(tab, number, "dd")
  pile + facts[..facts.size - 3] + facts[facts.size - 1..]
}

fn too_far(margin: Int, ceiling: Int, nearest: Str) -> Text {
  "No wiring within {margin}% of the sold size fits this roof and inverter, whose array may be up to {ceiling} W. The nearest is {nearest} kW."
}

test "a smaller panel makes up the sold size with more panels, if the roof has room" {
  set_time_limit(120s)
  tab = open_with(sample_with_sold([3, 7]), "/")
  try_panel(tab, "Mulga 370")
  expect tab.value("Margin for sold jobs") == "5"
  expect verdict_on(tab, 3) == ["restring", "8 (A) → 10 (A)", "7 (B) → 8 (B)", "6.60 kW → 6.66 kW"]
  expect on_card(tab, 3, ":is(.sold, .breach)")
    == ["Sold at 6.60 kW", "Its present strings would give 5.55 kW, {outside_margin}"]
  expect verdict_on(tab, 7) == ["unworkable", too_far(5, 13_333, "11.84")]
  expect on_card(tab, 7, ".sold") == ["Sold at 12.76 kW"]
  expect verdict_on(tab, 8) == ["fine", "10 (A)", "5 (B)", "6.60 kW → 5.55 kW"]
  expect on_card(tab, 8, ":is(.sold, .breach)") == []

  tab.type("Margin for sold jobs", "8%")
  tab.reload()
  expect verdict_on(tab, 7)
    == ["restring", "20 (A) → 22 (A)", "9 (B) → 10 (B)", "12.76 kW → 11.84 kW"]
  tab.click("Swap job 7")
  tab.visit("/jobs/7")
  expect tab.texts(css(".sale b")) == ["The array is now 0.92 kW under."]
}

test "a larger panel gives one up to spare the inverter, and the sale outlasts the old product" {
  set_time_limit(120s)
  tab = open_with(sample_with_sold([3]), "/")
  try_panel(tab, "Mallee 455")
  expect verdict_on(tab, 3) == ["restring", "8 (A)", "7 (B) → 6 (B)", "6.60 kW → 6.37 kW"]
  expect on_card(tab, 3, ".breach")
    == ["Its present strings would be 137% of the inverter's rating, which is over four thirds."]
  tab.click("Swap 6 workable jobs")

  tab.visit("/products")
  for label in ["Banksia 440", "Delete"] { tab.click(label) }
  expect not tab.is_visible("Banksia 440")
  tab.visit("/jobs/3")
  expect tab.texts(css(".sale p")) == [
    "Sold as 15 × Banksia 440 (440 W) with the Kestrel 5K (5000 W), 6.60 kW.",
    "The array is now 0.23 kW under.",
  ]
}

test "a second swap is held to the sale and not to the first, unless the job is sold again" {
  set_time_limit(120s)
  tab = open_with(sample_with_sold([3]), "/")
  try_panel(tab, "Mallee 455")
  tab.click("Swap job 3")
  try_swap(tab, "Mallee 455", "Wattle 435")
  held: List<Text> = ["restring", "8 (A) → 9 (A)", "6 (B)", "6.37 kW → 6.53 kW"]
  expect verdict_on(tab, 3) == held
  expect on_card(tab, 3, ".breach") == ["Its present strings would give 6.09 kW, {outside_margin}"]

  for label in ["Linh Nguyen", "Mark sold again"] { tab.click(label) }
  tab.back()
  expect verdict_on(tab, 3) == ["fine", "8 (A)", "6 (B)", "6.37 kW → 6.09 kW"]
  expect on_card(tab, 3, ":is(.sold, .breach)") == ["Sold at 6.37 kW"]
  tab.click("Undo")
  expect verdict_on(tab, 3) == held and on_card(tab, 3, ".sold") == ["Sold at 6.60 kW"]
}

test "one watt decides whether a job is within its margin, and whether one more panel is allowed" {
  set_time_limit(120s)
  tab = open_with(sample_with_sold([3]), "/")
  verdicts: List<(Int, List<Text>)> = [
    (418, ["fine", "8 (A)", "7 (B)", "6.60 kW → 6.27 kW"]),
    (417, ["unworkable", too_far(5, 6666, "6.26")]),
    (416, ["restring", "8 (A) → 9 (A)", "7 (B)", "6.60 kW → 6.66 kW"]),
  ]
  for (watts, verdict) in verdicts {
    set_power(tab, "Mallee 455", watts)
    try_panel(tab, "Mallee 455")
    expect verdict_on(tab, 3) == verdict
  }
}

test "a job that was sold over four thirds of its inverter may stay at that ratio" {
  set_time_limit(120s)
  tab = open_tab("/jobs/3")
  for label in ["Add a panel to string 1", "Mark sold"] { tab.click(label) }
  expect tab.texts(css(".totals dd")) == ["Passes", "7.04 kW", "4 to 14", "141%"]
  try_panel(tab, "Wattle 435")
  expect verdict_on(tab, 3) == ["fine", "9 (A)", "7 (B)", "7.04 kW → 6.96 kW"]
  tab.click("Mallee 455")
  expect verdict_on(tab, 3) == ["restring", "9 (A)", "7 (B) → 6 (B)", "7.04 kW → 6.83 kW"]
  expect on_card(tab, 3, ".breach") == [
    "Its present strings would be 146% of the inverter's rating, which is over the ratio that it was sold at.",
  ]

  try_swap(tab, "Kestrel 5K", "Wren 3K")
  expect verdict_on(tab, 3) == ["unworkable", too_far(5, 4364, "3.96")]
  tab.click("Kestrel 8K")
  tab.type("Margin for sold jobs", "0%")
  expect verdict_on(tab, 3) == ["fine", "9 (A)", "7 (B)", "7.04 kW"]
}

test "one watt of an inverter's rating decides whether a sold job has a nearest at all" {
  set_time_limit(120s)
  tab = open_tab("/jobs/3")
  tab.click("Mark sold")
  set_power(tab, "Wren 3K", 989)
  try_swap(tab, "Kestrel 5K", "Wren 3K")
  expect verdict_on(tab, 3) == [
    "unworkable",
    "The smallest wiring that passes has 3 panels, or 1320 W, but the array on the Wren 3K may only be up to 1318 W.",
  ]
  expect on_card(tab, 3, ":is(.only-nearest, dd, button)") == []

  set_power(tab, "Wren 3K", 990)
  try_swap(tab, "Kestrel 5K", "Wren 3K")
  expect on_card(tab, 3, ":is(.only-nearest, dd, button)") == [
    "Only the nearest wiring", "8 (A) → 3 (A)", "7 (B) → none", "338.9 V → 127.1 V", "15 → 3",
    "6.60 kW → 1.32 kW", "Swap to the nearest",
  ]
}

test "a sold job's south-west face gains no panels, even to reach the sold size" {
  set_time_limit(120s)
  tab = open_tab("/jobs/3")
  tab.click("Edit West roof")
  tab.type("Facing", "South-west")
  for label in ["Save", "Mark sold"] { tab.click(label) }
  try_panel(tab, "Mulga 370")
  expect verdict_on(tab, 3) == ["restring", "8 (A) → 10 (A)", "7 (B)", "6.60 kW → 6.29 kW"]
  tab.type("Margin for sold jobs", "4%")
  expect verdict_on(tab, 3) == [
    "unworkable",
    "{too_far(4, 6666, "6.29")} A swap adds no panels to the south-west face (West roof).",
  ]
}

test "a card names both limits if both are broken, and neither if the strings fail" {
  set_time_limit(120s)
  tab = open_with(sample_with_sold([3, 4]), "/")
  set_power(tab, "Wattle 435", 500)
  try_panel(tab, "Wattle 435")
  expect on_card(tab, 3, ".breach") == [
    "Its present strings would give 7.50 kW, {outside_margin}",
    "Its present strings would be 150% of the inverter's rating, which is over four thirds.",
  ]
  expect on_card(tab, 4, ".breach") == [] and on_card(tab, 4, ".why").size == 1
}

test "a string that fails names the replacement, whether or not the job is sold" {
  tab = open_with(sample_with_sold([3]), "/")
  try_swap(tab, "Kestrel 5K", "Wren 3K")
  for number in [3, 8] {
    expect on_card(tab, number, ".why")
      == ["String 2 fails with the Wren 3K. Input B isn't on the Wren 3K."]
  }
}
