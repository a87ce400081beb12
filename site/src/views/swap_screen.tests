import random
import test_tabs { BrowserTab, css, open_tab, role, wait }
import ./steps {
  add_face, measure_face, on_card, open_with, sample_with_sold, try_panel, wattle_swap,
}

with test_tabs

const chosen_tally = css("[aria-pressed=true] .tally")

fn piles(tab: BrowserTab) -> List<Text> {
  ["fine", "restring", "unworkable"].map(pile => tab.texts(css(".pile-{pile} a")).join(", "))
}

test "the quotes for a panel that's out of stock are sorted into three piles" {
  tab = open_tab(wattle_swap)
  expect piles(tab)
    == ["Linh Nguyen, Josie Tran", "Pat O'Brien, Eleni Pappas, Hall Orchards", "Harpreet Singh"]
  expect tab.texts(chosen_tally) == ["2 fine · 3 to restring · 1 unworkable"]

  // At -7 °C the old panel gives 42.552 V, and the new one 56.808 V.
  expect tab.texts(css(".pile-restring article:first-of-type dd"))
    == ["14 (A) → 7 (A) + 7 (B)", "595.8 V → 397.7 V", "14", "6.16 kW → 6.09 kW"]
  expect tab.texts(css(".obstacle"))
    == ["No wiring of 9 panels fits this roof and inverter. The nearest has 8."]
}

test "a panel of leeway rescues a job" {
  tab = open_tab(wattle_swap)
  tab.type("Each job may gain or lose", "1 panel")
  expect piles(tab)[2] == "" and tab.texts(css("dd")).has("9 → 8")
  tab.click("Swap job 6")
  expect tab.has_text(css(".toast"), "Swapped 1 job to the Wattle 435.")
  tab.visit("/jobs/6")
  expect tab.value("Panels in string 1") == "8"
  expect tab.texts(css(".totals dd"))[..2] == ["Passes", "3.48 kW"]
  expect tab.texts(css(".conditions dd")) == ["-11.0 °C", "75.0 °C", "600 V", "× 1.25"]
}

test "only the jobs that are selected and workable are swapped, in one step" {
  tab = open_tab(wattle_swap)
  tab.click("Select Linh Nguyen")
  expect piles(tab)[0] == "Josie Tran"
  tab.click("Swap 4 workable jobs")
  expect piles(tab) == ["", "", "Harpreet Singh"]

  tab.click(role(:link, "Jobs"))
  expect tab.texts(css("tbody tr > :nth-child(3) .two-lines span"))[1..8] == [
    "15 × Wattle 435", "29 × Wattle 435", "9 × Banksia 440", "23 × Wattle 435", "14 × Wattle 435",
    "15 × Banksia 440", "15 × Banksia 440",
  ]
  expect tab.count(css("tbody .badge", text: "Passes")) == 8
  tab.click("Undo")
  expect not tab.has_text(css("tbody"), "Wattle 435")
}

test "a double click swaps one job, and not the one that takes its place" {
  tab = open_tab(wattle_swap)
  tab.double_click("Swap job 3")
  expect piles(tab)[0] == "Josie Tran"
}

test "an inverter can be swapped too, and an oversized array is pointed out" {
  tab = open_tab("/swap")
  tab.type("Product to replace", "Kestrel 5K")
  expect piles(tab) == ["Linh Nguyen, Pat O'Brien, Josie Tran", "Col Whitlock", ""]
  tab.click("Wren 3K")
  expect piles(tab) == ["", "", "Linh Nguyen, Pat O'Brien, Josie Tran, Col Whitlock"]
  expect tab.is_disabled("Swap 0 workable jobs")
  tab.type("Each job may gain or lose", "3 panels")
  expect tab.texts(css(".pile-restring .oversize"))
    == ["The array is 157% of the inverter's rating, over the usual 133%."]

  // Two of the unworkable jobs have a nearest of 10 panels.
  expect tab.texts(css(":is(.pile-fine, .pile-unworkable) .oversize"))
    == List.filled(2, Text("The array is 142% of the inverter's rating, over the usual 133%."))
}

test "a link to a product that has gone falls back to one that's there" {
  tab = open_tab("/swap?from=999&to=998")
  expect chosen(tab) == "With the Mallee 455"
  tab.click("Wattle 435")
  expect piles(tab)[2] == "Harpreet Singh"
}

test "a product with nothing to replace it has its quotes listed, and no cards" {
  tab = open_tab("/jobs/9")
  for label in ["More", "Delete job", "Delete", role(:link, "Products")] { tab.click(label) }
  for panel in ["Wattle 435", "Mallee 455", "Jarrah 475", "Mulga 370"] {
    for label in [panel, "Delete"] { tab.click(label) }
  }

  tab.click(role(:link, "Swap"))
  expect tab.texts(css("tbody tr > :nth-child(3)")) == ["3", "4", "5", "6", "7", "8"]
  expect tab.count(css(".outcome, .candidate")) == 0
  expect tab.is_visible("Add another product of this kind to try.")
}

test "undoing a swap puts its jobs back in their piles" {
  tab = open_tab(wattle_swap)
  before = piles(tab)
  tab.click("Swap 5 workable jobs")
  tab.click("Undo")
  expect piles(tab) == before
}

test "a job gets the strings that its card showed" {
  tab = open_tab(wattle_swap)
  expect tab.texts(css(".pile-restring article:nth-of-type(2) dd"))[..4]
    == ["12 (A) → 10 (A)", "6 (B)", "5 (C) → 7 (C)", "508.3 V → 565.5 V"]
  tab.click("Swap job 5")
  tab.visit("/jobs/5")
  expect tab.texts(css("figcaption small")) == ["10 of 12 places", "6 of 8 places", "7 of 8 places"]
}

test "a quote with no strings isn't called fine" {
  tab = open_tab("/jobs/4")
  tab.click("Remove string 1")
  tab.visit("/swap")
  expect not tab.texts(css(".outcome a")).has("Pat O'Brien")
  expect tab.has_text(css(".left-out"), "Left out for having no strings: 1 quote.")
}

test "a replacement's bar has a piece for each job, and follows the leeway" {
  tab = open_tab(wattle_swap)
  pieces = ["fine", "restring", "unworkable"].map(
    pile => Int(tab.count(css("[aria-pressed=true] .piece-{pile}")))
  )
  expect pieces == [2, 3, 1]
  tab.type("Each job may gain or lose", "1 panel")
  expect tab.texts(chosen_tally) == ["2 fine · 4 to restring · 0 unworkable"]
}

test "a card says why the old strings fail, and draws the new ones" {
  tab = open_tab(wattle_swap)
  card = ".pile-restring article:first-of-type"
  expect tab.texts(css("{card} .why")) == [
    "String 1 fails with the Wattle 435. On the coldest morning it's over the inverter's 600 V limit, which allows 10 panels.",
  ]
  expect tab.count(css("{card} .wire-2 .module")) == 7 and tab.count(css("{card} .failing")) == 0

  // A job with no nearest has nothing to draw but its failing strings.
  tab.click("Jarrah 475")
  expect tab.count(css(".pile-unworkable .failing .module")) == 9
}

test "a job that's left out stays out, after a look at another job" {
  tab = open_tab(wattle_swap)
  for label in ["Select Linh Nguyen", "Pat O'Brien"] { tab.click(label) }
  tab.back()
  tab.click(css("button", showing: "workable job"))
  tab.visit("/jobs/3")
  expect tab.texts(css(".kit dd"))[0] == "440 W"
}

test "whatever has been chosen, the screen is as it was left after Back or a reload" {
  set_time_limit(240s)
  var dice = random.new(each(1, 2))
  tab = open_with(sample_with_sold([3, 7]), "/swap")
  for _ in 0..8 {
    match dice.below(8) {
      0 => tab.type("Product to replace", ["Kestrel 5K", "Jarrah 475"][dice.below(2)])
      1 => tab.type("Each job may gain or lose", "{2 + dice.below(4)} panels")
      2 => tab.click(css(".candidate:nth-child({1 + dice.below(3)})"))
      3 => tab.click(css("thead input"))
      4 => tab.click(role(:link, "Swap"))
      5 => tab.type("Margin for sold jobs", "{dice.below(11)}%")
      else => {
        names = tab.texts(css("tbody tr > :nth-child(2)"))
        tab.click("Select {names[dice.below(names.size)]}")
      }
    }

    left = tab.texts(css("main"))
    tab.click(role(:link, "Jobs"))
    tab.back()
    expect tab.texts(css("main")) == left
    tab.reload()
    expect tab.texts(css("main")) == left
  }
}

// Job 4's string of 14 fills its north face, and it has an empty face of the same size. Each has
// room for 12 of the Jarrah 475.
fn open_with_spare_face(facing: Str) -> BrowserTab {
  tab = open_tab("/jobs/4")
  tab.click("Edit North roof")
  measure_face(tab, "8.3", "3.7")
  add_face(tab, "Back roof", "8.3", "3.7", facing: facing)
  tab
}

test "a job is unworkable if only its empty south face could keep its count" {
  set_time_limit(120s)
  tab = open_with_spare_face("South")
  try_panel(tab, "Jarrah 475", leeway: each(0, 1))
  expect piles(tab)[2].contains("Pat O'Brien")
  expect on_card(tab, 4, ".obstacle") == [
    "No wiring of 14 panels fits this roof and inverter. The nearest has 12. A swap adds no panels to the south face (Back roof).",
  ]
}

test "with enough leeway a job loses panels, and its south face stays empty" {
  set_time_limit(120s)
  tab = open_with_spare_face("South")
  try_panel(tab, "Jarrah 475", leeway: 2)
  expect piles(tab)[1].contains("Pat O'Brien")
  expect on_card(tab, 4, "dd")
    == ["14 (A) → 12 (A)", "none", "595.8 V → 550.8 V", "14 → 12", "6.16 kW → 5.70 kW"]
  tab.click("Swap job 4")
  tab.visit("/jobs/4")
  expect tab.texts(css("figcaption small")) == ["12 of 12 places", "0 of 12 places"]
}

test "a south-east face may keep or lose its panels, but gains none" {
  set_time_limit(120s)
  tab = open_tab("/jobs/4")
  add_face(tab, "Back roof", "8.3", "3.7", facing: "South-east")
  tab.click("Add string")
  for (label, panels) in [(1, 12), (2, 4)] {
    tab.type("Panels in string {label}", "{panels}")
    tab.press("enter")
  }

  try_panel(tab, "Jarrah 475", leeway: 0)
  expect piles(tab)[0].contains("Pat O'Brien")
  expect on_card(tab, 4, "dd")[..2] == ["12 (A)", "4 (B)"]
  try_panel(tab, "Wattle 435", leeway: 0)
  expect piles(tab)[1].contains("Pat O'Brien")
  expect on_card(tab, 4, "dd")[..2] == ["12 (A) → 8 (A) + 8 (B)", "4 (B) → none"]
}

test "a west face may gain panels, at any leeway" {
  set_time_limit(120s)
  tab = open_with_spare_face("West")
  for leeway in 0..=5 {
    try_panel(tab, "Jarrah 475", leeway: leeway)
    expect piles(tab)[1].contains("Pat O'Brien")
    expect on_card(tab, 4, "dd")[..2] == ["14 (A) → 11 (A)", "none → 3 (B)"]
  }
}

test "strings that are suggested on the job's own sheet may use its south face" {
  tab = open_with_spare_face("South")
  tab.type("Panel", "Jarrah 475")
  tab.click("Suggest strings")
  expect tab.value("Panels wanted") == "14"
  expect tab.texts(css(".suggestion li div"))
    == ["11 panels · North roof · Input A", "3 panels · Back roof · Input B"]
}

fn order(tab: BrowserTab) -> List<Text> { tab.texts(css(".candidate b")) }

fn chosen(tab: BrowserTab) -> Text { tab.texts(css("h2", showing: "With the")).join(", ") }

test "the replacements are listed best first, and the screen opens on the best" {
  tab = open_tab("/swap")
  expect order(tab) == ["Mallee 455", "Mulga 370", "Wattle 435", "Jarrah 475"]
  expect tab.texts(css(".tally")) == [
    "5 fine · 1 to restring · 0 unworkable", "5 fine · 1 to restring · 0 unworkable",
    "2 fine · 3 to restring · 1 unworkable", "3 fine · 1 to restring · 2 unworkable",
  ]
  expect chosen(tab) == "With the Mallee 455"
}

test "selling the jobs changes the replacements' order, and then no leeway matters" {
  set_time_limit(120s)
  tab = open_with(sample_with_sold([3, 4, 5, 6, 7, 8]), "/swap")
  expect chosen(tab) == "With the Mallee 455"
  for leeway in 0..=5 {
    tab.visit("/swap?leeway={leeway}")
    expect order(tab) == ["Mallee 455", "Wattle 435", "Jarrah 475", "Mulga 370"]
    expect tab.texts(css(".tally")) == [
      "3 fine · 3 to restring · 0 unworkable", "2 fine · 3 to restring · 1 unworkable",
      "0 fine · 5 to restring · 1 unworkable", "0 fine · 3 to restring · 3 unworkable",
    ]
  }
}

test "the best is the best for the jobs that the address selects, and for its margin" {
  set_time_limit(120s)
  tab = open_with(sample_with_sold([3, 4, 5, 6, 7, 8]), "/")
  for (address, best) in [
    ("/swap?skip=4,5,6,7", "Wattle 435"),
    ("/swap?skip=4,5,6,7&to=5", "Mulga 370"),
    ("/swap?skip=4,5,6,7,8&margin=1", "Jarrah 475"),
  ] {
    tab.visit(address)
    expect chosen(tab) == "With the {best}"
  }
}

test "the screen stays on its replacement when another becomes the best" {
  set_time_limit(120s)
  tab = open_with(sample_with_sold([3, 4, 5, 6, 7, 8]), "/swap")
  (verb, names) = each(
    ("Select", ["Pat O'Brien", "Eleni Pappas", "Harpreet Singh", "Hall Orchards"]),
    ("Swap job", ["4", "5", "6", "7"]),
  )
  for name in names {
    wait(1s)
    tab.click("{verb} {name}")
  }

  expect order(tab)[0] == "Wattle 435" and chosen(tab) == "With the Mallee 455"
  tab.type("Margin for sold jobs", "1%")
  tab.type("Each job may gain or lose", "2 panels")
  expect order(tab)[0] == "Jarrah 475" and chosen(tab) == "With the Mallee 455"
  tab.reload()
  expect order(tab)[0] == "Jarrah 475" and chosen(tab) == "With the Mallee 455"
}

test "another product opens on its own best, and so does the Swap link" {
  tab = open_with(sample_with_sold([3, 8]), "/swap?skip=4,5,6,7")
  expect chosen(tab) == "With the Wattle 435"
  tab.type("Product to replace", "Jarrah 475")
  expect order(tab) == ["Mallee 455", "Mulga 370", "Wattle 435", "Banksia 440 Out of stock"]
  expect chosen(tab) == "With the Mallee 455"
  tab.click("Mulga 370")
  tab.click(role(:link, "Swap"))
  expect chosen(tab) == "With the Mallee 455"
  tab.click("Jarrah 475")
  tab.click(role(:link, "Swap"))
  expect chosen(tab) == "With the Mallee 455"
}

test "a reload after the last swap doesn't offer its replacement for another product" {
  tab = open_tab("/swap")
  tab.click("Swap 6 workable jobs")
  tab.reload()
  expect tab.value("Product to replace") == "1"
  tab.click("Wattle 435")
  expect tab.is_visible("No quote with strings needs this product.")
}

test "the total is of the selected jobs that are workable, with their new strings" {
  tab = open_tab(wattle_swap)
  total = css(".quantity")
  expect tab.texts(total) == ["The workable jobs would take 96 panels."]
  tab.type("Each job may gain or lose", "1 panel")
  expect tab.texts(total) == ["The workable jobs would take 104 panels."]
  tab.click("Select Hall Orchards")
  expect tab.texts(total) == ["The workable jobs would take 75 panels."]
  tab.type("Product to replace", "Kestrel 5K")
  expect tab.texts(total) == ["The workable jobs would take 4 inverters."]
  tab.click("Wren 3K")
  expect tab.texts(total) == ["The workable jobs would take 0 inverters."]
}
