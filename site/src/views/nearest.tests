// The nearest wiring on an unworkable job's card, and the button that swaps to it.
import test_tabs { BrowserTab, css, open_tab }
import ../rules/job { JobNumber }
import ../sample
import ../wording
import ./steps {
  on_card, open_with, sample_with_sold, saved_in, store_book, try_panel, try_swap, wattle_swap,
}

with test_tabs

const held = "A swap can't take a sold job outside its margin. If the customer agrees to this size,"

fn unworkable(tab: BrowserTab) -> List<Text> { tab.texts(css(".pile-unworkable a")) }

fn button_for(number: Int) -> Text { "Swap to the nearest for job {number}" }

// The saved job's panel and inverter, and then each face's strings.
fn saved_job(tab: BrowserTab, number: JobNumber) -> List<Text> {
  book = saved_in(tab)
  job = book.jobs[number]
  [job.panel, job.inverter].map(id => book.product_name(id))
    + job.design.faces.keys().map(face => wording.face_wiring(job.design, face))
}

fn changed_jobs(tab: BrowserTab) -> List<Int> {
  (was, now) = (sample.sample_book().jobs, saved_in(tab).jobs)
  was.keys().filter(number => now[number] != was[number]).map(number => Int(number))
}

fn turn_face(tab: BrowserTab, name: Str, facing: Str) {
  tab.click("Edit {name}")
  tab.type("Facing", facing)
  tab.click("Save")
}

test "an unworkable card keeps its reasons, and shows the nearest wiring" {
  tab = open_tab(wattle_swap)
  expect on_card(tab, 6, ":is(.only-nearest, .why, .obstacle)") == [
    "Only the nearest wiring",
    "String 1 fails with the Wattle 435. On the coldest morning it's over the inverter's 500 V limit, which allows 8 panels.",
    "No wiring of 9 panels fits this roof and inverter. The nearest has 8.",
  ]
  expect on_card(tab, 6, "dt") == ["North-west roof", "Highest voltage", "Panels", "Array"]
  expect on_card(tab, 6, "dd")
    == ["9 (A) → 8 (A)", "386.6 V → 458.7 V", "9 → 8", "3.96 kW → 3.48 kW"]
  expect tab.count(css(".pile-unworkable .module")) == 8 and tab.count(css(".failing")) == 0
  expect tab.count(css(".only-nearest")) == 1
}

test "a job with a nearest still counts as unworkable, and isn't swapped with the others" {
  tab = open_tab(wattle_swap)
  expect unworkable(tab) == ["Harpreet Singh"]
  expect tab.texts(css(".candidate:nth-child(3) :is(b, .tally)"))
    == ["Wattle 435", "2 fine · 3 to restring · 1 unworkable"]
  expect tab.texts(css(".quantity")) == ["The workable jobs would take 96 panels."]
  tab.click("Swap 5 workable jobs")
  tab.visit("/jobs/6")
  expect tab.value("Panel") == "1" and tab.value("Panels in string 1") == "9"
}

test "the nearest is the wiring that more leeway would give, and some cards have none" {
  set_time_limit(120s)
  tab = open_tab("/")
  try_panel(tab, "Jarrah 475")
  nearest: List<Text> = [
    "12 (A) → 9 (A)", "6 (B)", "5 (C) → 6 (C)", "508.3 V → 411.2 V", "23 → 21",
    "10.12 kW → 9.98 kW",
  ]
  expect unworkable(tab) == ["Eleni Pappas", "Harpreet Singh"]
  expect on_card(tab, 5, "dd") == nearest and on_card(tab, 5, "button") == ["Swap to the nearest"]
  expect on_card(tab, 6, ":is(.only-nearest, .obstacle, dd, button)")
    == ["One string carries 17.75 A, which is more than any input on the Wren 3K can take."]

  tab.type("Each job may gain or lose", "2 panels")
  expect unworkable(tab) == ["Harpreet Singh"] and on_card(tab, 5, "dd") == nearest
  expect on_card(tab, 5, ":is(.only-nearest, button)") == ["Swap this job"]
}

test "an inverter's nearest may empty faces, and warns of an oversized array" {
  set_time_limit(120s)
  tab = open_tab("/")
  try_swap(tab, "Kestrel 8K", "Wren 3K")
  tab.type("Each job may gain or lose", "5 panels")
  expect unworkable(tab) == ["Eleni Pappas"]
  expect on_card(tab, 5, "dd") == [
    "12 (A) → 11 (A)", "6 (B) → none", "5 (C) → none", "508.3 V → 466.0 V", "23 → 11",
    "10.12 kW → 4.84 kW",
  ]
  expect on_card(tab, 5, ".oversize")
    == ["The array is 157% of the inverter's rating, over the usual 133%."]

  tab.click(button_for(5))
  expect tab.has_text(css(".toast"), "Swapped job 5 to the Wren 3K, with 11 panels, 4.84 kW.")
  expect saved_job(tab, 5) == ["Banksia 440", "Wren 3K", "11 (A)", "none", "none"]
  expect tab.texts(css("[aria-pressed=true] b")) == ["Wren 3K"]
  expect tab.value("Each job may gain or lose") == "5"
  tab.visit("/jobs/5")
  expect tab.texts(css(".totals dd"))[..2] == ["Passes", "4.84 kW"]
}

test "the nearest adds no panels to a southerly face" {
  set_time_limit(120s)
  tab = open_tab("/")
  try_swap(tab, "Kestrel 8K", "Kestrel 5K")
  expect on_card(tab, 5, "dd b") == ["8 (B)", "none", "20", "8.80 kW"]
  tab.visit("/jobs/5")
  turn_face(tab, "East roof", "South-east")
  turn_face(tab, "West roof", "South-west")
  try_swap(tab, "Kestrel 8K", "Kestrel 5K")
  expect on_card(tab, 5, "dd")
    == ["12 (A)", "6 (B)", "5 (C) → none", "508.3 V", "23 → 18", "10.12 kW → 7.92 kW"]
  tab.click(button_for(5))
  expect saved_job(tab, 5) == ["Banksia 440", "Kestrel 5K", "12 (A)", "6 (B)", "none"]
}

test "a sold job's card shows its nearest too, but only a wider margin lets it be swapped" {
  set_time_limit(120s)
  tab = open_with(sample_with_sold([7]), "/")
  try_panel(tab, "Mulga 370")
  expect unworkable(tab) == ["Hall Orchards"]
  expect on_card(tab, 7, ":is(.only-nearest, .sold)")
    == ["Only the nearest wiring", "Sold at 12.76 kW"]

  // At -9 °C the old panel gives 42.749 V, and the new one 44.3765 V.
  expect on_card(tab, 7, "dd")
    == ["20 (A) → 22 (A)", "9 (B) → 10 (B)", "855.0 V → 976.3 V", "29 → 32", "12.76 kW → 11.84 kW"]
  expect tab.is_disabled(button_for(7))
  expect on_card(tab, 7, ".held") == ["{held} widen the margin."]
  tab.type("Margin for sold jobs", "8%")
  expect on_card(tab, 7, ":is(button, .held)") == ["Swap this job"]
}

test "a sold job that no margin would allow is held, beside an unsold one that isn't" {
  set_time_limit(120s)
  tab = open_with(sample_with_sold([3]), "/")
  try_swap(tab, "Kestrel 5K", "Wren 3K")
  expect tab.is_disabled(button_for(3)) and not tab.is_disabled(button_for(8))
  expect tab.texts(css(".held"))
    == ["{held} change the job on its sheet and mark it as sold again."]
}

test "a swap to the nearest changes that job alone, in one step, and the screen stays put" {
  set_time_limit(120s)
  tab = open_tab("{wattle_swap}&margin=3&skip=8")
  (address, card) = (tab.address(), on_card(tab, 6, "dd"))
  tab.click(button_for(6))
  expect tab.has_text(css(".toast"), "Swapped job 6 to the Wattle 435, with 8 panels, 3.48 kW.")
  expect unworkable(tab) == [] and tab.count(css(".outcome")) == 4
  expect tab.address() == address and tab.is_visible("With the Wattle 435")
  expect saved_job(tab, 6) == ["Wattle 435", "Wren 3K", "8 (A)"] and changed_jobs(tab) == [6]

  swapped = saved_in(tab)
  tab.click("Undo")
  expect saved_in(tab) == sample.sample_book() and on_card(tab, 6, "dd") == card
  tab.click("Redo")
  expect saved_in(tab) == swapped
  tab.visit("/jobs/6")
  expect tab.texts(css(".totals dd"))[..2] == ["Passes", "3.48 kW"]
}

test "when no job is workable, each that has a nearest can be swapped by itself" {
  set_time_limit(120s)
  tab = open_tab("/")
  try_swap(tab, "Kestrel 5K", "Wren 3K")
  expect unworkable(tab).size == 4 and tab.is_disabled("Swap 0 workable jobs")
  expect tab.texts(css(".quantity")) == ["The workable jobs would take 0 inverters."]
  expect [3, 4, 8, 9].map(number => on_card(tab, number, "button").size) == [1, 1, 1, 0]
  expect [3, 4, 8].map(number => on_card(tab, number, "dd:nth-last-of-type(2)")[0])
    == ["15 → 10", "14 → 11", "15 → 10"]

  // Job 8's card takes the place of job 4's, and mustn't take the second press.
  tab.double_click(button_for(4))
  expect saved_job(tab, 4) == ["Banksia 440", "Wren 3K", "11 (A)"] and changed_jobs(tab) == [4]
}

test "a job that another tab has just sold isn't swapped to its nearest, and the page says why" {
  tab = open_tab(wattle_swap)
  theirs = sample_with_sold([6])
  store_book(tab, theirs, is_heard: false)
  tab.click(button_for(6))
  expect saved_in(tab) == theirs and not tab.has_text(css("body"), "Swapped job")
  expect tab.has_text(css("body"), "Another tab has changed the book")
  expect tab.is_disabled(button_for(6))
}

test "on a phone, the nearest's figures and its button are in view" {
  set_time_limit(120s)
  tab = open_tab("/")
  tab.resize(390, 800)
  try_panel(tab, "Jarrah 475")
  expect not tab.overflows_horizontally(css("html, .outcome, .facts"))

  card = ".pile-unworkable article:first-of-type"
  parts: List<Text> = [card, "{card} .roofs", "{card} .facts", "{card} button"]
  for part in parts {
    box = tab.bounding_box(css(part))
    expect box.x >= 0 and box.x + box.width <= 390 and box.height <= 600
  }

  tab.click(button_for(5))
  expect saved_job(tab, 5) == ["Jarrah 475", "Kestrel 8K", "9 (A)", "6 (B)", "6 (C)"]
}
