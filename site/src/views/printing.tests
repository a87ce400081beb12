// The job sheet as it's printed, which is what goes to the roof.
import test_tabs { BrowserTab, css, open_tab }
import ../rules/fixtures { book_with, design_of }
import ../rules/job { Details }
import ../rules/products { Input, Inverter, Panel }
import ./steps { fill, open_with, sample_with_sold, wattle_swap }

with test_tabs

// The window is an A4 sheet inside margins of 10 mm.
fn on_paper(tab: BrowserTab) {
  tab.resize(718, 1047)
  tab.set_printing(true)
}

test "a quote's sheet has its site, products, wiring and figures, and no controls" {
  tab = open_tab("/jobs/5")
  controls = css("button, input, select, nav")
  expect tab.is_visible(controls) and not tab.is_visible(css(".wiring"))
  on_paper(tab)
  expect not tab.is_visible(controls)

  expect tab.texts(css("hgroup > *"))
    == ["Eleni Pappas", "Job 5 · 9 Quartz Ct, Bendigo VIC · 02 5550 0144"]
  expect tab.texts(css(".totals dd")) == ["Passes", "10.12 kW", "4 to 14", "127%"]
  expect tab.texts(css("figcaption b")) == ["North roof", "East roof", "West roof"]
  expect tab.texts(css(".size")) == ["7.10 by 3.70 m", "4.80 by 3.70 m", "4.80 by 3.70 m"]
  expect tab.texts(css(".run text")) == ["1", "2", "3"]
  expect tab.bounding_boxes(css(".module")).size == 23
  expect tab.texts(css(".string h3")) == ["String 1", "String 2", "String 3"]
  expect tab.texts(css(".wiring")) == [
    "12 panels · North roof · Input A",
    "6 panels · East roof · Input B",
    "5 panels · West roof · Input C",
  ]

  // One panel gives 28.044 V hot, 42.355 V cold and 17.375 A.
  expect tab.texts(css(".hot b")) == ["336.5 V", "168.2 V", "140.2 V"]
  expect tab.texts(css(".cold b")) == ["508.3 V", "254.2 V", "211.8 V"]
  expect tab.texts(css(".figures > :last-child b")) == ["17.38 A", "17.38 A", "17.38 A"]
  expect tab.texts(css(".figures small"))[..3] == ["needs 90 V", "limit 600 V", "limit 20.00 A"]
  expect tab.texts(css(".kit :is(b, dd)")) == [
    "Banksia 440", "440 W", "39.40 V, 32.80 V", "13.90 A", "1500 V", "1762 × 1134 mm", "Kestrel 8K",
    "8000 W", "90 to 600 V", "20.00 A, 1 string", "20.00 A, 1 string", "20.00 A, 1 string",
  ]
  expect tab.texts(css(".conditions dd")) == ["-5.0 °C", "75.0 °C", "600 V", "× 1.25"]
  expect tab.texts(css(".working b"))
    == ["42.355 V", "14 panels", "28.044 V", "4 panels", "17.375 A"]
}

test "a failing string's sheet says so in words, with the reason and the job's notes" {
  tab = open_tab("/jobs/9")
  on_paper(tab)
  expect tab.texts(css(".totals dd"))[0] == "Fails"
    and tab.texts(css(".string .badge")) == ["Fails"]
  expect tab.texts(css(".fault"))
    == ["On the coldest morning it's over the inverter's 600 V limit, which allows 13 panels."]
  expect tab.texts(css(".notes")) == ["Quoted over the phone as one string."]
}

test "a sheet that's printed straight after a swap has the new panel and strings, and no toast" {
  tab = open_tab(wattle_swap)
  tab.click("Pat O'Brien")
  tab.back()
  tab.click("Swap job 4")
  tab.forward()
  expect tab.is_visible(css(".toast"))
  on_paper(tab)
  expect not tab.is_visible(css(".toast"))
  expect tab.texts(css(".kit b")) == ["Wattle 435", "Kestrel 5K"]
  expect tab.texts(css(".wiring"))
    == ["7 panels · North roof · Input A", "7 panels · North roof · Input B"]
}

test "an installed job's sheet has its date, and the figures from that time" {
  tab = open_tab("/products")
  tab.click("Banksia 440")
  fill(tab, "Open circuit", "50")
  tab.click("Save")
  tab.visit("/jobs/2")
  on_paper(tab)
  expect tab.has_text(css(".installed"), "Installed 20 Nov 2026.")
  expect tab.texts(css(".kit dd"))[1] == "39.40 V, 32.80 V"

  // At -6 °C one panel gave 42.4535 V, and the strings have 9 and 6.
  expect tab.texts(css(".cold b")) == ["382.1 V", "254.8 V"]
}

test "a sold job's sheet has the sale and how far the array is from it, and no controls" {
  tab = open_with(sample_with_sold([3]), "/jobs/3")
  tab.click("Take a panel from string 1")
  expect tab.is_visible(css(".sale button"))
  on_paper(tab)
  expect not tab.is_visible(css("button"))
  expect tab.texts(css(".sale p")) == [
    "Sold as 15 × Banksia 440 (440 W) with the Kestrel 5K (5000 W), 6.60 kW.",
    "The array is now 0.44 kW under.",
  ]
}

fn warranty_figures(tab: BrowserTab) -> List<Text> {
  (labels, figures) = (tab.texts(css(".kit dt")), tab.texts(css(".kit dd")))
  ["Max. system voltage", "Rated power"].filter_map(label => figures[try labels.find(label)])
    + tab.texts(css(".size"))
}

test "the figures for a warranty claim are on screen and on paper, as an installed job kept them" {
  set_time_limit(120s)
  tab = open_tab("/products")
  for (product, label, text) in [
    ("Mulga 370", "system voltage", "1000"),
    ("Kestrel 5K", "Rated", "6000"),
  ] {
    tab.click(product)
    fill(tab, label, text)
    tab.click("Save")
  }

  tab.visit("/jobs/3")
  tab.type("Panel", "Mulga 370")
  if each(false, true) { on_paper(tab) }
  expect warranty_figures(tab) == ["1000 V", "6000 W", "6.00 by 4.00 m", "4.80 by 3.90 m"]
  tab.visit("/jobs/1")
  expect warranty_figures(tab) == ["1500 V", "5000 W", "5.50 by 3.80 m", "4.40 by 3.70 m"]
}

test "nothing runs off the paper or out of its card, on a large job with long names" {
  set_time_limit(120s)
  var design = design_of([60, 40, 30, 8, 1, 1], List.filled_by(12, i => (i / 4 + 1, i / 2, 7)))
  for _, edit face in design.faces { face.name = "Machinery shed, behind the water tanks" }
  var large = book_with([design])
  large.save_panel(fixtures.panel_id, Panel {
    ..fixtures.panel,
    name: "XYZ440N54HL4RBDV/1500V/MC4EVO2/BLACK",
  })

  large.save_inverter(fixtures.inverter_id, Inverter {
    ..fixtures.inverter,
    inputs: List.filled(6, Input { max_amps: 100, sockets: 8 }),
  })

  large.set_details(1, Details {
    ..copy large.jobs[1].details,
    notes: "Photos are in {"0123456789".repeat(12)}",
  })

  tab = open_with(large, "/jobs/1")
  on_paper(tab)
  expect tab.texts(css(".wiring")).size == 12
  for part in ["html", ".card", ".sky", ".notes"] {
    expect not tab.overflows_horizontally(css(part))
  }

  captions = tab.bounding_boxes(css("figcaption > div"))
  for i, caption in captions {
    expect not captions[..i].any(other => other.overlaps(caption))
  }
}
