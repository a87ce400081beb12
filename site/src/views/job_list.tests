import test_tabs { css, open_tab, wait }

with test_tabs

test "each job is listed with its size, its stage and its check, newest first" {
  tab = open_tab("/")
  expect tab.texts(css("tbody tr > :nth-child(4)")) == [
    "6.65 kW", "6.60 kW", "12.76 kW", "3.96 kW", "10.12 kW", "6.16 kW", "6.60 kW", "6.60 kW",
    "6.29 kW",
  ]
  expect tab.texts(css("tbody tr > :nth-child(5)"))
    == ["Quoted"] + List<Text>.filled(6, "Awaiting stock") + ["Installed", "Installed"]
  expect tab.texts(css("tbody .badge")) == ["Fails"] + List<Text>.filled(8, "Passes")
}

test "a job is found by its address" {
  tab = open_tab("/")
  tab.type("Search", "cooma")
  wait(1s)
  expect tab.texts(css(".row-link")) == ["Harpreet Singh"]
}

test "a shortage is announced until its last quote has been swapped" {
  tab = open_tab("/")
  expect tab.texts(css(".shortage :is(h2, p)"))
    == ["Banksia 440 is out of stock", "It's holding up 6 quotes."]
  tab.click("See which survive a swap")
  tab.click("Mallee 455")
  tab.click("Swap 6 workable jobs")
  tab.back()
  expect tab.texts(css("h1")) == ["Jobs"] and tab.count(css(".shortage")) == 0
}

test "the sample is called one for as long as its products are there" {
  tab = open_tab("/")
  tab.click("Start your own book")
  tab.click("Empty the book")
  tab.click("Replace")
  tab.back()
  expect not tab.is_visible("Start your own book")
}

test "an inverter that runs out holds up its quotes too" {
  tab = open_tab("/products")
  tab.click("Kestrel 5K is in stock")
  tab.visit("/")
  expect tab.texts(css("tbody tr > :nth-child(5)"))[0] == "Awaiting stock"
  expect tab.texts(css(".shortage p")) == ["It's holding up 6 quotes.", "It's holding up 4 quotes."]
}
