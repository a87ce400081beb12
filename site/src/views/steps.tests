// Steps that several page tests share.
import json
import test_tabs { BrowserTab, css, open_tab }
import ../rules/book { Book }
import ../rules/job { JobNumber }
import ../sample

// The swap screen, with the sample's Wattle 435 as the replacement.
pub const wattle_swap = "/swap?to=2"

pub fn open_with(saved: Book, address: Str) -> BrowserTab {
  tab = open_tab("/")
  tab.store(:unsent, "book", json.encode(saved))
  tab.visit(address)
  tab
}

pub fn saved_in(tab: BrowserTab) -> Book {
  text = tab.stored(:unsent, "book") else return sample.sample_book()
  json.try_decode<Book>(text) else panic("the page saved a book that can't be read")
}

// Types in the field whose label has these words, whatever unit and hint come after them.
pub fn fill(tab: BrowserTab, label: Str, text: Str) {
  tab.click(css("dialog label", showing: label))
  tab.type(css(":focus"), text)
}

pub fn sample_with_sold(numbers: [Int]) -> Book {
  var made = sample.sample_book()
  for number in numbers { made.sell(JobNumber(number)) }
  made
}

pub fn try_swap(tab: BrowserTab, from: Str, to: Str) {
  tab.visit("/swap")
  tab.type("Product to replace", from)
  tab.click(to)
}

pub fn try_panel(tab: BrowserTab, to: Str) { try_swap(tab, "Banksia 440 (out of stock)", to) }

pub fn on_card(tab: BrowserTab, number: Int, part: Str) -> List<Text> {
  tab.texts(css(".outcome:has(a[href='/jobs/{number}']) {part}"))
}

pub fn set_power(tab: BrowserTab, product: Str, watts: Int) {
  tab.visit("/products")
  tab.click(product)
  fill(tab, if tab.is_visible(css("dialog h2", text: "Panel")) { "Power" } else { "Rated" }, "{watts}")
  tab.click("Save")
}
