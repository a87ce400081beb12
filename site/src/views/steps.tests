// Steps that several page tests share.
import json
import test_tabs { BrowserTab, css, open_tab }
import ../rules/book { Book }
import ../rules/job { JobNumber }
import ../sample

// The swap screen, with the sample's Wattle 435 as the replacement.
pub const wattle_swap = "/swap?to=2"

// Saves a book as another tab would. A tab that's frozen in the background doesn't hear of that.
pub fn store_book(tab: BrowserTab, book: Book, is_heard: Bool = true) {
  tab.store(:unsent, "book", json.encode(book), is_heard: is_heard)
}

pub fn open_with(saved: Book, address: Str) -> BrowserTab {
  tab = open_tab("/")
  store_book(tab, saved)
  tab.visit(address)
  tab
}

pub fn saved_in(tab: BrowserTab) -> Book {
  text = tab.stored(:unsent, "book") else return sample.sample_book()
  json.try_decode<Book>(text) else panic("the page saved a book that can't be read")
}

// Gives Settings a file to restore, and leaves its question unanswered.
pub fn choose_backup(tab: BrowserTab, content: [u8]) {
  tab.add_file("book.json", "application/json", content)
  tab.type(css("input[type=file]"), "book.json")
}

// Types in the field whose label has these words, whatever unit and hint come after them.
pub fn fill(tab: BrowserTab, label: Str, text: Str) {
  tab.click(css("dialog label", showing: label))
  tab.type(css(":focus"), text)
}

pub fn sample_with_sold(numbers: [Int]) -> Book {
  var made = sample.sample_book()
  for number in numbers { made.sell(JobNumber(number)) }
  made
}

// Fills in the metres on a face's open form, and saves it.
pub fn measure_face(tab: BrowserTab, width: Str, slope: Str) {
  fill(tab, "Along the gutter", width)
  fill(tab, "Up the slope", slope)
  tab.click("Save")
}

pub fn add_face(tab: BrowserTab, name: Str, width: Str, slope: Str, facing: Str? = none) {
  tab.click("Add face")
  fill(tab, "Name", name)
  if facing is some(direction) { tab.type("Facing", direction) }
  measure_face(tab, width, slope)
}

pub fn try_swap(tab: BrowserTab, from: Str, to: Str, leeway: Int = 0) {
  tab.visit("/swap?leeway={leeway}")
  tab.type("Product to replace", from)
  tab.click(to)
}

pub fn try_panel(tab: BrowserTab, to: Str, leeway: Int = 0) {
  try_swap(tab, "Banksia 440 (out of stock)", to, leeway: leeway)
}

pub fn on_card(tab: BrowserTab, number: Int, part: Str) -> List<Text> {
  tab.texts(css(".outcome:has(a[href='/jobs/{number}']) {part}"))
}

pub fn set_power(tab: BrowserTab, product: Str, watts: Int) {
  tab.visit("/products")
  tab.click(product)
  fill(
    tab,
    if tab.is_visible(css("dialog h2", text: "Panel")) { "Power" } else { "Rated" },
    "{watts}",
  )
  tab.click("Save")
}
