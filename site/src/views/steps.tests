// Steps that several page tests share.
import json
import test_tabs { BrowserTab, css, open_tab }
import ../rules/book { Book }

pub fn open_with(saved: Book, address: Str) -> BrowserTab {
  tab = open_tab(address)
  tab.store(:unsent, "book", json.encode(saved))
  tab.reload()
  tab
}

// Types in the field whose label has these words, whatever unit and hint come after them.
pub fn fill(tab: BrowserTab, label: Str, text: Str) {
  tab.click(css("dialog label", showing: label))
  tab.type(css(":focus"), text)
}
