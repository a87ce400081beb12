// Steps that several page tests share.
import test_tabs { BrowserTab, css }

// Types in the field whose label has these words, whatever unit and hint come after them.
pub fn fill(tab: BrowserTab, label: Str, text: Str) {
  tab.click(css("dialog label", showing: label))
  tab.type(css(":focus"), text)
}
