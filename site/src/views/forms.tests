import test_tabs { css, open_tab, role }
import ./steps { fill }

with test_tabs

test "a half-copied datasheet isn't lost to Back" {
  tab = open_tab("/")
  for label in [role(:link, "Products"), "New panel"] { tab.click(label) }
  fill(tab, "Make and model", "Acacia 400")
  tab.back()
  expect tab.is_visible(css("dialog")) and tab.value("Make and model") == "Acacia 400"
}
