import test_tabs { css, open_tab, role }
import ./errands
import ./steps { fill }

with test_tabs

test "a half-copied datasheet isn't lost to Back" {
  tab = open_tab("/")
  for label in [role(:link, "Products"), "New panel"] { tab.click(label) }
  fill(tab, "Make and model", "Acacia 400")
  tab.back()
  expect tab.is_visible(css("dialog")) and tab.value("Make and model") == "Acacia 400"
}

test "every form asks before Escape or a reload loses what was typed" {
  set_time_limit(120s)
  errand = errands.forms[each(0..errands.forms.size)]
  tab = open_tab(errand.address)
  errand.prepare(tab)
  typed = tab.screen()
  tab.press("escape")
  tab.click("Keep editing")
  expect tab.screen() == typed

  tab.reload()
  expect tab.browser_messages() == ["Leave site?"]
}

test "a form closes, and asks nothing more, once it's saved or given up" {
  (text, keys, button) =
    each(("", 1, ""), ("Ada", 1, "Discard"), ("Ada", 0, "Cancel"), ("Ada", 0, "Save"))
  tab = open_tab("/customers")
  tab.click("New customer")
  if text != "" { fill(tab, "Name", text) }
  for _ in 0..keys { tab.press("escape") }
  if button != "" { tab.click(button) }
  expect not tab.is_visible(css("dialog"))

  tab.reload()
  expect tab.browser_messages().is_empty() and tab.is_visible("Ada") == (button == "Save")
}

test "pressing Escape over and over loses nothing" {
  tab = open_tab("/customers")
  tab.click("New customer")
  fill(tab, "Name", "Ada")
  for _ in 0..7 { tab.press("escape") }
  for label in ["Keep editing", "Save"] { tab.click(label) }
  expect tab.is_visible(role(:button, "Ada"))
}
