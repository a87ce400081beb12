import test_tabs { css, open_tab }

with test_tabs

test "an unknown address leads back to the jobs" {
  tab = open_tab("/nowhere")
  tab.click("Back to the jobs")
  expect tab.texts(css("h1")) == ["Jobs"]
}
