import test_tabs { css, open_tab }

with test_tabs

test "the first screen has the bell curve's empty bins, and its clusters in the tray" {
  tab = open_tab("/")
  expect tab.texts(css("h2")) == ["The Bell Curve"]
  expect tab.texts(css(".tally")) == ["0/1", "0/2", "0/4", "0/5", "0/4", "0/2", "0/1"]
  expect tab.count(css(".slot")) == 19 and tab.count(css(".cluster .marble")) == 19
  expect tab.texts(css(".counts text")) == ["3", "2", "1", "2", "1", "1", "3", "1", "1", "3", "1"]
}
