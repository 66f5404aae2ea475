// Tabs share the browser's storage, so several that have one level open are all playing one game.
import test_tabs { open_tab }
import ./player { build_the_bell, cluster, tallies }

with test_tabs

test "a move in a tab that was left open doesn't erase what has been built in another" {
  (left_open, busy) = (open_tab("/"), open_tab("/"))
  build_the_bell(busy)
  left_open.press_in(cluster(2), "delete")
  busy.reload()
  expect tallies(busy) == "1/1 2/2 4/4 5/5 3/4 0/2 0/1"
}
