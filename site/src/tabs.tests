// Tabs share the browser's storage, so several that have one level open are all playing one game.
import random
import test_tabs { BrowserTab, open_blank_tab, open_tab }
import ./player { build_the_bell, cluster, tallies, whereabouts }

with test_tabs

test "a move in a tab that was left open doesn't erase what has been built in another" {
  (left_open, busy) = (open_tab("/"), open_tab("/"))
  build_the_bell(busy)
  left_open.press_in(cluster(2), "delete")
  busy.reload()
  expect tallies(busy) == "1/1 2/2 4/4 5/5 3/4 0/2 0/1"
}

fn arrangement(tab: BrowserTab) -> List<Text> {
  [1, 2, 3, 4].map(number => whereabouts(tab, number))
}

// A page that makes no sound doesn't need Chromium, and so is quicker to test.
fn open_quiet_tab(browser: Str) -> BrowserTab {
  tab = open_blank_tab(browser: browser)
  tab.store(:local, "bell-curve-settings", `{"has_sound":false}`)
  tab.visit("/")
  tab
}

test "moves that are shared between two tabs build what they would in one" {
  set_time_limit(120s)
  tabs = [open_quiet_tab("shared"), open_quiet_tab("shared")]
  alone = open_quiet_tab("alone")
  keys = ["h", "h", "h", "r", "r", "delete", "e"]
  var rng = random.new(each(1, 2))
  for _ in 0..30 {
    tab = tabs[rng.below(2)]
    if rng.below(10) == 0 { tab.reload() }
    (target, key) = (cluster(rng.between(1, 4)), keys[rng.below(keys.size)])
    tab.press_in(target, key)
    alone.press_in(target, key)
    for shared in tabs { expect arrangement(shared) == arrangement(alone) }
  }
}
