// README.md's example, step for step.
import test_tabs { open_tab, wait }
import ./player { cluster, counts, message, news }

with test_tabs

test "the keys in README.md win the first level, and earn a star" {
  tab = open_tab("/")
  tab.click(cluster(1))
  for (keys, counted) in [
    ("enter down down down down enter", "1 2 2 0 0 0 0"),
    ("tab enter right right right right down down down enter", "1 2 2 0 1 2 1"),
    ("tab r r r enter right right enter", "1 2 3 2 3 2 1"),
    ("tab enter right right down down down enter", "1 2 4 5 4 2 1"),
  ] {
    for key in keys.split(' ') { tab.press(key) }
    expect counts(tab) == counted
  }

  tab.click("Release")
  wait(3s)
  expect message(tab) == "Exact! All 19 beads landed where they should."
  expect news(tab) == "It's a new way, and it earns a star!"
}
