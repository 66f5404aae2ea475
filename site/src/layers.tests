import test_tabs { BrowserTab, css, open_tab, role, wait }
import ./player { heaps, message, place, tallies, whereabouts }

with test_tabs

// The first three clusters are all grass, and the fourth has the snow.
fn place_the_grass(tab: BrowserTab, top_row: Int) {
  place(tab, 1, 1, top_row + 2, turns: 1)
  place(tab, 2, 4, top_row + 2, turns: 2)
  place(tab, 3, 3, top_row, turns: 1)
}

test "the bins show their colors, and the clusters say theirs" {
  tab = open_tab("/?level=snowcap")
  expect tab.count(css(".slot[data-color=pearl] .mark")) == 4
  expect tab.count(css(".slot[data-color=jade] .mark")) == 15
  expect tab.is_visible(
    role(:img, "Bin 3 gets 0 of 4, and wants jade under jade under jade under pearl")
  )
  expect whereabouts(tab, 4)
    == "Cluster 4, columns of pearl, pearl under pearl, pearl, jade, in the tray"
}

test "snow that starts above the grass lands on it, and wins" {
  tab = open_tab("/?level=snowcap")
  place(tab, 4, 3, 1)
  expect tab.count(css(".cross")) == 0
  place_the_grass(tab, 3)
  tab.click("Release")
  wait(3s)
  expect heaps(tab)[3] == "jade jade jade pearl pearl"
  expect message(tab) == "Exact! All 19 beads landed where they should."
}

test "the same counts with the snow underneath don't win" {
  tab = open_tab("/?level=snowcap")
  place(tab, 4, 3, 5)
  place_the_grass(tab, 1)
  expect tallies(tab) == "1/1 2/2 4/4 5/5 4/4 2/2 1/1"
  expect message(tab) == "Bins that match: 4 of 7." and tab.count(css(".cross")) == 8
  tab.click("Release")
  wait(3s)
  expect heaps(tab)[3] == "pearl pearl jade jade jade"
  expect message(tab) == "Not yet: 3 bins have the wrong colors."
}
