import test_tabs { BrowserTab, css, open_blank_tab, open_tab, wait }
import ./player { build_the_bell, cluster, message, place, tallies, whereabouts }
import ./rules/levels

with test_tabs

fn title(tab: BrowserTab) -> Text { tab.texts(css(".brief h2")).join("") }

fn win_the_bell(tab: BrowserTab) {
  build_the_bell(tab)
  tab.click("Release")
  wait(3s)
}

test "a win leads to the next level, and is still marked after a reload" {
  tab = open_tab("/")
  win_the_bell(tab)
  expect tab.texts(css(".plaque text")) == ["Exact!", "1 of {levels.all.size} levels solved"]
  tab.click("Next level")
  expect title(tab) == "Two Dice" and tallies(tab) == "0/1 0/2 0/3 0/4 0/3 0/2 0/1"
  expect tab.texts(css(".chapter")) == ["Curves · 2 of {levels.all.size}"]
  expect tab.is_disabled("Undo")
  tab.visit("/")
  expect title(tab) == "Two Dice"
  tab.click("Levels")
  expect tab.texts(css(".level.solved")) == ["The Bell Curve ✓"]
  expect tab.is_visible("1 of {levels.all.size} solved")
}

test "neither a miss nor a full frame that's never released counts as solved" {
  tab = open_tab("/")
  build_the_bell(tab)
  tab.click("Undo")
  tab.click("Release")
  wait(3s)
  tab.click("Levels")
  expect tab.is_visible("0 of {levels.all.size} solved")
}

test "Undo after a win glues the clusters again, and winning twice counts once" {
  tab = open_tab("/")
  win_the_bell(tab)
  tab.click("Undo")
  expect message(tab) == "Every bin matches. Release the beads!"
  tab.click("Release")
  wait(3s)
  expect tab.texts(css(".plaque text"))[1] == "1 of {levels.all.size} levels solved"
}

test "each level keeps its own arrangement, through Back and a reload" {
  tab = open_tab("/")
  place(tab, 1, 3, 2, turns: 1)
  tab.click("Levels")
  tab.click("The Long Tail")
  expect tallies(tab) == "0/5 0/5 0/4 0/2 0/2 0/1 0/1"
  tab.back()
  expect tallies(tab) == "0/1 0/2 1/4 2/5 2/4 0/2 0/1"
  tab.reload()
  expect whereabouts(tab, 1) == "Cluster 1, columns of 1, 2, 2, from column 3 and row 2"
}

test "leaving a level in the middle of a pour, or with a cluster in hand, carries nothing over" {
  tab = open_tab("/?level=peaks")
  tab.click("Levels")
  tab.click("The Bell Curve")
  build_the_bell(tab)
  tab.click("Release")
  wait(1s)
  tab.back()
  wait(3s)
  expect title(tab) == "Twin Peaks" and tab.is_disabled("Release")
  tab.press_in(cluster(5), "enter")
  tab.forward()
  expect title(tab) == "The Bell Curve" and tab.count(css(".in-hand")) == 0
}

test "a link to no level opens the first, and says so" {
  tab = open_tab("/?level=nonsense")
  expect title(tab) == "The Bell Curve"
  expect message(tab) == "That link doesn't lead to a puzzle, so here is the first one."
}

test "two tabs don't erase each other's work" {
  (one, other) = (open_tab("/"), open_tab("/?level=dice"))
  win_the_bell(one)
  place(other, 1, 1, 1)
  placed = tallies(other)
  other.reload()
  other.click("Levels")
  expect other.texts(css(".level.solved")) == ["The Bell Curve ✓"]
  one.click("Next level")
  expect tallies(one) == placed
}

test "the game goes on when nothing can be saved" {
  tab = open_blank_tab()
  tab.set_storage_full(true)
  tab.visit("/")
  win_the_bell(tab)
  tab.click("Next level")
  expect title(tab) == "Two Dice"
}

test "the whole game can be played through, and ends with a curve from the workshop" {
  set_time_limit(120s)
  tab = open_tab("/")
  tab.set_frame_rate(10)
  for count, level in levels.all {
    expect title(tab) == level.title
    player.win_by_hints(tab)
    expect tab.texts(css(".plaque text")) == ["Exact!", "{count + 1} of 15 levels solved"]
    tab.click(if count < 14 { "Next level" } else { "Try a new curve" })
  }

  expect tab.texts(css(".chapter")) == ["Workshop"]
}

test "saved progress that can't be read is passed over" {
  tab = open_blank_tab()
  tab.store(:local, "bell-curve", each("[1, 2", `{"solved": 3}`, `{"last_level": "gone"}`))
  tab.visit("/")
  expect title(tab) == "The Bell Curve" and tallies(tab) == "0/1 0/2 0/4 0/5 0/4 0/2 0/1"
}
