import test_tabs { BrowserTab, css, open_blank_tab, open_tab, wait }
import ./player {
  bell_win, build, cluster, counts, is_helped, message, nothing_placed, place, tallies, whereabouts,
}
import ./rules/levels

with test_tabs

fn title(tab: BrowserTab) -> Text { tab.texts(css(".brief h2")).join("") }

fn win_the_bell(tab: BrowserTab) {
  build(tab, bell_win)
  tab.click("Release")
  wait(3s)
}

test "a win leads to the next level, and is still marked after a reload" {
  tab = open_tab("/")
  win_the_bell(tab)
  expect tab.texts(css(".plaque text")) == ["Exact!", "1 of {levels.all.size} levels solved"]
  tab.click("Next level")
  expect title(tab) == "Two Dice" and tallies(tab) == "0/1 0/2 0/3 0/4 0/3 0/2 0/1"
  expect tab.texts(css(".chapter")) == ["Curves · 2 of {levels.all.size}"]
  expect tab.is_disabled("Undo")
  tab.visit("/")
  expect title(tab) == "Two Dice"
  tab.click("Levels")
  expect tab.texts(css(".level.solved .name")) == ["The Bell Curve ✓"]
  expect player.totals(tab) == "1 of {levels.all.size} solved, 1 of 34 ways, 1 star"
}

test "neither a miss nor a full frame that's never released counts as solved" {
  tab = open_tab("/")
  build(tab, bell_win)
  tab.click("Undo")
  tab.click("Release")
  wait(3s)
  tab.click("Levels")
  expect player.totals(tab) == "0 of {levels.all.size} solved, 0 of 34 ways, 0 stars"
}

test "Undo after a win glues the clusters again, and winning twice counts once" {
  tab = open_tab("/")
  win_the_bell(tab)
  tab.click("Undo")
  expect message(tab) == "Every bin matches. Release the beads!"
  tab.click("Release")
  wait(3s)
  expect tab.texts(css(".plaque text"))[1] == "1 of {levels.all.size} levels solved"
}

test "each level keeps its own arrangement, through Back and a reload" {
  tab = open_tab("/")
  place(tab, 1, 3, 2, turns: 1)
  player.choose_level(tab, "The Long Tail")
  expect tallies(tab) == "0/5 0/5 0/4 0/2 0/2 0/1 0/1"
  tab.back()
  expect tallies(tab) == "0/1 0/2 1/4 2/5 2/4 0/2 0/1"
  tab.reload()
  expect whereabouts(tab, 1) == "Cluster 1, columns of 1, 2, 2, from column 3 and row 2"
}

test "leaving a level in the middle of a pour, or with a cluster in hand, carries nothing over" {
  tab = open_tab("/?level=peaks")
  player.choose_level(tab, "The Bell Curve")
  build(tab, bell_win)
  tab.click("Release")
  wait(1s)
  tab.back()
  wait(3s)
  expect title(tab) == "Twin Peaks" and tab.is_disabled("Release")
  tab.press_in(cluster(5), "enter")
  tab.forward()
  expect title(tab) == "The Bell Curve" and tab.count(css(".in-hand")) == 0
}

test "a link to no level opens the first, and says so" {
  tab = open_tab("/?level=nonsense")
  expect title(tab) == "The Bell Curve"
  expect message(tab) == "That link doesn't lead to a puzzle, so here is the first one."
}

test "two tabs don't erase each other's work" {
  (one, other) = (open_tab("/"), open_tab("/?level=dice"))
  win_the_bell(one)
  place(other, 1, 1, 1)
  placed = tallies(other)
  other.reload()
  other.click("Levels")
  expect other.texts(css(".level.solved .name")) == ["The Bell Curve ✓"]
  one.click("Next level")
  expect tallies(one) == placed
}

test "the game goes on when nothing can be saved" {
  tab = open_blank_tab()
  tab.set_storage_full(true)
  tab.visit("/")
  win_the_bell(tab)
  tab.click("Next level")
  expect title(tab) == "Two Dice"
}

test "the whole game can be played through, and ends with a curve from the workshop" {
  set_time_limit(120s)
  tab = open_tab("/")
  tab.set_frame_rate(10)
  for count, level in levels.all {
    expect title(tab) == level.title
    player.win_by_hints(tab)
    expect tab.texts(css(".plaque text")) == ["Exact!", "{count + 1} of 15 levels solved"]
    tab.click(if count < 14 { "Next level" } else { "Try a new curve" })
  }

  expect tab.texts(css(".chapter")) == ["Workshop"]
}

test "saved progress that can't be read is passed over" {
  tab = open_blank_tab()
  tab.store(:local, "bell-curve", each("[1, 2", `{"solved": 3}`, `{"last_level": "gone"}`))
  tab.visit("/")
  expect title(tab) == "The Bell Curve" and tallies(tab) == nothing_placed
}

// This is the layout that the first version of the page wrote.
test "progress that was saved by an earlier version is still there" {
  tab = open_blank_tab()
  tab.store(
    :local,
    "bell-curve",
    `{"solved":["bell"],"arrangements":{"dice":[{"tray":1},`
      + `{"frame":{"pivot":{"x":2,"y":2},"turn":1}},{"tray":0},{"tray":0}]},"last_level":"dice"}`,
  )
  tab.visit("/")
  expect title(tab) == "Two Dice"
  expect whereabouts(tab, 1) == "Cluster 1, columns of 1, 2, 1, in the tray"
  expect whereabouts(tab, 2) == "Cluster 2, columns of 3, 1, from column 3 and row 2"
  tab.click("Levels")
  expect tab.texts(css(".level.solved .name")) == ["The Bell Curve ✓"]
}

// People's browsers have text like this already, so if a test of it fails, mend the code.
const todays_save = `{"solved":[],"arrangements":{"bell":[`
  + `{"frame":{"pivot":{"x":1,"y":4},"turn":1}},{"tray":1},{"tray":0},`
  + `{"frame":{"pivot":{"x":3,"y":4},"turn":0}}],`
  + `"dice":[{"frame":{"pivot":{"x":1,"y":1},"turn":0}},{"tray":0},{"tray":0},{"tray":0}]},`
  + `"unhelped":["dice"],"displaced":{"bell":[`
  + `[{"tray":0},{"frame":{"pivot":{"x":5,"y":1},"turn":0}},{"tray":0},{"tray":0}]`
  + `]},"last_level":"dice"}`

test "arrangements, help and what a link replaced are saved as just this text" {
  tab = player.with_my_own()
  tab.visit(player.stuck_link)
  player.choose_level(tab, "Two Dice")
  place(tab, 1, 1, 1)
  expect tab.stored(:local, "bell-curve") == todays_save
}

test "that text opens each level as it was left" {
  tab = open_blank_tab()
  tab.store(:local, "bell-curve", todays_save)
  tab.visit("/")
  expect title(tab) == "Two Dice" and counts(tab) == "2 2 0 0 0 0 0" and not is_helped(tab)
  player.choose_level(tab, "The Bell Curve")
  expect counts(tab) == player.stuck_counts and is_helped(tab)
  tab.click("Undo")
  expect counts(tab) == player.own_counts
}

test "a winning pour that's left before its verdict solves no level, until it's released again" {
  set_time_limit(120s)
  tab = open_tab("/?level=dice")
  tab.set_frame_rate(10)
  for _ in 0..4 { tab.press("h") }
  player.choose_level(tab, "The Bell Curve")
  build(tab, bell_win)
  tab.click("Release")
  wait(1s)
  if each(true, false) { tab.back() } else { tab.reload() }
  wait(3s)
  expect message(tab) == "Every bin matches. Release the beads!"
  tab.click("Levels")
  expect player.totals(tab) == "0 of {levels.all.size} solved, 0 of 34 ways, 0 stars"
  tab.click("Close")
  tab.click("Release")
  wait(3s)
  tab.click("Levels")
  expect tab.texts(css(".level.solved .name")) == ["{title(tab)} ✓"]
}

test "a level that tips isn't solved until its second pour is over" {
  tab = open_tab("/?level=tipping")
  tab.set_frame_rate(10)
  for _ in 0..3 { tab.press("h") }
  tab.click("Release")
  tab.click("Levels")
  wait(6s)
  expect player.totals(tab) == "0 of {levels.all.size} solved, 0 of 34 ways, 0 stars"
  wait(1s)
  expect tab.texts(css(".level.solved .name")) == ["Tipping Point ✓"]
}

test "undoing, redoing and emptying the frame are saved, as any other move is" {
  tab = open_tab("/")
  place(tab, 1, 1, 1)
  place(tab, 2, 5, 1)
  tab.click("Undo")
  expect tallies(open_tab("/")) == "3/1 2/2 0/4 0/5 0/4 0/2 0/1"
  tab.click("Redo")
  expect tallies(open_tab("/")) == "3/1 2/2 0/4 0/5 1/4 2/2 1/1"
  tab.click("Empty the frame")
  expect tallies(open_tab("/")) == nothing_placed
}

test "after the last level, the next is the first that's still unsolved" {
  tab = open_blank_tab()
  tab.store(:local, "bell-curve", `{"solved":["bell"]}`)
  tab.visit("/?level=finale")
  player.win_by_hints(tab)
  tab.click("Next level")
  expect title(tab) == "Two Dice"
}
