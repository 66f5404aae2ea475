import random
import test_tabs { css, open_tab }
import ./player { cluster, message, nothing_placed, place, tallies, whereabouts }

with test_tabs

test "the keys turn a cluster, steer it and put it down" {
  tab = open_tab("/")
  place(tab, 1, 3, 2, turns: 1)
  expect whereabouts(tab, 1) == "Cluster 1, columns of 1, 2, 2, from column 3 and row 2"
  expect tallies(tab) == "0/1 0/2 1/4 2/5 2/4 0/2 0/1"
  tab.press("shift+r")
  expect whereabouts(tab, 1).starts_with("Cluster 1, columns of 3, 2, from")
  tab.press("delete")
  expect tallies(tab) == nothing_placed
}

test "steering stops at the frame's edges" {
  tab = open_tab("/")
  place(tab, 1, 12, 12)
  expect whereabouts(tab, 1) == "Cluster 1, columns of 3, 2, from column 6 and row 4"
}

test "a cluster can't be put down on another, and can be steered on from there" {
  tab = open_tab("/")
  place(tab, 1, 1, 1)
  place(tab, 2, 1, 1)
  expect message(tab) == "There's no room for it there. Clusters can't overlap or stick out."
  expect tab.count(css(".in-hand.blocked")) == 1
  for key in ["right", "right"] { tab.press(key) }
  expect message(tab) == "The arrows move it, R turns it, and Enter puts it down."
  tab.press("enter")
  expect tallies(tab) == "3/1 2/2 1/4 2/5 1/4 0/2 0/1"
}

test "a steered cluster's name and the message say where it's held, and that it has no room" {
  tab = open_tab("/")
  place(tab, 1, 1, 1)
  tab.focus(cluster(2))
  for (key, column) in [("enter", 1), ("right", 2)] {
    tab.press(key)
    expect whereabouts(tab, 2)
      == "Cluster 2, columns of 1, 2, 1, from column {column} and row 1, with no room"
    expect message(tab) == "No room here. The arrows move it, and R turns it."
    expect player.counts(tab) == "3 2 0 0 0 0 0"
  }

  tab.press("right")
  expect whereabouts(tab, 2) == "Cluster 2, columns of 1, 2, 1, from column 3 and row 1"
  expect message(tab) == "The arrows move it, R turns it, and Enter puts it down."
  expect player.counts(tab) == "3 2 1 2 1 0 0"
}

test "wherever it's steered, a cluster has the name that it would have there in an empty frame" {
  set_time_limit(120s)
  (level, number) = each(("bell", 2), ("finale", 4))
  (crowded, empty) = (player.open_quiet_tab("crowded"), player.open_quiet_tab("empty"))
  for tab in [crowded, empty] { tab.visit("/?level={level}") }
  place(crowded, 1, 2, 2)
  others = player.counts(crowded)
  for tab in [crowded, empty] { tab.press_in(cluster(number), "enter") }
  var rng = random.new(number), blocked = 0
  for _ in 0..40 {
    key = ["left", "right", "right", "up", "down", "r"][rng.below(6)]
    for tab in [crowded, empty] { tab.press(key) }

    // The bins count it just when it has room.
    has_room = player.counts(crowded) != others
    expect whereabouts(crowded, number)
      == "{whereabouts(empty, number)}{if has_room { "" } else { ", with no room" }}"
    expect (message(crowded) == message(empty)) == has_room
    if not has_room { blocked += 1 }
  }

  expect 0 < blocked < 40
}

test "a cluster that has no room to turn goes to the tray, and the page says why" {
  tab = open_tab("/?level=stairs")
  for _ in 0..3 { tab.press("h") }
  tab.press_in(cluster(3), "r")
  expect whereabouts(tab, 3) == "Cluster 3, columns of 2, 3, rows of 2, 1, 2, in the tray"
  expect message(tab) == "There was no room to turn it there, so it's back in the tray."
}

test "Escape or Tab puts a steered cluster back" {
  key = each("escape", "tab")
  tab = open_tab("/")
  tab.press_in(cluster(1), "right")
  expect tallies(tab) == "0/1 3/2 2/4 0/5 0/4 0/2 0/1"
  tab.press(key)
  expect tallies(tab) == nothing_placed
}

test "moves can be undone and redone, and so can emptying the frame" {
  tab = open_tab("/")
  expect tab.is_disabled("Undo") and tab.is_disabled("Redo") and tab.is_disabled("Empty the frame")
  place(tab, 1, 3, 1)
  place(tab, 2, 5, 1)
  tab.click("Empty the frame")
  expect tallies(tab) == nothing_placed
  tab.click("Undo")
  expect tallies(tab) == "0/1 0/2 3/4 2/5 1/4 2/2 1/1"
  tab.press("ctrl+z")
  expect tallies(tab) == "0/1 0/2 3/4 2/5 0/4 0/2 0/1"
  tab.click("Redo")
  expect tallies(tab) == "0/1 0/2 3/4 2/5 1/4 2/2 1/1"
}

test "putting a cluster back where it was isn't a move to undo" {
  tab = open_tab("/")
  place(tab, 1, 3, 1)
  for key in ["enter", "enter", "ctrl+z"] { tab.press(key) }
  expect tallies(tab) == nothing_placed
}

test "Delete sends a steered cluster to the tray at the turn that it's held at, as one move" {
  tab = open_tab("/")
  for key in ["enter", "r", "delete"] { tab.press_in(cluster(1), key) }
  expect whereabouts(tab, 1) == "Cluster 1, columns of 1, 2, 2, in the tray"
  tab.click("Undo")
  expect whereabouts(tab, 1) == "Cluster 1, columns of 3, 2, in the tray"
  expect tab.is_disabled("Undo")
}

test "holding Undo's key down takes back another move each time that it repeats" {
  tab = open_tab("/")
  place(tab, 1, 1, 1)
  place(tab, 2, 5, 1)
  place(tab, 4, 3, 4)
  expect player.counts(tab) == "3 2 1 3 2 2 1"
  for key in ["ctrl", "z"] { tab.key_down(key) }
  tab.key_repeat("z")
  for key in ["z", "ctrl"] { tab.key_up(key) }
  expect player.counts(tab) == "3 2 0 0 0 0 0"
}
