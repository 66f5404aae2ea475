import test_tabs { css, open_tab, wait }
import ./player {
  bell_win, build, carry, heaps, message, nothing_placed, open_still_tab, place, tallies,
}

with test_tabs

const won = "Exact! All 19 beads landed where they should."

test "the beads pour into the bins below them in order, and an exact bell wins" {
  tab = open_tab("/")
  build(tab, bell_win)
  expect message(tab) == "Every bin matches. Release the beads!"
  tab.click("Release")
  expect tallies(tab) == nothing_placed
  wait(3s)
  expect message(tab) == won
  expect tallies(tab) == "1/1 2/2 4/4 5/5 4/4 2/2 1/1"
  expect heaps(tab) == [
    "coral",
    "coral coral",
    "coral coral jade amber",
    "jade jade jade amber amber",
    "jade sky amber amber",
    "sky sky",
    "sky",
  ]
}

test "a miss says what's wrong, and gluing again brings the arrangement back" {
  tab = open_tab("/")
  place(tab, 1, 1, 1)
  tab.click("Release")
  wait(3s)
  expect message(tab) == "Not yet: 5 bins are short and 1 bin has too many."
  expect tab.count(css(".cross")) == 2 and tab.count(css(".loose")) == 5
  tab.click("Glue again")
  expect player.whereabouts(tab, 1) == "Cluster 1, columns of 3, 2, from column 1 and row 1"
  expect tab.count(css(".loose")) == 0
}

test "an empty frame can't be released" {
  tab = open_tab("/")
  tab.press("g")
  expect tab.is_disabled("Release") and tab.count(css(".cluster")) == 4
}

test "nothing can be moved or undone while the beads pour" {
  tab = open_tab("/")
  build(tab, bell_win)
  tab.press("g")
  wait(1s)
  for key in ["ctrl+z", "e", "r"] { tab.press(key) }
  expect tab.count(css(".cluster")) == 0
  wait(2s)
  expect message(tab) == won
}

test "after a miss, there's no hint, redo or emptying until the clusters are glued again" {
  tab = open_tab("/")
  place(tab, 1, 1, 1)
  place(tab, 2, 5, 1)
  tab.click("Undo")
  tab.click("Release")
  wait(3s)
  tools = ["Hint", "Redo", "Empty the frame"]
  expect tools.all(tool => tab.is_disabled(tool))
  for key in ["h", "ctrl+shift+z", "e"] { tab.press(key) }
  tab.click("Glue again")
  expect tools.all(tool => tab.is_enabled(tool))
  expect tallies(tab) == "3/1 2/2 0/4 0/5 0/4 0/2 0/1"
}

test "a pour can be skipped, but not by a double click on Release" {
  tab = open_tab("/")
  build(tab, bell_win)
  tab.double_click("Release")
  wait(500ms)
  tab.click("Skip")
  expect message(tab) == won
}

test "a release in the middle of a drag pours that cluster too, from where it's held" {
  tab = open_tab("/")
  place(tab, 2, 5, 1)
  carry(tab, 1, 1.0, 1.0)
  tab.press("g")
  tab.pointer_up()
  wait(3s)
  expect heaps(tab) == ["coral coral coral", "coral coral", "", "", "sky", "sky sky", "sky"]
}

test "someone who has asked for less motion gets the result at once" {
  tab = open_still_tab("/")
  build(tab, bell_win)
  tab.click("Release")
  expect message(tab) == won
}

test "a double click on the main button does just one of its jobs" {
  tab = open_tab("/")
  place(tab, 1, 1, 1)
  tab.click("Release")
  wait(1s)
  tab.double_click("Skip")
  wait(1s)
  tab.double_click("Glue again")
  expect tab.is_enabled("Release")
}
