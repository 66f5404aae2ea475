// When the page counts the player as helped.
import test_tabs { open_blank_tab, wait }
import ./player {
  bell_win, build, cluster, is_helped, message, open_quiet_tab, place, sleep_through, word_of_help,
}

with test_tabs

test "help outlasts its Undo, moves, a reload and another level, until the frame is empty" {
  tab = open_quiet_tab("mine")
  place(tab, 1, 1, 5, turns: 1)
  expect not is_helped(tab)
  tab.press("h")
  tab.click("Undo")
  expect word_of_help(tab) == "Helped, so no star. Empty the frame to start afresh."
  place(tab, 2, 5, 4)
  tab.reload()
  expect is_helped(tab)
  tab.visit("/?level=dice")
  place(tab, 1, 1, 1)
  expect not is_helped(tab)
  tab.visit("/?level=bell")
  tab.press_in(cluster(1), "delete")
  expect is_helped(tab)
  tab.press_in(cluster(2), "delete")
  expect not is_helped(tab)
  place(tab, 2, 5, 4)
  tab.reload()
  expect not is_helped(tab)
}

test "Undo and Redo bring back the help that an arrangement was left with" {
  tab = open_quiet_tab("mine")
  place(tab, 1, 1, 5, turns: 1)
  tab.press("e")
  tab.press("h")
  for (key, should_be_helped) in [
    ("e", false),
    ("ctrl+z", true),
    ("ctrl+z", false),
    ("ctrl+z", false),
    ("ctrl+shift+z", false),
    ("ctrl+shift+z", true),
  ] {
    tab.press(key)
    expect is_helped(tab) == should_be_helped
  }
}

test "a hint that has nothing to change isn't help" {
  tab = open_quiet_tab("mine")
  build(tab, bell_win)
  tab.press("h")
  expect message(tab) == "There's nothing to change. Release the beads!" and not is_helped(tab)
}

test "after a verdict, the way to start afresh begins with Undo" {
  tab = open_quiet_tab("mine")
  tab.press("h")
  tab.click("Release")
  wait(3s)
  expect word_of_help(tab) == "Helped. Undo, then empty the frame to start afresh."
  tab.click("Undo")
  tab.click("Empty the frame")
  expect not is_helped(tab)
}

test "help begins and ends in every tab, and either can undo its way back to it" {
  (one, other) = (open_quiet_tab("shared"), open_quiet_tab("shared"))
  one.press("h")
  expect is_helped(other)
  other.press("e")
  expect not is_helped(one)
  one.click("Undo")
  expect is_helped(one) and is_helped(other)
}

test "a tab that slept through a hint and its Undo wakes up helped" {
  (tab, elsewhere) = (open_quiet_tab("mine"), open_quiet_tab("elsewhere"))
  for either in [tab, elsewhere] { place(either, 1, 1, 5, turns: 1) }
  for key in ["h", "ctrl+z"] { elsewhere.press(key) }
  sleep_through(tab, elsewhere)
  expect is_helped(tab)
}

test "an arrangement that an earlier version saved is helped, unless its frame is empty" {
  tab = open_blank_tab()
  tab.store(
    :local,
    "bell-curve",
    `{"arrangements":{"bell":[{"tray":1},{"tray":0},{"tray":0},{"tray":0}],"dice":[{"tray":1},`
      + `{"frame":{"pivot":{"x":2,"y":2},"turn":1}},{"tray":0},{"tray":0}]}}`,
  )
  tab.visit("/?level=dice")
  expect is_helped(tab)
  tab.visit("/?level=bell")
  place(tab, 2, 1, 1)
  expect not is_helped(tab)
}
