// What the page says of a way as it's forecast and won.
import test_tabs { open_tab, wait }
import ./player { bell_a, bell_b, bell_c, build, carry, message, news, open_quiet_tab, place, pour }

with test_tabs

test "a verdict says whether its way is new, and whether it earned a star" {
  tab = open_quiet_tab("mine")
  place(tab, 1, 1, 5, turns: 1)
  for key in ["h", "ctrl+z"] { tab.press(key) }
  build(tab, bell_a)
  pour(tab)
  expect news(tab) == "It's a new way, but help means no star."
  tab.click("Undo")
  pour(tab)
  expect news(tab) == "This way isn't new, and help means no star."
  for (arrangement, verdict) in [
    (bell_b, "This way isn't new, but now it earns its star!"),
    (bell_a, "This way isn't new, and has its star already."),
    (bell_c, "It's a new way, and it earns a star!"),
  ] {
    for key in ["ctrl+z", "e"] { tab.press(key) }
    build(tab, arrangement)
    pour(tab)
    expect news(tab) == verdict
  }
}

test "only a forecast of a win says whether its way has been found" {
  tab = open_quiet_tab("mine")
  build(tab, bell_a)
  expect news(tab) == "You haven't found this way yet."
  tab.click("Release")
  expect news(tab) == ""
  wait(3s)
  tab.click("Undo")
  expect news(tab) == "You've found this way already."
  tab.click("Undo")
  expect news(tab) == ""
  pour(tab)
  expect news(tab) == ""
  tab.click("Glue again")
  tab.click("Redo")
  tab.click("How to play")
  tab.click("Show where the beads will land")
  tab.click("Close")
  expect message(tab) == "The frame has 19 beads, and the bins want 19." and news(tab) == ""
}

test "the forecast knows a found way while its last cluster is still being dragged" {
  tab = open_tab("/")
  build(tab, bell_a)
  pour(tab)
  for _ in 0..2 { tab.click("Undo") }
  wait(300ms)
  carry(tab, 4, 3.0, 5.0)
  expect message(tab) == "Every bin matches. Release the beads!"
  expect news(tab) == "You've found this way already."
}

test "a way and its star outlast a save by a tab that has the earlier version open" {
  tab = open_quiet_tab("mine")
  build(tab, bell_a)
  pour(tab)
  tab.store(:local, "bell-curve", `{"solved":["bell"],"arrangements":{},"last_level":"bell"}`)
  tab.reload()
  build(tab, bell_a)
  pour(tab)
  expect news(tab) == "This way isn't new, and has its star already."
}
