// Finding ways and earning their stars.
import test_tabs { css, open_tab, wait }
import ./player {
  bell_other_way, bell_same_way, bell_win, build, carry, is_helped, message, news, open_quiet_tab,
  place, pour, score, totals,
}

with test_tabs

test "a verdict says whether its way is new, and whether it earned a star" {
  tab = open_quiet_tab("mine")
  place(tab, 1, 1, 5, turns: 1)
  for key in ["h", "ctrl+z"] { tab.press(key) }
  build(tab, bell_win)
  pour(tab)
  expect news(tab) == "It's a new way, but help means no star."
  tab.click("Undo")
  pour(tab)
  expect news(tab) == "This way isn't new, and help means no star."
  for (arrangement, verdict) in [
    (bell_same_way, "This way isn't new, but now it earns its star!"),
    (bell_win, "This way isn't new, and has its star already."),
    (bell_other_way, "It's a new way, and it earns a star!"),
  ] {
    for key in ["ctrl+z", "e"] { tab.press(key) }
    build(tab, arrangement)
    pour(tab)
    expect news(tab) == verdict
  }
}

test "only a forecast of a win says whether its way has been found" {
  tab = open_quiet_tab("mine")
  build(tab, bell_win)
  expect news(tab) == "You haven't found this way yet."
  tab.click("Release")
  expect news(tab) == ""
  wait(3s)
  tab.click("Undo")
  expect news(tab) == "You've found this way already."
  tab.click("Undo")
  expect news(tab) == ""
  pour(tab)
  expect news(tab) == ""
  tab.click("Glue again")
  tab.click("Redo")
  tab.click("How to play")
  tab.click("Show where the beads will land")
  tab.click("Close")
  expect message(tab) == "The frame has 19 beads, and the bins want 19." and news(tab) == ""
}

test "the forecast knows a found way while its last cluster is being steered" {
  tab = open_quiet_tab("mine")
  build(tab, bell_win)
  pour(tab)
  for _ in 0..2 { tab.click("Undo") }
  player.steer(tab, 4, 3, 4)
  expect news(tab) == "You've found this way already."
  tab.press("right")
  expect news(tab) == ""
}

test "the forecast knows a found way while its last cluster is still being dragged" {
  tab = open_tab("/")
  build(tab, bell_win)
  pour(tab)
  for _ in 0..2 { tab.click("Undo") }
  wait(300ms)
  carry(tab, 4, 3.0, 5.0)
  expect message(tab) == "Every bin matches. Release the beads!"
  expect news(tab) == "You've found this way already."
}

test "a way and its star outlast a save by a tab that has the earlier version open" {
  tab = open_quiet_tab("mine")
  build(tab, bell_win)
  pour(tab)
  tab.store(:local, "bell-curve", `{"solved":["bell"],"arrangements":{},"last_level":"bell"}`)
  tab.reload()
  build(tab, bell_win)
  pour(tab)
  expect news(tab) == "This way isn't new, and has its star already."
}

test "a new browser has none of the 34 ways, and a workshop puzzle adds none" {
  tab = open_quiet_tab("mine")
  expect score(tab) == "0 of 6 ways 0 stars"
  tab.visit("/?level=curve-3353124-2")
  for _ in 0..8 { tab.press("h") }
  before_release = tab.screen()
  pour(tab)
  expect message(tab) == "Exact! All 21 beads landed where they should."
  for shown in [before_release, tab.screen()] {
    for word in ["way", "star", "help"] { expect not shown.lower_ascii().contains(word) }
  }

  tab.click("Levels")
  expect totals(tab) == "0 of 15 solved, 0 of 34 ways, 0 stars"
  expect tab.texts(css(".level .score")) == [6, 4, 3, 2, 2, 2, 2, 1, 1, 1, 2, 1, 2, 4, 1].map(
    ways => "0 of {ways.with_noun("way", "ways")} 0 stars"
  )
}

test "Levels has each level's ways and stars, for a screen reader too, and their totals" {
  tab = open_quiet_tab("mine")
  build(tab, bell_win)
  pour(tab)
  for key in ["ctrl+z", "e", "h", "e"] { tab.press(key) }
  build(tab, bell_other_way)
  pour(tab)
  tab.visit("/?level=sunrise")
  player.win_by_hints(tab)
  tab.click("Levels")
  expect totals(tab) == "2 of 15 solved, 3 of 34 ways, 2 stars"
  expect tab.texts(css(".solved .score")) == ["2 of 6 ways 2 stars", "1 of 1 way 0 stars"]
  expect tab.is_visible("The Bell Curve, solved, 2 of 6 ways, 2 stars")
  expect tab.is_visible("Two Dice, 0 of 4 ways, 0 stars")
}

test "a hint that's undone still costs the star, after a reload or in another tab" {
  (tab, other) = (open_quiet_tab("shared"), open_quiet_tab("shared"))
  place(tab, 1, 1, 5, turns: 1)
  tab.click("Hint")
  tab.click("Undo")
  expect is_helped(tab)
  tab.reload()
  finisher = if each(false, true) { other } else { tab }
  build(finisher, bell_win)
  pour(finisher)
  for either in [tab, other] { expect score(either) == "1 of 6 ways 0 stars" }
}

test "a hint in an empty frame costs nothing once it's undone" {
  tab = open_quiet_tab("mine")
  tab.click("Hint")
  tab.click("Undo")
  expect tab.is_disabled("Empty the frame") and not is_helped(tab)
  build(tab, bell_win)
  pour(tab)
  expect score(tab) == "1 of 6 ways 1 star"
}

test "emptying a hinted frame and undoing that doesn't earn a star" {
  tab = open_quiet_tab("mine")
  for _ in 0..4 { tab.press("h") }
  tab.click("Empty the frame")
  expect not is_helped(tab)
  tab.click("Undo")
  expect is_helped(tab)
  pour(tab)
  expect score(tab) == "1 of 6 ways 0 stars"
}

test "neither a sideways miss nor a pour that's left finds a way" {
  tab = open_quiet_tab("mine")
  tab.set_frame_rate(10)
  tab.visit("/?level=tipping")
  build(tab, player.tipping_sideways_miss)
  pour(tab)
  expect message(tab).starts_with("Not yet. Upright, every bin matches. Sideways, 1 bin is short")
  expect score(tab) == "0 of 2 ways 0 stars"
  tab.click("Glue again")
  for key in ["down", "enter"] { tab.press_in(player.cluster(3), key) }
  tab.click("Release")
  wait(3s)
  player.choose_level(tab, "Staircase")
  wait(8s)
  player.choose_level(tab, "Tipping Point")
  expect score(tab) == "0 of 2 ways 0 stars"
  tab.click("Release")
  wait(8s)
  expect score(tab) == "1 of 2 ways 1 star"
}

// The page wrote this before it had ways, once the first level had been won.
const earlier_progress = `{"solved":["bell"],"arrangements":{"bell":[`
  + `{"frame":{"pivot":{"x":1,"y":4},"turn":1}},{"frame":{"pivot":{"x":5,"y":4},"turn":0}},`
  + `{"frame":{"pivot":{"x":3,"y":1},"turn":3}},{"frame":{"pivot":{"x":3,"y":4},"turn":0}}`
  + `]},"last_level":"bell"}`

test "a level that was solved earlier has no ways yet, and its arrangement earns no star" {
  tab = open_quiet_tab("mine")
  tab.store(:local, "bell-curve", earlier_progress)
  tab.reload()
  expect score(tab) == "0 of 6 ways 0 stars"
  expect player.picture(tab) == player.picture_of("bell", bell_win)
  tab.click("Levels")
  expect tab.is_visible("The Bell Curve, solved, 0 of 6 ways, 0 stars")
  tab.click("Close")
  pour(tab)
  expect score(tab) == "1 of 6 ways 0 stars"
}

test "when nothing can be saved, ways and help are kept until the page is closed" {
  tab = open_quiet_tab("mine")
  tab.set_storage_full(true)
  build(tab, bell_win)
  pour(tab)
  for key in ["f", "h"] { tab.press(key) }
  player.choose_level(tab, "Two Dice")
  tab.back()
  expect is_helped(tab)
  player.win_by_hints(tab)
  expect score(tab) == "2 of 6 ways 1 star"
}
