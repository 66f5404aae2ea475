import test_tabs { css, open_tab, role, wait }
import ./player {
  build, message, news, open_quiet_tab, picture, picture_of, place, pour, score, tallies,
  whereabouts,
}

with test_tabs

const hint = role(:button, "Hint")

test "hints finish the player's own answer, and then there are no more" {
  tab = open_tab("/")
  place(tab, 1, 1, 5, turns: 1)
  tab.click(hint)
  expect message(tab) == "This one can go here, and everything else in the frame can stay."
  expect tab.count(css("#cluster-2.hinted")) == 1
  tab.press("h")
  tab.click(hint)
  expect whereabouts(tab, 1) == "Cluster 1, columns of 1, 2, 2, from column 1 and row 5"
  expect message(tab) == "Every bin matches. Release the beads!"
  tab.click(hint)
  expect message(tab) == "There's nothing to change. Release the beads!"
}

test "a hint moves a cluster that can't stay, and can be undone" {
  tab = open_tab("/")
  place(tab, 1, 1, 1)
  tab.click(hint)
  expect message(tab) == "This one works better here."
  expect tab.count(css(".cross")) == 0
  tab.click("Undo")
  expect tallies(tab) == "3/1 2/2 0/4 0/5 0/4 0/2 0/1" and tab.count(css(".hinted")) == 0
}

test "a level with a spare is won with that cluster still in the tray" {
  tab = open_tab("/?level=bathtub")
  for _ in 0..4 { tab.click(hint) }
  expect whereabouts(tab, 3).ends_with("in the tray")
  tab.click("Release")
  wait(3s)
  expect message(tab) == "Exact! All 22 beads landed where they should."
}

test "holding the key down gives just one hint" {
  tab = open_tab("/")
  tab.key_down("h")
  for _ in 0..3 { tab.key_repeat("h") }
  tab.key_up("h")
  expect tab.count(css(".forecast")) <= 5 and tab.is_enabled("Release")
}

test "a hint takes a spare cluster out, and says so" {
  tab = open_tab("/?level=bathtub")
  place(tab, 3, 1, 1)
  tab.click(hint)
  expect message(tab) == "This one was in the way, so it's back in the tray."
  expect whereabouts(tab, 3).ends_with("in the tray")
}

test "an arrangement that wins by a found way gets hints toward one that isn't found" {
  tab = open_quiet_tab("mine")
  tab.visit("/?level=tipping")
  build(tab, player.tipping_win)
  pour(tab)
  tab.click("Undo")
  tab.press("h")
  expect tab.count(css(".hinted")) == 1 and message(tab).starts_with("This one")
  player.hint_until_it_matches(tab)
  expect picture(tab) == picture_of("tipping", player.tipping_other_way)
  expect news(tab) == "You haven't found this way yet."
  pour(tab)
  expect score(tab) == "2 of 2 ways 1 star"
}

test "once its way is found, an arrangement isn't still said to have nothing to change" {
  tab = open_quiet_tab("mine")
  player.win_by_hints(tab)
  tab.click("Undo")
  expect message(tab) == "Every bin matches. Release the beads!"
}
