// Going on from a win to look for another way.
import test_tabs { css, open_tab, wait }
import ./player {
  bell_other_way, bell_same_way, bell_win, build, cluster, hint_until_it_matches, is_helped,
  message, news, open_quiet_tab, picture, picture_of, pour, score, totals,
}

with test_tabs

const another = "Find another way"

test "each way counts once, and Find another way empties the frame as one move" {
  tab = open_quiet_tab("mine")
  build(tab, bell_win)
  expect score(tab) == "0 of 6 ways 0 stars" and not tab.is_visible(another)
  pour(tab)
  expect news(tab) == "It's a new way, and it earns a star!" and score(tab) == "1 of 6 ways 1 star"
  expect tab.is_visible("Next level")
  tab.click(another)
  expect picture(tab).count(label => label.ends_with("in the tray")) == 4
  tab.click("Undo")
  expect picture(tab) == picture_of("bell", bell_win)
  tab.click("Empty the frame")
  build(tab, bell_same_way)
  expect news(tab) == "You've found this way already."
  pour(tab)
  expect message(tab).starts_with("Exact!") and score(tab) == "1 of 6 ways 1 star"
  tab.click(another)
  build(tab, bell_other_way)
  pour(tab)
  for _ in 0..2 {
    expect score(tab) == "2 of 6 ways 2 stars"
    tab.click("Levels")
    expect totals(tab) == "1 of 15 solved, 2 of 34 ways, 2 stars"
    tab.reload()
  }
}

test "six rounds of hints find six ways and no star, which can still be earned by hand" {
  tab = open_quiet_tab("mine")
  for found in 1..=6 {
    hint_until_it_matches(tab)
    pour(tab)
    expect news(tab) == "It's a new way, but help means no star."
    expect score(tab) == "{found} of 6 ways 0 stars"
    if found == 6 { break }
    expect player.word_of_help(tab) == "Helped. Press “Find another way” to start afresh."
    tab.click(another)
    expect not is_helped(tab)
  }

  tab.press("f")
  expect not tab.is_visible(another) and tab.is_visible("Next level")
  tab.click("Undo")
  tab.press("h")
  expect message(tab) == "There's nothing to change. Release the beads!"
  tab.click("Empty the frame")
  build(tab, bell_win)
  pour(tab)
  expect news(tab) == "This way isn't new, but now it earns its star!"
  expect score(tab) == "6 of 6 ways 1 star"
}

test "the keyboard can find another way, but only after a win" {
  tab = open_quiet_tab("mine")
  tab.press("h")
  pour(tab)
  for key in ["f", "g", "f"] { tab.press(key) }
  expect tab.is_enabled("Empty the frame")
  hint_until_it_matches(tab)
  for key in ["g", "f"] { tab.press(key) }
  wait(3s)
  if each(false, true) { tab.press_in(another, "enter") } else { tab.press("f") }
  expect tab.is_disabled("Empty the frame") and tab.is_focused(cluster(1))
}

test "on a phone, a double click on Skip or on Find another way does just one thing" {
  tab = open_tab("/")
  tab.resize(360, 640)
  build(tab, bell_win)
  tab.click("Release")
  wait(1s)
  tab.double_click("Skip")
  wait(1s)
  tab.double_click(another)
  expect tab.count(css(".cluster")) == 4 and tab.is_disabled("Release")
}
