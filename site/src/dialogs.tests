// Double clicks on what closes a dialog. These run in Chromium, where a second click lands on
// whatever the first has uncovered. test/double_presses.py has the double taps.
import test_tabs { css, wait }
import ./player { choose_level, cluster, counts, open_still_tab, place, whereabouts }

with test_tabs

test "a double click on a level opens it as it was left, with what a link replaced" {
  tab = open_still_tab("/?level=bathtub")
  place(tab, 1, 1, 1)
  tab.visit("/?level=bathtub&a=324212000072174")
  choose_level(tab, "Two Dice")
  tab.click("Levels")
  tab.double_click(css(".level[aria-label^='The Bathtub,']"))
  expect counts(tab) == "5 3 2 1 1 2 3 5"
  tab.reload()
  tab.click("Undo")
  expect counts(tab) == "1 4 0 0 0 0 0 0"
}

test "a double click on a way puts just that way in the frame" {
  set_time_limit(120s)
  tab = open_still_tab("/")
  for found in 1..=6 {
    player.hint_until_it_matches(tab)
    tab.press("g")
    if found < 6 { tab.click("Find another way") }
  }

  tab.click(css("button.ways"))
  tab.double_click("Way 3, with no star")
  expect counts(tab) == "1 2 4 5 4 2 1"
}

test "two quick clicks on a cluster itself still turn it twice, even just after a dialog" {
  tab = open_still_tab("/")
  choose_level(tab, "The Bell Curve")
  wait(each(0s, 1s))
  tab.double_click(cluster(1))
  expect whereabouts(tab, 1) == "Cluster 1, columns of 2, 3, in the tray"
}
