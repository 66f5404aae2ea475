// A release with a cluster still in hand.
import test_tabs { BrowserTab, css, open_tab, wait }
import ./player { carry, cluster, message, place, steer, tallies, whereabouts }

with test_tabs

const no_room = "There's no room for it there. Clusters can't overlap or stick out."

type Finish = key | button | key_in_a_drag

// Leaves the bell's last cluster in hand over its place, and releases.
fn release_with_the_last_in_hand(tab: BrowserTab, finish: Finish) {
  place(tab, 1, 1, 5, turns: 1)
  place(tab, 2, 5, 4)
  place(tab, 3, 3, 1, turns: 3)
  if finish == :key_in_a_drag { carry(tab, 4, 3.0, 5.0) } else { steer(tab, 4, 3, 4) }
  expect tallies(tab) == "1/1 2/2 4/4 5/5 4/4 2/2 1/1"
  if finish == :button { tab.click("Release") } else { tab.press("g") }
  if finish == :key_in_a_drag { tab.pointer_up() }
  wait(3s)
}

test "Release puts down the cluster in hand, as one move that's saved and can be undone" {
  tab = open_tab("/")
  tab.set_frame_rate(10)
  release_with_the_last_in_hand(tab, Finish.all[each(0..Finish.all.size)])
  expect message(tab) == "Exact! All 19 beads landed where they should."
  if each(false, true) { tab.reload() } else { tab.click("Undo") }
  expect whereabouts(tab, 4) == "Cluster 4, columns of 1, 3, 1, from column 3 and row 4"
  expect message(tab) == "Every bin matches. Release the beads!"
}

test "after a release that put a cluster down, the second Undo takes back only that cluster" {
  tab = open_tab("/")
  tab.set_frame_rate(10)
  release_with_the_last_in_hand(tab, :key)
  for _ in 0..2 { tab.click("Undo") }
  expect [1, 2, 3, 4].filter(number => whereabouts(tab, number).ends_with("in the tray")) == [4]
}

test "a held cluster that has no room goes back, and nothing is poured" {
  tab = open_tab("/")
  place(tab, 1, 1, 1)
  place(tab, 2, 3, 1)
  for _ in 0..2 { tab.press("left") }
  if each(false, true) { tab.click("Release") } else { tab.press("g") }
  expect message(tab) == no_room and tab.count(css(".in-hand, .loose")) == 0
  expect whereabouts(tab, 2) == "Cluster 2, columns of 1, 2, 1, from column 3 and row 1"
  expect tallies(tab) == "3/1 2/2 1/4 2/5 1/4 0/2 0/1"
}

test "a held cluster is put down and poured even if the frame has no other" {
  tab = open_tab("/")
  tab.set_frame_rate(10)
  tab.press_in(cluster(1), "enter")
  if each(false, true) { tab.click("Release") } else { tab.press("g") }
  wait(3s)
  expect tallies(tab) == "3/1 2/2 0/4 0/5 0/4 0/2 0/1"
  expect message(tab) == "Not yet: 5 bins are short and 1 bin has too many."
  tab.click("Glue again")
  expect whereabouts(tab, 1) == "Cluster 1, columns of 3, 2, from column 1 and row 1"
}

test "the frame's only cluster, held over the tray, goes there and leaves nothing to pour" {
  tab = open_tab("/")
  place(tab, 1, 1, 1)
  wait(300ms)
  carry(tab, 1, -3.0, 2.0)
  tab.press("g")
  tab.pointer_up()
  expect tab.count(css(".loose")) == 0 and tab.is_disabled("Release")
  expect whereabouts(tab, 1) == "Cluster 1, columns of 3, 2, in the tray"
}
