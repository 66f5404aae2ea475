// Opening a link that holds an arrangement. replaced.tests has what becomes of the one before it.
import test_tabs { css, open_tab }
import ./player {
  cluster, counts, is_helped, message, news, open_quiet_tab, own_counts, picture, place,
  stuck_counts, stuck_link, winning_link, with_my_own,
}

with test_tabs

const came = "This arrangement came from a link."
const unread = "The link's arrangement couldn't be read."

test "a link gives each cluster its place and turn, in the tray too, and the page says so" {
  tab = open_tab(stuck_link)
  expect picture(tab) == [
    "Cluster 1, columns of 1, 2, 2, from column 1 and row 5",
    "Cluster 2, columns of 3, 1, in the tray",
    "Cluster 3, columns of 1, 3, 1, in the tray",
    "Cluster 4, columns of 1, 3, 1, from column 3 and row 4",
  ]
  expect counts(tab) == stuck_counts and message(tab) == came and tab.address() == "/?level=bell"
  player.hint_until_it_matches(tab)
  player.pour(tab)
  expect message(tab) == "Exact! All 19 beads landed where they should."
}

test "a link to just what I had is no move, and neither begins nor ends help" {
  tab = open_quiet_tab("mine")
  player.get_stuck(tab)
  was_helped = each(false, true)
  if was_helped {
    for key in ["h", "ctrl+z"] { tab.press(key) }
  }

  tab.visit(stuck_link)
  expect message(tab) == came and tab.is_disabled("Undo") and is_helped(tab) == was_helped
}

test "a link that differs from what I had only by a turn in the tray is a move" {
  tab = open_quiet_tab("mine")
  player.get_stuck(tab)
  tab.press_in(cluster(3), "r")
  mine = picture(tab)
  tab.visit(stuck_link)
  expect picture(tab) != mine
  tab.click("Undo")
  expect picture(tab) == mine
}

test "the arrangement is put in once, so a reload or Back doesn't wipe out later moves" {
  tab = open_tab(stuck_link)
  tab.press_in(cluster(4), "delete")
  if each(true, false) {
    tab.reload()
    expect counts(tab) == "1 2 2 0 0 0 0"
  }

  player.choose_level(tab, "Two Dice")
  tab.back()
  expect counts(tab) == "1 2 2 0 0 0 0" and message(tab) == "Bins that match: 2 of 7."
}

test "none of an arrangement is used, wherever its link is cut short" {
  tab = with_my_own()
  mine = picture(tab)
  for size in "/?level=bell&a".size..stuck_link.size {
    tab.visit(stuck_link.first_bytes(size))
    expect message(tab) == unread and picture(tab) == mine and counts(tab) == own_counts
    expect tab.is_disabled("Undo") and not is_helped(tab) and tab.address() == "/?level=bell"
  }
}

test "none of an arrangement is used if it doesn't fit its puzzle" {
  tab = with_my_own()
  tab.visit("/?level=bell&a={each("125100000025", "125100000075", "125100000045000", "%ff%00")}")
  expect message(tab) == unread and counts(tab) == own_counts
  tab.visit("/?level=tipping&a=125100000045")
  expect message(tab) == unread and tab.is_disabled("Release")
}

test "an arrangement isn't put on a puzzle that its link doesn't name" {
  tab = with_my_own()
  tab.visit("/?level=bel&a=125100000045")
  expect message(tab) == "That link doesn't lead to a puzzle, so here is the first one."
  expect counts(tab) == own_counts
  tab.visit("/?a=125100000045")
  expect counts(tab) == own_counts and tab.address() == "/?level=bell"
}

test "a link with no arrangement opens its puzzle as it was left, whatever else it has" {
  tab = with_my_own()
  tab.visit(each("/?level=bell", "/?from=mail&level=bell", "/?level=bell#top"))
  expect counts(tab) == own_counts and message(tab) == "Bins that match: 2 of 7."
}

test "a win from a link finds its way, but earns no star" {
  tab = open_quiet_tab("mine")
  tab.visit(winning_link)
  if each(false, true) { tab.reload() }
  expect is_helped(tab) and news(tab) == "You haven't found this way yet."
  player.pour(tab)
  expect news(tab) == "It's a new way, but help means no star."
  expect player.score(tab) == "1 of 6 ways 0 stars"
}

test "a link that's opened in a second tab is a move in the first, where it ends a pour" {
  first = with_my_own()
  first.click("Release")
  second = open_tab(stuck_link, browser: "mine")
  expect counts(first) == stuck_counts
    and first.count(css(".loose")) == 0
    and message(second) == came
  (if each(true, false) { first } else { second }).click("Undo")
  expect counts(first) == own_counts and counts(second) == own_counts
}

test "a link can be opened and undone when nothing can be saved" {
  tab = with_my_own()
  tab.set_storage_full(true)
  tab.visit(stuck_link)
  expect counts(tab) == stuck_counts
  tab.click("Undo")
  expect counts(tab) == own_counts
}
