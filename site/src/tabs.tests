// Tabs share the browser's storage, so several that have one level open are all playing one game.
import random
import test_tabs { BrowserTab, css, open_tab, wait }
import ./player {
  bell_win, build, cluster, message, open_quiet_tab, picture, place, sleep_through, tallies,
}

with test_tabs

test "a move in a tab that was left open doesn't erase what has been built in another" {
  (left_open, busy) = (open_tab("/"), open_tab("/"))
  build(busy, bell_win)
  left_open.press_in(cluster(2), "delete")
  busy.reload()
  expect tallies(busy) == "1/1 2/2 4/4 5/5 3/4 0/2 0/1"
}

test "moves that are shared between two tabs build what they would in one" {
  set_time_limit(120s)
  tabs = [open_quiet_tab("shared"), open_quiet_tab("shared")]
  alone = open_quiet_tab("alone")
  keys = ["h", "h", "h", "r", "r", "delete", "e"]
  var rng = random.new(each(1, 2))
  for _ in 0..30 {
    tab = tabs[rng.below(2)]
    if rng.below(10) == 0 { tab.reload() }
    (target, key) = (cluster(rng.between(1, 4)), keys[rng.below(keys.size)])
    tab.press_in(target, key)
    alone.press_in(target, key)
    for shared in tabs { expect picture(shared) == picture(alone) }
  }
}

test "another tab's move is one step to undo, and to redo" {
  (one, other) = (open_quiet_tab("shared"), open_quiet_tab("shared"))
  place(one, 1, 1, 1)
  place(other, 2, 5, 1)
  one.click("Undo")
  expect tallies(other) == "3/1 2/2 0/4 0/5 0/4 0/2 0/1"
  one.click("Redo")
  expect tallies(other) == "3/1 2/2 0/4 0/5 1/4 2/2 1/1"
}

test "a pour is only glued again by a tab that changes its arrangement" {
  (one, other) = (open_quiet_tab("shared"), open_quiet_tab("shared"))
  build(one, bell_win)
  one.click("Release")
  other.visit("/?level=dice")
  place(other, 1, 1, 1)
  other.visit("/?level=bell")
  expect one.is_visible("Skip")
  other.press_in(cluster(2), "delete")
  wait(3s)
  expect message(one) == "Bins that match: 4 of 7."
  one.click("Levels")
  expect player.totals(one) == "0 of 15 solved, 0 of 34 ways, 0 stars"
}

test "a tab that slept through a change catches up as it wakes" {
  tab = open_quiet_tab("shared")
  place(tab, 1, 1, 1)
  elsewhere = open_quiet_tab("elsewhere")
  build(elsewhere, bell_win)
  sleep_through(tab, elsewhere)
  expect picture(tab) == picture(elsewhere)
}

test "an arrangement that can't be saved isn't put back to the one that was" {
  (one, other) = (open_quiet_tab("shared"), open_quiet_tab("shared"))
  place(one, 1, 1, 1)
  one.set_storage_full(true)
  place(one, 2, 5, 1)
  one.hide()
  if each(false, true) {
    other.set_storage_full(false)
    other.visit("/?level=dice")
  }

  one.show()
  expect tallies(one) == "3/1 2/2 0/4 0/5 1/4 2/2 1/1"
}

test "two tabs that pour at the same time both keep their ways and stars" {
  (one, other) = (open_quiet_tab("shared"), open_quiet_tab("shared"))
  is_one_level = each(false, true)
  build(one, bell_win)
  if not is_one_level {
    other.visit("/?level=dice")
    player.hint_until_it_matches(other)
  }

  for tab in [one, other] { tab.click("Release") }
  wait(3s)
  for tab in [one, other] {
    tab.click("Levels")
    expect player.totals(tab)
      == if is_one_level {
        "1 of 15 solved, 1 of 34 ways, 1 star"
      } else {
        "2 of 15 solved, 2 of 34 ways, 1 star"
      }
  }
}

fn count_found(tab: BrowserTab) -> Int {
  player.score(tab).first_bytes(1).to_int() else panic("no count")
}

test "whoever never places a cluster by hand earns no star and loses none, whatever two tabs do" {
  set_time_limit(120s)
  tabs = [open_quiet_tab("shared"), open_quiet_tab("shared")]
  for tab in tabs { tab.set_frame_rate(4) }
  build(tabs[0], bell_win)
  player.pour(tabs[0])
  tabs[0].press("f")

  // The arrangement that was built by hand mustn't be there to undo.
  for tab in tabs { tab.reload() }
  var rng = random.new(each(1, 2)), found = 1
  for _ in 0..60 {
    tab = tabs[rng.below(2)]
    match rng.below(12) {
      0 => tab.reload()
      1 => for level in ["dice", "bell"] { tab.visit("/?level={level}") }
      2 => if tab.count(cluster(1)) > 0 { tab.press_in(cluster(rng.between(1, 4)), "delete") }
      3 => {
        tab.click(css("button.ways"))
        tab.click(
          if tab.is_visible("None can be chosen until the pour is over.") {
            "Close"
          } else {
            "Way 1, with a star"
          }
        )
      }
      4 | 5 => if tab.is_visible("Release") {
        for key in "hhhhgg".chars { tab.press("{key}") }
      }
      else => tab.press(["h", "e", "f", "ctrl+z", "ctrl+z", "ctrl+shift+z"][rng.below(6)])
    }

    expect count_found(tab) >= found
    found = count_found(tab)
    for either in tabs {
      expect player.score(either) == "{found} of 6 ways 1 star"
      expect player.is_helped(either) == (either.count(css(".forecast")) > 0)
    }
  }

  expect found > 2
}
