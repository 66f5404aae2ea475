// A release with a cluster still in hand.
import random
import test_tabs { BrowserTab, css, open_blank_tab, open_tab, wait }
import ./player {
  bell_win, build, carry, cluster, message, open_still_tab, place, steer, tallies, whereabouts,
}
import ./rules/cluster as rules { Color }

with test_tabs

const no_room = "There's no room for it there. Clusters can't overlap or stick out."

type Finish = key | button | key_in_a_drag

// Leaves the bell's last cluster in hand over its place, and releases.
fn release_with_the_last_in_hand(tab: BrowserTab, finish: Finish) {
  build(tab, bell_win[..3])
  if finish == :key_in_a_drag { carry(tab, 4, 3.0, 5.0) } else { steer(tab, 4, 3, 4) }
  expect tallies(tab) == "1/1 2/2 4/4 5/5 4/4 2/2 1/1"
  if finish == :button { tab.click("Release") } else { tab.press("g") }
  if finish == :key_in_a_drag { tab.pointer_up() }
  wait(3s)
}

test "Release puts down the cluster in hand, as one move that's saved and can be undone" {
  tab = open_tab("/")
  tab.set_frame_rate(10)
  release_with_the_last_in_hand(tab, Finish.all[each(0..Finish.all.size)])
  expect message(tab) == "Exact! All 19 beads landed where they should."
  if each(false, true) { tab.reload() } else { tab.click("Undo") }
  expect whereabouts(tab, 4) == "Cluster 4, columns of 1, 3, 1, from column 3 and row 4"
  expect message(tab) == "Every bin matches. Release the beads!"
}

test "after a release that put a cluster down, the second Undo takes back only that cluster" {
  tab = open_tab("/")
  tab.set_frame_rate(10)
  release_with_the_last_in_hand(tab, :key)
  for _ in 0..2 { tab.click("Undo") }
  expect [1, 2, 3, 4].filter(number => whereabouts(tab, number).ends_with("in the tray")) == [4]
}

test "a held cluster that has no room goes back, and nothing is poured" {
  tab = open_tab("/")
  place(tab, 1, 1, 1)
  place(tab, 2, 3, 1)
  for _ in 0..2 { tab.press("left") }
  if each(false, true) { tab.click("Release") } else { tab.press("g") }
  expect message(tab) == no_room and tab.count(css(".in-hand, .loose")) == 0
  expect whereabouts(tab, 2) == "Cluster 2, columns of 1, 2, 1, from column 3 and row 1"
  expect tallies(tab) == "3/1 2/2 1/4 2/5 1/4 0/2 0/1"
}

test "a held cluster is put down and poured even if the frame has no other" {
  tab = open_tab("/")
  tab.set_frame_rate(10)
  tab.press_in(cluster(1), "enter")
  if each(false, true) { tab.click("Release") } else { tab.press("g") }
  wait(3s)
  expect tallies(tab) == "3/1 2/2 0/4 0/5 0/4 0/2 0/1"
  expect message(tab) == "Not yet: 5 bins are short and 1 bin has too many."
  tab.click("Glue again")
  expect whereabouts(tab, 1) == "Cluster 1, columns of 3, 2, from column 1 and row 1"
}

test "the frame's only cluster, held over the tray, goes there and leaves nothing to pour" {
  tab = open_tab("/")
  place(tab, 1, 1, 1)
  wait(300ms)
  carry(tab, 1, -3.0, 2.0)
  tab.press("g")
  tab.pointer_up()
  expect tab.count(css(".loose")) == 0 and tab.is_disabled("Release")
  expect whereabouts(tab, 1) == "Cluster 1, columns of 3, 2, in the tray"
}

// The bins' tallies, and where they have a dot of each color.
fn counted(tab: BrowserTab) -> Text {
  dots = List.filled_by(Color.all.size, i => {
    target = css(".forecast[data-color={Color.all[i].name}]")
    if tab.count(target) == 0 { return "" }
    tab.bounding_boxes(target).map(box => "{box.x.round()},{box.y.round()}").join(" ")
  })

  "{tallies(tab)} | {dots.join(" | ")}"
}

test "whatever is in hand, a release pours just what the bins were counting, or nothing" {
  set_time_limit(120s)
  finish = Finish.all[each(0..Finish.all.size)]
  tab = open_still_tab("/")
  var rng = random.new(Int(finish)), pours = 0, refusals = 0
  for _ in 0..16 {
    if rng.below(4) == 0 { tab.press("e") }
    number = rng.between(1, 4)
    if finish == :key_in_a_drag {
      carry(tab, number, F64(rng.between(-2, 7)), F64(rng.between(1, 6)))
    } else {
      tab.press_in(cluster(number), "enter")
      for _ in 0..rng.below(8) {
        tab.press(["right", "right", "down", "left", "r"][rng.below(5)])
      }
    }

    forecast = counted(tab)
    can_pour = tab.count(css(".forecast")) > 0 and tab.count(css(".blocked")) == 0
    if finish == :button { tab.click("Release") } else { tab.press("g") }
    if finish == :key_in_a_drag { tab.pointer_up() }
    expect (tab.count(css(".loose")) > 0) == can_pour and tab.count(css(".in-hand")) == 0
    if can_pour {
      expect counted(tab) == forecast
      tab.click("Glue again")
      expect counted(tab) == forecast
    }

    if can_pour { pours += 1 } else { refusals += 1 }
  }

  expect pours > 0 and refusals > 0
}

test "a tap on Release pours a cluster that the keys are steering" {
  tab = open_blank_tab()
  tab.add_touch_screen()
  tab.visit("/")
  tab.press_in(cluster(1), "enter")
  tab.tap("Release")
  expect tab.count(css(".loose")) == 5
}

test "Tab, even on to Release, and the other commands still put a held cluster back" {
  tab = open_tab("/")
  place(tab, 1, 1, 1)
  place(tab, 2, 5, 1)
  tab.press("ctrl+z")
  steer(tab, 4, 3, 4)
  match each("tab", "ctrl+z", "ctrl+shift+z", "e", "h", "Undo") {
    "tab" => {
      tab.press("tab")
      expect tab.is_focused("Release")
    }
    "Undo" => tab.click("Undo")
    key => tab.press(key)
  }

  expect tab.count(css(".in-hand")) == 0 and whereabouts(tab, 4).ends_with("in the tray")
}
