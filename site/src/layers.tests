import test_tabs { BoundingBox, BrowserTab, css, open_tab, role, wait }
import ./player { cluster, heaps, message, place, tallies, whereabouts }

with test_tabs

// The first three clusters are all grass, and the fourth has the snow.
fn place_the_grass(tab: BrowserTab, top_row: Int) {
  place(tab, 1, 1, top_row + 2, turns: 1)
  place(tab, 2, 4, top_row + 2, turns: 2)
  place(tab, 3, 3, top_row, turns: 1)
}

test "the bins show their colors, and the clusters say theirs" {
  tab = open_tab("/?level=snowcap")
  expect tab.count(css(".slot[data-color=pearl] .mark")) == 4
  expect tab.count(css(".slot[data-color=jade] .mark")) == 15
  expect tab.is_visible(
    role(:img, "Bin 3 gets 0 of 4, and wants jade under jade under jade under pearl")
  )
  expect whereabouts(tab, 4)
    == "Cluster 4, columns of pearl, pearl under pearl, pearl, jade, in the tray"
}

test "snow that starts above the grass lands on it, and wins" {
  tab = open_tab("/?level=snowcap")
  place(tab, 4, 3, 1)
  expect tab.count(css(".cross")) == 0
  place_the_grass(tab, 3)
  tab.click("Release")
  wait(3s)
  expect heaps(tab)[3] == "jade jade jade pearl pearl"
  expect message(tab) == "Exact! All 19 beads landed where they should."
}

test "the same counts with the snow underneath don't win" {
  tab = open_tab("/?level=snowcap")
  place(tab, 4, 3, 5)
  place_the_grass(tab, 1)
  expect tallies(tab) == "1/1 2/2 4/4 5/5 4/4 2/2 1/1"
  expect message(tab) == "Bins that match: 4 of 7." and tab.count(css(".cross")) == 8
  tab.click("Release")
  wait(3s)
  expect heaps(tab)[3] == "pearl pearl jade jade jade"
  expect message(tab) == "Not yet: 3 bins have the wrong colors."
}

test "a miss lists the bins that are short, over and wrongly colored in one sentence" {
  tab = open_tab("/?level=snowcap")
  place(tab, 4, 1, 1)
  place(tab, 1, 6, 4)
  player.pour(tab)
  expect player.counts(tab) == "1 2 1 1 0 2 2"
  expect message(tab)
    == "Not yet: 3 bins are short, 1 bin has too many and 2 bins have the wrong colors."
}

const wave = "M-0.17 0.02 Q-0.085 -0.13 0 0 T0.17 -0.02"
const ring = "M0.12 0 a0.12 0.12 0 1 0 -0.24 0 a0.12 0.12 0 1 0 0.24 0"

test "a slot shows the mark of the bead that it wants, and of the one that would land in it" {
  tab = open_tab("/?level=rainbow")
  for _ in 0..2 { tab.press("h") }
  bin = ".bin[aria-label^='Bin 4 ']"
  (slot, dot) = ("{bin} > :nth-child(1 of .slot)", "{bin} > :nth-child(1 of .forecast)")
  expect tab.attribute(css("{slot}[data-color=sky] .mark"), "d") == wave
  expect tab.attribute(css("{dot}[data-color=amber] .mark"), "d") == ring
  (wanted, coming) = (tab.bounding_box(css("{slot} .mark")), tab.bounding_box(css("{dot} .mark")))
  lowest = tab.bounding_box(css(slot))
  expect lowest.overlaps(wanted) and lowest.overlaps(coming) and not wanted.overlaps(coming)
}

// Whether the circle that fills one box reaches into another.
fn covers(circle: BoundingBox, box: BoundingBox) -> Bool {
  (x, y) = (circle.x + circle.width / 2.0, circle.y + circle.height / 2.0)
  (x - x.clamp(box.x, box.x + box.width)).hypot(y - y.clamp(box.y, box.y + box.height))
    < circle.width / 2.0
}

test "every dot has a mark, and no dot or cross covers one" {
  tab = open_tab("/?level={each("snowcap", "rainbow", "finale")}")
  place(tab, 1, 1, 1)
  place(tab, 2, 1, 4, turns: 1)
  place(tab, 3, 4, 1)
  (dots, crosses) =
    (tab.bounding_boxes(css(".forecast circle")), tab.bounding_boxes(css(".cross circle")))
  expect tab.count(css(".forecast .mark")) == dots.size
  for mark in tab.bounding_boxes(css(".slot .mark")) {
    expect not (dots + crosses).any(circle => covers(circle, mark))
  }

  for mark in tab.bounding_boxes(css(".forecast .mark")) {
    expect not crosses.any(circle => covers(circle, mark))
  }
}

test "where color doesn't count, the dots have no marks" {
  tab = open_tab("/")
  place(tab, 1, 1, 1)
  expect tab.count(css(".forecast")) == 5 and tab.count(css(".mark")) == 0
}

// The tint of the glue that each of these has, or "" for plain glue.
fn tints(tab: BrowserTab, targets: [Text]) -> List<Text> {
  targets.map(target => tab.attribute(css("{target} .glue"), "data-tint") else "")
}

test "on a layered level each cluster has glue of its own tint, in the tray and in the frame" {
  tab = open_tab("/?level=curve-4555555-layers-27")
  clusters = List.filled_by(8, index => "#cluster-{index + 1}")
  in_tray = tints(tab, clusters)
  expect Set.of(in_tray).size == 8 and not in_tray.has("")
  place(tab, 1, 1, 1)
  tab.press_in(cluster(5), "enter")
  expect tints(tab, clusters) == in_tray and tints(tab, [".in-hand"]) == [in_tray[4]]
  tab.visit("/?level=bell")
  expect tints(tab, clusters[..4]) == ["", "", "", ""]
}
