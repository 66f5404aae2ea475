import test_tabs { BrowserTab, css, open_tab, wait }
import ./player { cluster, heaps, message, place, tallies, whereabouts }

with test_tabs

// This makes the picture below, where a is coral, b is sky and c is amber.
//
//     ...aa
//     .b.aa
//     bbbba
//     ..ccc
//     ..c.c
fn build_the_stairs(tab: BrowserTab) {
  place(tab, 1, 4, 1, turns: 3)
  place(tab, 2, 1, 2, turns: 2)
  place(tab, 3, 3, 4, turns: 1)
}

test "one arrangement is poured upright, and then again with the frame on its side" {
  tab = open_tab("/?level=stairs")
  tab.set_frame_rate(20)
  build_the_stairs(tab)
  tab.click("Release")
  wait(2300ms)
  expect heaps(tab, bins: "#upright") == [
    "sky",
    "sky sky",
    "amber amber sky",
    "amber sky coral coral",
    "amber amber coral coral coral",
  ]
  expect tallies(tab, bins: "#sideways") == "0/2 0/3 0/5 0/3 0/2"
  wait(2s)
  expect message(tab) == "Now the same arrangement, tipped on its side."
  wait(3s)
  expect heaps(tab, bins: "#sideways") == [
    "amber amber",
    "amber amber amber",
    "coral sky sky sky sky",
    "coral coral sky",
    "coral coral",
  ]
  expect tallies(tab, bins: "#upright") == "1/1 2/2 3/3 4/4 5/5"
  expect tallies(tab, bins: "#sideways") == "2/2 3/3 5/5 3/3 2/2"
  expect message(tab) == "Exact! All 15 beads landed where they should."
  frame = tab.bounding_box(css("#frame"))
  expect tab.bounding_boxes(css("#sideways .tube")).all(tube => tube.y > frame.y + frame.height)
}

test "whenever the beads are flying back up, the page says so" {
  tab = open_tab("/?level=stairs")
  tab.set_frame_rate(10)
  build_the_stairs(tab)
  tab.click("Release")
  back_up = "The beads fly back up and are glued again, ready for the second pour."
  var said = List<Text>(), lowest = 0.0, rising = 0
  for _ in 0..40 {
    if said.last() != message(tab) { said.push(message(tab)) }
    height = tab.bounding_boxes(css(".loose"))[0].y
    lowest = max(lowest, height)

    // A bounce isn't as high as this.
    if height < lowest - 30.0 and not message(tab).starts_with("Now") {
      expect message(tab) == back_up
      rising += 1
    }

    wait(100ms)
  }

  expect rising > 3
  expect said == [
    "The glue dissolves, and every bead drops straight down.",
    back_up,
    "Now the same arrangement, tipped on its side.",
  ]
}

test "each side bin is level with the row that it counts" {
  tab = open_tab("/?level=stairs")
  place(tab, 3, 1, 4, turns: 1)
  expect tallies(tab, bins: "#sideways") == "2/2 3/3 0/5 0/3 0/2"
  frame = tab.bounding_box(css("#frame"))
  first = tab.bounding_boxes(css("#sideways .tube"))[0]
  expect first.x > frame.x + frame.width
  expect (first.y + first.height / 2.0 - frame.y - frame.height * 0.9).abs() < 1.0
}

test "the upright profile alone doesn't win" {
  tab = open_tab("/?level=tipping")
  place(tab, 1, 3, 1, turns: 1)
  place(tab, 2, 3, 3, turns: 2)
  place(tab, 3, 1, 2, turns: 1)
  expect tallies(tab, bins: "#sideways") == "4/3 3/3 4/3 1/3"
  expect message(tab) == "Bins that match: 6 of 9."
  tab.click("Release")
  wait(8s)
  expect message(tab)
    == "Not yet. Upright, every bin matches. Sideways, 1 bin is short and 2 bins have too many."
}

fn counts_of_the_second(tab: BrowserTab, kind: Str) -> List<Text> {
  tab.texts(css("#tray > :nth-child(2 of .{kind}) text"))
}

test "where the frame tips, the tray counts a cluster's rows too, and nowhere else" {
  tab = open_tab("/?level=tipping")
  expect counts_of_the_second(tab, "counts") == ["1", "1", "2"]
  expect counts_of_the_second(tab, "row-counts") == ["3", "1"]
  expect whereabouts(tab, 2) == "Cluster 2, columns of 1, 1, 2, rows of 3, 1, in the tray"
  tab.press_in(cluster(2), "r")
  expect counts_of_the_second(tab, "counts") == ["1", "3"]
  expect counts_of_the_second(tab, "row-counts") == ["1", "1", "2"]
  expect whereabouts(tab, 2) == "Cluster 2, columns of 1, 3, rows of 1, 1, 2, in the tray"
  for level in ["bell", "rainbow"] {
    tab.visit("/?level={level}")
    expect tab.count(css(".row-counts")) == 0 and not whereabouts(tab, 2).contains("rows")
  }
}
