// What a player does and sees, for the page tests to share.
import json
import test_tabs { BoundingBox, BrowserTab, css, open_blank_tab, wait }
import ./rules/cluster as rules { Color }
import ./rules/saved { Saved }

// A page that makes no sound doesn't need Chromium, and so is quicker to test.
pub fn open_quiet_tab(browser: Str) -> BrowserTab {
  tab = open_blank_tab(browser: browser)
  tab.store(:local, "bell-curve-settings", `{"has_sound":false}`)
  tab.visit("/")
  tab
}

// With less motion, nothing slides and a pour ends at once. This runs in Chromium.
pub fn open_still_tab(address: Str, size: (Int, Int)? = none) -> BrowserTab {
  tab = open_blank_tab()
  tab.set_reduced_motion(true)
  if size is some((width, height)) { tab.resize(width, height) }
  tab.visit(address)
  tab
}

// Wakes a tab to what another browser has saved, as if that had been done while it slept.
pub fn sleep_through(tab: BrowserTab, elsewhere: BrowserTab) {
  tab.hide()
  tab.store(:local, "bell-curve", elsewhere.stored(:local, "bell-curve"), is_heard: false)
  tab.show()
}

pub fn saved_by(tab: BrowserTab) -> Saved {
  text = tab.stored(:local, "bell-curve") else return Saved()
  json.decode<Saved>(text)
}

// Clusters are numbered from 1, as they are on the page.
pub fn cluster(number: Int) -> Text { css("#cluster-{number}") }

pub fn whereabouts(tab: BrowserTab, number: Int) -> Text { tab.name_of(cluster(number)) }

// How many beads each bin has, out of how many it wants.
pub fn tallies(tab: BrowserTab, bins: Str = ".bins") -> Text {
  tab.texts(css("{bins} .tally")).join(" ")
}

// The first level's tallies while its frame is empty.
pub const nothing_placed = "0/1 0/2 0/4 0/5 0/4 0/2 0/1"

// How many beads each bin has, without how many it wants.
pub fn counts(tab: BrowserTab) -> Text {
  tab.texts(css(".tally")).map(tally => Text(tally.cut('/').0)).join(" ")
}

pub fn message(tab: BrowserTab) -> Text { tab.texts(css(".message")).join(" ") }

pub fn news(tab: BrowserTab) -> Text { tab.texts(css(".news")).join("") }

pub fn score(tab: BrowserTab) -> Text { tab.texts(css(".brief .score")).join("") }

// The line at the top of Levels, which has to be open.
pub fn totals(tab: BrowserTab) -> Text { tab.texts(css("dialog hgroup p")).join("") }

pub fn choose_level(tab: BrowserTab, title: Str) {
  tab.click("Levels")
  tab.click(css(".level[aria-label^='{title},']"))
}

pub fn word_of_help(tab: BrowserTab) -> Text { tab.texts(css(".helped")).join("") }

pub fn is_helped(tab: BrowserTab) -> Bool { word_of_help(tab) != "" }

// The middle of a cell of the first level's frame, in pixels from the stage's corner.
pub fn cell_on_stage(tab: BrowserTab, column: F64, row: F64) -> (F64, F64) {
  (stage, frame) = (tab.bounding_box(css(".stage")), tab.bounding_box(css("#frame")))
  size = frame.width / 7.0
  (frame.x - stage.x + (column - 0.5) * size, frame.y - stage.y + (row - 0.5) * size)
}

// The middle of a cluster's leftmost bead, or the top one of those, in the same pixels.
pub fn first_bead(tab: BrowserTab, number: Int) -> (F64, F64) {
  stage = tab.bounding_box(css(".stage"))
  beads = tab.bounding_boxes(css("#cluster-{number} .marble"))
  bead =
    beads.min_by(box => (box.x + box.y / 100.0).to_int_clamped(0, 10_000)) else panic("no beads")
  (bead.x + bead.width / 2.0 - stage.x, bead.y + bead.height / 2.0 - stage.y)
}

// Picks a cluster up by its first bead, and holds that over a cell, counting from 1.
pub fn carry(tab: BrowserTab, number: Int, column: F64, row: F64) {
  (x, y) = first_bead(tab, number)
  tab.point_at(css(".stage"), x, y)
  tab.pointer_down()
  (to_x, to_y) = cell_on_stage(tab, column, row)
  tab.point_at(css(".stage"), to_x, to_y)
}

pub fn drag(tab: BrowserTab, number: Int, column: F64, row: F64) {
  carry(tab, number, column, row)
  tab.pointer_up()
  wait(300ms)
}

// Turns a cluster clockwise, and steers it from the tray so that its left edge is in `column` and
// its top edge is in `row`. It's still in hand.
pub fn steer(tab: BrowserTab, number: Int, column: Int, row: Int, turns: Int = 0) {
  tab.focus(cluster(number))
  for _ in 0..turns { tab.press("r") }
  tab.press("enter")
  for _ in 1..column { tab.press("right") }
  for _ in 1..row { tab.press("down") }
}

pub fn place(tab: BrowserTab, number: Int, column: Int, row: Int, turns: Int = 0) {
  steer(tab, number, column, row, turns: turns)
  tab.press("enter")
}

// Two of the first level's clusters in the frame, and one turned in the tray.
pub fn get_stuck(tab: BrowserTab) {
  place(tab, 1, 1, 5, turns: 1)
  place(tab, 4, 3, 4)
  tab.press_in(cluster(2), "r")
}

pub const stuck_link = "/?level=bell&a=125100000045"
pub const stuck_counts = "1 2 3 3 1 0 0"

pub const winning_link = "/?level=bell&a=125065342045"

// A tab with some work of my own in the first level's frame, for a link to replace.
pub fn with_my_own(browser: Str = "mine") -> BrowserTab {
  tab = open_quiet_tab(browser)
  place(tab, 2, 5, 1)
  tab
}

pub const own_counts = "0 0 0 0 1 2 1"

// Each cluster's turns from how it lies in a new browser, and the column and row of its edges.
pub type Arrangement = List<(Int, Int, Int)>

// Three wins of the first level. `bell_win` isn't the answer that the level was made from.
pub const bell_win: Arrangement = [(1, 1, 5), (0, 5, 4), (3, 3, 1), (0, 3, 4)]
pub const bell_same_way: Arrangement = [(1, 1, 1), (2, 5, 1), (3, 3, 2), (0, 3, 4)]
pub const bell_other_way: Arrangement = [(1, 1, 1), (0, 3, 2), (1, 5, 1), (0, 3, 4)]

// Tipping Point's two ways, and a miss that has the first one's columns.
pub const tipping_win: Arrangement = [(1, 2, 2), (0, 1, 1), (3, 4, 2)]
pub const tipping_other_way: Arrangement = [(1, 3, 1), (2, 3, 3), (1, 1, 1)]
pub const tipping_sideways_miss: Arrangement = [(1, 2, 2), (0, 1, 1), (3, 4, 1)]

// Puts each cluster that's in the tray at its place, whichever turn it has been left at.
pub fn build(tab: BrowserTab, wanted: Arrangement) {
  address = tab.address()
  level = address.strip_prefix("/?level=") else panic("no level is open")
  places = saved_by(tab).bookmark(level).places
  for index, (turns, column, row) in wanted {
    now = places.get(index) else :tray(0)
    :tray(turn) = now else continue
    place(tab, index + 1, column, row, turns: (turns - turn).floor_mod(4))
  }
}

// Each cluster's counts and place, as a screen reader gets them.
pub fn picture(tab: BrowserTab) -> List<Text> {
  List.filled_by(tab.count(css(".cluster")), index => whereabouts(tab, index + 1))
}

// The same, for an arrangement that's built by hand in another browser.
pub fn picture_of(level: Str, wanted: Arrangement) -> List<Text> {
  tab = open_quiet_tab("another")
  tab.visit("/?level={level}")
  tab.press("e")
  build(tab, wanted)
  picture(tab)
}

pub fn pour(tab: BrowserTab) {
  tab.click("Release")
  wait(500ms)
  tab.click("Skip")
}

// The colors that are drawn in a row of bins, with a list for each bin from the bottom up. It goes
// by where the beads are on the screen.
pub fn heaps(tab: BrowserTab, bins: Str = ".bins") -> List<Text> {
  var beads = List<(BoundingBox, Text)>()
  for color in Color.all {
    target = css("{bins} .loose [data-color={color.name}]")
    if tab.count(target) == 0 { continue }
    for box in tab.bounding_boxes(target) { beads.push((box, color.name)) }
  }

  beads.sort_with((a, b) => a.0.y > b.0.y)
  tab.bounding_boxes(css("{bins} .tube"))
    .map(tube => beads.filter(bead => is_inside(bead.0, tube)).map(bead => bead.1).join(" "))
}

fn is_inside(inner: BoundingBox, outer: BoundingBox) -> Bool {
  (x, y) = (inner.x + inner.width / 2.0, inner.y + inner.height / 2.0)
  outer.x < x < outer.x + outer.width and outer.y < y < outer.y + outer.height
}

pub fn hint_until_it_matches(tab: BrowserTab) {
  matches = "Every bin matches. Release the beads!"
  for _ in 0..8 {
    if message(tab) == matches { return }
    tab.press("h")
  }

  expect message(tab) == matches
}

// This asks for one hint too many, which has to leave the win alone.
pub fn win_by_hints(tab: BrowserTab) {
  hint_until_it_matches(tab)
  tab.press("h")
  expect message(tab) == "There's nothing to change. Release the beads!"
  pour(tab)
}
