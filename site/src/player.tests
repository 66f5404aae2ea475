// What a player does and sees, for the page tests to share.
import test_tabs { BrowserTab, css, wait }

// Clusters are numbered from 1, as they are on the page.
pub fn cluster(number: Int) -> Text { css("#cluster-{number}") }

pub fn whereabouts(tab: BrowserTab, number: Int) -> Text { tab.name_of(cluster(number)) }

pub fn tallies(tab: BrowserTab) -> Text { tab.texts(css(".tally")).join(" ") }

pub fn message(tab: BrowserTab) -> Text { tab.texts(css(".message")).join(" ") }

// The middle of a cell of the first level's frame, in pixels from the stage's corner.
pub fn cell_on_stage(tab: BrowserTab, column: F64, row: F64) -> (F64, F64) {
  (stage, frame) = (tab.bounding_box(css(".stage")), tab.bounding_box(css("#frame")))
  size = frame.width / 7.0
  (frame.x - stage.x + (column - 0.5) * size, frame.y - stage.y + (row - 0.5) * size)
}

// The middle of a cluster's leftmost bead, or the top one of those, in the same pixels.
pub fn first_bead(tab: BrowserTab, number: Int) -> (F64, F64) {
  stage = tab.bounding_box(css(".stage"))
  beads = tab.bounding_boxes(css("#cluster-{number} .marble"))
  bead =
    beads.min_by(box => (box.x + box.y / 100.0).to_int_clamped(0, 10_000)) else panic("no beads")
  (bead.x + bead.width / 2.0 - stage.x, bead.y + bead.height / 2.0 - stage.y)
}

// Picks a cluster up by its first bead, and holds that over a cell, counting from 1.
pub fn carry(tab: BrowserTab, number: Int, column: F64, row: F64) {
  (x, y) = first_bead(tab, number)
  tab.point_at(css(".stage"), x, y)
  tab.pointer_down()
  (to_x, to_y) = cell_on_stage(tab, column, row)
  tab.point_at(css(".stage"), to_x, to_y)
}

pub fn drag(tab: BrowserTab, number: Int, column: F64, row: F64) {
  carry(tab, number, column, row)
  tab.pointer_up()
  wait(300ms)
}

// Turns a cluster clockwise, and steers it from the tray so that its left edge is in `column` and
// its top edge is in `row`.
pub fn place(tab: BrowserTab, number: Int, column: Int, row: Int, turns: Int = 0) {
  tab.focus(cluster(number))
  for _ in 0..turns { tab.press("r") }
  tab.press("enter")
  for _ in 1..column { tab.press("right") }
  for _ in 1..row { tab.press("down") }
  tab.press("enter")
}
