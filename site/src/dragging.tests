import random
import test_tabs { BrowserTab, css, open_blank_tab, open_tab, wait }
import ./player {
  carry, cell_on_stage, cluster, drag, first_bead, message, nothing_placed, tallies, whereabouts,
}

with test_tabs

test "a click turns a cluster clockwise, and four bring it round" {
  tab = open_tab("/")
  for counts in ["1, 2, 2", "2, 3", "2, 2, 1", "3, 2"] {
    tab.click(cluster(1))
    wait(300ms)
    expect whereabouts(tab, 1) == "Cluster 1, columns of {counts}, in the tray"
  }
}

test "a cluster snaps to the cells that it's dropped on, and is drawn there" {
  tab = open_tab("/")
  drag(tab, 2, 1.3, 3.8)
  expect whereabouts(tab, 2) == "Cluster 2, columns of 1, 2, 1, from column 1 and row 3"
  expect tallies(tab) == "1/1 2/2 1/4 0/5 0/4 0/2 0/1"
  expect message(tab) == "Bins that match: 2 of 7."
  (x, y) = first_bead(tab, 2)
  (cell_x, cell_y) = cell_on_stage(tab, 1.0, 4.0)
  expect (x - cell_x).abs() < 1.0 and (y - cell_y).abs() < 1.0
}

test "the bins count a carried cluster where it would land, and cross out what's too many" {
  tab = open_tab("/")
  carry(tab, 1, 1.0, 1.0)
  expect tallies(tab) == "3/1 2/2 0/4 0/5 0/4 0/2 0/1"
  expect tab.count(css(".footprint circle")) == 5
  expect tab.count(css(".forecast")) == 5 and tab.count(css(".cross")) == 2
  expect tab.texts(css("[data-outcome=over] .tally")) == ["3/1"]
  expect tab.texts(css("[data-outcome=exact] .tally")) == ["2/2"]
}

test "a cluster that's dropped on another goes back, and the page says why" {
  tab = open_tab("/")
  drag(tab, 1, 3.0, 2.0)
  drag(tab, 3, 2.5, 4.0)
  expect whereabouts(tab, 3).ends_with("in the tray")
  expect message(tab) == "There's no room for it there. Clusters can't overlap or stick out."
  expect tallies(tab) == "0/1 0/2 3/4 2/5 0/4 0/2 0/1"
}

test "a cluster that's dragged where there's no room is named by where it would go back to" {
  tab = open_tab("/")
  drag(tab, 1, 3.0, 2.0)
  carry(tab, 3, 2.5, 4.0)
  expect tab.count(css(".in-hand.blocked")) == 1 and message(tab) == "Bins that match: 0 of 7."
  expect whereabouts(tab, 3) == "Cluster 3, columns of 1, 3, 1, in the tray"
}

test "a cluster that's dragged out of the frame goes back to the tray" {
  tab = open_tab("/")
  drag(tab, 1, 3.0, 2.0)
  drag(tab, 1, -3.0, 2.0)
  expect tallies(tab) == nothing_placed
}

fn on_a_phone() -> BrowserTab {
  tab = open_blank_tab()
  tab.add_touch_screen()
  tab.resize(390, 800)
  tab.visit("/")
  tab
}

fn touch_and_carry(tab: BrowserTab, number: Int, column: F64, row: F64) {
  (x, y) = first_bead(tab, number)
  tab.finger_down(css(".stage"), x, y)
  (to_x, to_y) = cell_on_stage(tab, column, row)
  tab.finger_move(css(".stage"), to_x, to_y)
}

test "a touch that's interrupted leaves the cluster where it was" {
  tab = on_a_phone()
  touch_and_carry(tab, 1, 3.0, 2.0)
  expect tallies(tab) == "0/1 0/2 3/4 2/5 0/4 0/2 0/1"
  tab.cancel_touch()
  expect tallies(tab) == nothing_placed
}

test "a second finger turns the carried cluster about the first, and picks up nothing itself" {
  tab = on_a_phone()
  touch_and_carry(tab, 1, 4.0, 2.0)
  (x, y) = first_bead(tab, 4)
  tab.finger_down(css(".stage"), x, y, finger: 2)
  tab.finger_up(finger: 2)
  tab.finger_up()
  expect whereabouts(tab, 1) == "Cluster 1, columns of 1, 2, 2, from column 2 and row 2"
  expect whereabouts(tab, 4) == "Cluster 4, columns of 1, 3, 1, in the tray"
  expect not tab.overflows_horizontally(css("html"))
}

test "Escape or Undo in the middle of a drag drops nothing" {
  key = each("escape", "ctrl+z")
  tab = open_tab("/")
  tab.click(cluster(4))
  carry(tab, 1, 3.0, 2.0)
  tab.press(key)
  tab.pointer_up()
  expect tallies(tab) == nothing_placed
  expect whereabouts(tab, 1) == "Cluster 1, columns of 3, 2, in the tray"
}

test "going to another tab in the middle of a drag leaves the cluster where it was" {
  tab = open_tab("/")
  carry(tab, 1, 3.0, 2.0)
  tab.hide()
  tab.show()
  expect tallies(tab) == nothing_placed
}

test "a cluster that the keys are steering can be dragged on from there" {
  tab = open_tab("/")
  tab.press_in(cluster(1), "right")
  wait(300ms)
  drag(tab, 1, 4.0, 2.0)
  expect whereabouts(tab, 1) == "Cluster 1, columns of 3, 2, from column 4 and row 2"
}

// Each of a cluster's beads, in pixels from the stage's corner.
fn beads_of(tab: BrowserTab, number: Int) -> List<(F64, F64)> {
  stage = tab.bounding_box(css(".stage"))
  tab.bounding_boxes(css("#cluster-{number} .marble"))
    .map(box => (box.x + box.width / 2.0 - stage.x, box.y + box.height / 2.0 - stage.y))
}

test "whatever the keys have done with a cluster, the bead that's pressed stays under the pointer" {
  set_time_limit(120s)
  tab = open_tab("/")
  tab.set_frame_rate(10)
  var rng = random.new(1)
  for _ in 0..16 {
    tab.press("e")
    tab.focus(cluster(1))
    for _ in 0..rng.below(6) { tab.press(["enter", "right", "down", "r"][rng.below(4)]) }
    wait(300ms)
    bead = rng.below(5)
    (x, y) = beads_of(tab, 1)[bead]
    tab.point_at(css(".stage"), x, y)
    tab.pointer_down()
    tab.point_at(css(".stage"), x + 40.0, y + 30.0)
    wait(300ms)
    (now_x, now_y) = beads_of(tab, 1)[bead]
    expect (now_x - x - 40.0).hypot(now_y - y - 30.0) < 1.0
    tab.pointer_up()
  }
}

test "a click on a cluster that the keys are steering puts it down there" {
  tab = open_tab("/")
  tab.focus(cluster(1))
  for key in ["right", "r"] { tab.press(key) }
  wait(300ms)
  steered = whereabouts(tab, 1)
  (x, y) = first_bead(tab, 1)
  tab.point_at(css(".stage"), x, y)
  tab.pointer_down()
  tab.pointer_up()
  expect whereabouts(tab, 1) == steered and tab.count(css(".in-hand")) == 0
}
