import test_tabs { css, open_tab, wait }
import ./player { message, nothing_placed, place, tallies }

with test_tabs

test "the first screen has the bell curve's empty bins, and its clusters in the tray" {
  tab = open_tab("/")
  expect tab.texts(css("h2")) == ["The Bell Curve"]
  expect tab.texts(css(".tally")) == ["0/1", "0/2", "0/4", "0/5", "0/4", "0/2", "0/1"]
  expect tab.count(css(".slot")) == 19 and tab.count(css(".cluster .marble")) == 19
  expect tab.texts(css(".counts text")) == ["3", "2", "1", "2", "1", "1", "3", "1", "1", "3", "1"]
}

test "with the forecast off, the bins stay empty until the release" {
  tab = open_tab("/")
  tab.click("How to play")
  tab.click("Show where the beads will land")
  tab.click("Sound")
  tab.press("escape")
  tab.reload()
  place(tab, 1, 1, 1)
  expect tallies(tab) == nothing_placed and tab.count(css(".forecast")) == 0
  expect message(tab) == "The frame has 5 beads, and the bins want 19."
  tab.click("Release")
  wait(3s)
  expect tallies(tab) == "3/1 2/2 0/4 0/5 0/4 0/2 0/1"
  tab.click("How to play")
  expect not tab.is_checked("Sound")
}

test "the game's shortcuts do nothing behind a dialog" {
  tab = open_tab("/")
  tab.click(each("Levels", "Workshop", "How to play", "0 of 6 ways, 0 stars"))
  tab.press("h")
  tab.press("escape")
  expect tab.is_disabled("Release")
  tab.press("h")
  expect tab.is_enabled("Release")
}

test "nothing is cut off on a small phone, a tablet or a laptop" {
  set_time_limit(120s)
  tab = open_tab("/?level={each("peaks", "finale", "curve-5555555-layers-tips-3")}")
  for (width, height) in [(360, 640), (800, 380), (820, 1100), (1280, 680)] {
    tab.resize(width, height)
    wait(500ms)
    expect not tab.overflows_horizontally(css("html"))
    for box in tab.bounding_boxes(css(".marble, .tally, button")) {
      expect box.x >= 0.0 and box.x + box.width <= F64(width) and box.y + box.height <= F64(height)
    }
  }
}

test "no run of clicks and keys breaks the page" {
  set_time_limit(120s)
  tab = open_tab("/?level={each("bell", "finale")}")
  tab.set_frame_rate(10)
  tab.run_random_steps(50)
}
