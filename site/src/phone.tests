// How the page uses a small phone's screen.
import test_tabs { BoundingBox, BrowserTab, css, open_tab, wait }
import ./player { cluster, open_still_tab }
import ./rules/levels

with test_tabs

fn on_a_small_phone(level: Str) -> BrowserTab {
  open_still_tab("/?level={level}", size: (360, 640))
}

fn tray_bead_width(tab: BrowserTab) -> F64 { tab.bounding_boxes(css(".cluster .marble"))[0].width }

test "the first level's tray is beside the frame, with beads nearly twice as wide as they were" {
  tab = on_a_small_phone("bell")
  (tray, frame) = (tab.bounding_box(css("#tray > rect")), tab.bounding_box(css("#frame")))
  expect tray.x + tray.width < frame.x and tray_bead_width(tab) > 18.0
}

// These were measured while every level's tray was above its frame, and are rounded down.
const earlier_widths = [
  10.48, 11.80, 12.34, 11.80, 11.80, 10.48, 10.48, 11.80, 10.95, 10.95, 12.69, 11.66, 12.29, 11.76,
  10.86,
]

test "no level's tray beads are smaller than they were" {
  set_time_limit(120s)
  tab = on_a_small_phone("bell")
  for index, level in levels.all {
    tab.visit("/?level={level.id}")
    expect tray_bead_width(tab) >= earlier_widths[index]
  }
}

fn holds(outer: BoundingBox, inner: BoundingBox) -> Bool {
  outer.x <= inner.x
    and inner.x + inner.width <= outer.x + outer.width
    and outer.y <= inner.y
    and inner.y + inner.height <= outer.y + outer.height
}

fn expect_apart(boxes: [BoundingBox]) {
  for at, box in boxes { expect not boxes[..at].any(earlier => earlier.overlaps(box)) }
}

test "in a tray that's beside the frame, no cluster or count touches another, at any turn" {
  set_time_limit(120s)
  tab = on_a_small_phone(
    each("bell", "dice", "tail", "snowcap", "heart", "rainbow", "curve-1245421-0")
  )
  tray = tab.bounding_box(css("#tray > rect"))
  expect tray.height > tray.width
  expect_apart([tray] + tab.bounding_boxes(css(".rim, .plinth")))

  // A cluster's size depends only on whether its turn is odd, so these give every pair of sizes.
  for first_turned in [1, 2, 1, 2] {
    boxes = tab.bounding_boxes(css(".cluster .glue, .counts"))
    expect boxes.all(box => holds(tray, box))
    expect_apart(boxes)
    for number in first_turned..=tab.count(css(".cluster")) by 2 {
      tab.press_in(cluster(number), "r")
    }

    wait(100ms)
  }
}

test "the buttons stay on the very smallest screens, upright or on their side" {
  tab = on_a_small_phone("both")
  tab.resize(568, 320)
  for box in tab.bounding_boxes(css("button")) { expect box.y + box.height <= 320.0 }
  tab.resize(320, 580)
  for key in "hhhhg".chars { tab.press("{key}") }
  expect tab.is_visible("Find another way")
  for box in tab.bounding_boxes(css("button")) { expect box.y + box.height <= 580.0 }
}

test "the ways, the help and a win's words and buttons fit, and take no room from the stage" {
  set_time_limit(120s)
  tab = on_a_small_phone(each("bell", "both", "finale"))
  stage = tab.bounding_box(css(".stage"))
  screen = BoundingBox { x: 0.0, y: 0.0, width: 360.0, height: 640.0 }
  for key in "hhhhhhgf".chars {
    tab.press("{key}")
    expect tab.bounding_box(css(".stage")) == stage
    boxes = tab.bounding_boxes(css("button, h1, h2, .note, .stage, .report"))
    expect boxes.all(box => holds(screen, box))
    expect_apart(boxes)
  }
}

test "on every level, the count of solved levels is at least 12 pixels high, and fits the tray" {
  set_time_limit(120s)
  tab = on_a_small_phone("bell")
  for index, level in levels.all {
    tab.visit("/?level={level.id}")
    player.hint_until_it_matches(tab)
    tab.press("g")
    expect tab.texts(css(".plaque text")) == ["Exact!", "{index + 1} of 15 levels solved"]
    expect tab.bounding_boxes(css(".solved tspan")).all(line => line.height >= 12.0)
    (tray, texts) = (tab.bounding_box(css("#tray > rect")), tab.bounding_boxes(css(".plaque text")))
    expect texts.all(box => holds(tray, box))
    expect_apart(texts)
  }
}

test "the count of solved levels takes two lines only where the tray is a column" {
  (level, size, lines) =
    each(("bell", (360, 640), 2), ("tipping", (360, 640), 1), ("tipping", (800, 380), 1))
  tab = open_still_tab("/?level={level}", size: size)
  player.hint_until_it_matches(tab)
  tab.press("g")
  parts = tab.bounding_boxes(css(".solved tspan"))
  expect (if parts[0].y == parts[1].y { 1 } else { 2 }) == lines
}

test "Share arrangement overlaps nothing, however narrow the bar along the top is" {
  set_time_limit(120s)
  tab = on_a_small_phone(each("both", "curve-3353124-2"))
  for (width, height) in [(360, 640), (320, 580), (568, 320), (736, 900), (864, 900)] {
    tab.resize(width, height)
    screen = BoundingBox { x: 0.0, y: 0.0, width: F64(width), height: F64(height) }
    expect tab.is_visible("Share arrangement")
    boxes = tab.bounding_boxes(css("button, h1, h2, .note, .stage, .report"))
    expect boxes.all(box => holds(screen, box))
    expect_apart(boxes)
  }
}

test "what's said of a link takes no room from the stage, even beside a way and help" {
  tab = on_a_small_phone("bell")
  stage = tab.bounding_box(css(".stage"))
  for text in ["125065342045", "12506534204"] {
    tab.visit("/?level=bell&a={text}")
    expect player.news(tab) != "" and player.is_helped(tab)
    expect tab.bounding_box(css(".stage")) == stage
  }
}

test "on a narrow phone, all of Try a new curve and of the message is on the screen" {
  tab = on_a_small_phone("curve-3353124-2")
  tab.resize(320, 568)
  player.hint_until_it_matches(tab)
  tab.press("g")
  screen = BoundingBox { x: 0.0, y: 0.0, width: 320.0, height: 568.0 }
  expect holds(screen, tab.bounding_box("Try a new curve"))
  expect holds(screen, tab.bounding_box(css(".report")))
  expect not tab.overflows_horizontally(css("html, .buttons .primary"))
}

// It's tried at each width at which the style sheets or the buttons' room change.
fn expect_main_button_fits(tab: BrowserTab, label: Str) {
  for (width, height) in [(320, 568), (340, 600), (352, 640), (360, 640), (375, 667), (480, 320)] {
    tab.resize(width, height)
    expect tab.texts(css(".buttons .primary")) == [label]
    expect not tab.overflows_horizontally(css("html, .controls, .report, .buttons button"))
    screen = BoundingBox { x: 0.0, y: 0.0, width: F64(width), height: F64(height) }
    expect tab.bounding_boxes(css(".report, .buttons .primary")).all(box => holds(screen, box))
    expect_apart(tab.bounding_boxes(css(".report, .buttons button")))

    // If it grew taller, it would take its room from the beads.
    expect tab.bounding_box(css(".buttons .primary")).height <= 44.0
  }
}

test "from 320 pixels wide, the main button fits whatever it says, and nothing scrolls sideways" {
  set_time_limit(120s)
  (level, after_a_win) = each(
    ("both", "Next level"),
    ("finale", "Next level"),
    ("curve-3353124-layers-tips-2", "Try a new curve"),
  )
  tab = open_tab("/?level={level}")
  tab.set_frame_rate(4)
  tab.press("h")
  for label in ["Release", "Skip", "Glue again"] {
    expect_main_button_fits(tab, label)
    tab.press("g")
  }

  player.hint_until_it_matches(tab)
  for _ in 0..2 { tab.press("g") }
  expect_main_button_fits(tab, after_a_win)
}
