// These read the pictures back, by where their parts are on the screen.
import test_tabs { BoundingBox, css, open_tab, wait }
import ./player { cluster, open_still_tab, place }

with test_tabs

fn middle_x(box: BoundingBox) -> F64 { box.x + box.width / 2.0 }

test "each count in the tray is under the column that has that many beads" {
  tab = open_tab("/")
  tab.click(cluster(1))
  wait(300ms)
  beads = tab.bounding_boxes(css(".cluster .marble"))
  numbers = tab.texts(css(".counts text"))
  for i, label in tab.bounding_boxes(css(".counts text")) {
    above = beads.count(
      bead => (middle_x(bead) - middle_x(label)).abs() < 2.0
        and 0.0 < label.y - bead.y < 4.5 * bead.height
    )
    expect "{above}" == numbers[i]
  }
}

test "the curve runs just over the slots, wherever the beads are" {
  tab = open_tab("/")
  place(tab, 1, 1, 1)
  curve = tab.bounding_box(css(".curve"))
  slots = tab.bounding_boxes(css(".slot"))
  (lowest, peak) = (slots[0], slots[11])
  expect 0.0 < peak.y - curve.y < peak.height
  expect (curve.y + curve.height - lowest.y).abs() < lowest.height / 2.0
}

test "the forecast has each bead's color, in the order that they would land" {
  tab = open_tab("/")
  place(tab, 1, 3, 1)
  place(tab, 2, 3, 5)
  sky = tab.bounding_boxes(css(".forecast[data-color=sky]"))
  coral = tab.bounding_boxes(css(".forecast[data-color=coral]"))
  expect sky.size == 4 and coral.size == 5
  expect sky[0].x == coral[0].x and sky[0].y > coral[0].y
}

test "each level's card has its own heap" {
  tab = open_tab("/")
  tab.click("Levels")
  expect tab.count(css("[aria-label^='Two Dice,'] circle")) == 16
  expect tab.count(css("[aria-label^='Snowcap,'] circle[data-color=pearl]")) == 4
}

// How many of these boxes are at each distinct position, from the least up.
fn counts_by(boxes: [BoundingBox], position: fn(BoundingBox) -> F64) -> List<Int> {
  positions = boxes.map(box => position(box).round().to_int_clamped(0, 10_000))
  var counts = Map<Int, Int>()
  for at in positions.sorted() { counts.get_or_insert(at, 0) += 1 }
  counts.values()
}

test "a level that tips has both of its profiles on its card" {
  tab = open_tab("/")
  tab.click("Levels")
  wait(1s)
  expect tab.count(css(".level .sideways")) == 5
  card = "[aria-label^='The Central Limit,']"
  upright = tab.bounding_boxes(css("{card} .upright circle"))
  sideways = tab.bounding_boxes(css("{card} .sideways circle"))
  expect counts_by(upright, box => box.x) == [2, 4, 5, 6, 5, 4, 2]
  expect counts_by(sideways, box => box.y) == [2, 5, 7, 7, 5, 2]
  picture = tab.bounding_box(css("{card} .profiles"))
  for bead in sideways {
    expect upright.all(other => other.x + other.width < bead.x)
    expect bead.x + bead.width < picture.x + picture.width and bead.y > picture.y
  }
}

fn middle_y(box: BoundingBox) -> F64 { box.y + box.height / 2.0 }

test "each row's count is beside the row that has that many beads" {
  tab = open_tab("/?level=finale")
  tab.click(cluster(1))
  wait(300ms)
  beads = tab.bounding_boxes(css(".cluster .marble"))
  numbers = tab.texts(css(".row-counts text"))
  for i, label in tab.bounding_boxes(css(".row-counts text")) {
    beside = beads.count(
      bead => (middle_y(bead) - middle_y(label)).abs() < 2.0
        and 0.0 < label.x - bead.x < 5.5 * bead.width
    )
    expect "{beside}" == numbers[i]
  }

  expect numbers.sum(number => number.to_int() else 0) == beads.size
}

// The workshop's puzzles have five, seven and eight clusters. Two turns are enough, since the other
// two take up the same room.
test "where the frame tips, nothing in the tray overlaps or sticks out, at any turn or size" {
  set_time_limit(120s)
  level = each(
    "tipping",
    "stairs",
    "valley",
    "both",
    "finale",
    "curve-3353124-tips-2",
    "curve-5551555-tips-0",
    "curve-4555555-tips-27",
  )
  tab = open_still_tab("/?level={level}")
  expect tab.count(css(".row-counts")) == tab.count(css(".cluster"))
  for _ in 0..2 {
    for (width, height) in [(320, 568), (390, 800), (800, 380), (1280, 680)] {
      tab.resize(width, height)
      tray = tab.bounding_box(css("#tray > rect"))
      boxes = tab.bounding_boxes(css("#tray text, .cluster .marble"))
      for i, box in boxes {
        expect not boxes[..i].any(other => other.overlaps(box))
        expect tray.x < box.x and box.x + box.width < tray.x + tray.width
        expect tray.y < box.y and box.y + box.height < tray.y + tray.height
      }
    }

    for number in 1..=tab.count(css(".cluster")) { tab.press_in(cluster(number), "r") }
  }
}
