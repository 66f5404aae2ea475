// These read the pictures back, by where their parts are on the screen.
import test_tabs { BoundingBox, css, open_tab, wait }
import ./player { cluster, place }

with test_tabs

fn middle_x(box: BoundingBox) -> F64 { box.x + box.width / 2.0 }

test "each count in the tray is under the column that has that many beads" {
  tab = open_tab("/")
  tab.click(cluster(1))
  wait(300ms)
  beads = tab.bounding_boxes(css(".cluster .marble"))
  numbers = tab.texts(css(".counts text"))
  for i, label in tab.bounding_boxes(css(".counts text")) {
    above = beads.count(
      bead => (middle_x(bead) - middle_x(label)).abs() < 2.0
        and 0.0 < label.y - bead.y < 4.5 * bead.height
    )
    expect "{above}" == numbers[i]
  }
}

test "the curve runs just over the slots, wherever the beads are" {
  tab = open_tab("/")
  place(tab, 1, 1, 1)
  curve = tab.bounding_box(css(".curve"))
  slots = tab.bounding_boxes(css(".slot"))
  (lowest, peak) = (slots[0], slots[11])
  expect 0.0 < peak.y - curve.y < peak.height
  expect (curve.y + curve.height - lowest.y).abs() < lowest.height / 2.0
}

test "the forecast has each bead's color, in the order that they would land" {
  tab = open_tab("/")
  place(tab, 1, 3, 1)
  place(tab, 2, 3, 5)
  sky = tab.bounding_boxes(css(".forecast[data-color=sky]"))
  coral = tab.bounding_boxes(css(".forecast[data-color=coral]"))
  expect sky.size == 4 and coral.size == 5
  expect sky[0].x == coral[0].x and sky[0].y > coral[0].y
}

test "each level's card has its own heap" {
  tab = open_tab("/")
  tab.click("Levels")
  expect tab.count(css("[aria-label='Two Dice'] circle")) == 16
  expect tab.count(css("[aria-label='Snowcap'] circle[data-color=pearl]")) == 4
}
