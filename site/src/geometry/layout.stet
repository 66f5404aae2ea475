// Where everything is on the stage. Lengths are in cells, so a bead is about 1 wide.
import math
import ../rules/board { Frame, Place }
import ../rules/cluster { Cell, Cluster, Turn }
import ../rules/puzzle { Puzzle }

pub data Point { x: F64, y: F64 }

pub fn Point.plus(self, other: Point) -> Point { Point { x: @x + other.x, y: @y + other.y } }

pub fn Point.minus(self, other: Point) -> Point { Point { x: @x - other.x, y: @y - other.y } }

pub fn Point.times(self, factor: F64) -> Point { Point { x: @x * factor, y: @y * factor } }

pub fn Point.distance_to(self, other: Point) -> F64 { (@x - other.x).hypot(@y - other.y) }

// The point after a clockwise turn about the origin.
pub fn Point.rotated(self, degrees: F64) -> Point {
  radians = degrees * math.tau / 360.0
  Point { x: @x * radians.cos() - @y * radians.sin(), y: @x * radians.sin() + @y * radians.cos() }
}

pub data Area { corner: Point, width: F64, height: F64 }

// The machine is the frame and its bins. Its own lengths are from the frame's top left corner.
const margin = 0.6
const chute = 0.65
const label_room = 0.9

// Beads that rest on each other are closer than the rows of the frame.
pub const bead_pitch = 0.86

pub fn middle_of(cell: Cell) -> Point { Point { x: F64(cell.x) + 0.5, y: F64(cell.y) + 0.5 } }

pub fn bin_mouth(frame: Frame) -> F64 { F64(frame.height) + chute }

// A bin is as deep as the frame is tall, so even a full column can't overflow it.
pub fn bin_floor(frame: Frame) -> F64 { bin_mouth(frame) + F64(frame.height) * bead_pitch + 0.15 }

// The middle of a bead that has landed with `level` others under it.
pub fn resting_point(frame: Frame, column: Int, level: Int) -> Point {
  Point { x: F64(column) + 0.5, y: bin_floor(frame) - F64(level) * bead_pitch - 0.47 }
}

// Where the tray is, from the machine. A column is beside it too, but on a tall screen.
pub type TrayPosition = beside | above | column

pub data Layout {
  width: F64,
  height: F64,
  machine: Area,
  tray: Area,
  tray_position: TrayPosition,
  slots: List<Point>,
  // Clusters are drawn smaller while they're in the tray.
  tray_scale: F64,
}

// The tray is beside the machine on a wide screen. On a tall one it's above, unless it can stand in
// a column beside the machine with nothing drawn smaller.
pub fn arrange(puzzle: Puzzle, is_tall: Bool) -> Layout {
  (width, height) = machine_size(puzzle)
  (count, has_row_counts) = (puzzle.clusters.size, puzzle.side_bins is not none)
  if not is_tall {
    return with_tray_beside(width, height, count, has_row_counts)
  }

  above = with_tray_above(width, height, count, has_row_counts)
  column = with_tray_in_a_column(width, height, puzzle.clusters)

  // The column is never the taller of the two, so one that's no wider is scaled up at least as
  // much.
  is_better =
    not has_row_counts and column.width <= above.width and column.tray_scale >= above.tray_scale
  if is_better { column } else { above }
}

// A label takes more room when its bin is lying down, as each is at some time if the frame tips.
fn machine_size(puzzle: Puzzle) -> (F64, F64) {
  height = margin + bin_floor(puzzle.frame) + label_room
  if puzzle.side_bins is none { return (F64(puzzle.frame.width) + 2.0 * margin, height) }
  (margin + bin_floor(puzzle.frame.on_its_side()) + label_room + 0.4, height + 0.4)
}

fn with_tray_beside(width: F64, height: F64, count: Size, has_row_counts: Bool) -> Layout {
  across = if count <= 3 { 1 } else { 2 }
  down = F64(count.ceil_div(across))
  slot_height = min(4.1, (height - 0.6) / down)
  tray = Area {
    corner: Point { x: 0.1, y: 0.3 },
    width: (if has_row_counts { 3.8 } else { 3.4 }) * F64(across),
    height: slot_height * down,
  }

  machine = Area { corner: Point { x: tray.width + 0.6, y: 0.0 }, width, height }
  Layout {
    width: machine.corner.x + width,
    height,
    machine,
    tray,
    tray_position: :beside,
    slots: slots_in(tray, count, across, has_row_counts),
    tray_scale: min(0.7, (slot_height - 0.9) / 4.0),
  }
}

fn with_tray_above(width: F64, height: F64, count: Size, has_row_counts: Bool) -> Layout {
  most_across = if has_row_counts { 4 } else { 5 }
  across = if count <= most_across { count } else { count.ceil_div(2) }
  whole_width = max(width, 11.8)

  // A wide machine is drawn small on a phone, so its tray is enlarged to stay easy to press.
  tray_scale = whole_width * 0.045
  tray = Area {
    corner: Point { x: 0.3, y: 0.1 },
    width: whole_width - 0.6,
    height: (4.0 * tray_scale + 0.8) * F64(count.ceil_div(across)),
  }

  corner = Point { x: (whole_width - width) / 2.0, y: tray.height + 0.2 }
  Layout {
    width: whole_width,
    height: corner.y + height,
    machine: Area { corner, width, height },
    tray,
    tray_position: :above,
    slots: slots_in(tray, count, across, has_row_counts),
    tray_scale,
  }
}

// Each cluster has as much of the machine's height as it needs at any turn, with its counts.
fn with_tray_in_a_column(width: F64, height: F64, clusters: [Cluster]) -> Layout {
  tray = Area { corner: Point { x: 0.0, y: 0.3 }, width: 3.5, height: height - 0.4 }
  spans = clusters.map(
    cluster => F64(max(cluster.column_counts(0).size, cluster.row_counts(0).size)) + 0.5
  )
  gap = 0.55
  tray_scale = (tray.height - gap * F64(spans.size)) / spans.sum()
  var slots = List<Point>(), top = tray.corner.y
  for span in spans {
    room = span * tray_scale + gap
    slots.push(Point { x: tray.width / 2.0, y: top + room / 2.0 - 0.26 })
    top += room
  }

  Layout {
    width: tray.width + width,
    height,
    machine: Area { corner: Point { x: tray.width, y: 0.0 }, width, height },
    tray,
    tray_position: :column,
    slots,
    tray_scale: min(tray_scale, 0.8),
  }
}

// The middle of each cluster's place in the tray. It's a little high, to leave room for its counts,
// and a little to the left if its rows have counts too.
fn slots_in(tray: Area, count: Size, across: Size, has_row_counts: Bool) -> List<Point> {
  width = tray.width / F64(across)
  height = tray.height / F64(count.ceil_div(across))
  List.filled_by(count, index => {
    x = (F64(index % across) + 0.5) * width - (if has_row_counts { 0.2 } else { 0.0 })
    y = (F64(index / across) + 0.5) * height - 0.22
    tray.corner.plus(Point { x, y })
  })
}

// The frame's top left corner on the stage.
pub fn Layout.origin(self) -> Point { @machine.corner.plus(Point { x: margin, y: margin }) }

// The SVG transform that puts the machine on the stage, tipped clockwise about its middle. It
// shrinks enough to stay in its own area.
pub fn Layout.machine_transform(self, degrees: F64) -> Text {
  half = Point { x: @machine.width / 2.0, y: @machine.height / 2.0 }
  reach = Point { x: half.x, y: -half.y }.rotated(degrees).x
  drop = half.rotated(degrees).y
  scale = min(half.x / reach, half.y / drop)
  middle = @machine.corner.plus(half)
  tip = "translate({middle.x} {middle.y}) rotate({degrees}) scale({scale})"
  "{tip} translate({margin - half.x} {margin - half.y})"
}

// The point of the stage that's at a pixel of its element, in which it's scaled to fit and
// centered.
pub fn Layout.point_at(self, pixel: Point, box_width: F64, box_height: F64) -> Point {
  scale = min(box_width / @width, box_height / @height)
  from_middle = pixel.minus(Point { x: box_width / 2.0, y: box_height / 2.0 })
  from_middle.times(1.0 / scale).plus(Point { x: @width / 2.0, y: @height / 2.0 })
}

// How a cluster is drawn: where its pivot is on the stage, and at what turn and size.
pub data Stance { pivot: Point, turn: Turn, scale: F64 = 1.0 }

pub fn Layout.stance(self, index: Size, cluster: Cluster, place: Place) -> Stance {
  match place {
    :frame(pose) => Stance { pivot: @origin().plus(middle_of(pose.pivot)), turn: pose.turn }
    :tray(turn) => {
      bounds = cluster.bounds(turn)
      middle = Point {
        x: F64(bounds.left + bounds.right) / 2.0,
        y: F64(bounds.top + bounds.bottom) / 2.0,
      }

      Stance { pivot: @slots[index].minus(middle.times(@tray_scale)), turn, scale: @tray_scale }
    }
  }
}
