// Cuts crooked clusters that pour into a given curve, by placing shapes at random from the left and
// starting over whenever none fits.
import random { Rng }
import ./board { Frame }
import ./cluster { Cell }
import ./sketch

// The tray has no room for more.
pub const max_clusters = 8

const attempts = 1500

// A shape at one turn, with its top left corner at the origin.
data Shape { cells: List<Cell>, counts: List<Int>, height: Int }

// Shared links depend on the order of these, so a change here changes the puzzles that they open.
const pictures: List<Text> = [
  "ooo\no..", "ooo\n..o", "ooo\n.o.", "oo.\n.oo", ".oo\noo.",
  "ooo\noo.", "ooo\n.oo", "ooo\no.o", "ooo\n.o.\n.o.",
  ".oo\noo.\n.o.", "oo.\n.oo\n.o.", "oo.\n.o.\n.oo", ".oo\n.o.\noo.",
  "oooo\no...", "oooo\n...o", "oooo\n.o..", "oooo\n..o.", "ooo.\n..oo", ".ooo\noo..",
]

const shapes: List<Shape> = pictures.flat_map(picture => turns_of(picture))

// Many shapes have the same counts, and this has just the first of each.
const unlike_shapes: List<Shape> =
  shapes.filter(shape => shapes.first_where(other => other.counts == shape.counts) == shape)

fn turns_of(picture: Str) -> List<Shape> {
  glued = sketch.cluster_from(picture)
  cluster.all_turns.map(turn => {
    bounds = glued.bounds(turn)
    Shape {
      cells: shifted(glued.turned(turn).map(bead => bead.cell), -bounds.left, -bounds.top),
      counts: glued.column_counts(turn),
      height: bounds.bottom - bounds.top + 1,
    }
  })
}

fn shifted(cells: [Cell], right: Int, down: Int) -> List<Cell> {
  cells.map(cell => Cell { x: cell.x + right, y: cell.y + down })
}

// Whether some shapes' columns add up to these heights, leaving their rows aside. If not, no seed
// can cut the curve, and this finds that out far sooner than `cut` does.
pub fn can_add_up(heights: [Int]) -> Bool {
  first = heights.find_where(height => height > 0) else return true
  for shape in unlike_shapes {
    if not is_wanted(shape, heights[first..]) { continue }
    var rest: List<Int> = heights[first..]
    for column, count in shape.counts { rest[column] -= count }
    if can_add_up(rest) { return true }
  }

  false
}

// Returns each cluster's cells in the frame, or none if no way was found.
pub fn cut(frame: Frame, heights: [Int], seed: Int) -> List<List<Cell>>? {
  var rng = random.new(seed)
  for _ in 0..attempts {
    var groups = try_cutting(frame, heights, edit rng) else continue

    // Otherwise the tray would have them in order from left to right.
    rng.shuffle(edit groups)
    return groups
  }

  none
}

fn try_cutting(frame: Frame, heights: [Int], edit rng: Rng) -> List<List<Cell>>? {
  var needs: List<Int> = heights, taken = List.filled(frame.width * frame.height, false)
  var groups = List<List<Cell>>()
  while needs.find_where(need => need > 0) is some(column) {
    if groups.size == max_clusters { return none }
    var fitting = shapes.filter(shape => is_wanted(shape, needs[column..]))
    rng.shuffle(edit fitting)
    cells = try first_with_room(fitting, column, frame, taken, edit rng)
    for cell in cells {
      needs[cell.x] -= 1
      taken[cell.y * frame.width + cell.x] = true
    }

    groups.push(cells)
  }

  groups
}

fn is_wanted(shape: Shape, needs: [Int]) -> Bool {
  if shape.counts.size > needs.size { return false }
  for column, count in shape.counts {
    if count > needs[column] { return false }
  }

  true
}

// Each shape goes as high or as low as it can, which leaves the free cells together.
fn first_with_room(
  fitting: [Shape],
  column: Size,
  frame: Frame,
  taken: [Bool],
  edit rng: Rng,
) -> List<Cell>? {
  is_from_top = rng.below(2) == 0
  for shape in fitting {
    lowest = frame.height - shape.height
    for step in 0..=lowest {
      row = if is_from_top { step } else { lowest - step }
      if shape.cells.all(cell => not taken[(cell.y + row) * frame.width + cell.x + column]) {
        return shifted(shape.cells, column, row)
      }
    }
  }

  none
}
