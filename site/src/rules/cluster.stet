// Beads, and the rigid clusters that they're glued into. Everywhere in the rules, x counts columns
// to the right and y counts rows downward.

pub type Color = coral | amber | lime | jade | sky | violet | rose | pearl

pub data Cell { x: Int, y: Int }
pub data Bead { cell: Cell, color: Color }

// A number of quarter turns clockwise.
pub type Turn = Int where 0 <= it < 4

pub const all_turns: List<Turn> = [0, 1, 2, 3]

pub fn after_turning(turn: Turn, quarters: Int) -> Turn { (turn + quarters).floor_mod(4) }

// Where a cluster's pivot is, and how far the cluster is turned about it.
pub data Pose { pivot: Cell, turn: Turn }

// Returns the cell of a bead that's at `offset` from the pivot while its cluster is unturned.
pub fn Pose.locate(self, offset: Cell) -> Cell {
  (across, down) = match @turn {
    0 => (offset.x, offset.y)
    1 => (-offset.y, offset.x)
    2 => (-offset.x, -offset.y)
    else => (offset.y, -offset.x)
  }

  Cell { x: @pivot.x + across, y: @pivot.y + down }
}

pub fn Cell.distance_squared(self, other: Cell) -> Int {
  (@x - other.x) * (@x - other.x) + (@y - other.y) * (@y - other.y)
}

// Twice the area of a triangle. Its sign changes if the triangle is mirrored.
spec fn signed_area(a: Cell, b: Cell, c: Cell) -> Int {
  (b.x - a.x) * (c.y - a.y) - (b.y - a.y) * (c.x - a.x)
}

// No pose stretches a cluster or turns it into its mirror image.
pub proof fn clusters_are_rigid(pose: Pose, a: Cell, b: Cell, c: Cell) {
  claim pose.locate(a).distance_squared(pose.locate(b)) == a.distance_squared(b)
  claim signed_area(pose.locate(a), pose.locate(b), pose.locate(c)) == signed_area(a, b, c)
}

pub spec fn are_in_separate_cells(beads: [Bead]) -> Bool {
  every later in 0..beads.size {
    every earlier in 0..later { beads[earlier].cell != beads[later].cell }
  }
}

// Each bead's cell is its offset from the pivot.
pub type Cluster { pub readonly beads: List<Bead> }
  claim are_in_separate_cells(@beads)
  // The pivot is a bead, so it's in the frame whenever the cluster is.
  claim any bead in @beads { bead.cell == Cell { x: 0, y: 0 } }

// Glues beads together. The one nearest to their middle becomes the pivot, so that the cluster
// turns on the spot. Returns the cluster, and the pose that puts its beads back where they were.
pub fn glue(beads: [Bead]) -> (Cluster, Pose) {
  claim result.0.posed(result.1) == beads

  middle = beads.min_by(bead => beads.sum(other => other.cell.distance_squared(bead.cell)))
    else panic("a cluster needs a bead")
  pivot = middle.cell
  var glued = List<Bead>()
  for bead in beads {
    offset = Cell { x: bead.cell.x - pivot.x, y: bead.cell.y - pivot.y }
    if glued.any(other => other.cell == offset) { panic("two beads are in one cell") }
    glued.push(Bead { cell: offset, color: bead.color })
  }

  (Cluster { beads: glued }, Pose { pivot, turn: 0 })
}

pub fn Cluster.posed(self, pose: Pose) -> List<Bead> {
  claim result.size == @beads.size
  claim every i, bead in @beads {
    result[i].cell == pose.locate(bead.cell) and result[i].color == bead.color
  }

  claim are_in_separate_cells(result)

  @beads.map(bead => Bead { cell: pose.locate(bead.cell), color: bead.color })
}

// The beads at this turn, with the pivot at the origin.
pub fn Cluster.turned(self, turn: Turn) -> List<Bead> {
  @posed(Pose { pivot: Cell { x: 0, y: 0 }, turn })
}

// The first and last columns and rows that some beads are in.
pub data Bounds { left: Int, right: Int, top: Int, bottom: Int }

pub fn Cluster.bounds(self, turn: Turn) -> Bounds {
  // The pivot is a bead, so the origin is always within the bounds.
  var bounds = Bounds { left: 0, right: 0, top: 0, bottom: 0 }
  for bead in @turned(turn) {
    bounds.left = min(bounds.left, bead.cell.x)
    bounds.right = max(bounds.right, bead.cell.x)
    bounds.top = min(bounds.top, bead.cell.y)
    bounds.bottom = max(bounds.bottom, bead.cell.y)
  }

  bounds
}

// How many beads the cluster has in each of its columns at this turn, from left to right.
pub fn Cluster.column_counts(self, turn: Turn) -> List<Int> {
  bounds = @bounds(turn)
  var counts = List.filled(bounds.right - bounds.left + 1, 0)
  for bead in @turned(turn) { counts[bead.cell.x - bounds.left] += 1 }
  counts
}

// How many it has in each of its rows, from the top down. Turning back makes those its columns.
pub fn Cluster.row_counts(self, turn: Turn) -> List<Int> { @column_counts(after_turning(turn, -1)) }

// Each pair of beads that are side by side, and so have glue between them.
pub fn joints(beads: [Bead]) -> List<(Cell, Cell)> {
  var found = List<(Cell, Cell)>()
  for i, bead in beads {
    for other in beads[..i] {
      if bead.cell.distance_squared(other.cell) == 1 { found.push((other.cell, bead.cell)) }
    }
  }

  found
}
