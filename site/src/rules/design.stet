// Makes a puzzle backward from one of its answers, so that it's known to have one.
import ./board { Frame, Place }
import ./cluster { Bead, Cell, Cluster, Color, Pose, Turn, after_turning, all_turns }
import ./pour { Bin }
import ./puzzle { Puzzle }

// `answer` has a place for each cluster. It's there for hints, and has no part in judging a win.
pub data Design { puzzle: Puzzle, answer: List<Place> }

// Each group of cells becomes a cluster. A group that's outside the frame becomes a spare one.
pub fn from_answer(
  frame: Frame,
  groups: [List<Cell>],
  bins: List<Bin>,
  side_bins: List<Bin>?,
) -> Design {
  filled = groups.flat_map(group => group)
  var clusters = List<Cluster>(), answer = List<Place>()
  for index, group in groups {
    beads =
      group.map(cell => Bead { cell, color: color_asked_for(cell, filled, bins) else tint(index) })
    (upright, pose) = cluster.glue(beads)
    twist = twists[index % twists.size]
    clusters.push(cluster.glue(upright.turned(twist)).0)
    is_spare = not frame.holds(pose.pivot)
    answer.push(
      if is_spare { :tray(0) } else { :frame(Pose { ..pose, turn: after_turning(0, -twist) }) }
    )
  }

  Design { puzzle: Puzzle { frame, clusters, bins, side_bins }, answer }
}

// Clusters are dealt at these turns from the answer's, so that the tray doesn't give it away.
const twists: List<Turn> = [1, 2, 3, 0, 3, 1, 2]

// The color of the slot that a bead in this cell would land in, if the slot has one.
fn color_asked_for(cell: Cell, filled: [Cell], bins: [Bin]) -> Color? {
  level = filled.count(other => other.x == cell.x and other.y > cell.y)
  bin = try bins.get(cell.x)
  try bin.slots.get(level)
}

// Where the bins take any color, each cluster has one of its own, to tell it from its neighbors.
fn tint(index: Size) -> Color {
  tints = [Color.coral, :sky, :amber, :jade, :violet, :rose, :lime, :pearl]
  tints[index % tints.size]
}

// Whether every quarter turn changes how many beads are over each bin. A square isn't crooked, and
// nor is a straight line.
pub fn is_crooked(cluster: Cluster) -> Bool {
  all_turns.all(turn => {
    counts = cluster.column_counts(turn)
    counts.size > 1 and counts != cluster.column_counts(after_turning(turn, 1))
  })
}
