// Makes a puzzle backward from one of its answers, so that it's known to have one.
import ./board { Board, Frame, Place }
import ./cluster { Bead, Cell, Cluster, Color, Pose, Turn, after_turning }
import ./pour { Bin }
import ./puzzle { Puzzle }
import ./search
import ./way { Way, way_of }

// `answer` is there for hints, and has no part in judging a win. `wins` has a board for each way
// that there is to collect, so a workshop puzzle has none.
pub type Design {
  pub readonly puzzle: Puzzle,
  pub readonly answer: Board,
  pub readonly wins: List<Board> = [],
}
  // Every level has a Design, so nobody is given a puzzle that can't be won.
  claim @puzzle.is_solved_by(@answer)
  // Every way that's counted can be won, and none is counted twice.
  claim every win in @wins { @puzzle.is_solved_by(win) }
  claim every later in 0..@wins.size {
    every earlier in 0..later { way_of(@wins[earlier]) != way_of(@wins[later]) }
  }

pub fn Design.has_ways(self) -> Bool { not @wins.is_empty() }

pub fn Design.has_unfound(self, found: [Way]) -> Bool {
  @wins.any(win => not found.has(way_of(win)))
}

// This is too slow for a page, so it's for the levels, which are made as the site is built.
pub fn Design.list_ways(edit self) {
  while search.finish(@puzzle, @puzzle.empty_board(), avoided: @wins.map(win => way_of(win)))
      is some(win) {
    @wins.push(win)
  }
}

// Each group of cells becomes a cluster. A group that's outside the frame becomes a spare one.
// Returns none if the groups overlap, stick out of the frame or don't pour into the bins.
pub fn from_answer(
  frame: Frame,
  groups: [List<Cell>],
  bins: List<Bin>,
  side_bins: List<Bin>?,
) -> Design? {
  claim if result is some(made) {
    made.puzzle.frame == frame and made.puzzle.bins == bins and made.puzzle.side_bins == side_bins
  }

  claim if result is some(made) { made.wins.is_empty() }

  filled = groups.flat_map(group => group)
  var clusters = List<Cluster>(), places = List<Place>()
  for index, group in groups {
    beads =
      group.map(cell => Bead { cell, color: color_asked_for(cell, filled, bins) else tint(index) })
    (upright, pose) = cluster.glue(beads)
    twist = twists[index % twists.size]
    clusters.push(cluster.glue(upright.turned(twist)).0)
    is_spare = not frame.holds(pose.pivot)
    places.push(
      if is_spare { :tray(0) } else { :frame(Pose { ..pose, turn: after_turning(0, -twist) }) }
    )
  }

  checked(Puzzle { frame, clusters, bins, side_bins }, places)
}

fn checked(take puzzle: Puzzle, places: [Place]) -> Design? {
  var answer = puzzle.empty_board()
  answer.restore(places)
  if answer.places() != places or not puzzle.is_won_by(answer.beads()) { return none }
  Design { puzzle, answer }
}

// Clusters are dealt at these turns from the answer's, so that the tray doesn't give it away.
const twists: List<Turn> = [1, 2, 3, 0, 3, 1, 2]

// The color of the slot that a bead in this cell would land in, if the slot has one.
fn color_asked_for(cell: Cell, filled: [Cell], bins: [Bin]) -> Color? {
  level = filled.count(other => other.x == cell.x and other.y > cell.y)
  bin = try bins.get(cell.x)
  try bin.slots.get(level)
}

// Where the bins take any color, each cluster has one of its own, to tell it from its neighbors.
fn tint(index: Size) -> Color {
  tints = [Color.coral, :sky, :amber, :jade, :violet, :rose, :lime, :pearl]
  tints[index % tints.size]
}
