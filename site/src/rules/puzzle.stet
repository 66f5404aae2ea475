// A puzzle, and the one test of whether it has been won.
import ./board { Board, Frame, Place }
import ./cluster { Bead, Cluster }
import ./pour { Bin, fills, gives, tipped }

// The frame is poured upright. In some puzzles the same arrangement is also poured sideways.
pub type Direction = upright | sideways

pub data Puzzle {
  frame: Frame,
  clusters: List<Cluster>,
  bins: List<Bin>,
  side_bins: List<Bin>? = none,
}
  // There's a bin below every column, so no bead can fall where it isn't counted.
  where bins.size == frame.width and (side_bins is none or side_bins?.size == frame.height)

// Whether a board is an arrangement of this puzzle's own clusters, in its own frame.
pub spec fn Puzzle.owns(self, board: Board) -> Bool {
  board.frame == @frame
    and board.pieces.size == @clusters.size
    and every index, piece in board.pieces { piece.cluster == @clusters[index] }
}

pub fn Puzzle.empty_board(self) -> Board {
  claim @owns(result)
  claim every piece in result.pieces { piece.place == :tray(0) }

  Board(@frame, @clusters)
}

// The board with its clusters at places that were saved.
pub fn Puzzle.board_at(self, places: [Place]) -> Board {
  claim @owns(result)
  claim every saved: Board {
    if @owns(saved) and saved.places() == places { result == saved }
  }

  var board = @empty_board()
  board.restore(places)
  board
}

pub fn Puzzle.is_won_by(self, beads: [Bead]) -> Bool {
  // Any arrangement that gives the profiles wins, and no other does.
  claim result
    == (gives(beads, @bins)
      and (if @side_bins is some(side_bins) { gives(tipped(beads, @frame), side_bins) }))

  // Nobody wins with a bin that's a bead short or a bead over, whichever way it's poured.
  claim if result {
    every column in 0..@frame.width {
      beads.count(bead => bead.cell.x == column) == @bins[column].slots.size
    }
  }

  claim if result and @side_bins is some(side_bins) {
    every row in 0..@frame.height {
      beads.count(bead => bead.cell.y == row) == side_bins[@frame.height - 1 - row].slots.size
    }
  }

  if not fills(beads, @bins) { return false }
  side_bins = @side_bins else return true
  fills(tipped(beads, @frame), side_bins)
}

// Whether a board wins this puzzle, with the puzzle's own clusters.
pub spec fn Puzzle.is_solved_by(self, board: Board) -> Bool {
  @owns(board) and board.beads() returns _ and @is_won_by(board.beads())
}

pub fn Puzzle.has_layers(self) -> Bool { @bins.any(bin => bin.slots.any(slot => slot is not none)) }

pub fn Puzzle.directions(self) -> List<Direction> {
  if @side_bins is none { [:upright] } else { [:upright, :sideways] }
}

// One bin after a pour. For a sideways pour, its beads' cells are those of the tipped frame.
pub data Landing { bin: Bin, stack: List<Bead>, outcome: pour.Outcome }

// Pours the beads one way, and returns what each bin gets, from left to right.
pub fn Puzzle.pour(self, beads: [Bead], direction: Direction) -> List<Landing> {
  spec loose = if direction == :upright { beads } else { tipped(beads, @frame) }
  spec asked = if direction == :upright { @bins } else { @side_bins else [] }
  claim result.size == asked.size
  claim every column, landing in result {
    landing.bin == asked[column]
      and landing.stack == pour.stack_in(loose, column)
      and landing.outcome == landing.bin.judge(landing.stack)
  }

  // No bead in the frame goes missing, whichever way it's poured, and none is counted twice.
  claim if direction == :upright {
    every bead in beads {
      if @frame.holds(bead.cell) { result[bead.cell.x].stack.has(bead) }
    }
  }

  claim if direction == :sideways and @side_bins is not none {
    every i, bead in beads {
      if @frame.holds(bead.cell) { result[@frame.height - 1 - bead.cell.y].stack.has(loose[i]) }
    }
  }

  claim if (direction == :upright or @side_bins is not none)
      and every bead in beads { @frame.holds(bead.cell) } {
    result.sum(landing => landing.stack.size) == beads.size
  }

  match direction {
    :upright => landings(beads, @bins)
    :sideways => landings(tipped(beads, @frame), @side_bins else [])
  }
}

fn landings(beads: [Bead], bins: [Bin]) -> List<Landing> {
  claim result.size == bins.size
  claim every column, landing in result {
    landing.bin == bins[column]
      and landing.stack == pour.stack_in(beads, column)
      and landing.outcome == landing.bin.judge(landing.stack)
  }

  claim result.sum(landing => landing.stack.size)
    == beads.count(bead => 0 <= bead.cell.x < bins.size)

  var landed = List<Landing>()
  for column, bin in bins {
    invariant landed.sum(landing => landing.stack.size)
      == beads.count(bead => 0 <= bead.cell.x < column)

    stack = pour.stack_in(beads, column)
    landed.push(Landing { bin, outcome: bin.judge(stack), stack })
  }

  landed
}
