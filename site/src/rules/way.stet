// What tells one way to win from another.
import ./board { Board }

// For each cluster, how many beads it drops into each upright bin.
pub data Way { drops: List<List<Int>> }

pub spec fn avoids(board: Board, avoided: [Way]) -> Bool {
  way_of(board) returns _ and not avoided.has(way_of(board))
}

pub fn way_of(board: Board) -> Way {
  claim result.drops.size == board.pieces.size
  claim every index, drops in result.drops {
    drops.size == board.frame.width and every column, count in drops {
      count == board.pieces[index].beads.count(bead => bead.cell.x == column)
    }
  }

  Way {
    drops: board.pieces.map(
      piece => List.filled_by(
        board.frame.width,
        column => piece.beads.count(bead => bead.cell.x == column),
      )
    ),
  }
}
