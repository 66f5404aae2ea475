import ./board { Board, Place }
import ./cluster { Cell, Cluster }
import ./design { Design }
import ./puzzle { Puzzle }

// The board with each cluster at its place, all of which have to have room.
pub fn arranged(puzzle: Puzzle, places: [Place]) -> Board {
  var board = puzzle.empty_board()
  for index, place in places { expect board.move(index, place) }
  board
}

pub fn is_in_one_piece(cluster: Cluster) -> Bool {
  var reached: List<Cell> = [cluster.beads[0].cell]
  for _ in cluster.beads {
    for bead in cluster.beads {
      touches =
        reached.any(cell => (cell.x - bead.cell.x).abs() + (cell.y - bead.cell.y).abs() == 1)
      if touches and not reached.has(bead.cell) { reached.push(bead.cell) }
    }
  }

  reached.size == cluster.beads.size
}

// What has to be true of every puzzle that someone is given.
pub fn expect_fair(dealt: Design) {
  expect dealt.puzzle.is_won_by(arranged(dealt.puzzle, dealt.answer).beads())
  expect dealt.puzzle.clusters.all(
    cluster => design.is_crooked(cluster) and is_in_one_piece(cluster)
  )
}
