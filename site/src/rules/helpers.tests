import random
import ./board { Board, Place }
import ./cluster { Cell, Cluster, Pose, Turn, after_turning, all_turns }
import ./design { Design }
import ./hints
import ./puzzle { Puzzle }
import ./round { Round }

// The place of a cluster whose pivot is in this cell.
pub fn at(x: Int, y: Int, turn: Turn = 0) -> Place { :frame(Pose { pivot: Cell { x, y }, turn }) }

// The board with each cluster at its place, all of which have to have room.
pub fn arranged(puzzle: Puzzle, places: [Place]) -> Board {
  var board = puzzle.empty_board()
  for index, place in places { expect board.move(index, place) }
  board
}

// Whether every quarter turn changes how many beads are over each bin. A square isn't crooked, and
// nor is a straight line.
pub fn is_crooked(cluster: Cluster) -> Bool {
  all_turns.all(turn => {
    counts = cluster.column_counts(turn)
    counts.size > 1 and counts != cluster.column_counts(after_turning(turn, 1))
  })
}

pub fn is_in_one_piece(cluster: Cluster) -> Bool {
  var reached: List<Cell> = [cluster.beads[0].cell]
  for _ in cluster.beads {
    for bead in cluster.beads {
      touches =
        reached.any(cell => (cell.x - bead.cell.x).abs() + (cell.y - bead.cell.y).abs() == 1)
      if touches and not reached.has(bead.cell) { reached.push(bead.cell) }
    }
  }

  reached.size == cluster.beads.size
}

// What has to be true of every puzzle that someone is given.
pub fn expect_fair(dealt: Design) {
  expect dealt.puzzle.is_won_by(arranged(dealt.puzzle, dealt.answer.places()).beads())
  expect dealt.puzzle.clusters.all(cluster => is_crooked(cluster) and is_in_one_piece(cluster))
}

// The board after some moves at random, which is about as muddled as a player could make it.
pub fn scattered(puzzle: Puzzle, seed: Int) -> Board {
  var rng = random.new(seed), board = puzzle.empty_board()
  for _ in 0..40 {
    pivot = Cell { x: rng.below(puzzle.frame.width), y: rng.below(puzzle.frame.height) }
    board.move(rng.below(puzzle.clusters.size), :frame(Pose { pivot, turn: rng.below(4) }))
  }

  board
}

// At worst, each cluster is taken out once and put back once.
pub fn expect_hints_win(dealt: Design, take board: Board) {
  for _ in 0..2 * board.pieces.size {
    hint = hints.for_board(dealt, board) else break
    expect board.move(hint.index, hint.place)
  }

  expect dealt.puzzle.is_won_by(board.beads())
}

// The arrangements that Undo leads back through, oldest first and ending with the one on show.
pub fn undo_all(take round: Round) -> List<List<Place>> {
  var seen: List<List<Place>> = [round.board.places()]
  while round.can_undo() {
    round.undo()
    seen.push(round.board.places())
  }

  seen.reversed()
}
