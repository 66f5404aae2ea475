import ./helpers { at }
import ./sketch { cluster_from }

// The hook's pivot is the middle of its upright, and the tee's is the middle of its bar.
fn small_board() -> Board {
  Board(Frame { width: 4, height: 3 }, [cluster_from("o.\no.\noo"), cluster_from("ooo\n.o.")])
}

test "a cluster can't stick out of any side of the frame" {
  var board = small_board()
  for place in [at(-1, 1), at(3, 1), at(0, 0), at(0, 2)] { expect not board.move(0, place) }
  expect board.beads().is_empty()
  expect board.move(0, at(0, 1)) and board.move(0, at(2, 1))
}

test "clusters can interlock, but not overlap" {
  var board = small_board()
  expect board.move(0, at(0, 1))
  expect not board.move(1, at(1, 0))
  expect board.move(1, at(2, 1))
  expect board.beads().size == 8
}

test "a cluster isn't in its own way" {
  var board = small_board()
  expect board.move(1, at(1, 1)) and board.move(1, at(1, 1, turn: 1))
}

test "clearing empties the frame, and keeps each cluster's turn" {
  var board = small_board()
  board.move(0, at(1, 1, turn: 3))
  board.clear()
  expect board.places() == [Place.tray(3), Place.tray(0)]
}

type Near = Int where -1 <= it <= 4
data Attempt { is_hook: Bool, x: Near, y: Near, turn: Turn }

test "no run of moves loses a bead or puts two in a cell" (attempts: List<Attempt>) {
  var board = small_board()
  for attempt in attempts {
    board.move(if attempt.is_hook { 0 } else { 1 }, at(attempt.x, attempt.y, turn: attempt.turn))
    cells = Set.of(board.beads().map(bead => bead.cell))
    expect cells.size == 4 * board.pieces.count(piece => piece.is_in_frame())
  }
}

test "saved places that overlap or are far outside the frame are left out" {
  var board = small_board()
  board.restore([at(0, 1), at(1, 0)])
  expect board.places() == [at(0, 1), Place.tray(0)]
  board.restore([at(Int.max_value(), 0), at(2, 1)])
  expect board.places() == [at(0, 1), at(2, 1)]
}

test "any arrangement comes back from its saved places" (attempts: List<Attempt>) {
  var board = small_board(), reopened = small_board()
  for attempt in attempts {
    index = if attempt.is_hook { 0 } else { 1 }
    is_moved = board.move(index, at(attempt.x, attempt.y, turn: attempt.turn))
    if not is_moved { board.move(index, :tray(attempt.turn)) }
  }

  reopened.restore(board.places())
  expect reopened == board
}

test "saved places for another number of clusters are passed over" {
  var board = small_board()
  board.restore([at(0, 1)])
  board.restore([at(0, 1), at(2, 1), Place.tray(1)])
  expect board == small_board()
}
