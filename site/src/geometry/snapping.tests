import ../rules/board { Frame }
import ../rules/helpers { at, scattered }
import ../rules/levels
import ../rules/sketch { cluster_from }

// The tee's pivot is the middle of its bar.
fn tee_in(width: Size, height: Size) -> Board {
  var board = Board(Frame { width, height }, [cluster_from("ooo\n.o.")])
  expect board.move(0, at(1, 0))
  board
}

test "a cluster that's turned against the edge slides in from it" {
  expect after_turn(tee_in(3, 3), 0, 1) == at(1, 1, turn: 1)
  expect after_turn(tee_in(3, 3), 0, -1) == at(1, 1, turn: 3)
}

test "a cluster that has no room to turn goes to the tray, turned" {
  expect after_turn(tee_in(3, 2), 0, 1) == :tray(1)
}

test "a drop slides a cell at most" {
  expect after_drop(tee_in(5, 5), 0, 0, Point { x: 0.5, y: 2.5 }) == at(1, 2)
  expect after_drop(tee_in(5, 5), 0, 0, Point { x: 0.1, y: 2.5 }) is none
  expect after_drop(tee_in(5, 5), 0, 2, Point { x: -0.5, y: 2.5 }) == Place.tray(2)
}

// Each pose at this turn that has room.
fn rooms(board: Board, index: Size, turn: Turn) -> List<Pose> {
  width = board.frame.width
  List
    .filled_by(width * board.frame.height, at => Cell { x: at % width, y: at / width })
    .map(pivot => Pose { pivot, turn })
    .filter(pose => board.has_room(index, pose))
}

test "a cluster that's turned slides to the nearest room, if that's within a knight's move" {
  for level in levels.all {
    for seed in 0..10 {
      board = scattered(level.design.puzzle, seed)
      for index, piece in board.pieces {
        :frame(from) = piece.place else continue
        near = rooms(board, index, (from.turn + 1) % 4)
          .map(pose => pose.pivot.distance_squared(from.pivot))
          .filter(distance => distance <= 5)
        match after_turn(board, index, 1) {
          :frame(to) => expect to.pivot.distance_squared(from.pivot) == near.min()
          :tray(_) => expect near.is_empty()
        }
      }
    }
  }
}

test "a drop without room is refused over the frame, and goes to the tray past any of its sides" {
  board = tee_in(3, 2)
  for (x, y) in [(0.1, 0.1), (2.9, 0.1), (0.1, 1.9), (2.9, 1.9)] {
    expect after_drop(board, 0, 1, Point { x, y }) is none
  }

  for (x, y) in [(-0.1, 1.0), (3.1, 1.0), (1.5, -0.1), (1.5, 2.1)] {
    expect after_drop(board, 0, 1, Point { x, y }) == Place.tray(1)
  }
}
