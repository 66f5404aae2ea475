import ../rules/board { Frame }
import ../rules/sketch { cluster_from }

// The tee's pivot is the middle of its bar.
fn tee_in(width: Size, height: Size) -> Board {
  var board = Board(Frame { width, height }, [cluster_from("ooo\n.o.")])
  expect board.move(0, at(1, 0, 0))
  board
}

fn at(x: Int, y: Int, turn: Turn) -> Place { :frame(Pose { pivot: Cell { x, y }, turn }) }

test "a cluster that's turned against the edge slides in from it" {
  expect after_turn(tee_in(3, 3), 0, 1) == at(1, 1, 1)
  expect after_turn(tee_in(3, 3), 0, -1) == at(1, 1, 3)
}

test "a cluster that has no room to turn goes to the tray, turned" {
  expect after_turn(tee_in(3, 2), 0, 1) == :tray(1)
}

test "a drop slides a cell at most" {
  expect after_drop(tee_in(5, 5), 0, 0, Point { x: 0.5, y: 2.5 }) == at(1, 2, 0)
  expect after_drop(tee_in(5, 5), 0, 0, Point { x: 0.1, y: 2.5 }) is none
  expect after_drop(tee_in(5, 5), 0, 2, Point { x: -0.5, y: 2.5 }) == Place.tray(2)
}
