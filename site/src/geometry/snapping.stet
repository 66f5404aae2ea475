// Where a cluster goes when it's let go or turned. These only propose a place: the board decides.
import ../rules/board { Board, Place }
import ../rules/cluster { Cell, Pose, Turn }
import ./layout { Point, middle_of }

// How far, in cells, a cluster may slide from where it's let go, or from where it's turned.
const drop_reach = 1.1
const turn_reach = 2.3

// The pose with room whose pivot is nearest to a point of the frame, if there's one within reach.
fn nearest_room(board: Board, index: Size, turn: Turn, pivot: Point, reach: F64) -> Pose? {
  claim if result is some(pose) { pose.turn == turn and board.has_room(index, pose) }

  var nearest: Pose? = none, shortest = reach
  for y in 0..board.frame.height {
    for x in 0..board.frame.width {
      pose = Pose { pivot: Cell { x, y }, turn }
      distance = middle_of(pose.pivot).distance_to(pivot)
      if distance < shortest and board.has_room(index, pose) {
        (nearest, shortest) = (pose, distance)
      }
    }
  }

  nearest
}

// A cluster that's let go away from the frame goes to the tray. Returns none if it's over the frame
// and there's no room for it there.
pub fn after_drop(board: Board, index: Size, turn: Turn, pivot: Point) -> Place? {
  claim if result is some(place) { place.turn() == turn }
  claim if result is some(:frame(pose)) { board.has_room(index, pose) }

  if nearest_room(board, index, turn, pivot, drop_reach) is some(pose) { return :frame(pose) }
  is_over_frame =
    0.0 <= pivot.x <= F64(board.frame.width) and 0.0 <= pivot.y <= F64(board.frame.height)
  if is_over_frame { none } else { :tray(turn) }
}

// A cluster that has no room to turn goes to the tray, so that every turn can still be reached.
pub fn after_turn(board: Board, index: Size, quarters: Int) -> Place {
  // A turn is never refused, and never takes a cluster out of the tray.
  claim result.turn() == (board.pieces[index].place.turn() + quarters).floor_mod(4)
  claim if result is :frame(pose) {
    board.pieces[index].is_in_frame() and board.has_room(index, pose)
  }

  place = board.pieces[index].place
  turn = cluster.after_turning(place.turn(), quarters)
  :frame(pose) = place else return :tray(turn)
  room = nearest_room(board, index, turn, middle_of(pose.pivot), turn_reach) else return :tray(turn)
  :frame(room)
}

// Where the keys pick a cluster up: where it is, or for one in the tray, the top left corner.
pub fn first_pose(board: Board, index: Size) -> Pose {
  match board.pieces[index].place {
    :frame(pose) => pose
    :tray(turn) => inside_frame(board, index, Pose { pivot: Cell { x: 0, y: 0 }, turn })
  }
}

// Slides a pose in from any edge of the frame that it sticks out of.
pub fn inside_frame(board: Board, index: Size, pose: Pose) -> Pose {
  bounds = board.pieces[index].cluster.bounds(pose.turn)
  x = pose.pivot.x.clamp(-bounds.left, board.frame.width - 1 - bounds.right)
  y = pose.pivot.y.clamp(-bounds.top, board.frame.height - 1 - bounds.bottom)
  Pose { ..pose, pivot: Cell { x, y } }
}
