// The cluster that's being carried. The board doesn't change until it's put down, so a gesture
// that's interrupted leaves everything as it was.
import page
import ../geometry/layout { Point, Stance }
import ../geometry/snapping
import ../rules/board { Board, Place }
import ../rules/cluster { Cell, Pose, Turn }
import ./game
import ./screen

// A press that moves fewer pixels than this is a tap, which turns the cluster.
const tap_slop = 6.0

// `start` is in the window's pixels.
data Press { index: Size, pointer: Int, start: Point }

// `at` is the pointer's place on the stage, and `grip` is how far that is from the pivot.
data Drag { index: Size, pointer: Int, at: Point, grip: Point, turn: Turn }

// A cluster is dragged by a pointer, or steered over the frame a cell at a time by the keys.
type Hand = empty | pressing(Press) | dragging(Drag) | steering(index: Size, pose: Pose)

var hand = Hand.empty

// The pour and its verdict are drawn from `preview`, which then has to be the board that's judged.
tested claim game.round.phase == :arranging or @hand is :empty

// `destination` is where the cluster would go if it were put down now, or none if there's no room.
// `steered_to` is where the keys are holding it, or none if it's being dragged.
pub data Carried { index: Size, stance: Stance, destination: Place?, steered_to: Place? = none }

pub live carried: Carried? = match @hand {
  :empty | :pressing(_) => none
  :dragging(drag) => carried_by(drag, game.board, screen.stage.origin())
  :steering(index, pose) => Carried {
    index,
    stance: screen.stage.stance(index, game.board.pieces[index].cluster, :frame(pose)),
    destination: if game.board.has_room(index, pose) { some(:frame(pose)) } else { none },
    steered_to: :frame(pose),
  }
}

pub live is_steering = @hand is :steering(_, _)

// The board as it would be with the carried cluster put down, for the bins to count.
pub live preview = with_put_down(game.board, @carried)

fn carried_by(drag: Drag, board: Board, origin: Point) -> Carried {
  pivot = drag.at.minus(drag.grip)
  Carried {
    index: drag.index,
    stance: Stance { pivot, turn: drag.turn },
    destination: snapping.after_drop(board, drag.index, drag.turn, pivot.minus(origin)),
  }
}

fn with_put_down(take board: Board, carried: Carried?) -> Board {
  if carried is some(held) { board.move(held.index, held.destination else :tray(0)) }
  board
}

fn in_window(event: PointerEvent) -> Point { Point { x: event.client_x, y: event.client_y } }

fn on_stage(pixel: Point) -> Point {
  box = page.rect("#stage") else panic("the stage is always drawn")
  corner = Point { x: box.x, y: box.y }
  screen.stage.point_at(pixel.minus(corner), box.width, box.height)
}

// A cluster that the keys are steering is in hand already, so it's dragged on from there.
pub fn press(index: Size, event: PointerEvent) {
  if event.button != 0 or @hand is :pressing(_) | :dragging(_) { return }
  held = Press { index, pointer: event.id, start: in_window(event) }
  @hand = if @carried?.index == index { :dragging(picked_up(held)) } else { :pressing(held) }
}

pub fn slide(event: PointerEvent) {
  pixel = in_window(event)
  match @hand {
    :pressing(held) if held.pointer == event.id and held.start.distance_to(pixel) >= tap_slop => {
      @hand = :dragging(Drag { ..picked_up(held), at: on_stage(pixel) })
    }
    :dragging(drag) if drag.pointer == event.id =>
      @hand = :dragging(Drag { ..drag, at: on_stage(pixel) })
    else => {}
  }
}

// A cluster grows as it leaves the tray, and the bead that was pressed stays under the pointer.
fn picked_up(held: Press) -> Drag {
  piece = game.board.pieces[held.index]
  stance = @carried?.stance else screen.stage.stance(held.index, piece.cluster, piece.place)
  at = on_stage(held.start)
  grip = at.minus(stance.pivot).times(1.0 / stance.scale)
  Drag { index: held.index, pointer: held.pointer, at, grip, turn: stance.turn }
}

pub fn lift(event: PointerEvent) {
  match @hand {
    :pressing(held) if held.pointer == event.id => {
      @hand = :empty
      game.turn(held.index, 1)
    }
    :dragging(drag) if drag.pointer == event.id => put_down()
    else => {}
  }
}

// Empties the hand. Returns false if it had a cluster with no room, which goes back where it was.
pub fn put_down() -> ignorable Bool {
  held = @carried else {
    cancel()
    return true
  }

  @hand = :empty
  game.put(held.index, held.destination)
  held.destination is not none
}

// A second finger, anywhere on the stage, turns the cluster that the first is carrying.
pub fn touch_stage(event: PointerEvent) {
  if @hand is :dragging(drag) and drag.pointer != event.id { turn(drag.index, 1) }
}

// Turns the cluster that's being carried, or if there's none, the one at `index`.
pub fn turn(index: Size, quarters: Int) {
  match @hand {
    :empty | :pressing(_) => game.turn(index, quarters)
    :dragging(drag) => {
      grip = drag.grip.rotated(F64(quarters) * 90.0)
      @hand = :dragging(Drag { ..drag, turn: cluster.after_turning(drag.turn, quarters), grip })
    }
    :steering(held, pose) =>
      steer(held, Pose { ..pose, turn: cluster.after_turning(pose.turn, quarters) })
  }
}

fn steer(index: Size, pose: Pose) {
  game.dismiss_notice()
  @hand = :steering(index, snapping.inside_frame(game.board, index, pose))
}

// A cluster that has no room stays in the hand, so that it can be steered on from there.
pub fn pick_up_or_put_down(index: Size) {
  match @hand {
    :empty => steer(index, snapping.first_pose(game.board, index))
    :steering(held, _) if @carried?.destination is none => game.put(held, none)
    :steering(_, _) => put_down()
    :pressing(_) | :dragging(_) => {}
  }
}

pub fn step(index: Size, right: Int, down: Int) {
  if @hand is :empty { pick_up_or_put_down(index) }
  :steering(held, pose) = @hand else return
  steer(held, Pose { ..pose, pivot: Cell { x: pose.pivot.x + right, y: pose.pivot.y + down } })
}

pub fn send_to_tray(index: Size) {
  last_turn = @carried?.stance.turn else game.board.pieces[index].place.turn()
  cancel()
  game.put(index, :tray(last_turn))
}

pub fn lose_focus() {
  if @hand is :steering(_, _) { cancel() }
}

pub fn cancel() { @hand = :empty }

// A button that's let go in another window may never be reported.
task cancel_on_leaving {
  loop {
    await Window.wait_for(["blur"])
    cancel()
  }
}
