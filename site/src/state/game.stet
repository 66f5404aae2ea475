// The puzzle that's being played, and how its clusters are arranged.
import ../geometry/snapping
import ../rules/board { Place }
import ../rules/levels

pub var level = levels.all[0]
pub var board = levels.all[0].design.puzzle.empty_board()

// What there is to say about the latest move, if it didn't go as asked.
pub var notice: Text? = none

pub live puzzle = @level.design.puzzle

// Moves a cluster, or says why it can't. A place that's none is one that has no room.
pub fn put(index: Size, place: Place?) {
  has_moved = place is some(wanted) and @board.move(index, wanted)
  @notice = if has_moved {
    none
  } else {
    "There's no room for it there. Clusters can't overlap or stick out."
  }
}

pub fn turn(index: Size, quarters: Int) {
  was_in_frame = @board.pieces[index].is_in_frame()
  place = snapping.after_turn(@board, index, quarters)
  put(index, place)
  if was_in_frame and place is :tray(_) {
    @notice = "There was no room to turn it there, so it's back in the tray."
  }
}
