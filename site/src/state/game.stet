// The puzzle that's being played, and how its clusters are arranged.
import extra/undo as history
import ../geometry/snapping
import ../rules/board { Board, Place }
import ../rules/hints
import ../rules/levels { Level }
import ./progress
import ./sound

pub var level = levels.all[0]
pub var board = levels.all[0].design.puzzle.empty_board()

var steps = history.History<Board>.new()

// What there is to say about the latest move, if it was a hint or didn't go as asked.
pub var notice: Text? = none

// The cluster that a hint has just moved.
pub var hinted: Size? = none

pub live puzzle = @level.design.puzzle
pub live has_layers = @puzzle.has_layers()
pub live is_ready = @puzzle.is_won_by(@board.beads())
pub live can_undo = @steps.can_undo()
pub live can_redo = @steps.can_redo()
pub live has_beads_in_frame = @board.pieces.any(piece => piece.is_in_frame())

// Opens a level as it was left.
pub fn open(take opened: Level) {
  @board = opened.design.puzzle.empty_board()
  @board.restore(progress.arrangement(opened.id))
  @level = opened
  @steps.clear()
  dismiss_notice()
  progress.note_visit(@level.id)
}

pub fn say(take words: Text) { @notice = words }

pub fn dismiss_notice() { (@notice, @hinted) = (none, none) }

fn after_change() {
  sound.click()
  dismiss_notice()
  progress.note_arrangement(@level.id, @board.places())
}

// Every change to the arrangement comes through here, as one step that can be undone.
fn rearrange(take next: Board) {
  if next != @board { @steps.record(replace(edit @board, next)) }
  after_change()
}

// Moves a cluster, or says why it can't. A place that's none is one that has no room.
pub fn put(index: Size, place: Place?) {
  var next = @board
  if place is some(wanted) and next.move(index, wanted) {
    rearrange(next)
  } else {
    @notice = "There's no room for it there. Clusters can't overlap or stick out."
  }
}

pub fn turn(index: Size, quarters: Int) {
  was_in_frame = @board.pieces[index].is_in_frame()
  place = snapping.after_turn(@board, index, quarters)
  put(index, place)
  if was_in_frame and place is :tray(_) {
    @notice = "There was no room to turn it there, so it's back in the tray."
  }
}

pub fn take_hint() {
  hint = hints.for_board(@level.design, @board) else {
    @notice = "There's nothing to change. Release the beads!"
    return
  }

  put(hint.index, hint.place)
  @hinted = hint.index
  if not @is_ready { @notice = explain(hint.kind) }
}

table explain(kind: hints.Kind) -> Str {
  :added   => "This one can go here, and everything else in the frame can stay."
  :moved   => "This one works better here."
  :removed => "This one was in the way, so it's back in the tray."
}

pub fn clear() {
  var next = @board
  next.clear()
  rearrange(next)
}

pub fn undo() {
  @steps.undo(edit @board)
  after_change()
}

pub fn redo() {
  @steps.redo(edit @board)
  after_change()
}
