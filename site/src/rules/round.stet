// One level as it's being played: its arrangement, the steps that led there, and the release. Only
// this file can change a Round, so no handler on the page can get around its claims.
import extra/undo as history
import ./board { Board, Place }
import ./hints { Hint }
import ./levels { Level }

pub type Phase = arranging | pouring | won | missed

pub type Round {
  pub readonly level: Level,
  pub readonly board: Board,
  pub readonly phase: Phase = :arranging,
  steps: history.History<List<Place>> = history.History<List<Place>>.new(),
}
  // The board has this level's own frame and clusters, and the verdict is the right one for it.
  claim @level.design.puzzle.owns(@board)
  claim if @phase == :won { @level.design.puzzle.is_solved_by(@board) }
  claim if @phase == :missed { not @level.design.puzzle.is_won_by(@board.beads()) }
  // An empty frame is never poured.
  claim @phase == :arranging or any piece in @board.pieces { piece.is_in_frame() }
  claim every method { @level == old @level }
  // The arrangement can't change from its release until it has been glued again.
  claim every method {
    @board == old @board or (old @phase == :arranging and @phase == :arranging)
  }
  // The only way to a verdict is by a release, and then a pour.
  claim every method except [release] {
    if old @phase == :arranging { @phase == :arranging }
  }

// Opens a level with its clusters at places that were saved.
pub fn Round.new(take level: Level, places: [Place]) -> Round {
  claim result.level == old level and result.phase == :arranging

  Round { board: arranged(level, places), level }
}

fn arranged(level: Level, places: [Place]) -> Board {
  claim level.design.puzzle.owns(result)

  var board = level.design.puzzle.empty_board()
  board.restore(places)
  board
}

// Returns false, and changes nothing, if there's no room or the beads have been released.
pub fn Round.move(edit self, index: Size, place: Place) -> Bool {
  require index < @board.pieces.size
  claim result
    == (old @phase == :arranging
      and (if place is :frame(pose) { (old @board).has_room(index, pose) }))
  claim if result { @board.pieces[index].place == place } else { @board == old @board }
  claim every other, piece in @board.pieces { other == index or piece == old @board.pieces[other] }

  before = @board.places()
  if @phase != :arranging or not @board.move(index, place) { return false }
  @note_step(before)
  true
}

pub fn Round.clear(edit self) {
  if @phase != :arranging { return }
  before = @board.places()
  @board.clear()
  @note_step(before)
}

// Takes up an arrangement that was made somewhere else.
pub fn Round.rearrange(edit self, places: [Place]) {
  if @phase != :arranging { return }
  before = @board.places()
  @board = arranged(@level, places)
  @note_step(before)
}

// Each change to the arrangement is one step that can be undone.
fn Round.note_step(edit self, take before: List<Place>) {
  if before != @board.places() { @steps.record(before) }
}

pub fn Round.hint(self) -> Hint? { hints.for_board(@level.design, @board) }

pub fn Round.can_undo(self) -> Bool { @steps.can_undo() }

pub fn Round.can_redo(self) -> Bool { @steps.can_redo() }

pub fn Round.undo(edit self) {
  var places = @board.places()
  if @phase == :arranging and @steps.undo(edit places) { @board = arranged(@level, places) }
}

pub fn Round.redo(edit self) {
  var places = @board.places()
  if @phase == :arranging and @steps.redo(edit places) { @board = arranged(@level, places) }
}

// Returns false, and changes nothing, if the frame is empty or has been released already.
pub fn Round.release(edit self) -> ignorable Bool {
  claim result == (old @phase == :arranging and not @board.is_empty())
  claim @phase == if result { :pouring } else { old @phase }

  if @phase != :arranging or @board.is_empty() { return false }
  @phase = :pouring
  true
}

// Ends the pour with its verdict.
pub fn Round.judge(edit self) {
  claim if old @phase == :pouring { @phase is :won | :missed } else { @phase == old @phase }

  if @phase != :pouring { return }
  @phase = if @level.design.puzzle.is_won_by(@board.beads()) { :won } else { :missed }
}

pub fn Round.glue_again(edit self) {
  claim @phase == :arranging

  @phase = :arranging
}
