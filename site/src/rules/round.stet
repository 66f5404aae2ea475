// One level as it's being played: its arrangement, the steps that led there, the help that it has
// had, and the release. Only this file can change a Round, so no handler on the page can get around
// its claims.
import ./board { Board, Place }
import ./bookmark { Bookmark }
import ./hints { Hint }
import ./levels { Level }
import ./replaced { Cause, Replaced, is_untouched, replaced_after }
import ./sharing
import ./trail { Snapshot, Trail, Travel }
import ./way { Way }

pub type Phase = arranging | pouring | won | missed

pub type Round {
  pub readonly level: Level,
  pub readonly board: Board,
  pub readonly phase: Phase = :arranging,
  pub readonly is_helped: Bool,
  pub readonly replaced: Replaced = [],
  trail: Trail = Trail(),
}
  // The board has this level's own frame and clusters, and the verdict is the right one for it.
  claim @level.design.puzzle.owns(@board)
  claim if @phase == :won { @level.design.puzzle.is_solved_by(@board) }
  claim if @phase == :missed { not @level.design.puzzle.is_won_by(@board.beads()) }
  // An empty frame is never poured.
  claim @phase == :arranging or any piece in @board.pieces { piece.is_in_frame() }
  claim every method { @level == old @level }
  // Neither the arrangement nor its help can change from its release until it has been glued again.
  claim every method {
    (@board == old @board and @is_helped == old @is_helped)
      or (old @phase == :arranging and @phase == :arranging)
  }
  // Help lasts until the frame is next empty, and no longer. Another tab may have emptied it.
  claim every method except [rearrange, follow] {
    if old @is_helped and not @board.is_empty() { @is_helped }
  }
  claim if @is_helped {
    any piece in @board.pieces { piece.is_in_frame() }
  }
  // Nothing else counts as help.
  claim every method except [take_hint, rearrange, follow, receive, undo, redo, retrace] {
    if @is_helped { old @is_helped }
  }
  // Any move or hint ends the keeping of what links replaced, and nothing less does.
  claim every method except [rearrange, follow, receive, undo, redo, retrace, note_step] {
    if @board == old @board { @replaced == old @replaced } else { @replaced.is_empty() }
  }
  // The only way to a verdict is by a release, and then a pour.
  claim every method except [release] {
    if old @phase == :arranging { @phase == :arranging }
  }

// Opens a level with its clusters at places that were saved.
pub fn Round.new(take level: Level, places: [Place], is_helped: Bool) -> Round {
  claim result.level == old level and result.phase == :arranging
  claim result.is_helped == (is_helped and not result.board.is_empty())

  board = arranged(level, places)
  Round { is_helped: is_helped and not board.is_empty(), board, level }
}

// The same, with a step to undo for each arrangement that a link replaced.
pub fn resume(take level: Level, left: Bookmark) -> Round {
  claim result.level == old level and result.phase == :arranging
  claim result.is_helped == (left.is_helped and not result.board.is_empty())
  claim result.replaced == left.replaced

  oldest = left.replaced.first() else return Round(level, left.places, left.is_helped)

  // Undo doesn't end the help that a link began.
  var round = Round(level, oldest, is_helped: true)
  for later in left.replaced[1..] { round.rearrange(later, is_helped: true, cause: :link) }
  round.rearrange(left.places, left.is_helped, cause: :link)
  round.replaced = left.replaced
  round
}

pub fn Round.bookmark(self) -> Bookmark {
  Bookmark { places: @board.places(), is_helped: @is_helped, replaced: @replaced }
}

// Whether resuming from a bookmark would give the board, help and replaced arrangements that this
// has.
pub fn Round.is_at(self, saved: Bookmark) -> Bool {
  opened = Round(@level, saved.places, saved.is_helped)
  opened.board == @board and opened.is_helped == @is_helped and saved.replaced == @replaced
}

// The level's board with its clusters at places that were saved.
pub fn arranged(level: Level, places: [Place]) -> Board {
  claim level.design.puzzle.owns(result)
  claim every saved: Board {
    if level.design.puzzle.owns(saved) and saved.places() == places { result == saved }
  }

  var board = level.design.puzzle.empty_board()
  board.restore(places)
  board
}

// Returns false, and changes nothing, if there's no room or the beads have been released.
pub fn Round.move(edit self, index: Size, place: Place) -> Bool {
  require index < @board.pieces.size
  claim result
    == (old @phase == :arranging
      and (if place is :frame(pose) { (old @board).has_room(index, pose) }))
  claim if result { @board.pieces[index].place == place } else { @board == old @board }
  claim every other, piece in @board.pieces { other == index or piece == old @board.pieces[other] }

  before = @snapshot()
  if @phase != :arranging or not @board.move(index, place) { return false }
  if @board.is_empty() { @is_helped = false }
  @note_step(before)
  true
}

pub fn Round.clear(edit self) {
  if @phase != :arranging { return }
  before = @snapshot()
  @board.clear()
  @is_helped = false
  @note_step(before)
}

// Takes up an arrangement that was made somewhere else: in another tab, or by an earlier win.
pub fn Round.rearrange(edit self, places: [Place], is_helped: Bool, cause: Cause = :move) {
  claim if @phase == :arranging { @is_helped == (is_helped and not @board.is_empty()) }

  if @phase != :arranging { return }
  before = @snapshot()
  @board = arranged(@level, places)
  @is_helped = is_helped and not @board.is_empty()
  @note_step(before, cause: cause)
}

// Takes up what another tab has saved, as one step. Returns false if that isn't enough, because
// this round has missed several steps with a link among them, and so has to be resumed afresh.
pub fn Round.follow(edit self, saved: Bookmark) -> Bool {
  claim if result { @replaced == saved.replaced }
  claim if result and @phase == :arranging {
    @is_helped == (saved.is_helped and not @board.is_empty())
  }

  here = @board.places()
  if saved.replaced == replaced_after(@replaced, :link, here, saved.places) {
    @rearrange(saved.places, saved.is_helped, cause: :link)
  } else if @replaced == replaced_after(saved.replaced, :link, saved.places, here) {
    @rearrange(saved.places, saved.is_helped, cause: :link_undone)
  } else if not @replaced.has(saved.places) {
    @rearrange(saved.places, saved.is_helped)
  } else {
    return false
  }

  @replaced == saved.replaced
}

// Takes up the arrangement that a link holds. If that changes anything it's help, since it may be a
// friend's answer or one that hints built. Returns false, and changes nothing, if it can't be read
// or the beads have been released.
pub fn Round.receive(edit self, text: Str) -> Bool {
  claim result
    == (old @phase == :arranging and sharing.read(text, @level.design.puzzle) is not none)
  claim if result { sharing.read(text, @level.design.puzzle) == @board }
  claim if result and @board != old @board {
    @is_helped == not @board.is_empty() and @trail.cause == :link
  } else {
    identical(self, old self)
  }

  claim if not is_untouched(old @own()) { @own() == old @own() }

  if @phase != :arranging { return false }
  shared = sharing.read(text, @level.design.puzzle) else return false
  if shared == @board { return true }
  before = @snapshot()
  @board = shared
  @is_helped = not @board.is_empty()
  @note_step(before, cause: :link)
  true
}

// No link costs anyone their arrangement: either it's still there, or one Undo brings it back.
pub proof fn a_link_can_be_undone(before: Round, text: Str) {
  claim if received_and_undone(before, text) returns after { after == before.board }
}

fn received_and_undone(take round: Round, text: Str) -> Board {
  own = round.board
  if round.receive(text) and round.board != own { round.undo() }
  round.board
}

// The arrangement that links were opened over, or the one in the frame if there have been none.
spec fn Round.own(self) -> [Place] { @replaced.first() else @board.places() }

fn Round.snapshot(self) -> Snapshot { Snapshot { places: @board.places(), is_helped: @is_helped } }

// Each change to the arrangement is one step that can be undone.
fn Round.note_step(edit self, take before: Snapshot, cause: Cause = :move) {
  if before.places == @board.places() { return }
  @replaced = replaced_after(@replaced, cause, before.places, @board.places())
  @trail.record(before, cause)
}

// Makes the move that a hint suggests, and returns it. That's help, unless there's nothing to
// change.
pub fn Round.take_hint(edit self, found: [Way]) -> Hint? {
  claim if result is some(hint) {
    @board.pieces[hint.index].place == hint.place and @is_helped == not @board.is_empty()
  } else {
    identical(self, old self)
  }

  if @phase != :arranging { return none }
  hint = try hints.for_board(@level.design, @board, found: found)
  if not @move(hint.index, hint.place) { panic("a hint always has room") }
  @is_helped = not @board.is_empty()
  hint
}

pub fn Round.can_undo(self) -> Bool { @trail.can_undo() }

pub fn Round.can_redo(self) -> Bool { @trail.can_redo() }

pub fn Round.undo(edit self) {
  // Undoing a link leaves my own arrangement kept, or puts it back in the frame.
  claim if old @trail.cause != :move and not (old @replaced).is_empty() { @own() == old @own() }

  @retrace(:back)
}

pub fn Round.redo(edit self) {
  // Redoing a link keeps it too.
  claim if @trail.cause == :link and not is_untouched(old @own()) { @own() == old @own() }

  @retrace(:forward)
}

fn Round.retrace(edit self, travel: Travel) {
  if @phase != :arranging { return }
  (wanted, cause) = @trail.retrace(@snapshot(), travel) else return
  left = @board.places()
  (@board, @is_helped) = brought_back(@level, wanted, @is_helped)
  @replaced = replaced_after(@replaced, cause, left, @board.places())
}

// Returns the board of a snapshot, and whether it's helped once it's back.
fn brought_back(level: Level, snapshot: Snapshot, is_helped_now: Bool) -> (Board, Bool) {
  claim result.1 == ((is_helped_now or snapshot.is_helped) and not result.0.is_empty())

  board = arranged(level, snapshot.places)
  is_helped = (is_helped_now or snapshot.is_helped) and not board.is_empty()
  (board, is_helped)
}

// Returns false, and changes nothing, if the frame is empty or has been released already.
pub fn Round.release(edit self) -> ignorable Bool {
  claim result == (old @phase == :arranging and not @board.is_empty())
  claim @phase == if result { :pouring } else { old @phase }

  if @phase != :arranging or @board.is_empty() { return false }
  @phase = :pouring
  true
}

// Ends the pour with its verdict.
pub fn Round.judge(edit self) {
  claim if old @phase == :pouring { @phase is :won | :missed } else { @phase == old @phase }

  if @phase != :pouring { return }
  @phase = if @level.design.puzzle.is_won_by(@board.beads()) { :won } else { :missed }
}

pub fn Round.glue_again(edit self) {
  claim @phase == :arranging

  @phase = :arranging
}
