// One level as it's being played: its arrangement, the help that it has had, and the release. Only
// this file can change a Round, so no handler on the page can get around its claims. Its steps to
// undo are in trail.stet, and the rule for what links replaced is in replaced.stet.
import ./board { Board, Place }
import ./bookmark { Bookmark }
import ./hints { Hint }
import ./levels { Level }
import ./replaced { Cause, Replaced, is_untouched, replaced_after }
import ./sharing
import ./trail { Snapshot, Trail, Travel }
import ./way { Way }

pub type Phase = arranging | pouring | won | missed

pub type Round {
  pub readonly level: Level,
  pub readonly board: Board,
  pub readonly phase: Phase = :arranging,
  pub readonly is_helped: Bool,
  pub readonly replaced: Replaced = [],
  trail: Trail = Trail(),
}
  // The board has this level's own frame and clusters, and the verdict is the right one for it.
  claim @level.design.puzzle.owns(@board)
  claim if @phase == :won { @level.design.puzzle.is_solved_by(@board) }
  claim if @phase == :missed { not @level.design.puzzle.is_won_by(@board.beads()) }
  // An empty frame is never poured, and never helped.
  claim @phase == :arranging or any piece in @board.pieces { piece.is_in_frame() }
  claim if @is_helped {
    any piece in @board.pieces { piece.is_in_frame() }
  }
  claim every method { @level == old @level }
  // Neither the arrangement nor its help can change from its release until it has been glued again.
  claim every method {
    (@board == old @board and @is_helped == old @is_helped)
      or (old @phase == :arranging and @phase == :arranging)
  }
  // The only way to a verdict is by a release, and then a pour.
  claim every method except [release] {
    if old @phase == :arranging { @phase == :arranging }
  }
  // Help lasts until the frame is next empty. `follow` is let off, since another tab may have
  // emptied the frame and then built on.
  claim every pub method except [follow] {
    if old @is_helped and not @board.is_empty() { @is_helped }
  }
  // Only a hint, a chosen way and a link are help. `undo` and `redo` bring back the help that a
  // step was left with, and `follow` takes up another tab's.
  claim every pub method except [take_hint, choose, receive, undo, redo, follow] {
    if @is_helped { old @is_helped }
  }
  // Any change to the arrangement ends the keeping of what links replaced, and nothing less does.
  // `receive` opens a link, and the step that `undo`, `redo` or `follow` takes may be one.
  claim every pub method except [receive, undo, redo, follow] {
    if @board == old @board { @replaced == old @replaced } else { @replaced.is_empty() }
  }

// Opens a level with its clusters at places that were saved.
pub fn Round.new(take level: Level, places: [Place], is_helped: Bool) -> Round {
  claim result.level == old level and result.phase == :arranging
  claim result.is_helped == (is_helped and not result.board.is_empty())

  board = level.design.puzzle.board_at(places)
  Round { is_helped: stays_helped(board, is_helped), board, level }
}

// Help ends when the frame is empty, however it came to be.
fn stays_helped(board: Board, is_helped: Bool) -> Bool { is_helped and not board.is_empty() }

// Every change to the arrangement or its help is made here.
fn Round.show(edit self, take board: Board, is_helped: Bool, cause: Cause) {
  proved require @phase == :arranging and @level.design.puzzle.owns(board)
  claim @board == old board and @is_helped == (is_helped and not @board.is_empty())

  if board != @board {
    @replaced = replaced_after(@replaced, cause, @board.places(), board.places())
  }

  @is_helped = stays_helped(board, is_helped)
  @board = board
}

// Shows a board as one step that can be undone. It's no step if the clusters are there already.
fn Round.step_to(edit self, take board: Board, is_helped: Bool, cause: Cause = :move) {
  proved require @phase == :arranging and @level.design.puzzle.owns(board)

  if board != @board { @trail.record(@snapshot(), cause) }
  @show(board, is_helped, cause)
}

fn Round.snapshot(self) -> Snapshot { Snapshot { places: @board.places(), is_helped: @is_helped } }

// Returns false, and changes nothing, if there's no room or the beads have been released.
pub fn Round.move(edit self, index: Size, place: Place) -> Bool {
  require index < @board.pieces.size
  claim result
    == (old @phase == :arranging
      and (if place is :frame(pose) { (old @board).has_room(index, pose) }))
  claim if result { @board.pieces[index].place == place } else { @board == old @board }
  claim every other, piece in @board.pieces { other == index or piece == old @board.pieces[other] }

  var moved = @board
  if @phase != :arranging or not moved.move(index, place) { return false }
  @step_to(moved, @is_helped)
  true
}

pub fn Round.clear(edit self) {
  if @phase != :arranging { return }
  var cleared = @board
  cleared.clear()
  @step_to(cleared, @is_helped)
}

// Makes the move that a hint suggests, and returns it. That's help, unless there's nothing to
// change.
pub fn Round.take_hint(edit self, found: [Way]) -> Hint? {
  claim if result is some(hint) {
    @board.pieces[hint.index].place == hint.place and @is_helped == not @board.is_empty()
  } else {
    identical(self, old self)
  }

  if @phase != :arranging { return none }
  hint = try hints.for_board(@level.design, @board, found: found)
  var hinted = @board
  if not hinted.move(hint.index, hint.place) { panic("a hint always has room") }
  @step_to(hinted, is_helped: true)
  hint
}

// Puts in the arrangement of a found way. That's help, even if it's there already.
pub fn Round.choose(edit self, places: [Place]) {
  claim if @phase == :arranging { @is_helped == not @board.is_empty() }

  @rearrange(places, is_helped: true)
}

// Takes one step to places that were saved. Those are a found way's for `choose`, another tab's for
// `follow`, and each link's in turn for `resume`, which replays them.
fn Round.rearrange(edit self, places: [Place], is_helped: Bool, cause: Cause = :move) {
  claim if @phase == :arranging { @is_helped == (is_helped and not @board.is_empty()) }

  if @phase != :arranging { return }
  @step_to(@level.design.puzzle.board_at(places), is_helped, cause: cause)
}

// Takes up the arrangement that a link holds. If that changes anything it's help, since it may be a
// friend's answer or one that hints built. Returns false, and changes nothing, if it can't be read
// or the beads have been released.
pub fn Round.receive(edit self, text: Str) -> Bool {
  claim result
    == (old @phase == :arranging and sharing.read(text, @level.design.puzzle) is not none)
  claim if result { sharing.read(text, @level.design.puzzle) == @board }
  claim if result and @board != old @board {
    @is_helped == not @board.is_empty() and @trail.cause == :link
  } else {
    identical(self, old self)
  }

  claim if not is_untouched(old @own()) { @own() == old @own() }

  if @phase != :arranging { return false }
  shared = sharing.read(text, @level.design.puzzle) else return false
  if shared != @board { @step_to(shared, is_helped: true, cause: :link) }
  true
}

// The arrangement that links were opened over, or the one in the frame if there have been none.
spec fn Round.own(self) -> [Place] { @replaced.first() else @board.places() }

pub fn Round.can_undo(self) -> Bool { @trail.can_undo() }

pub fn Round.can_redo(self) -> Bool { @trail.can_redo() }

pub fn Round.undo(edit self) {
  // Undoing a link leaves my own arrangement kept, or puts it back in the frame.
  claim if old @trail.cause != :move and not (old @replaced).is_empty() { @own() == old @own() }

  @retrace(:back)
}

pub fn Round.redo(edit self) {
  // Redoing a link keeps it too.
  claim if @trail.cause == :link and not is_untouched(old @own()) { @own() == old @own() }

  @retrace(:forward)
}

fn Round.retrace(edit self, travel: Travel) {
  if @phase != :arranging { return }
  (earlier, cause) = @trail.retrace(@snapshot(), travel) else return
  @bring_back(earlier, cause)
}

// Going back to a step doesn't end help, and it brings back any that the step was left with.
fn Round.bring_back(edit self, earlier: Snapshot, cause: Cause) {
  proved require @phase == :arranging
  claim @is_helped == ((old @is_helped or earlier.is_helped) and not @board.is_empty())

  @show(@level.design.puzzle.board_at(earlier.places), @is_helped or earlier.is_helped, cause)
}

// No link costs anyone their arrangement: either it's still there, or one Undo brings it back.
pub proof fn a_link_can_be_undone(before: Round, text: Str) {
  claim if received_and_undone(before, text) returns after { after == before.board }
}

fn received_and_undone(take round: Round, text: Str) -> Board {
  own = round.board
  if round.receive(text) and round.board != own { round.undo() }
  round.board
}

pub fn Round.bookmark(self) -> Bookmark {
  Bookmark { places: @board.places(), is_helped: @is_helped, replaced: @replaced }
}

// Whether resuming from a bookmark would give the board, help and replaced arrangements that this
// has.
pub fn Round.is_at(self, saved: Bookmark) -> Bool {
  opened = Round(@level, saved.places, saved.is_helped)
  opened.board == @board and opened.is_helped == @is_helped and saved.replaced == @replaced
}

// Opens a level as it was left, with a step to undo for each arrangement that a link replaced.
pub fn resume(take level: Level, left: Bookmark) -> Round {
  claim result.level == old level and result.phase == :arranging
  claim result.is_helped == (left.is_helped and not result.board.is_empty())
  claim result.replaced == left.replaced

  oldest = left.replaced.first() else return Round(level, left.places, left.is_helped)

  // Undo doesn't end the help that a link began.
  var round = Round(level, oldest, is_helped: true)
  for later in left.replaced[1..] { round.rearrange(later, is_helped: true, cause: :link) }
  round.rearrange(left.places, left.is_helped, cause: :link)
  round.replaced = left.replaced
  round
}

// Takes up what another tab has saved, as one step. Returns false if no one step would keep what
// that tab has kept. This round has then missed several, with a link among them, and has to be
// resumed afresh.
pub fn Round.follow(edit self, saved: Bookmark) -> Bool {
  claim if result { @replaced == saved.replaced }
  claim if result and @phase == :arranging {
    @is_helped == (saved.is_helped and not @board.is_empty())
  }

  cause = @bookmark().cause_of(saved) else return false
  @rearrange(saved.places, saved.is_helped, cause: cause)
  @replaced == saved.replaced
}

// Returns false, and changes nothing, if the frame is empty or has been released already.
pub fn Round.release(edit self) -> ignorable Bool {
  claim result == (old @phase == :arranging and not @board.is_empty())
  claim @phase == if result { :pouring } else { old @phase }

  if @phase != :arranging or @board.is_empty() { return false }
  @phase = :pouring
  true
}

// Ends the pour with its verdict.
pub fn Round.judge(edit self) {
  claim if old @phase == :pouring { @phase is :won | :missed } else { @phase == old @phase }

  if @phase != :pouring { return }
  @phase = if @level.design.puzzle.is_won_by(@board.beads()) { :won } else { :missed }
}

pub fn Round.glue_again(edit self) {
  claim @phase == :arranging

  @phase = :arranging
}
