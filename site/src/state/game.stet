// The puzzle that's being played, and how its clusters are arranged.
import ../geometry/snapping
import ../rules/board { Place }
import ../rules/collection { Find, Reward }
import ../rules/hints
import ../rules/levels { Level }
import ../rules/round { Round }
import ./progress
import ./sound

pub var round = Round(levels.all[0], [], is_helped: false)

// What there is to say about the latest move, if it was a hint or didn't go as asked.
pub var notice: Text? = none

// The cluster that a hint has just moved.
pub var hinted: Size? = none

// What the latest win added to the ways and stars.
pub var reward: Reward? = none

pub live level = @round.level
pub live board = @round.board
pub live puzzle = @level.design.puzzle
pub live has_layers = @puzzle.has_layers()
pub live tips = @puzzle.side_bins is not none
pub live can_undo = @round.can_undo()
pub live can_redo = @round.can_redo()
pub live has_beads_in_frame = not @board.is_empty()
pub live has_ways = @level.design.has_ways()
pub live finds = progress.finds(@level.id)
pub live found_ways = @finds.map(find => find.way)
pub live has_unfound = @level.design.has_unfound(@found_ways)
pub live can_choose = @round.phase != :pouring
pub live can_share = @has_beads_in_frame and @round.phase != :pouring

live saved = progress.bookmark(@level.id)

// A move saves the whole arrangement, so a round that fell behind would erase another tab's work,
// or forget its help or what its links replaced.
tested claim @round.is_at(@saved)

// Opens a level as it was left.
pub fn open(take opened: Level) {
  @round = progress.reopen(opened)
  dismiss_notice()
  progress.note_visit(@level.id)
}

// Puts in the arrangement that a link holds, or none of it.
pub fn receive(text: Str) {
  if @round.receive(text) {
    progress.note_arrangement(@round)
    @notice = "This arrangement came from a link."
  } else {
    @notice = "The link's arrangement couldn't be read."
  }
}

task follow_other_tabs {
  restart on @saved

  if @round.is_at(@saved) { return }
  @round.glue_again()
  if not @round.follow(@saved) { @round = progress.reopen(@level) }
  dismiss_notice()
}

pub fn say(take words: Text) { @notice = words }

pub fn dismiss_notice() { (@notice, @hinted) = (none, none) }

fn after_change() {
  sound.click()
  dismiss_notice()
  progress.note_arrangement(@round)
}

// Moves a cluster, or says why it can't. A place that's none is one that has no room.
pub fn put(index: Size, place: Place?) {
  if place is some(wanted) and @round.move(index, wanted) {
    after_change()
  } else {
    @notice = "There's no room for it there. Clusters can't overlap or stick out."
  }
}

pub fn turn(index: Size, quarters: Int) {
  was_in_frame = @board.pieces[index].is_in_frame()
  place = snapping.after_turn(@board, index, quarters)
  put(index, place)
  if was_in_frame and place is :tray(_) {
    @notice = "There was no room to turn it there, so it's back in the tray."
  }
}

pub fn take_hint() {
  hint = @round.take_hint(@found_ways) else {
    @notice = "There's nothing to change. Release the beads!"
    return
  }

  after_change()
  @hinted = hint.index
  if not hints.is_goal(@level.design, @board, @found_ways) { @notice = explain(hint.kind) }
}

table explain(kind: hints.Kind) -> Str {
  :added   => "This one can go here, and everything else in the frame can stay."
  :moved   => "This one works better here."
  :removed => "This one was in the way, so it's back in the tray."
}

pub fn clear() {
  @round.clear()
  after_change()
}

// Puts the arrangement of a found way in the frame, glued.
pub fn choose(find: Find) {
  if not @can_choose { return }
  @round.glue_again()
  @round.choose(find.places)
  after_change()
}

pub fn undo() {
  @round.undo()
  after_change()
}

pub fn redo() {
  @round.redo()
  after_change()
}

pub fn release() -> Bool { @round.release() }

pub fn judge() {
  @round.judge()
  if @round.phase == :won {
    @reward = progress.note_win(@round)
    sound.cheer()

    // There may have been nothing to change before, but hints now head for another way.
    dismiss_notice()
  }
}

pub fn glue_again() { @round.glue_again() }
