// The steps that Undo and Redo go through, and what kind each one was.
import extra/undo as history
import ./board { Place }
import ./replaced { Cause }

// An arrangement that Undo or Redo can bring back, and whether it was left while helped.
pub data Snapshot { places: List<Place>, is_helped: Bool }

// A snapshot, and the kind of step that led to it.
data Stop { snapshot: Snapshot, cause: Cause }

pub type Travel = back | forward

// `cause` is the kind of step that led to the arrangement on show.
pub type Trail {
  pub readonly cause: Cause = :move,
  stops: history.History<Stop> = history.History<Stop>.new(),
}
  // The latest step can always be undone.
  claim @stops.max_steps > 0

pub fn Trail.new() -> Trail { Trail {} }

pub fn Trail.can_undo(self) -> Bool { @stops.can_undo() }

pub fn Trail.can_redo(self) -> Bool { @stops.can_redo() }

// Adds a step that leads away from `here`.
pub fn Trail.record(edit self, take here: Snapshot, cause: Cause) {
  @stops.record(Stop { snapshot: here, cause: @cause })
  @cause = cause
}

// Goes one step from `here`, if there's one that way. Returns where that leads, and what kind of
// step it is in that direction.
pub fn Trail.retrace(edit self, take here: Snapshot, travel: Travel) -> (Snapshot, Cause)? {
  var stop = Stop { snapshot: here, cause: @cause }
  has_moved = if travel == :back { @stops.undo(edit stop) } else { @stops.redo(edit stop) }
  if not has_moved { return none }
  step = if travel == :back { @cause.undone } else { stop.cause }
  @cause = stop.cause
  (stop.snapshot, step)
}
