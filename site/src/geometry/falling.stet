// Where the beads are at each moment of a pour. The rules have already decided where each lands.
import ../rules/board { Frame }
import ../rules/cluster { Color }
import ../rules/puzzle { Landing }
import ./layout { Point, bead_pitch, middle_of, resting_point }

// By this many seconds, every bead has come to rest in the tallest and widest frame.
pub const duration = 1.55

// This is in cells a second squared.
const gravity = 42.0

// A bead bounces once, with this share of its speed.
const springiness = 0.17

// Each column is let go this many seconds after the one on its left.
const column_delay = 0.05

pub data Faller { at: Point, color: Color }

pub fn beads_at(frame: Frame, landings: [Landing], seconds: F64) -> List<Faller> {
  var fallers = List<Faller>()
  for column, landing in landings {
    var lowest_free = resting_point(frame, column, 0).y
    for level, bead in landing.stack {
      start = middle_of(bead.cell)
      distance = resting_point(frame, column, level).y - start.y

      // A bead that bounces carries the ones above it, so that none passes through another.
      y = min(start.y + fallen(distance, seconds - delay(column)), lowest_free)
      fallers.push(Faller { at: Point { x: start.x, y }, color: bead.color })
      lowest_free = y - bead_pitch
    }
  }

  fallers
}

// The bins with just the beads that have reached them so far.
pub fn landed_by(frame: Frame, landings: [Landing], seconds: F64) -> List<Landing> {
  var so_far = List<Landing>()
  for column, landing in landings {
    var stack = landing.stack
    for level, bead in landing.stack {
      distance = resting_point(frame, column, level).y - middle_of(bead.cell).y
      if seconds < delay(column) + time_to_fall(distance) { stack.truncate(level) }
    }

    so_far.push(Landing { bin: landing.bin, outcome: landing.bin.judge(stack), stack })
  }

  so_far
}

fn delay(column: Size) -> F64 { F64(column) * column_delay }

fn time_to_fall(distance: F64) -> F64 { (2.0 * distance / gravity).sqrt() }

fn fallen(distance: F64, seconds: F64) -> F64 {
  if seconds <= 0.0 { return 0.0 }
  impact = time_to_fall(distance)
  if seconds < impact { return gravity * seconds * seconds / 2.0 }
  since = seconds - impact
  bounce = springiness * gravity * impact * since - gravity * since * since / 2.0
  distance - max(bounce, 0.0)
}
