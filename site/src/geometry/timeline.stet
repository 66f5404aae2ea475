// The order and length of what happens after a release.
import ../rules/puzzle { Puzzle, Direction }
import ./falling

// What's on show at one moment. `direction` is the pour that the beads are in, and `fall` is how
// many seconds they are into it. `glue` runs from 1 down to 0, and `tilt` from 0 up to 90 degrees.
pub data Scene {
  part: Part = :first_pour,
  direction: Direction = :upright,
  glue: F64 = 0.0,
  fall: F64 = 0.0,
  tilt: F64 = 0.0,
}

pub type Part = first_pour | going_back | second_pour

// Both pours have to start from the same arrangement. So before the frame is tipped, the first pour
// is run backward, and the glue sets again.
table Act    | seconds: F64     | part: Part {
  melt       | 0.6              | :first_pour
  fall       | falling.duration | :first_pour
  pause      | 0.4              | :going_back
  rewind     | 0.7              | :going_back
  harden     | 0.25             | :going_back
  tip        | 1.1              | :second_pour
  melt_again | 0.5              | :second_pour
  fall_again | falling.duration | :second_pour
}

fn acts(puzzle: Puzzle) -> List<Act> {
  if puzzle.side_bins is none { [:melt, :fall] } else { Act.all }
}

pub fn duration(puzzle: Puzzle) -> F64 { acts(puzzle).sum(act => act.seconds) }

pub fn scene_at(puzzle: Puzzle, seconds: F64) -> Scene {
  var left = seconds, latest = Act.melt
  for act in acts(puzzle) {
    if left < act.seconds { return scene_in(act, left / act.seconds) }
    (left, latest) = (left - act.seconds, act)
  }

  scene_in(latest, 1.0)
}

// `done` is the share of the act that has passed.
fn scene_in(act: Act, done: F64) -> Scene {
  scene = match act {
    :melt => Scene { glue: 1.0 - done }
    :fall => Scene { fall: done * falling.duration }
    :pause => Scene { fall: falling.duration }
    :rewind => Scene { fall: (1.0 - done) * falling.duration }
    :harden => Scene { glue: done }
    :tip => Scene { glue: 1.0, tilt: 90.0 * done * done * (3.0 - 2.0 * done) }
    :melt_again => Scene { direction: :sideways, glue: 1.0 - done, tilt: 90.0 }
    :fall_again => Scene { direction: :sideways, fall: done * falling.duration, tilt: 90.0 }
  }

  Scene { ..scene, part: act.part }
}

// How long it is since the beads were let go this way, which is negative if they haven't been yet.
// It doesn't run backward, so the upright bins keep their count through the second pour.
pub fn since_let_go(seconds: F64, direction: Direction) -> F64 {
  act = if direction == :upright { Act.fall } else { Act.fall_again }
  seconds - Act.all[..Int(act)].sum(earlier => earlier.seconds)
}
