// The release: the glue melts, the beads pour, and the arrangement is judged. The board itself is
// left alone, so that gluing again brings back just what was there.
import ../geometry/falling
import ../geometry/timeline
import ../rules/puzzle { Landing, Direction }
import ./game
import ./sound

// How many seconds of the latest pour have been played.
var played = 0.0

live duration = timeline.duration(game.puzzle)

pub live phase = game.round.phase

// The seconds since the release, or none while the clusters are glued.
pub live elapsed: F64? = if @phase == :arranging { none } else { @played }

// There's no verdict until the whole pour has been played.
tested claim if @phase is :won | :missed { @played == @duration }

pub live scene = @elapsed.map(seconds => timeline.scene_at(game.puzzle, seconds))
pub live tilt = @scene?.tilt else 0.0

// The bins that the beads pour into one way, with those that have landed by this time.
pub fn landed(direction: Direction, seconds: F64) -> List<Landing> {
  frame = if direction == :upright { game.puzzle.frame } else { game.puzzle.frame.on_its_side() }
  falling.landed_by(
    frame,
    game.puzzle.pour(game.board.beads(), direction),
    timeline.since_let_go(seconds, direction),
  )
}

pub fn start() {
  if not game.release() { return }
  sound.melt()
  is_in_a_hurry = Window.matches_media("(prefers-reduced-motion: reduce)")
  advance_to(if is_in_a_hurry { @duration } else { 0.0 })
}

pub fn skip() { advance_to(@duration) }

fn advance_to(seconds: F64) {
  @played = min(seconds, @duration)
  if seconds >= @duration { game.judge() }
}

fn ring_landings(from: F64, to: F64) {
  for direction in game.puzzle.directions() {
    earlier = landed(direction, from)
    for column, landing in landed(direction, to) {
      for level in earlier[column].stack.size..landing.stack.size { sound.land(level) }
    }
  }
}

task play {
  run while @phase == :pouring

  var last_frame = await Window.next_frame()
  loop {
    now = await Window.next_frame()
    seconds = @elapsed else return

    // A hidden tab gets no frames, so the pour waits for whoever left it.
    next = seconds + min(now - last_frame, 100.0) / 1000.0
    ring_landings(seconds, next)
    advance_to(next)
    last_frame = now
  }
}
