// The release: the glue melts, the beads pour, and the arrangement is judged. The board itself is
// left alone, so that gluing again brings back just what was there.
import ../geometry/timeline
import ./game
import ./progress

// A press this soon after a release is the second half of a double click, and not a skip.
const double_click_time = 0.4

// The seconds since the release, or none while the clusters are glued.
pub var elapsed: F64? = none

live duration = timeline.duration(game.puzzle)

pub type Phase = arranging | pouring | won | missed

pub live phase: Phase = match @elapsed {
  none => :arranging
  some(seconds) if seconds < @duration => :pouring
  some(_) => if game.is_ready { :won } else { :missed }
}

pub live scene = @elapsed.map(seconds => timeline.scene_at(game.puzzle, seconds))
pub live tilt = @scene?.tilt else 0.0

pub fn start() {
  is_in_a_hurry = Window.matches_media("(prefers-reduced-motion: reduce)")
  advance_to(if is_in_a_hurry { @duration } else { 0.0 })
}

pub fn skip() {
  if @elapsed is some(seconds) and seconds > double_click_time { advance_to(@duration) }
}

pub fn glue_again() { @elapsed = none }

fn advance_to(seconds: F64) {
  @elapsed = min(seconds, @duration)
  if @phase == :won { progress.note_win(game.level.id) }
}

task play {
  run while @phase == :pouring

  var last_frame = await Window.next_frame()
  loop {
    now = await Window.next_frame()
    seconds = @elapsed else return

    // A hidden tab gets no frames, so the pour waits for whoever left it.
    advance_to(seconds + min(now - last_frame, 100.0) / 1000.0)
    last_frame = now
  }
}
