// The order and length of what happens after a release.
import ./falling

const melting_time = 0.6

// What's on show at one moment. `glue` runs from 1 down to 0, and `fall` is in seconds.
pub data Scene { glue: F64 = 0.0, fall: F64 = 0.0 }

pub const duration = melting_time + falling.duration

pub fn scene_at(seconds: F64) -> Scene {
  if seconds < melting_time { return Scene { glue: 1.0 - seconds / melting_time } }
  Scene { fall: seconds - melting_time }
}
