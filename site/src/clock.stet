// How fast the world runs, and how many of its steps each frame is worth.
import ./world { step_seconds }

pub table Pace | label: Str | rate: F32 {
  paused       | "Pause"    | 0
  slow         | "Slow"     | 0.35
  normal       | "Play"     | 1
  fast         | "Fast"     | 3
}

pub var pace = Pace.normal

// At 60 frames a second, a frame is about one step long. From 0, each would end right on a step's
// edge, and a little jitter would give one frame no step and the next two. A quarter of a step
// keeps clear of that edge, at 120 frames a second too.
var unspent_seconds: F32 = step_seconds / 4

// Steps are all the same length, whatever the frame rate. A hidden tab gets no frames, so the gap
// is limited.
pub fn take_steps(seconds: F32) -> Int {
  @unspent_seconds += min(seconds, 0.25) * @pace.rate
  var steps = 0
  while @unspent_seconds >= step_seconds {
    steps += 1
    @unspent_seconds -= step_seconds
  }

  steps
}

pub fn set_pace(chosen: Pace) { @pace = chosen }

// Nothing would be seen to happen in a paused world, so acting sets it going.
pub fn set_going() {
  if @pace == :paused { @pace = :normal }
}
