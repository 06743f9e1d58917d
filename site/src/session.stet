// The world that this page shows. It's kept here, so that it outlasts the GPU.
import ./wheel { Hue }
import ./world { World, step_seconds }

const first_burrows: List<Hue> = [12, 48, 70, 118, 150, 196, 222, 262, 305, 334]

// Steps of 137 degrees spread colors evenly around the wheel.
const first_nuts: List<Hue> = List.filled_by(150, k => k * 137 % 360)

pub var world = World(first_burrows, first_nuts)
var unspent_seconds: F32 = step_seconds / 4

// Steps are all the same length, whatever the frame rate. A hidden tab gets no frames, so the gap
// is limited.
pub fn advance(seconds: F32) {
  @unspent_seconds += min(seconds, 0.25)
  while @unspent_seconds >= step_seconds {
    @world.step()
    @unspent_seconds -= step_seconds
  }
}
