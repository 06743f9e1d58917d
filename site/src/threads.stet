// The shortcuts as they're seen: threads across the clearing, which swing over when they're
// repaired.
import shading { saturate }
import ./layout
import ./ring { Condition, Ring }
import ./shortcuts { Reach }
import ./wheel { Hue }

// `end` is in degrees. `gleam` is 1 while the thread swings, and then fades.
pub data Thread {
  burrow: Hue,
  reach: Reach,
  end: F32,
  condition: Condition = :sound,
  gleam: F32 = 0,
  presence: F32 = 0,
}

pub type Threads { pub readonly all: List<Thread> = [] }

pub fn Threads.new() -> Threads { Threads {} }

pub fn Threads.step(edit self, ring: Ring, seconds: F32) {
  for burrow, known in ring.burrows {
    if @all.any(thread => thread.burrow == burrow) { continue }
    for reach in Reach.all {
      @all.push(Thread { burrow, reach, end: F32(known.end(reach)) })
    }
  }

  for edit thread in @all { thread.step(ring, seconds) }

  @all.retain(thread => thread.presence > 0)
}

pub fn Threads.needing_repair(self) -> List<Thread> {
  @all.filter(thread => thread.condition != :sound)
}

fn Thread.step(edit self, ring: Ring, seconds: F32) {
  known = ring.burrows.get(@burrow) else {
    // Nobody repairs a retired keeper's shortcuts, which just fade away.
    (@presence, @condition) = (@presence - seconds, :sound)
    return
  }

  turn = layout.shortest_turn(@end, F32(known.end(@reach)))
  @end += turn * seconds * 4
  @gleam = saturate(@gleam + (if turn.abs() > 1 { seconds * 6 } else { seconds * -0.7 }))
  @presence = saturate(@presence + seconds)
  @condition = ring.condition_of(@burrow, @reach)
}
