// The burrows as they're seen. A mound rises when the ledger opens a burrow, and caves in when the
// burrow retires.
import shading { mix, saturate }
import ./ring { Ring }
import ./shortcuts { Reach }
import ./wheel { Hue }

// `height` runs from 0 for a ruin to 1, and `presence` fades once a ruin is forgotten. `arc` is the
// size of the keeper's arc in degrees, which follows the ledger's smoothly. `bustle` is 1 just
// after a visit.
pub data Mound {
  hue: Hue,
  is_open: Bool = true,
  height: F32 = 0,
  presence: F32 = 1,
  arc: F32 = 0,
  bustle: F32 = 0,
  seconds_retired: F32 = 0,
}

pub type Mounds { pub readonly all: List<Mound> = [] }

pub fn Mounds.new() -> Mounds { Mounds {} }

pub fn Mounds.step(edit self, ring: Ring, seconds: F32) {
  for hue, _ in ring.burrows {
    if not @all.any(mound => mound.hue == hue) { @all.push(Mound { hue }) }
  }

  // A keeper who comes back may know a ruin that everyone else had forgotten. Its own keeper is
  // long gone.
  for _, known in ring.burrows {
    for reach in Reach.all {
      hue = known.end(reach)
      if @all.any(mound => mound.hue == hue) { continue }
      @all.push(Mound { hue, is_open: false, presence: 0, seconds_retired: 60 })
    }
  }

  for edit mound in @all { mound.step(ring, seconds) }

  @all.retain(mound => mound.presence > 0)
}

pub fn Mounds.stir(edit self, hue: Hue) {
  for edit mound in @all {
    if mound.hue == hue { mound.bustle = 1 }
  }
}

pub fn Mound.is_changing(self) -> Bool {
  if @is_open { @height < 1 } else { @height > 0 }
}

fn Mound.step(edit self, ring: Ring, seconds: F32) {
  @is_open = ring.burrows.has(@hue)
  @height = saturate(@height + (if @is_open { seconds } else { -seconds }) * 1.2)
  @arc = mix(@arc, if @is_open { F32(ring.arc_of(@hue).size()) } else { 0 }, seconds * 3)
  @seconds_retired = if @is_open { 0 } else { @seconds_retired + seconds }
  @bustle = saturate(@bustle - seconds * 1.6)

  // A ruin stays for as long as anyone has a shortcut to it.
  is_remembered =
    @is_open or ring.burrows.any((_, known) => Reach.all.any(reach => known.end(reach) == @hue))
  @presence = saturate(@presence + (if is_remembered { seconds * 2 } else { seconds * -0.25 }))
}
