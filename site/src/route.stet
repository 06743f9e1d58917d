// How a runner chooses its way, from what one keeper knows.
import ./ring { Ring, is_first_from }
import ./shortcuts { Reach }
import ./wheel { Hue, clockwise }

// A keeper knows its three shortcuts, and the way next door.
spec fn is_known(ring: Ring, here: Hue, end: Hue) -> Bool {
  end == ring.next_door(here) or any reach: Reach { ring.burrows.get(here)?.end(reach) == end }
}

spec fn falls_short(here: Hue, end: Hue, target: Hue) -> Bool {
  0 < clockwise(here, end) <= clockwise(here, target)
}

// Where a runner goes from the burrow `here` to find the keeper of `target`, or none if this is it.
pub fn next_stop(ring: Ring, here: Hue, target: Hue) -> Hue? {
  require ring.burrows.has(here)
  claim never panics

  // A runner stops at the target's keeper, and nowhere else.
  claim (result is none) == is_first_from(target, here, ring.burrows)

  // It takes a way that the keeper knows, and no known way that doesn't overshoot is longer.
  claim if result is some(stop) {
    is_known(ring, here, stop) and every end: Hue {
      if is_known(ring, here, end) and falls_short(here, end, target) {
        clockwise(here, end) <= clockwise(here, stop)
      }
    }
  }

  // It passes the target only to step next door, when that's the target's keeper.
  claim if result is some(stop) and not falls_short(here, stop, target) {
    stop == ring.next_door(here) and is_first_from(target, stop, ring.burrows)
  }

  // However outdated the shortcuts are, each hop leads nearer to the keeper, and never past it.
  spec keeper = ring.keeper_of(target)
  claim if result is some(stop) { clockwise(stop, keeper) < clockwise(here, keeper) }

  if ring.keeper_of(target) == here { return none }
  var stop = ring.next_door(here)
  for reach in Reach.all {
    end = ring.burrows[here].end(reach)
    if clockwise(here, stop) < clockwise(here, end) <= clockwise(here, target) { stop = end }
  }

  stop
}
