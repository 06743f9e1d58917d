// What follows, for a whole journey, from the choice that route.stet makes at each door. It's all
// proof, and none of it runs.
import ./ring { Ring, is_first_from }
import ./route { next_stop }
import ./shortcuts { Reach, rightful_aim }
import ./wheel { Hue, clockwise }

spec fn is_up_to_date(ring: Ring) -> Bool {
  every burrow, known in ring.burrows {
    every reach: Reach {
      is_first_from(rightful_aim(burrow, reach), known.end(reach), ring.burrows)
    }
  }
}

// Whether a runner stops at the target's keeper within this many hops, and meets no ruin.
spec fn arrives_within(hops: Size, ring: Ring, here: Hue, target: Hue) -> Bool {
  if not ring.burrows.has(here) { return false }
  stop = next_stop(ring, here, target) else return is_first_from(target, here, ring.burrows)
  hops > 0 and arrives_within(hops - 1, ring, stop, target)
}

// With up-to-date shortcuts, any color is at most five hops from any burrow.
pub proof fn is_five_hops_away(ring: Ring, start: Hue, target: Hue) {
  require ring.burrows.has(start) and is_up_to_date(ring)
  claim arrives_within(5, ring, start, target)

  last = ring.burrows.keys().min_by(burrow => clockwise(burrow, target)) else return
  closes_in(5, ring, start, last, target)
}

// The most hops that it takes to reach a burrow this many degrees ahead. Each limit is the one
// before it plus a way's length: next door is at least 15 degrees on, and a shortcut 45, 90 or 180.
spec fn most_hops(distance: Hue) -> Int {
  match distance {
    0..=14 => 0
    15..=29 => 1
    30..=74 => 2
    75..=164 => 3
    165..=344 => 4
    else => 5
  }
}

// `last` is the last burrow at or before the target. From there, the keeper is at most next door.
proof fn closes_in(hops: Size, ring: Ring, here: Hue, last: Hue, target: Hue) {
  require ring.burrows.has(here) and ring.burrows.has(last) and is_up_to_date(ring)
  require every other, _ in ring.burrows { clockwise(last, target) <= clockwise(other, target) }
  require is_first_from(target, here, ring.burrows)
    or hops >= most_hops(clockwise(here, last)) + (if last == target { 0 } else { 1 })
  claim arrives_within(hops, ring, here, target)

  stop = next_stop(ring, here, target) else return
  if here == last {
    prove is_first_from(target, stop, ring.burrows)
  } else {
    spec (ahead, covered) = (clockwise(here, last), clockwise(here, stop))
    prove 15 <= covered <= ahead <= clockwise(here, target)
    prove if ahead >= 45 {
      45 <= clockwise(here, ring.burrows[here].end(:eighth)) <= covered
    }

    prove if ahead >= 90 {
      90 <= clockwise(here, ring.burrows[here].end(:quarter)) <= covered
    }

    prove if ahead >= 180 {
      180 <= clockwise(here, ring.burrows[here].end(:half)) <= covered
    }

    prove clockwise(stop, last) == ahead - covered
    prove most_hops(clockwise(stop, last)) < most_hops(ahead)
  }

  closes_in(hops - 1, ring, stop, last, target)
}

spec fn after_hearing(ring: Ring, here: Hue, ruin: Hue) -> Ring {
  var told = ring
  told.forget(here, ruin)
  told
}

// A runner who has reported a ruin isn't sent back to it by that keeper, whatever it's looking for.
pub proof fn is_not_sent_back(ring: Ring, here: Hue, ruin: Hue, target: Hue) {
  require ring.burrows.has(here) and not ring.burrows.has(ruin)
  claim next_stop(after_hearing(ring, here, ruin), here, target) != ruin
}
