// The four ways from a door, and what a runner makes of each, as a lesson's card lists them.
import ./ring { Ring }
import ./route
import ./shortcuts { Reach }
import ./threads { Condition }
import ./wheel { Hue, clockwise }

pub table Way | label: Str  | reach: Reach? {
  next_door   | "next door" | none
  eighth      | "eighth"    | Reach.eighth
  quarter     | "quarter"   | Reach.quarter
  half        | "half"      | Reach.half
}

pub type Verdict = taken | overshoots | shorter

// `length` is in degrees clockwise. There's no verdict until there's a color to look for.
pub data Offer { way: Way, end: Hue, length: Int, condition: Condition, verdict: Verdict? }

pub fn offers_at(ring: Ring, here: Hue, color: Hue?) -> List<Offer> {
  Way.all.map(way => offer_of(ring, here, way, color))
}

fn offer_of(ring: Ring, here: Hue, way: Way, color: Hue?) -> Offer {
  require ring.burrows.has(here)

  (end, condition) = match way.reach {
    some(reach) => (ring.burrows[here].end(reach), threads.condition_of(ring, here, reach))
    none => (ring.next_door(here), Condition.sound)
  }

  length = if end == here { wheel.degrees } else { clockwise(here, end) }
  offer = Offer { way, end, length, condition, verdict: none }
  target = color else return offer
  verdict: Verdict = if route.next_stop(ring, here, target) == end {
    :taken
  } else if length > clockwise(here, target) {
    :overshoots
  } else {
    :shorter
  }

  Offer { ..offer, verdict }
}

// The word for a shortcut that's wrong.
pub fn Offer.fault(self) -> Str? {
  match @condition {
    :sound => none
    :outdated => "outdated"
    :broken => "ruin"
  }
}
