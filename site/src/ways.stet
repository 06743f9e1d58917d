// The four ways from a door, and what a runner makes of each, as a lesson's card lists them.
import ./ring { Condition, Ring, is_first_from }
import ./route
import ./shortcuts { Reach }
import ./wheel { Hue, clockwise }

pub table Way | label: Str  | reach: Reach? {
  next_door   | "next door" | none
  eighth      | "eighth"    | Reach.eighth
  quarter     | "quarter"   | Reach.quarter
  half        | "half"      | Reach.half
}

pub type Verdict = taken | overshoots | shorter

// `length` is in degrees clockwise. There's no verdict until there's a color to look for.
pub data Offer { way: Way, end: Hue, length: Int, condition: Condition, verdict: Verdict? }

pub fn offers_at(ring: Ring, here: Hue, color: Hue?) -> List<Offer> {
  require ring.burrows.has(here)
  claim never panics

  // It lists next door, the eighth, the quarter and the half, as the keeper knows them.
  spec known = ring.burrows[here]
  claim result.size == 4 and result[0].way == :next_door and result[0].condition == :sound
  claim is_first_from((here + 1) % 360, result[0].end, ring.burrows)
  claim result[1].way == :eighth and tells_of(result[1], known.eighth, (here + 45) % 360, ring)
  claim result[2].way == :quarter and tells_of(result[2], known.quarter, (here + 90) % 360, ring)
  claim result[3].way == :half and tells_of(result[3], known.half, (here + 180) % 360, ring)
  claim every offer in result {
    1 <= offer.length <= 360 and (here + offer.length) % 360 == offer.end
  }

  // A way is taken if it ends where any runner would go, and otherwise goes by its length.
  claim every offer in result {
    if color is some(target) {
      offer.verdict is not none
        and (offer.verdict == :taken) == (route.next_stop(ring, here, target) == offer.end)
        and (offer.verdict == :taken
          or (offer.verdict == :overshoots) == (offer.length > clockwise(here, target)))
    } else {
      offer.verdict is none
    }
  }

  // The viewer is never left without a way to take, or shown a "shorter" one that isn't.
  claim if color is some(target) and not is_first_from(target, here, ring.burrows) {
    any taken in result {
      taken.verdict == :taken
        and every offer in result { offer.verdict != :shorter or offer.length < taken.length }
    }
  }

  Way.all.map(way => offer_of(ring, here, way, color))
}

// Whether an offer has this shortcut's end, and is marked as a ruin or as outdated just if it is.
spec fn tells_of(offer: Offer, end: Hue, aim: Hue, ring: Ring) -> Bool {
  offer.end == end
    and (offer.condition == :broken) == not ring.burrows.has(end)
    and (offer.condition == :sound) == is_first_from(aim, end, ring.burrows)
}

fn offer_of(ring: Ring, here: Hue, way: Way, color: Hue?) -> Offer {
  (end, condition) = match way.reach {
    some(reach) => (ring.burrows[here].end(reach), ring.condition_of(here, reach))
    none => (ring.next_door(here), Condition.sound)
  }

  length = if end == here { wheel.degrees } else { clockwise(here, end) }
  offer = Offer { way, end, length, condition, verdict: none }
  target = color else return offer
  verdict: Verdict = if route.next_stop(ring, here, target) == end {
    :taken
  } else if length > clockwise(here, target) {
    :overshoots
  } else {
    :shorter
  }

  Offer { ..offer, verdict }
}

// The word for a shortcut that's wrong.
pub fn Offer.fault(self) -> Str? {
  match @condition {
    :sound => none
    :outdated => "outdated"
    :broken => "ruin"
  }
}
