// A runner, and how it moves. errands.stet decides where it goes next, or else lesson.stet.
import shading { Vec2, direction, saturate, sin, vec2 }
import ./layout
import ./ring { NutId }
import ./shortcuts { Reach }
import ./wheel { Hue }

pub type Errand = file(NutId) | search(NutId) | scout(burrow: Hue, reach: Reach) | lesson

// One stretch of a run. Only a `hop` follows what a keeper knows. A `retreat` comes back from a hop
// that ended at a ruin, and an `approach` is any other way of getting to a burrow. Only a lesson's
// runner will `wait`.
pub type Leg =
  | approach(burrow: Hue)
  | hop(from: Hue, to: Hue)
  | retreat(dead_end: Hue, to: Hue)
  | fetch(nut: NutId, at: Vec2)
  | sow(nut: NutId, at: Vec2)
  | homeward(burrow: Hue)
  | wait(burrow: Hue)
  | done

// `target` is the color whose keeper it's looking for, and `asked` has the keepers that it has met.
// It waits for `pause` seconds before it runs to `goal`. The other fields are for drawing it.
pub data Runner {
  errand: Errand,
  target: Hue,
  asked: List<Hue> = [],
  load: NutId? = none,
  leg: Leg,
  at: Vec2,
  goal: Vec2,
  pause: F32 = 0,
  heading: Vec2 = Vec2 { x: 1, y: 0 },
  stride: F32 = 0,
  pace: F32 = 0,
  presence: F32 = 0,
}

const top_speed: F32 = 88

pub fn Runner.new(errand: Errand, target: Hue, burrow: Hue) -> Runner {
  door = layout.door(burrow)
  Runner { errand, target, leg: :approach(burrow), at: door, goal: door }
}

pub fn Runner.head_for(edit self, leg: Leg, pause: F32 = 0.25) {
  (@leg, @pause) = (leg, pause)
  @goal = match leg {
    :approach(burrow) | :hop(_, burrow) | :retreat(_, burrow) | :homeward(burrow) =>
      layout.door(burrow)
    :fetch(_, at) | :sow(_, at) => at
    :wait(_) | :done => @at
  }
}

// Returns true if it has reached its goal.
pub fn Runner.step(edit self, seconds: F32) -> Bool {
  @presence = saturate(@presence + (if @leg is :done { -seconds } else { seconds }) * 4)
  @pause -= seconds
  is_resting = @pause > 0 or @leg is :wait(_) | :done
  @pace = saturate(@pace + (if is_resting { -seconds } else { seconds }) * 6)
  if is_resting { return false }

  ahead = @goal - @at
  distance = top_speed * @pace * seconds
  if ahead.length() <= distance {
    @at = @goal
    return true
  }

  @heading = ahead.normalize_or_zero()
  @at += @heading * distance
  @stride += distance * 0.22
  false
}

pub fn Runner.is_gone(self) -> Bool { @leg is :done and @presence == 0 }

// Where it holds a nut.
pub fn Runner.mouth(self) -> Vec2 {
  @feet() + vec2(9.5, -4).rotate(direction(@tilt())) * vec2(@facing(), 1)
}

pub fn Runner.feet(self) -> Vec2 { @at + vec2(0, 4 - max(sin(@stride + 1), 0) * @pace * 1.6) }

pub fn Runner.facing(self) -> F32 {
  if @heading.x < 0 { -1 } else { 1 }
}

// How far its nose is lowered, in radians.
pub fn Runner.tilt(self) -> F32 { @heading.y * @pace * 0.7 }
