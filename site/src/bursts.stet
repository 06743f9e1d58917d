// Brief flourishes that mark where something has just happened.
import shading { Vec2 }
import ./wheel { Hue }

pub type Kind = earth | glitter

// `age` runs from 0 to 1.
pub data Burst { kind: Kind, at: Vec2, hue: Hue, radius: F32, age: F32 = 0 }

pub fn age(edit bursts: List<Burst>, seconds: F32) {
  for edit burst in bursts { burst.age += seconds / 1.3 }

  bursts.retain(burst => burst.age < 1)
}
