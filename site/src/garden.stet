// A nut that's been found is planted in the clearing, on the side of its own color. So the flowers
// slowly make a second color wheel, which shows what has been searched for.
import random
import shading { Vec2, smoothstep }
import ./layout
import ./wheel { Hue }

pub data Flower { hue: Hue, at: Vec2, age: F32 = 0 }

pub type Garden { pub readonly flowers: List<Flower> = [] }

const lifetime_seconds: F32 = 420
const room_for_flowers = 50

pub fn Garden.new() -> Garden { Garden {} }

// The roomiest of a few places.
pub fn Garden.plot_for(self, hue: Hue, edit luck: random.Rng) -> Vec2 {
  plots = List.filled_by(6, _ => {
    layout.place(F32(hue) + F32(luck.float()) * 20 - 10, 12 + F32(luck.float()).sqrt() * 64)
  })

  plots.max_by(plot => @room_at(plot)) else panic("there are six plots")
}

fn Garden.room_at(self, plot: Vec2) -> F32 {
  @flowers.map(flower => (flower.at - plot).length()).min() else 0
}

pub fn Garden.plant(edit self, hue: Hue, at: Vec2) { @flowers.push(Flower { hue, at }) }

pub fn Garden.step(edit self, seconds: F32) {
  // In a crowded garden, the oldest flowers wilt early.
  surplus = @flowers.size - room_for_flowers
  for rank, edit flower in @flowers {
    flower.age += if rank < surplus { seconds * 40 } else { seconds }
  }

  @flowers.retain(flower => flower.age < lifetime_seconds)
}

// How far open it is, from 0 to 1.
pub fn Flower.bloom(self) -> F32 {
  smoothstep(0, 2, @age) * smoothstep(lifetime_seconds, lifetime_seconds - 40, @age)
}

// A new flower shines for a while, from 1 down to 0.
pub fn Flower.freshness(self) -> F32 { smoothstep(14, 2, @age) }

test "flowers wilt in the end, and sooner when they're crowded" {
  var garden = Garden()
  for hue in 0..100 { garden.plant(hue, Vec2.zero()) }
  for _ in 0..20 { garden.step(1) }
  expect garden.flowers.size == room_for_flowers and garden.flowers[0].hue == 50

  for _ in 0..400 { garden.step(1) }
  expect garden.flowers.is_empty()
}
