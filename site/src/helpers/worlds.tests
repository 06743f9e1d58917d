// Running and reshaping a world, in tests that have no page.
import ../wheel { Hue }
import ../world { World }

// The world takes 60 steps to a second.
pub fn steps_in(time: Duration) -> Int { time.ms() * 60 / 1000 }

pub fn run_for(edit world: World, time: Duration) {
  for _ in 0..steps_in(time) { world.step() }
}

// Digs there if there's room, and otherwise retires that hue's keeper.
pub fn reshape(edit world: World, site: Hue) {
  if world.ring.has_room_at(site) {
    world.dig(site)
  } else {
    world.retire(world.ring.keeper_of(site))
  }
}
