// What the clearing does when it's left to itself: nuts fall, searches set out, and keepers come
// and go. It holds still for a lesson.
import ./deeds { Deed }
import ./layout
import ./ring { Ring }
import ./wheel { apart }
import ./world { World }

// Each field is the number of seconds until the next of its kind.
pub type Whims { search: F32 = 0.8, windfall: F32 = 3, upheaval: F32 = 11 }

// Nuts fall a little faster than they're planted, until there are about this many.
const plenty_of_nuts = 190

pub fn Whims.new() -> Whims { Whims {} }

// After the viewer has acted, the ring keeps its shape for a while, so they can see what they did.
pub fn Whims.stand_back(edit self) {
  @upheaval = max(@upheaval, 30)
  @search = max(@search, 5)
}

spec fn can_bring_back(ring: Ring) -> Bool {
  ring.retiree is some(left)
    and every burrow, _ in ring.burrows { apart(burrow, left.burrow) >= 15 }
}

pub fn Whims.step(edit self, edit world: World, seconds: F32) {
  claim if (old world.lesson) is not none { identical(world, old world) }

  // Life never digs less than 15 degrees from the keeper who's remembered.
  claim if (old world.ring.retiree) is some(left) {
    every burrow, _ in world.ring.burrows {
      (old world.ring.burrows).has(burrow) or apart(burrow, left.burrow) >= 15
    }
  }

  // It never spoils Bring back, though it may retire someone else, who is then the one to come
  // back.
  claim if can_bring_back(old world.ring) { can_bring_back(world.ring) }

  if world.lesson is not none { return }

  if is_due(edit @search, seconds) {
    @search = 3 + world.chance() * 3
    Deed.search.somewhere(edit world).carry_out(edit world)
  }

  if is_due(edit @windfall, seconds) {
    @windfall = 7 + world.chance() * 6
    count = if world.ring.nuts.size < plenty_of_nuts { 3 } else { 1 }
    world.scatter(layout.place(world.chance() * 360, 165), count)
  }

  if is_due(edit @upheaval, seconds) {
    @upheaval = 16 + world.chance() * 10
    remembered = world.ring.retiree?.burrow
    reshaping(edit world).somewhere(edit world, spared: remembered).carry_out(edit world)
  }
}

fn is_due(edit countdown: F32, seconds: F32) -> Bool {
  countdown -= seconds
  countdown <= 0
}

// The ring drifts between 8 and 16 burrows.
fn reshaping(edit world: World) -> Deed {
  if world.ring.burrows.size < 9 + world.luck.below(8) { :dig } else { :retire }
}
