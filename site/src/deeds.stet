// The five things that can be done to the ring, and where they're done when nobody has pointed.
import ./intents { Intent }
import ./layout
import ./refusals { Refusal }
import ./ring { elbow_room }
import ./wheel { Hue, apart }
import ./world { World, most_nuts }

pub type Deed = dig | retire | bring_back | scatter | search

// What stands in the way of a deed, wherever it would be done.
pub fn Deed.refusal(self, world: World) -> Refusal? {
  match self {
    :retire if world.ring.burrows.size == 1 => :last_burrow
    :bring_back => {
      burrow = world.ring.retiree?.burrow else return :nobody_retired
      if world.ring.has_room_at(burrow) { none } else { :crowded_out(burrow) }
    }
    :scatter if world.ring.nuts.size >= most_nuts => :full
    :search if not world.nuts.bodies.any((_, body) => body.stage is :hoarded) => :bare
    else => none
  }
}

// Chooses a place at random, from those where the deed can be done. Bringing back has only one.
// A dig leaves room for a burrow at `spared`.
pub fn Deed.somewhere(self, edit world: World, spared: Hue? = none) -> Intent {
  if @refusal(world) is some(refusal) { return :refused(refusal) }
  match self {
    :dig => :dig(site_to_dig(edit world, spared) else return :refused(:crowded))
    :retire => :retire(world.luck.choice(world.ring.burrows.keys()) else return :nothing)
    :bring_back => :bring_back
    :scatter => :scatter(layout.place(world.chance() * 360, 165))
    :search => {
      nuts = world.ring.nuts.keys().filter(nut => world.can_search_for(nut))
      :search(world.luck.choice(nuts) else return :refused(:all_sought))
    }
  }
}

// The roomiest of three sites, so that a keeper with a long arc is likely to get help.
fn site_to_dig(edit world: World, spared: Hue?) -> Hue? {
  sites = List.filled_by(wheel.degrees, hue => hue).filter(hue => {
    world.ring.has_room_at(hue) and not (spared is some(burrow) and apart(hue, burrow) < elbow_room)
  })

  world.luck.sample(sites, min(3, sites.size))
    .max_by(site => apart(site, world.ring.nearest_burrow(site)))
}
