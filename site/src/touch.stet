// What a touch means. There are no tools to choose among, since it depends on what's touched.
import shading { Vec2 }
import ./deeds { Deed }
import ./intents { Intent, Pick }
import ./ring { Ring }
import ./spots { spot_at }
import ./wheel { Hue }
import ./world { World }

// A touch that's a little too near a neighbor digs up to this many degrees away.
const most_nudge = 8

pub fn intent_at(world: World, point: Vec2) -> Intent {
  // A touch picks while a lesson is choosing, and only then.
  claim (result is :pick(_)) == world.is_choosing()

  if world.is_choosing() { return :pick(pick_at(world, point)) }

  // A mound that's still rising or falling is left alone, so a touch that's late doesn't undo it.
  if spots.is_on_changing_mound(world, point) { return :nothing }

  match spot_at(world, point) {
    :wheel(hue) => :dig(room_near(world.ring, hue) else return :refused(:crowded))
    :burrow(_) if Deed.retire.refusal(world) is some(refusal) => :refused(refusal)
    :burrow(burrow) => :retire(burrow)
    :grass if Deed.scatter.refusal(world) is some(refusal) => :refused(refusal)
    :grass => :scatter(point)
    :nut(nut) if world.can_search_for(nut) => :search(nut)
    :nut(nut) => :refused(if world.is_spoken_for(nut) { :already_sought } else { :changing_hands })
  }
}

// A lesson takes a door first, and then a color.
fn pick_at(world: World, point: Vec2) -> Pick {
  has_door = world.lesson?.run is not none
  match spot_at(world, point) {
    :burrow(burrow) => :door(burrow)
    :nut(nut) if has_door => :nut(nut)
    :wheel(hue) if has_door => :color(hue)
    else => :miss
  }
}

// The nearest place that has room.
fn room_near(ring: Ring, hue: Hue) -> Hue? {
  for nudge in 0..=most_nudge {
    for spot in [wheel.turned(hue, nudge), wheel.turned(hue, (360 - nudge) % 360)] {
      if ring.has_room_at(spot) { return spot }
    }
  }

  none
}
