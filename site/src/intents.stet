// What a touch, a button or a key would do. The page shows it beforehand, and then carries it out.
import shading { Vec2 }
import ./lesson { Request }
import ./names { name_of }
import ./refusals { Refusal }
import ./ring { NutId, Ring }
import ./wheel { Arc, Hue }
import ./world { World }

// It's one of the five deeds, a pick for a lesson, a refusal or nothing.
pub type Intent =
  | dig(Hue)
  | retire(Hue)
  | bring_back
  | scatter(Vec2)
  | search(NutId)
  | pick(Pick)
  | refused(Refusal)
  | nothing

// A `miss` is a touch on something that the lesson isn't asking for.
pub type Pick = door(Hue) | color(Hue) | nut(NutId) | miss

const handful = 6

pub fn Intent.carry_out(self, edit world: World) {
  // A pick changes nothing but the lesson.
  claim if self is :pick(_) {
    identical(world, World { ..old world, lesson: world.lesson })
  }

  match self {
    :dig(hue) => world.dig(hue)
    :retire(burrow) => world.retire(burrow)
    :bring_back => world.bring_back()
    :scatter(point) => world.scatter(point, handful)
    :search(nut) => world.search(nut)
    :pick(pick) => _ = world.teach(pick.request(world.ring) else return)
    :refused(_) | :nothing => {}
  }
}

// The arc that would change hands.
pub fn Intent.arc(self, ring: Ring) -> Arc? {
  match self {
    :dig(hue) | :retire(hue) => ring.arc_of(hue)
    else => none
  }
}

// Says what would happen, before the viewer commits to it.
pub fn Intent.hint(self, ring: Ring) -> Text? {
  moving = (@arc(ring).map(arc => ring.count_in(arc)) else 0).with_noun("nut", "nuts")
  match self {
    :dig(hue) => "Dig here, and take {moving} from {name_of(ring.keeper_of(hue))}"
    :retire(burrow) =>
      "Retire {name_of(burrow)}, and hand {moving} to {name_of(ring.next_door(burrow))}"
    :search(_) => "Search for this nut"
    :pick(pick) => pick.hint(ring)
    :refused(refusal) => refusal.reason()
    :bring_back | :scatter(_) | :nothing => none
  }
}

fn Pick.request(self, ring: Ring) -> Request? {
  match self {
    :door(burrow) => :door(burrow)
    :color(hue) => :color(hue)
    :nut(nut) => :color(ring.nuts[nut].hue)
    :miss => none
  }
}

fn Pick.hint(self, ring: Ring) -> Text? {
  match self {
    :door(burrow) => "Start at {name_of(burrow)}'s door"
    :color(hue) => "Pick this color, {hue}°"
    :nut(nut) => "Pick this nut's color, {ring.nuts[nut].hue}°"
    :miss => none
  }
}
