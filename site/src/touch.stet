// What a touch means. There are no tools to choose among, since it depends on what's touched.
import shading { Vec2, vec2 }
import ./layout { ring_radius }
import ./names { name_of }
import ./ring { NutId, Ring }
import ./wheel { Arc, Hue }
import ./world { World, most_nuts }

pub type Intent =
  | dig(Hue)
  | retire(Hue)
  | bring_back
  | search(NutId)
  | scatter(Vec2)
  | pick_door(Hue)
  | pick_color(Hue)
  | pick_nut(NutId)
  | no_pick
  | crowded
  | full
  | bare
  | all_sought
  | last_burrow
  | nobody_retired
  | crowded_out(Hue)
  | nothing

const handful = 6

// About how large they're drawn.
const nut_radius: F32 = 2.4
const keeper_half_width: F32 = 5

type Spot = burrow(Hue) | nut(NutId) | wheel(Hue) | grass

pub fn intent_at(world: World, point: Vec2) -> Intent {
  // A touch picks while a lesson is choosing, and only then.
  claim result.is_pick() == world.is_choosing()

  if world.is_choosing() { return pick_at(world, point) }

  // A mound that's still rising or falling is left alone, so a touch that's late doesn't undo it.
  if world.mounds.all.any(mound => is_on_mound(point, mound.hue) and mound.is_changing()) {
    return :nothing
  }

  match spot_at(world, point) {
    :burrow(burrow) => if world.ring.burrows.size > 1 { :retire(burrow) } else { :last_burrow }
    :nut(nut) => :search(nut)
    :wheel(hue) => :dig(room_near(world.ring, hue) else return :crowded)
    :grass => if world.ring.nuts.size < most_nuts { :scatter(point) } else { :full }
  }
}

// A lesson takes a door first, and then a color.
fn pick_at(world: World, point: Vec2) -> Intent {
  has_door = world.lesson?.run is not none
  match spot_at(world, point) {
    :burrow(burrow) => :pick_door(burrow)
    :nut(nut) if has_door => :pick_nut(nut)
    :wheel(hue) if has_door => :pick_color(hue)
    else => :no_pick
  }
}

fn spot_at(world: World, point: Vec2) -> Spot {
  if burrow_at(world.ring, point) is some(burrow) {
    is_beside_keeper = (point.x - layout.door(burrow).x).abs() >= keeper_half_width
    if is_beside_keeper and nut_near(world, point, nut_radius) is some(nut) { return :nut(nut) }
    return :burrow(burrow)
  }

  if nut_near(world, point, 7) is some(nut) { return :nut(nut) }
  if (point.length() - ring_radius).abs() < 12 { :wheel(layout.hue_at(point)) } else { :grass }
}

// Where two overlap, the lower one is in front.
fn burrow_at(ring: Ring, point: Vec2) -> Hue? {
  ring.burrows.keys()
    .filter(burrow => is_on_mound(point, burrow))
    .max_by(burrow => layout.door(burrow).y)
}

// The keeper who sits on top counts as part of the mound.
fn is_on_mound(point: Vec2, burrow: Hue) -> Bool {
  ((point - layout.door(burrow) + vec2(0, 6)) / vec2(11, 14)).length() < 1
}

// A nut that's already being sought can still lend a lesson its color.
fn nut_near(world: World, point: Vec2, reach: F32) -> NutId? {
  near = world.nuts.bodies.filter_map((id, body) => {
    distance = (body.at - point).length()
    if distance >= reach { return none }
    is_offered = if world.is_choosing() { body.stage is :hoarded } else { world.can_search_for(id) }
    if is_offered { (distance, id) } else { none }
  })

  near.min_by(((distance, _)) => distance)?.1
}

// A touch that's a little too near a neighbor digs at the nearest place that has room.
fn room_near(ring: Ring, hue: Hue) -> Hue? {
  for nudge in 0..=8 {
    for spot in [wheel.turned(hue, nudge), wheel.turned(hue, (360 - nudge) % 360)] {
      if ring.has_room_at(spot) { return spot }
    }
  }

  none
}

spec fn Intent.is_pick(self) -> Bool {
  self is :pick_door(_) | :pick_color(_) | :pick_nut(_) | :no_pick
}

pub fn Intent.carry_out(self, edit world: World) {
  // A pick changes nothing but the lesson.
  claim if @is_pick() {
    identical(world, World { ..old world, lesson: world.lesson })
  }

  match self {
    :dig(hue) => world.dig(hue)
    :retire(burrow) => world.retire(burrow)
    :bring_back => world.bring_back()
    :search(nut) => world.search(nut)
    :scatter(point) => world.scatter(point, handful)
    :pick_door(burrow) => _ = world.teach(:door(burrow))
    :pick_color(hue) => _ = world.teach(:color(hue))
    :pick_nut(nut) => _ = world.teach(:color(world.ring.nuts[nut].hue))
    :crowded | :full | :bare | :all_sought | :last_burrow | :nobody_retired | :crowded_out(_) => {}
    :no_pick | :nothing => {}
  }
}

pub fn Intent.is_refused(self) -> Bool {
  self is :crowded | :full | :bare | :all_sought | :last_burrow | :nobody_retired | :crowded_out(_)
}

// The arc that would change hands.
pub fn Intent.arc(self, ring: Ring) -> Arc? {
  match self {
    :dig(hue) | :retire(hue) => ring.arc_of(hue)
    else => none
  }
}

// Says what would happen, before the viewer commits to it.
pub fn Intent.hint(self, ring: Ring) -> Text? {
  moving = (@arc(ring).map(arc => ring.count_in(arc)) else 0).with_noun("nut", "nuts")
  match self {
    :dig(hue) => "Dig here, and take {moving} from {name_of(ring.keeper_of(hue))}"
    :retire(burrow) =>
      "Retire {name_of(burrow)}, and hand {moving} to {name_of(ring.next_door(burrow))}"
    :search(_) => "Search for this nut"
    :pick_door(burrow) => "Start at {name_of(burrow)}'s door"
    :pick_color(hue) => "Pick this color, {hue}°"
    :pick_nut(nut) => "Pick this nut's color, {ring.nuts[nut].hue}°"
    :crowded => "There's no room to dig"
    :bare => "There's no nut in any hoard to search for"
    :all_sought => "Every hoarded nut is already being sought"
    :last_burrow => "The last keeper has to stay"
    :nobody_retired => "There's nobody to bring back"
    :crowded_out(burrow) => "There's no room to bring {name_of(burrow)} back"
    :full => "The ring can't hold any more nuts"
    :bring_back | :scatter(_) | :no_pick | :nothing => none
  }
}
