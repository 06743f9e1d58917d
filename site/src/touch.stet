// What a touch means. There are no tools to choose among, since it depends on what's touched.
import shading { Vec2 }
import ./names { name_of }
import ./ring { NutId, Ring }
import ./spots { spot_at }
import ./wheel { Arc, Hue }
import ./world { World, most_nuts }

pub type Intent =
  | dig(Hue)
  | retire(Hue)
  | bring_back
  | search(NutId)
  | scatter(Vec2)
  | pick_door(Hue)
  | pick_color(Hue)
  | pick_nut(NutId)
  | no_pick
  | crowded
  | full
  | bare
  | all_sought
  | already_sought
  | changing_hands
  | last_burrow
  | nobody_retired
  | crowded_out(Hue)
  | nothing

const handful = 6

pub fn intent_at(world: World, point: Vec2) -> Intent {
  // A touch picks while a lesson is choosing, and only then.
  claim result.is_pick() == world.is_choosing()

  if world.is_choosing() { return pick_at(world, point) }

  // A mound that's still rising or falling is left alone, so a touch that's late doesn't undo it.
  if spots.is_on_changing_mound(world, point) { return :nothing }

  match spot_at(world, point) {
    :burrow(burrow) => if world.ring.burrows.size > 1 { :retire(burrow) } else { :last_burrow }
    :nut(nut) if world.can_search_for(nut) => :search(nut)
    :nut(nut) => if world.is_spoken_for(nut) { :already_sought } else { :changing_hands }
    :wheel(hue) => :dig(room_near(world.ring, hue) else return :crowded)
    :grass => if world.ring.nuts.size < most_nuts { :scatter(point) } else { :full }
  }
}

// A lesson takes a door first, and then a color.
fn pick_at(world: World, point: Vec2) -> Intent {
  has_door = world.lesson?.run is not none
  match spot_at(world, point) {
    :burrow(burrow) => :pick_door(burrow)
    :nut(nut) if has_door => :pick_nut(nut)
    :wheel(hue) if has_door => :pick_color(hue)
    else => :no_pick
  }
}

// A touch that's a little too near a neighbor digs at the nearest place that has room.
fn room_near(ring: Ring, hue: Hue) -> Hue? {
  for nudge in 0..=8 {
    for spot in [wheel.turned(hue, nudge), wheel.turned(hue, (360 - nudge) % 360)] {
      if ring.has_room_at(spot) { return spot }
    }
  }

  none
}

spec fn Intent.is_pick(self) -> Bool {
  self is :pick_door(_) | :pick_color(_) | :pick_nut(_) | :no_pick
}

pub fn Intent.carry_out(self, edit world: World) {
  // A pick changes nothing but the lesson.
  claim if @is_pick() {
    identical(world, World { ..old world, lesson: world.lesson })
  }

  match self {
    :dig(hue) => world.dig(hue)
    :retire(burrow) => world.retire(burrow)
    :bring_back => world.bring_back()
    :search(nut) => world.search(nut)
    :scatter(point) => world.scatter(point, handful)
    :pick_door(burrow) => _ = world.teach(:door(burrow))
    :pick_color(hue) => _ = world.teach(:color(hue))
    :pick_nut(nut) => _ = world.teach(:color(world.ring.nuts[nut].hue))
    :crowded | :full | :bare | :all_sought | :last_burrow | :nobody_retired | :crowded_out(_) => {}
    :already_sought | :changing_hands | :no_pick | :nothing => {}
  }
}

pub fn Intent.is_refused(self) -> Bool {
  self is :crowded | :full | :bare | :all_sought | :last_burrow | :nobody_retired | :crowded_out(_)
    or self is :already_sought | :changing_hands
}

// The arc that would change hands.
pub fn Intent.arc(self, ring: Ring) -> Arc? {
  match self {
    :dig(hue) | :retire(hue) => ring.arc_of(hue)
    else => none
  }
}

// Says what would happen, before the viewer commits to it.
pub fn Intent.hint(self, ring: Ring) -> Text? {
  moving = (@arc(ring).map(arc => ring.count_in(arc)) else 0).with_noun("nut", "nuts")
  match self {
    :dig(hue) => "Dig here, and take {moving} from {name_of(ring.keeper_of(hue))}"
    :retire(burrow) =>
      "Retire {name_of(burrow)}, and hand {moving} to {name_of(ring.next_door(burrow))}"
    :search(_) => "Search for this nut"
    :pick_door(burrow) => "Start at {name_of(burrow)}'s door"
    :pick_color(hue) => "Pick this color, {hue}°"
    :pick_nut(nut) => "Pick this nut's color, {ring.nuts[nut].hue}°"
    :crowded => "There's no room to dig"
    :bare => "There's no nut in any hoard to search for"
    :all_sought => "Every hoarded nut is already being sought"
    :already_sought => "This nut is already being sought"
    :changing_hands => "This nut is changing hands"
    :last_burrow => "The last keeper has to stay"
    :nobody_retired => "There's nobody to bring back"
    :crowded_out(burrow) => "There's no room to bring {name_of(burrow)} back"
    :full => "The ring can't hold any more nuts"
    :bring_back | :scatter(_) | :no_pick | :nothing => none
  }
}
