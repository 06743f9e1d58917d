// A slow, plain ring for tests to compare with. It finds everything by walking around the wheel a
// degree at a time, and shares no code with the ledger or the runners.
import shading { Vec2, modulo }
import ./layout
import ./names { name_of }
import ./ring { Ring }
import ./shortcuts { Reach }
import ./wheel { Hue }

// Each burrow has the ends of its shortcuts: the half, the quarter and the eighth. So does the
// one that retired last.
pub type PlainRing { burrows: Map<Hue, List<Hue>>, last_retired: (Hue, List<Hue>)? = none }

// A ring whose shortcuts are all up to date.
pub fn PlainRing.new(burrows: [Hue]) -> PlainRing {
  var plain = PlainRing { burrows: Map.of(burrows, burrow => (burrow, List.filled(3, burrow))) }
  for burrow in burrows {
    for reach in Reach.all { plain.repair(burrow, reach) }
  }

  plain
}

pub fn aim(burrow: Hue, reach: Reach) -> Hue { (burrow + [180, 90, 45][Int(reach)]) % 360 }

pub fn PlainRing.is_open(self, burrow: Hue) -> Bool { @burrows.has(burrow) }

pub fn PlainRing.keeper_of(self, hue: Hue) -> Hue {
  var at = hue
  while not @is_open(at) { at = (at + 1) % 360 }
  at
}

pub fn PlainRing.keepers(self) -> List<Hue> { List.filled_by(360, hue => @keeper_of(hue)) }

fn PlainRing.next_door(self, burrow: Hue) -> Hue { @keeper_of((burrow + 1) % 360) }

fn PlainRing.door_before(self, burrow: Hue) -> Hue {
  var at: Hue = (burrow + 359) % 360
  while not @is_open(at) { at = (at + 359) % 360 }
  at
}

// Whether a place is from one angle, clockwise, to another, as it's seen from the middle.
pub fn lies_between(at: Vec2, from: Int, to: Int) -> Bool {
  modulo(layout.degrees_at(at) - F32(from), 360) <= F32((to - from).floor_mod(360))
}

// Whether a place is from the door before this keeper's to 8 degrees past its own.
pub fn PlainRing.is_beside_arc(self, at: Vec2, keeper: Hue) -> Bool {
  @burrows.size == 1 or lies_between(at, @door_before(keeper), keeper + 8)
}

// How many degrees a place is outside those bounds.
pub fn PlainRing.degrees_astray(self, at: Vec2, keeper: Hue) -> F32 {
  if @is_beside_arc(at, keeper) { return 0 }
  angle = layout.degrees_at(at)
  min(modulo(F32(@door_before(keeper)) - angle, 360), modulo(angle - F32(keeper + 8), 360))
}

pub fn PlainRing.is_right(self, burrow: Hue, reach: Reach) -> Bool {
  @burrows[burrow][Int(reach)] == @keeper_of(aim(burrow, reach))
}

// The last way that's passed on a walk to the target, counting from next door.
pub fn PlainRing.longest_way(self, here: Hue, target: Hue) -> Hue {
  neighbor = @next_door(here)
  var at = here, way = neighbor, is_past_neighbor = false
  while at != target {
    at = (at + 1) % 360
    if at == neighbor { is_past_neighbor = true }
    if is_past_neighbor and @burrows[here].has(at) { way = at }
  }

  way
}

fn PlainRing.is_crowded(self, hue: Hue) -> Bool {
  for step in -14..=14 {
    if @is_open((hue + 360 + step) % 360) { return true }
  }

  false
}

pub fn PlainRing.dig(edit self, hue: Hue) {
  if not @is_crowded(hue) { @burrows[hue] = List.filled(3, @next_door(hue)) }
}

pub fn PlainRing.retire(edit self, burrow: Hue) {
  if @burrows.size > 1 and @burrows.swap_remove(burrow) is some(ends) {
    @last_retired = (burrow, ends)
  }
}

pub fn PlainRing.can_bring_back(self) -> Bool {
  @last_retired is some((burrow, _)) and not @is_crowded(burrow)
}

pub fn PlainRing.bring_back(edit self) {
  (burrow, ends) = @last_retired.take() else panic("nobody has retired")
  @burrows[burrow] = ends
}

pub fn PlainRing.repair(edit self, burrow: Hue, reach: Reach) {
  if @is_open(burrow) {
    @burrows[burrow][Int(reach)] = @keeper_of(aim(burrow, reach))
  }
}

pub fn PlainRing.forget(edit self, burrow: Hue, ruin: Hue) {
  if not @is_open(burrow) { return }
  neighbor = @next_door(burrow)
  @burrows[burrow] = @burrows[burrow].map(end => if end == ruin { neighbor } else { end })
}

pub fn PlainRing.expect_same_as(self, ring: Ring) {
  expect ring.burrows.size == @burrows.size
  for burrow, known in ring.burrows {
    expect @burrows.get(burrow) == [known.half, known.quarter, known.eighth]
  }
}

fn steps_between(from: Hue, to: Hue) -> Int {
  var steps = 1
  while (from + steps) % 360 != to { steps += 1 }
  steps
}

// What a lesson's card should say at a door that isn't the color's keeper's.
pub fn PlainRing.card(self, here: Hue, color: Hue?) -> List<Text> {
  known = @burrows[here]
  rows = [
    ("next door", @next_door(here), true),
    ("eighth", known[2], @is_right(here, :eighth)),
    ("quarter", known[1], @is_right(here, :quarter)),
    ("half", known[0], @is_right(here, :half)),
  ]

  rows.map(((label, end, is_right)) => {
    var row = "{label} {name_of(end)} {steps_between(here, end)}°"
    if not @is_open(end) { row.add(" ruin") } else if not is_right { row.add(" outdated") }
    target = color else return row
    if end == @longest_way(here, target) { return "{row} taken" }
    is_longer = steps_between(here, end) > steps_between(here, target)
    "{row} {if is_longer { "overshoots" } else { "shorter" }}"
  })
}
