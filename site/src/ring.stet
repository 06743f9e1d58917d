// The ring's ledger: which burrows are open, which shortcuts they know, and whose each nut is.
// Other modules can only change a Ring through these methods, so its rules hold whatever they do.
import ./shortcuts { Reach, Shortcuts, rightful_aim }
import ./wheel { Arc, Hue, apart, clockwise }

// Burrows need this many degrees between them, so that their mounds don't overlap. The claims
// spell the number out, so that they'd notice a change to it.
pub const elbow_room = 15

pub type NutId = Size

// A burrow is known by its hue, so `keeper` is the hue of the burrow that the nut belongs to.
pub data Nut { hue: Hue, keeper: Hue }

// A keeper who has retired, with the shortcuts that it knew when it left.
pub data Retiree { burrow: Hue, known: Shortcuts }

pub type Ring {
  pub readonly burrows: Map<Hue, Shortcuts>,
  pub readonly nuts: Map<NutId, Nut> = Map(),
  pub readonly scattered: Size = 0,
  pub readonly planted: Size = 0,
  pub readonly retiree: Retiree? = none,
}
  // Every nut belongs to the first burrow at or after its color.
  claim every _, nut in @nuts { is_first_from(nut.hue, nut.keeper, @burrows) }
  // No nut is lost. Each that was ever scattered is still kept, unless it has been planted.
  claim @nuts.size + @planted == @scattered
  claim every id, _ in @nuts { id < @scattered }
  // There's always a burrow, and no two are crowded together.
  claim @burrows.size >= 1
  claim every a, _ in @burrows {
    every b, _ in @burrows { a == b or apart(a, b) >= 15 }
  }
  // Only planting takes a nut away, and nothing changes its color.
  claim every method except [plant] {
    @planted == old @planted and every id, nut in old @nuts { @nuts.get(id)?.hue == nut.hue }
  }
  // Only digging, retiring and bringing back open or close a burrow, and so only they can move a
  // nut.
  claim every method except [dig, retire, bring_back] {
    every hue: Hue { @burrows.has(hue) == (old @burrows).has(hue) }
  }
  // A keeper's shortcuts change only when one is repaired, or it hears of a dead end.
  claim every method except [repair, forget] {
    every burrow, known in old @burrows { not @burrows.has(burrow) or @burrows[burrow] == known }
  }
  // Whoever retired last is remembered until it's brought back, or someone else retires.
  claim every method except [retire, bring_back] { @retiree == old @retiree }

// Whether `burrow` is the first that's met, going clockwise from `hue`.
pub spec fn is_first_from(hue: Hue, burrow: Hue, burrows: Map<Hue, Shortcuts>) -> Bool {
  burrows.has(burrow)
    and every other, _ in burrows { clockwise(hue, burrow) <= clockwise(hue, other) }
}

pub fn Ring.new(first_burrow: Hue) -> Ring {
  claim result.burrows.size == 1 and result.scattered == 0
  claim result.burrows.get(first_burrow) is some(known) and known.all_lead_to(first_burrow)

  Ring { burrows: Map.of_pairs([(first_burrow, Shortcuts.all_to(first_burrow))]) }
}

// The burrow that looks after this hue.
pub fn Ring.keeper_of(self, hue: Hue) -> Hue {
  claim is_first_from(hue, result, @burrows)

  @burrows.keys().min_by(burrow => clockwise(hue, burrow)) else panic("a ring has a burrow")
}

// The next burrow clockwise. A lone burrow is its own neighbor.
pub fn Ring.next_door(self, burrow: Hue) -> Hue {
  claim is_first_from((burrow + 1) % 360, result, @burrows)

  @keeper_of(wheel.turned(burrow, 1))
}

// The hues that a burrow here looks after, or would if it were dug.
pub fn Ring.arc_of(self, burrow: Hue) -> Arc {
  claim if @burrows.has(burrow) {
    every hue: Hue { result.has(hue) == is_first_from(hue, burrow, @burrows) }
  }

  // Open or not, its arc has the hues from which no open burrow is met sooner.
  claim every hue: Hue {
    result.has(hue)
      == every other, _ in @burrows { clockwise(hue, burrow) <= clockwise(hue, other) }
  }

  after =
    @burrows.keys().max_by(other => clockwise(burrow, other)) else panic("a ring has a burrow")
  Arc { after, end: burrow }
}

pub fn Ring.count_in(self, arc: Arc) -> Int { @nuts.count((_, nut) => arc.has(nut.hue)) }

pub fn Ring.nearest_burrow(self, hue: Hue) -> Hue {
  @burrows.keys().min_by(burrow => apart(burrow, hue)) else panic("a ring has a burrow")
}

pub fn Ring.has_room_at(self, hue: Hue) -> Bool {
  @burrows.keys().all(burrow => apart(burrow, hue) >= elbow_room)
}

// Opens a burrow, which takes over the nuts in its arc. Returns false if there's no room for it.
pub fn Ring.dig(edit self, hue: Hue) -> Bool {
  claim never panics
  claim result == every burrow, _ in old @burrows { apart(burrow, hue) >= 15 }
  claim if not result { identical(self, old self) }
  claim if result {
    every h: Hue { @burrows.has(h) == (h == hue or (old @burrows).has(h)) }
  }

  // The nuts in the new arc go to the new burrow, and no other nut moves.
  claim if result {
    every id, nut in old @nuts {
      @nuts.get(id) == if @arc_of(hue).has(nut.hue) { Nut { ..nut, keeper: hue } } else { nut }
    }
  }

  claim @nuts.size == old @nuts.size

  // That's the arc that was shown beforehand.
  claim every color: Hue { @arc_of(hue).has(color) == (old self).arc_of(hue).has(color) }

  // The newcomer's shortcuts all lead next door, which is never back to itself.
  claim if result {
    @burrows[hue].all_lead_to(@next_door(hue)) and @next_door(hue) != hue
  }

  if not @has_room_at(hue) { return false }
  (arc, neighbor) = (@arc_of(hue), @keeper_of(hue))
  for _, edit nut in @nuts {
    if arc.has(nut.hue) { nut.keeper = hue }
  }

  // A newcomer knows only its neighbor, until its shortcuts are repaired.
  @burrows[hue] = Shortcuts.all_to(neighbor)
  true
}

// Closes a burrow, and hands its nuts to the one next door. The last burrow can't retire.
pub fn Ring.retire(edit self, burrow: Hue) -> Bool {
  claim never panics
  claim result == ((old @burrows).has(burrow) and old @burrows.size > 1)
  claim if not result { identical(self, old self) }
  claim if result {
    every h: Hue { @burrows.has(h) == (h != burrow and (old @burrows).has(h)) }
  }

  // Every nut is still there, in its own color, and only the retired keeper's have moved.
  claim every id, nut in old @nuts {
    @nuts.get(id) is some(now) and now.hue == nut.hue and (nut.keeper == burrow or now == nut)
  }

  claim @nuts.size == old @nuts.size
  claim if result {
    @retiree == Retiree { burrow, known: (old @burrows)[burrow] }
  }

  if not @burrows.has(burrow) or @burrows.size == 1 { return false }
  heir = @next_door(burrow)
  for _, edit nut in @nuts {
    if nut.keeper == burrow { nut.keeper = heir }
  }

  @retiree = Retiree { burrow, known: @burrows[burrow] }
  _ = @burrows.swap_remove(burrow)
  true
}

// Opens the burrow that retired last. Returns false if there's none, or someone has dug too near.
pub fn Ring.bring_back(edit self) -> Bool {
  claim never panics
  claim result
    == ((old @retiree) is some(left)
      and every burrow, _ in old @burrows { apart(burrow, left.burrow) >= 15 })
  claim if result { @retiree is none } else { identical(self, old self) }

  // Just that burrow opens, and its keeper knows what it knew.
  claim if result and (old @retiree) is some(left) {
    @burrows.get(left.burrow) == left.known and every h: Hue {
      @burrows.has(h) == (h == left.burrow or (old @burrows).has(h))
    }
  }

  // The nuts in its arc go to it, and no other nut moves.
  claim if result and (old @retiree) is some(left) {
    every id, nut in old @nuts {
      @nuts.get(id)
        == if @arc_of(left.burrow).has(nut.hue) { Nut { ..nut, keeper: left.burrow } } else { nut }
    }
  }

  claim @nuts.size == old @nuts.size

  Retiree { burrow, known } = @retiree else return false
  if not @dig(burrow) { return false }
  @burrows[burrow] = known
  @retiree = none
  true
}

// Retiring a keeper and bringing it straight back leaves every nut with the keeper that it had, and
// every shortcut as it was. Only the prover has a use for this function.
pub fn retired_and_brought_back(before: Ring, burrow: Hue) -> Ring {
  require before.burrows.has(burrow) and before.burrows.size > 1
  claim every id, nut in before.nuts { result.nuts.get(id) == nut }
  claim result.nuts.size == before.nuts.size
  claim every hue: Hue { result.burrows.get(hue) == before.burrows.get(hue) }

  var ring = before
  _ = ring.retire(burrow)
  _ = ring.bring_back()
  ring
}

// A nut belongs to its keeper from the moment that it falls, wherever it lands.
pub fn Ring.scatter(edit self, hue: Hue) -> NutId {
  claim not (old @nuts).has(result) and @nuts.get(result)?.hue == hue
  claim every id, nut in old @nuts { @nuts.get(id) == nut }
  claim @nuts.size == old @nuts.size + 1 and identical(@burrows, old @burrows)

  id = @scattered
  @nuts[id] = Nut { hue, keeper: @keeper_of(hue) }
  @scattered += 1
  id
}

// Planting is the only way for a nut to leave the ring.
pub fn Ring.plant(edit self, id: NutId) {
  claim never panics
  claim not @nuts.has(id)
  claim every other, nut in old @nuts { other == id or @nuts.get(other) == nut }
  claim @scattered == old @scattered and identical(@burrows, old @burrows)
  claim @planted == old @planted + (if (old @nuts).has(id) { 1 } else { 0 })

  if @nuts.swap_remove(id) is not none { @planted += 1 }
}

// ## Shortcuts
// Digging and retiring tell nobody but the neighbors, so other keepers' shortcuts go out of date.

// The burrow that a shortcut ought to lead to.
pub fn Ring.right_end(self, burrow: Hue, reach: Reach) -> Hue {
  claim is_first_from(rightful_aim(burrow, reach), result, @burrows)

  @keeper_of(reach.aim_from(burrow))
}

// An outdated shortcut leads to an open burrow, but not to the right one. A broken one leads to a
// burrow that has retired.
pub type Condition = sound | outdated | broken

pub fn Ring.condition_of(self, burrow: Hue, reach: Reach) -> Condition {
  end = @burrows[burrow].end(reach)
  if end == @right_end(burrow, reach) {
    :sound
  } else if @burrows.has(end) {
    :outdated
  } else {
    :broken
  }
}

// Points one shortcut at the first burrow that's at least its reach away.
pub fn Ring.repair(edit self, burrow: Hue, reach: Reach) {
  claim never panics
  claim identical(@nuts, old @nuts) and @burrows.size == old @burrows.size
  claim every other, known in old @burrows { other == burrow or @burrows.get(other) == known }
  claim if (old @burrows).get(burrow) is some(before) {
    @burrows.get(burrow) is some(now)
      and is_first_from(rightful_aim(burrow, reach), now.end(reach), @burrows)
      and every other: Reach { other == reach or now.end(other) == before.end(other) }
  }

  end = @right_end(burrow, reach)
  if edit @burrows.get(burrow) is some(known) { known.point(reach, end) }
}

// A keeper who hears of a dead end sends runners next door instead, until it learns a better way.
pub fn Ring.forget(edit self, burrow: Hue, dead_end: Hue) {
  claim never panics
  claim identical(@nuts, old @nuts) and @burrows.size == old @burrows.size
  claim every other, known in old @burrows { other == burrow or @burrows.get(other) == known }
  claim if (old @burrows).get(burrow) is some(before) {
    @burrows.get(burrow) is some(now) and every reach: Reach {
      now.end(reach)
        == if before.end(reach) == dead_end { @next_door(burrow) } else { before.end(reach) }
    }
  }

  claim if @burrows.get(burrow) is some(known) and not @burrows.has(dead_end) {
    every reach: Reach { known.end(reach) != dead_end }
  }

  neighbor = @next_door(burrow)
  if edit @burrows.get(burrow) is some(known) { known.redirect(dead_end, neighbor) }
}
