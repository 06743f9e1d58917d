import ./deeds { Deed }
import ./layout
import ./lesson { Request }
import ./onlooker { Onlooker, Sight }
import ./plain_ring { PlainRing }
import ./session
import ./touch { Intent }

fn run_for(edit world: World, seconds: Int) {
  for _ in 0..seconds * 60 { world.step() }
}

// The door that each nut leads up to or lies just past, which is whose it looks to be.
fn seen_keepers(world: World) -> List<Hue> {
  plain = PlainRing(world.ring.burrows.keys())
  world.nuts.bodies.map((_, body) => plain.keeper_of((layout.hue_at(body.at) + 352) % 360))
}

test "digging sends the nuts in the new arc to the new hoard, and the rest don't stir" {
  var world = World([40, 200], [40, 41, 100, 101, 200, 201])
  before = world.nuts.bodies
  world.dig(100)
  for _ in 0..10 * 60 {
    world.step()
    for id in [0, 3, 4, 5] { expect world.nuts.bodies[id] == before[id] }
  }

  expect seen_keepers(world) == [40, 100, 100, 200, 200, 40]
}

test "retiring sends a hoard next door, a hop at a time" {
  var world = World([40, 200, 300], [10, 100, 250, 299])
  world.retire(300)
  for _ in 0..10 * 60 {
    from = world.nuts.bodies[2].at
    world.step()
    expect (world.nuts.bodies[2].at - from).length() < 1.5
  }

  expect seen_keepers(world) == [40, 200, 40, 40]
}

test "nuts that are already migrating follow a second handover" {
  var world = World([40, 200, 300], [100, 150])
  world.retire(200)
  run_for(edit world, 2)
  world.dig(120)
  run_for(edit world, 10)
  expect seen_keepers(world) == [120, 300]
}

// Returns the news.
fn bring_back(edit world: World) -> Text {
  world.bring_back()
  news = world.journal.entries[0].news
  "{news.headline()}: {news.detail()}"
}

test "a keeper who comes back takes its nuts, except one that has been planted" {
  var world = session.first_world()
  world.retire(118)
  run_for(edit world, 20)
  expect world.nuts.bodies.count((_, body) => body.stage is :hoarded and body.berth?.burrow == 150)
    == 20 + 13
  world.search(
    world.ring.nuts.keys().first_where(id => world.ring.nuts[id].hue == 118)
      else panic("no nut has that color")
  )
  while world.ring.planted == 0 { world.step() }
  expect bring_back(edit world) == "Fern came back: 19 nuts came from Mint, and 130 stayed put."
  expect world.ring.nuts.size == 149 and world.ring.planted == 1
  run_for(edit world, 60)
  expect is_at_rest(world)
  expect_every_nut_home(world)
}

test "nuts that are setting off turn back for a keeper who comes back, and the rest don't stir" {
  set_time_limit(3m)
  var world = session.first_world()
  others = world.nuts.bodies.filter((_, body) => body.berth?.burrow != 12)
  world.retire(12)
  for frame in 0..61 * 60 {
    if frame == 60 {
      expect bring_back(edit world)
        == "Poppy came back: 16 nuts came from Amber, and 134 stayed put."
    }

    world.step()
    expect others.all((id, was) => world.nuts.bodies[id] == was)
  }

  expect others.size == 134
    and is_at_rest(world)
    and seen_keepers(world).count(door => door == 12) == 16
  expect_every_nut_home(world)
}

test "a keeper who's brought straight back finds everything as it was, wrong shortcuts and all" (
  others: List<Hue>,
  newcomer: Hue,
  near: Hue,
) {
  var world = World([0, 180] + others, List.filled_by(40, k => k * 137 % 360))
  world.dig(newcomer)
  run_for(edit world, 1)
  var twin = copy world
  world.retire(world.ring.keeper_of(near))
  world.bring_back()
  expect world.ring == twin.ring
  world.step()
  twin.step()
  expect world.nuts.bodies == twin.nuts.bodies
}

test "nuts land inside the ring, even when they're thrown from the forest, until it's full" {
  var world = World([0], [])
  world.scatter(layout.place(80, 300), most_nuts + 1)
  expect world.ring.nuts.size == most_nuts and world.nuts.bodies.size == most_nuts
  expect world.nuts.bodies.all((_, body) => body.stage is :falling(_, to, _) and to.length() < 85)
}

// After each deed, the world runs for a few tenths of a second, so the next catches it halfway.
data Move { deed: Deed, tenths: Int where 0 <= it <= 15, site: Site = :roomy }

// Where to dig. The button picks a roomy place, but a touch can pick any, even the latest ruin.
type Site = roomy | at(Hue) | ruin

fn Move.intent(self, edit world: World, ruin: Hue) -> Intent {
  match (@deed, @site) {
    (:dig, :at(hue)) => :dig(hue)
    (:dig, :ruin) => :dig(ruin)
    else => @deed.somewhere(edit world)
  }
}

fn is_at_rest(world: World) -> Bool {
  world.runners.is_empty()
    and world.threads.needing_repair().is_empty()
    and world.nuts.bodies.all((_, body) => body.stage is :hoarded)
}

// Checks the nuts that are seen against a walk around the wheel, without the ledger's help.
fn expect_every_nut_home(world: World) {
  expect world.nuts.bodies.size + world.ring.planted == world.ring.scattered
  expect Set.of(world.nuts.bodies.map((_, body) => body.berth?.hollow)).size
    == world.nuts.bodies.size
  for _, body in world.nuts.bodies {
    var keeper: Int = body.hue
    while not world.ring.burrows.has(keeper) { keeper = (keeper + 1) % 360 }
    berth = body.berth else panic("a hoarded nut has no berth")
    expect berth.burrow == keeper and body.at == hoards.position(berth.hollow)
  }
}

// The onlooker checks each frame on the way, and this checks where everything ends up.
fn play(edit onlooker: Onlooker, moves: [Move]) {
  var searches = 0, ruin: Hue = 0
  for move in moves {
    intent = move.intent(edit onlooker.world, ruin)
    if intent is :search(_) { searches += 1 }
    if intent is :retire(burrow) { ruin = burrow }
    onlooker.act(intent)
    for _ in 0..move.tenths * 6 { onlooker.step() }
  }

  for _ in 0..600 {
    for _ in 0..60 { onlooker.step() }
    if is_at_rest(onlooker.world) { break }
  }

  expect is_at_rest(onlooker.world) and onlooker.world.ring.planted == searches
  expect onlooker.is_up_to_date()
  expect_every_nut_home(onlooker.world)
}

test "whatever is done, every search succeeds, every nut gets home and every shortcut is repaired" (
  moves: List<Move>,
  seed: u8,
) {
  set_time_limit(3m)
  var onlooker = Onlooker([20, 90, 130, 200, 300], [0, 20, 21, 100, 150, 250, 299], seed: seed)
  play(edit onlooker, moves)
}

test "that holds when a full ring is crowded with burrows, and then cut down to one" {
  set_time_limit(3m)
  var onlooker = Onlooker([0], List.filled_by(200, k => k * 137 % 360))
  var moves = List<Move>()
  for deed in [Deed.dig, Deed.retire] {
    for _ in 0..30 {
      moves.extend([
        Move { deed, tenths: 2 },
        Move { deed: :search, tenths: 0 },
        Move { deed: :scatter, tenths: 0 },
      ])
    }
  }

  play(edit onlooker, moves)
  expect onlooker.world.ring.burrows.size == 1
}

test "that holds in a long, busy run, in which runners meet everything that they can" {
  set_time_limit(3m)
  var onlooker = Onlooker(List.filled_by(12, k => k * 30), List.filled_by(60, k => k * 137 % 360))
  var moves = List<Move>()
  for round in 0..24 {
    moves.extend([
      Move { deed: :search, tenths: 0 },
      Move { deed: :search, tenths: 3 },
      Move { deed: :retire, tenths: round % 4 * 5 },
      Move { deed: :scatter, tenths: 15 },
      Move { deed: :dig, tenths: 10, site: if round % 2 == 0 { :ruin } else { :roomy } },
    ])
  }

  for round in 0..16 {
    moves.extend([
      Move { deed: :search, tenths: 3 },
      Move { deed: :retire, tenths: round },
      Move { deed: :scatter, tenths: round % 3 * 7 },
      Move { deed: :bring_back, tenths: 15 - round },
    ])
  }

  play(edit onlooker, moves)
  expect Sight.all.filter(sight => not onlooker.sights.has(sight)).is_empty()
}

// A lesson is asked for something, and then a deed may catch its runner at the door or halfway.
data Turn { request: Request, deed: Deed?, site: Site, tenths: Int where 0 <= it <= 15 }

// Returns the most dead ends that any run met.
fn play_lesson(edit onlooker: Onlooker, turns: [Turn]) -> Int {
  onlooker.world.toggle_lesson()
  var searches = 0, ruin: Hue = 0, dead_ends = 0
  for turn in turns {
    onlooker.teach(turn.request)
    if turn.deed is some(deed) {
      intent = Move { deed, tenths: 0, site: turn.site }.intent(edit onlooker.world, ruin)
      if intent is :search(_) { searches += 1 }
      if intent is :retire(burrow) { ruin = burrow }
      onlooker.act(intent)
    }

    for _ in 0..turn.tenths * 6 { onlooker.step() }
    onlooker.teach(:hop)
    for _ in 0..turn.tenths * 6 { onlooker.step() }
    dead_ends = max(dead_ends, onlooker.world.lesson?.run?.trip.dead_ends else 0)
  }

  // Hopping on ends any run, and Repair mends every shortcut.
  onlooker.teach(:repair)
  for _ in 0..600 {
    onlooker.teach(:hop)
    for _ in 0..60 { onlooker.step() }
    is_running =
      onlooker.world.lesson?.run is some(run) and run.color is not none and not run.is_over
    if is_at_rest(onlooker.world) and not is_running {
      expect onlooker.is_up_to_date() and onlooker.world.ring.planted == searches
      expect_every_nut_home(onlooker.world)
      return dead_ends
    }
  }

  panic("the lesson never came to rest")
}

test "whatever is done in a lesson, its card and its runner agree with a plain ring" (
  start: Hue,
  color: Hue,
  turns: List<Turn>,
  seed: u8,
) {
  set_time_limit(3m)
  var onlooker = Onlooker([20, 90, 130, 200, 300], [0, 20, 21, 100, 150, 250, 299], seed: seed)
  picks = [Request.door(start), :color(color)].map(request => Turn {
    request,
    deed: none,
    site: :roomy,
    tenths: 0,
  })

  _ = play_lesson(edit onlooker, picks + turns)
}

test "that holds in a long lesson, while burrows keep retiring and being dug again" {
  set_time_limit(3m)
  var onlooker = Onlooker(List.filled_by(8, k => k * 45), List.filled_by(20, k => k * 137 % 360))
  var turns = List<Turn>()
  for round in 0..40 {
    site: Site = if round % 2 == 0 { :ruin } else { :roomy }
    turns.extend([
      Turn { request: :choose, deed: :search, site, tenths: 0 },
      Turn { request: :door(round * 77 % 360), deed: :retire, site, tenths: 0 },
      Turn { request: :color((round * 77 + 300) % 360), deed: :retire, site, tenths: round % 16 },
      Turn { request: :hop, deed: :dig, site, tenths: 15 },
      Turn { request: if round % 5 == 0 { :repair } else { :again }, deed: :dig, site, tenths: 15 },
    ])
  }

  expect play_lesson(edit onlooker, turns) > 0
}

test "that holds while keepers retire and come back, at the runner's door and ahead of it" {
  set_time_limit(3m)
  var onlooker = Onlooker(List.filled_by(4, k => k * 90), List.filled_by(20, k => k * 137 % 360))
  var turns = List<Turn>()
  for round in 0..40 {
    turns.extend([
      Turn {
        request: :choose,
        deed: if round % 3 == 0 { :retire } else { none },
        site: :roomy,
        tenths: 0,
      },
      Turn { request: :door(round * 90 % 360), deed: :bring_back, site: :roomy, tenths: 0 },
      Turn {
        request: :color((round * 90 + 260) % 360),
        deed: :retire,
        site: :roomy,
        tenths: round % 16,
      },
      Turn { request: :hop, deed: none, site: :roomy, tenths: round % 5 * 3 },
      Turn { request: :hop, deed: :bring_back, site: :roomy, tenths: 15 },
    ])
  }

  expect play_lesson(edit onlooker, turns) > 0 and onlooker.sights.has(:coming_back)
}
