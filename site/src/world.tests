import ./deeds { Deed }
import ./helpers/worlds { run_for, steps_in }
import ./intents { Intent }
import ./layout
import ./lesson { Request }
import ./onlooker { Onlooker, Sight }
import ./plain_ring { PlainRing }
import ./session

// The door that each nut leads up to or lies just past, which is whose it looks to be.
fn seen_keepers(world: World) -> List<Hue> {
  plain = PlainRing(world.ring.burrows.keys())
  world.nuts.bodies.map((_, body) => plain.keeper_of((layout.hue_at(body.at) + 352) % 360))
}

test "digging sends the nuts in the new arc to the new hoard, and the rest don't stir" {
  var world = World([40, 200], [40, 41, 100, 101, 200, 201])
  before = world.nuts.bodies
  world.dig(100)
  for _ in 0..10 * 60 {
    world.step()
    for id in [0, 3, 4, 5] { expect world.nuts.bodies[id] == before[id] }
  }

  expect seen_keepers(world) == [40, 100, 100, 200, 200, 40]
}

test "retiring sends a hoard next door, a hop at a time" {
  var world = World([40, 200, 300], [10, 100, 250, 299])
  world.retire(300)
  for _ in 0..10 * 60 {
    from = world.nuts.bodies[2].at
    world.step()
    expect (world.nuts.bodies[2].at - from).length() < 1.5
  }

  expect seen_keepers(world) == [40, 200, 40, 40]
}

test "nuts that are already migrating follow a second handover" {
  var world = World([40, 200, 300], [100, 150])
  world.retire(200)
  run_for(edit world, 2s)
  world.dig(120)
  run_for(edit world, 10s)
  expect seen_keepers(world) == [120, 300]
}

// Returns the news.
fn bring_back(edit world: World) -> Text {
  world.bring_back()
  news = world.journal.entries[0].news
  "{news.headline()}: {news.detail()}"
}

test "a keeper who comes back takes its nuts, except one that has been planted" {
  var world = session.first_world()
  world.retire(118)
  run_for(edit world, 20s)
  expect world.nuts.bodies.count((_, body) => body.stage is :hoarded and body.berth?.burrow == 150)
    == 20 + 13
  world.search(
    world.ring.nuts.keys().first_where(id => world.ring.nuts[id].hue == 118)
      else panic("no nut has that color")
  )
  while world.ring.planted == 0 { world.step() }
  expect bring_back(edit world) == "Fern came back: 19 nuts came from Mint, and 130 stayed put."
  expect world.ring.nuts.size == 149 and world.ring.planted == 1
  run_for(edit world, 60s)
  expect is_at_rest(world)
  expect_every_nut_home(world)
}

test "nuts that are setting off turn back for a keeper who comes back, and the rest don't stir" {
  set_time_limit(3m)
  var world = session.first_world()
  others = world.nuts.bodies.filter((_, body) => body.berth?.burrow != 12)
  world.retire(12)
  for frame in 0..61 * 60 {
    if frame == 60 {
      expect bring_back(edit world)
        == "Poppy came back: 16 nuts came from Amber, and 134 stayed put."
    }

    world.step()
    expect others.all((id, was) => world.nuts.bodies[id] == was)
  }

  expect others.size == 134
    and is_at_rest(world)
    and seen_keepers(world).count(door => door == 12) == 16
  expect_every_nut_home(world)
}

test "a keeper who's brought straight back finds everything as it was, wrong shortcuts and all" (
  others: List<Hue>,
  newcomer: Hue,
  near: Hue,
) {
  var world = World([0, 180] + others, wheel.spread(40))
  world.dig(newcomer)
  run_for(edit world, 1s)
  var twin = copy world
  world.retire(world.ring.keeper_of(near))
  world.bring_back()
  expect world.ring == twin.ring
  world.step()
  twin.step()
  expect world.nuts.bodies == twin.nuts.bodies
}

test "nuts land inside the ring, even when they're thrown from the forest, until it's full" {
  var world = World([0], [])
  world.scatter(layout.place(80, 300), most_nuts + 1)
  expect world.ring.nuts.size == most_nuts and world.nuts.bodies.size == most_nuts
  expect world.nuts.bodies.all((_, body) => body.stage is :falling(_, to, _) and to.length() < 85)
}

// After each deed, the world runs for a few tenths of a second, so the next catches it halfway.
data Move { deed: Deed, tenths: Int where 0 <= it <= 15, site: Site = :roomy }

// Where to dig. The button picks a roomy place, but a touch can pick any, even the latest ruin.
type Site = roomy | at(Hue) | ruin

fn is_at_rest(world: World) -> Bool {
  world.runners.is_empty()
    and world.threads.needing_repair().is_empty()
    and world.nuts.bodies.all((_, body) => body.stage is :hoarded)
}

// Checks the nuts that are seen against a walk around the wheel, without the ledger's help.
fn expect_every_nut_home(world: World) {
  expect world.nuts.bodies.size + world.ring.planted == world.ring.scattered
  expect Set.of(world.nuts.bodies.map((_, body) => body.berth?.hollow)).size
    == world.nuts.bodies.size
  for _, body in world.nuts.bodies {
    var keeper: Int = body.hue
    while not world.ring.burrows.has(keeper) { keeper = (keeper + 1) % 360 }
    berth = body.berth else panic("a hoarded nut has no berth")
    expect berth.burrow == keeper and body.at == hoards.position(berth.hollow)
  }
}

// A player does deeds while an onlooker checks each frame. It remembers the latest `ruin`, to dig
// there, and counts its `searches`, to know how many nuts should be planted.
data Player { onlooker: Onlooker, ruin: Hue = 0, searches: Int = 0 }

fn Player.new(burrows: [Hue], stock: [Hue], seed: Int = 1) -> Player {
  Player { onlooker: Onlooker(burrows, stock, seed: seed) }
}

fn Player.perform(edit self, deed: Deed, site: Site) {
  intent: Intent = match (deed, site) {
    (:dig, :at(hue)) => :dig(hue)
    (:dig, :ruin) => :dig(@ruin)
    else => deed.somewhere(edit @onlooker.world)
  }

  if intent is :search(_) { @searches += 1 }
  if intent is :retire(burrow) { @ruin = burrow }
  @onlooker.act(intent)
}

fn Player.watch(edit self, time: Duration) {
  for _ in 0..steps_in(time) { @onlooker.step() }
}

// Waits for everything to come to rest, hopping on to the end of any lesson's run, and then checks
// where it has all ended up.
fn Player.finish(edit self) {
  for _ in 0..600 {
    if @onlooker.world.lesson is not none { @onlooker.teach(:hop) }
    @watch(1s)
    world = @onlooker.world
    is_running = world.lesson?.run is some(run) and run.color is not none and not run.is_over
    if is_at_rest(world) and not is_running {
      expect @onlooker.is_up_to_date() and world.ring.planted == @searches
      expect_every_nut_home(world)
      return
    }
  }

  panic("the world never came to rest")
}

fn Player.play(edit self, moves: [Move]) {
  for move in moves {
    @perform(move.deed, move.site)
    @watch(100ms * move.tenths)
  }

  @finish()
}

test "whatever is done, every search succeeds, every nut gets home and every shortcut is repaired" (
  moves: List<Move>,
  seed: u8,
) {
  set_time_limit(3m)
  var player = Player([20, 90, 130, 200, 300], [0, 20, 21, 100, 150, 250, 299], seed: seed)
  player.play(moves)
}

test "that holds when a full ring is crowded with burrows, and then cut down to one" {
  set_time_limit(3m)
  var player = Player([0], wheel.spread(200))
  var moves = List<Move>()
  for deed in [Deed.dig, Deed.retire] {
    for _ in 0..30 {
      moves.extend([
        Move { deed, tenths: 2 },
        Move { deed: :search, tenths: 0 },
        Move { deed: :scatter, tenths: 0 },
      ])
    }
  }

  player.play(moves)
  expect player.onlooker.world.ring.burrows.size == 1
}

test "that holds in a long, busy run, in which runners meet everything that they can" {
  set_time_limit(3m)
  var player = Player(List.filled_by(12, k => k * 30), wheel.spread(60))
  var moves = List<Move>()
  for round in 0..24 {
    moves.extend([
      Move { deed: :search, tenths: 0 },
      Move { deed: :search, tenths: 3 },
      Move { deed: :retire, tenths: round % 4 * 5 },
      Move { deed: :scatter, tenths: 15 },
      Move { deed: :dig, tenths: 10, site: if round % 2 == 0 { :ruin } else { :roomy } },
    ])
  }

  for round in 0..16 {
    moves.extend([
      Move { deed: :search, tenths: 3 },
      Move { deed: :retire, tenths: round },
      Move { deed: :scatter, tenths: round % 3 * 7 },
      Move { deed: :bring_back, tenths: 15 - round },
    ])
  }

  player.play(moves)
  expect Sight.all.filter(sight => not player.onlooker.sights.has(sight)).is_empty()
}

// A lesson is asked for something, and then a deed may catch its runner at the door or halfway.
data Turn { request: Request, deed: Deed?, site: Site, tenths: Int where 0 <= it <= 15 }

// Returns the most dead ends that any run met.
fn Player.play_lesson(edit self, turns: [Turn]) -> Int {
  @onlooker.world.toggle_lesson()
  var dead_ends = 0
  for turn in turns {
    @onlooker.teach(turn.request)
    if turn.deed is some(deed) { @perform(deed, turn.site) }
    @watch(100ms * turn.tenths)
    @onlooker.teach(:hop)
    @watch(100ms * turn.tenths)
    dead_ends = max(dead_ends, @onlooker.world.lesson?.run?.trip.dead_ends else 0)
  }

  @onlooker.teach(:repair)
  @finish()
  dead_ends
}

test "whatever is done in a lesson, its card and its runner agree with a plain ring" (
  start: Hue,
  color: Hue,
  turns: List<Turn>,
  seed: u8,
) {
  set_time_limit(3m)
  var player = Player([20, 90, 130, 200, 300], [0, 20, 21, 100, 150, 250, 299], seed: seed)
  picks = [Request.door(start), :color(color)].map(request => Turn {
    request,
    deed: none,
    site: :roomy,
    tenths: 0,
  })

  _ = player.play_lesson(picks + turns)
}

test "that holds in a long lesson, while burrows keep retiring and being dug again" {
  set_time_limit(3m)
  var player = Player(List.filled_by(8, k => k * 45), wheel.spread(20))
  var turns = List<Turn>()
  for round in 0..40 {
    site: Site = if round % 2 == 0 { :ruin } else { :roomy }
    turns.extend([
      Turn { request: :choose, deed: :search, site, tenths: 0 },
      Turn { request: :door(round * 77 % 360), deed: :retire, site, tenths: 0 },
      Turn { request: :color((round * 77 + 300) % 360), deed: :retire, site, tenths: round % 16 },
      Turn { request: :hop, deed: :dig, site, tenths: 15 },
      Turn { request: if round % 5 == 0 { :repair } else { :again }, deed: :dig, site, tenths: 15 },
    ])
  }

  expect player.play_lesson(turns) > 0
}

test "that holds while keepers retire and come back, at the runner's door and ahead of it" {
  set_time_limit(3m)
  var player = Player(List.filled_by(4, k => k * 90), wheel.spread(20))
  var turns = List<Turn>()
  for round in 0..40 {
    turns.extend([
      Turn {
        request: :choose,
        deed: if round % 3 == 0 { :retire } else { none },
        site: :roomy,
        tenths: 0,
      },
      Turn { request: :door(round * 90 % 360), deed: :bring_back, site: :roomy, tenths: 0 },
      Turn {
        request: :color((round * 90 + 260) % 360),
        deed: :retire,
        site: :roomy,
        tenths: round % 16,
      },
      Turn { request: :hop, deed: none, site: :roomy, tenths: round % 5 * 3 },
      Turn { request: :hop, deed: :bring_back, site: :roomy, tenths: 15 },
    ])
  }

  expect player.play_lesson(turns) > 0 and player.onlooker.sights.has(:coming_back)
}
