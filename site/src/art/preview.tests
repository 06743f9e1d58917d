import ../helpers/worlds { reshape, run_for }
import ../journal { News }
import ../wheel { Hue }
import ./beams { Beam }
import ./lights
import ../layout

// There's a nut of every color, so that an arc that's a degree out is noticed.
const every_color: List<Hue> = List.filled_by(360, hue => hue)

// Returns the hint and the news, with the number of nuts that really set off.
fn try_out(edit world: World, intent: Intent) -> (Text?, News, Int) {
  shown = nuts(world, intent)
  lit = shown.filter((_, body) => body.shine > 0).keys()
  expect world.nuts.bodies.all((id, body) => shown[id] == body or lit.has(id))
  expect nuts(world, :nothing) == world.nuts.bodies

  hint = intent.hint(world.ring)
  intent.carry_out(edit world)
  world.step()
  expect world.nuts.bodies.filter((_, body) => body.stage is not :hoarded).keys() == lit
  (hint, world.journal.entries[0].news, lit.size)
}

test "hovering lights just the nuts that then move, and the hint and the news count them" {
  var world = World([40, 200], every_color)
  expect try_out(edit world, :dig(10))
    == ("Dig here, and take 170 nuts from Ginger", :opened(10, :newcomer, 40, 170, 190), 170)

  world = World([10, 40, 200], every_color)
  expect try_out(edit world, :retire(10))
    == ("Retire Poppy, and hand 170 nuts to Ginger", :retired(10, 40, 170), 170)
}

test "that holds wherever the burrows are" (first: Hue, others: List<Hue>, site: Hue) {
  var world = World([first] + others, every_color)
  if world.ring.has_room_at(site) {
    (hint, news, moved) = try_out(edit world, :dig(site))
    expect (hint else "").contains(" {moved} nuts ")
    expect news is :opened(_, :newcomer, _, came, stayed)
      and came == moved
      and stayed == 360 - moved
  } else if world.ring.burrows.size > 1 {
    (hint, news, moved) = try_out(edit world, :retire(world.ring.nearest_burrow(site)))
    expect (hint else "").contains(" {moved} nuts ")
    expect news is :retired(_, _, went) and went == moved
  }
}

fn drawn_threads(world: World, intent: Intent) -> List<Beam> {
  threads(world, intent).map(lights.shortcut)
}

test "hovering on a newcomer shows its shortcuts" {
  var world = World([40, 100, 250], [])
  world.dig(80)
  run_for(edit world, 1s)
  expect drawn_threads(world, :retire(80)) != drawn_threads(world, :nothing)
}

test "hovering makes a keeper's shortcuts bolder, whatever their condition, and no others" (
  first: Hue,
  others: List<Hue>,
  sites: List<Hue>,
) {
  var world = World([first] + others, [])
  for site in sites { reshape(edit world, site) }
  world.step()
  plain = drawn_threads(world, :nothing)
  for burrow, _ in world.ring.burrows {
    for k, beam in drawn_threads(world, :retire(burrow)) {
      if beam.from == layout.door(burrow) {
        expect beam.radius > plain[k].radius and beam.at_end > plain[k].at_end * 2
        expect beam.to == plain[k].to and beam.fray == plain[k].fray
      } else {
        expect beam == plain[k]
      }
    }
  }
}
