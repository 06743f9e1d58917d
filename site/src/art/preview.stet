// Shows what a touch would do, by lighting up whatever it would change.
import shading { sin }
import ../intents { Intent }
import ../mounds { Mound }
import ../nuts { Body }
import ../ring { NutId }
import ../threads { Thread }
import ../world { World }

// The mounds, with a ghost of the one that would be dug.
pub fn mounds(world: World, intent: Intent) -> List<Mound> {
  :dig(hue) = intent else return world.mounds.all
  world.mounds.all
    + [Mound { hue, height: 1, presence: 0.7, arc: F32(world.ring.arc_of(hue).size()) }]
}

// The nuts, with those that would migrate fidgeting to be off.
pub fn nuts(world: World, intent: Intent) -> Map<NutId, Body> {
  var bodies = world.nuts.bodies
  if intent is :search(nut) { bodies[nut] = Body { ..bodies[nut], shine: 1, height: 2 } }
  if intent is :pick(:nut(nut)) { bodies[nut].shine = 1 }
  arc = intent.arc(world.ring) else return bodies
  for id, edit body in bodies {
    if arc.has(body.hue) and body.stage is :hoarded {
      body.shine = 0.8
      body.height = max(sin(F32(world.time) * 7 + F32(id % 100)), 0) * 1.2
    }
  }

  bodies
}

// The threads, with those of the keeper under the pointer gleaming.
pub fn threads(world: World, intent: Intent) -> List<Thread> {
  world.threads.all.map(thread => {
    is_pointed_at = intent == :retire(thread.burrow) or intent == :pick(:door(thread.burrow))
    if is_pointed_at { Thread { ..thread, gleam: 0.7 } } else { thread }
  })
}
