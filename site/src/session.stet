// The world that this page shows, and what's done to it. It's kept here, to outlast the GPU.
import widgets/toasts
import ./chimes
import ./clock
import ./deeds { Deed }
import ./intents { Intent }
import ./lesson { Request }
import ./wheel { Hue }
import ./whims { Whims }
import ./world { World, step_seconds }

const first_burrows: List<Hue> = [12, 48, 70, 118, 150, 196, 222, 262, 305, 334]
const first_nuts = wheel.spread(150)

pub fn first_world() -> World { World(first_burrows, first_nuts) }

pub var world = first_world()
pub var has_whims = true
var whims = Whims()

pub fn advance(seconds: F32) {
  for _ in 0..clock.take_steps(seconds) {
    if @has_whims { @whims.step(edit @world, step_seconds) }
    chimes.listen_to(@world)
    @world.step()
  }
}

pub fn allow_whims(is_allowed: Bool) { @has_whims = is_allowed }

pub fn perform(deed: Deed) { act(deed.somewhere(edit @world)) }

pub fn toggle_lesson() { @world.toggle_lesson() }

pub fn teach(request: Request) {
  if @world.teach(request) and request != :choose { clock.set_going() }
}

pub fn act(wanted: Intent) {
  if wanted is :refused(refusal) {
    toasts.show("{refusal.reason()}.", duration: 3s)
    return
  }

  wanted.carry_out(edit @world)
  @whims.stand_back()
  clock.set_going()
}
