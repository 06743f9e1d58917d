// Each hue has a note, so a search plays a little tune as it goes from door to door.
import browser
import ./layout
import ./wheel { Hue }
import ./world { World }

// A browser allows sound only after a click or a key press, so this is made when it's turned on.
var audio: AudioContext? = none
pub var is_on = false

// The wheel spans two octaves of a pentatonic scale, in which no two notes clash.
const semitones = [0, 2, 4, 7, 9, 12, 14, 16, 19, 21]

fn pitch_of(hue: Hue) -> F64 { 293.66 * 2.0.pow(F64(semitones[hue / 36]) / 12.0) }

// The notes for whatever has happened since the world's last step began. A burrow that's dug or
// retired sounds an octave down, and a repair or a planting an octave up.
fn new_notes(world: World) -> List<F64> {
  hops = world.chords.filter(chord => chord.life == 1 and chord.errand is :search(_))
  bursts = world.bursts.filter(burst => burst.age == 0)
  hops.map(chord => pitch_of(layout.hue_at(chord.to)))
    + bursts.map(burst => pitch_of(burst.hue) * (if burst.kind == :earth { 0.5 } else { 2.0 }))
}

pub fn toggle() {
  if @audio is none and window.supports("AudioContext") { @audio = AudioContext() }
  @is_on = not @is_on
}

pub fn listen_to(world: World) {
  if @is_on and @audio is some(context) {
    for pitch in new_notes(world) { strike(context, pitch) }
  }
}

// Low notes need more strength to sound as loud.
fn strike(context: AudioContext, pitch: F64) {
  now = context.current_time
  tone = OscillatorNode(context, frequency: pitch, type: :sine)
  volume = GainNode(context)
  volume.gain.set_value_at_time(0.0, now)
  volume.gain.linear_ramp_to_value_at_time(30.0 / pitch, now + 0.01)
  volume.gain.exponential_ramp_to_value_at_time(0.0005, now + 1.6)
  tone.connect(volume)
  volume.connect(context.destination)
  tone.start(now)
  tone.stop(now + 1.6)
}
