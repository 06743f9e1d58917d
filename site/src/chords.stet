// The lines of light that runners leave behind them.
import shading { Vec2 }
import ./layout
import ./runner { Errand, Runner }
import ./wheel { Hue }

// `life` fades from 1 to 0.
pub data Chord { from: Vec2, to: Vec2, hue: Hue, errand: Errand, life: F32 = 1 }

// The part of its hop that a runner has covered so far.
pub fn behind(runner: Runner) -> Chord? {
  :hop(from, _) = runner.leg else return none
  Chord { from: layout.door(from), to: runner.at, hue: runner.target, errand: runner.errand }
}

pub fn fade(edit chords: List<Chord>, seconds: F32) {
  for edit chord in chords {
    chord.life -= seconds / (if chord.errand is :search(_) { 10 } else { 2.5 })
  }

  chords.retain(chord => chord.life > 0)
}
