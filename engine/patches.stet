// What each instrument sounds like. A patch is two sine waves, one bending the other's phase as in
// the FM keyboards of the 1980s, plus some noise.

import ./notes { Note }
import ./style { Drum }

// A value that starts at `from`, and goes half of the way to `to` in each half-life.
pub data Curve { from: F64 = 0.0, to: F64 = 0.0, half_life_ms: F64 = 1.0 }

pub data Patch {
  // The loudness of the tone and of the noise, where 1 is full scale.
  tone: Curve = Curve {},
  noise: Curve = Curve {},
  // A multiple of the key's frequency.
  pitch: Curve = Curve { from: 1.0, to: 1.0 },
  // How far the second wave bends the first, in cycles, and its multiple of the first's frequency.
  depth: Curve = Curve {},
  ratio: F64 = 1.0,
  // The half-life once the note has stopped.
  release_ms: F64 = 12.0,
}

fn curve(from: F64, to: F64, half_life_ms: F64) -> Curve { Curve { from, to, half_life_ms } }

const flute = Patch { tone: curve(0.34, 0.22, 250.0), depth: curve(0.3, 0.16, 120.0), ratio: 2.0 }
const plucked_bass = Patch { tone: curve(0.3, 0.0, 700.0), depth: curve(0.5, 0.18, 90.0) }
const electric_piano = Patch { tone: curve(0.095, 0.0, 650.0), depth: curve(0.3, 0.08, 200.0) }

const kick = Patch { tone: curve(0.5, 0.0, 50.0), pitch: curve(3.0, 0.8, 12.0) }
const tom = Patch { tone: curve(0.4, 0.0, 70.0), pitch: curve(1.7, 1.0, 30.0) }
const hat = Patch { noise: curve(0.11, 0.0, 12.0) }
const open_hat = Patch { noise: curve(0.1, 0.0, 70.0) }

const snare = Patch {
  tone: curve(0.26, 0.0, 22.0),
  noise: curve(0.3, 0.0, 36.0),
  pitch: curve(3.5, 2.5, 8.0),
}

const rim = Patch {
  tone: curve(0.26, 0.0, 7.0),
  pitch: curve(8.0, 7.0, 5.0),
  depth: curve(0.5, 0.1, 4.0),
  ratio: 2.76,
}

const crash = Patch {
  tone: curve(0.03, 0.0, 200.0),
  noise: curve(0.17, 0.0, 260.0),
  pitch: curve(24.0, 24.0, 1.0),
  depth: curve(2.5, 2.5, 1.0),
  ratio: 0.371,
  release_ms: 60.0,
}

// A drum that isn't in the kit sounds as a tom that's tuned to its key.
pub fn patch_for(note: Note) -> Patch {
  match note.part {
    :melody => flute
    :bass => plucked_bass
    :harmony => electric_piano
    :drums => if Drum.all.first_where(drum => drum.key == note.key) is some(drum) {
      drum_patch(drum)
    } else {
      tom
    }
  }
}

table drum_patch(drum: Drum) -> Patch {
  :kick                 => kick
  :snare                => snare
  :rim                  => rim
  :hat                  => hat
  :open_hat             => open_hat
  :low_tom or :high_tom => tom
  :crash                => crash
}
