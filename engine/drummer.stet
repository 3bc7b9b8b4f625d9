// Strikes the drums that a step calls for, and stops each one when it has rung out.

import ./notes { Frame, Note }
import ./style { Drum, Step }
import ./voices { Voices }

const plain_velocity = 76
const accent_velocity = 112

// There's a count for each Drum, which is 0 if it isn't ringing.
pub type Drummer { ticks_left: [u8; 8] = [0; 8] }

pub fn Drummer.new() -> Drummer { Drummer {} }

pub fn Drummer.count_tick(edit self, edit voices: Voices, at: Frame) {
  for drum in Drum.all {
    edit left = @ticks_left[Int(drum)]
    if left == 1 { voices.stop(at, :drums, drum.key) }
    if left > 0 { left -= 1 }
  }
}

pub fn Drummer.strike(edit self, edit voices: Voices, at: Frame, step: Step) {
  for drum in Drum.all {
    if step.drums & drum.bit() == 0 { continue }
    velocity = if step.accents & drum.bit() != 0 { accent_velocity } else { plain_velocity }
    voices.start(at, Note { part: :drums, key: drum.key, velocity })
    @ticks_left[Int(drum)] = drum.ticks
  }
}
