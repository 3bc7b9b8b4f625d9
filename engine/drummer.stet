// Strikes the drums that a step calls for, and stops each one when it has rung out.

import ./notes { Frame, Note }
import ./style { Drum, Step }
import ./voices { Voices }

const plain_velocity = 76
const accent_velocity = 112

// There's a count for each Drum, which is 0 if it isn't ringing.
pub type Drummer { ticks_left: [u8; 8] = [0; 8] }

pub fn Drummer.new() -> Drummer { Drummer {} }

pub spec fn Drummer.ticks_left_on(self, key: Int) -> Int {
  if Drum.all.first_where(drum => drum.key == key) is some(drum) {
    @ticks_left[Int(drum)]
  } else {
    0
  }
}

// Whether each drum that's sounding has a count that will stop it.
pub spec fn Drummer.is_counting(self, voices: Voices) -> Bool {
  every slot in voices.playing {
    if slot is some(note) and note.part is :drums { @ticks_left_on(note.key) > 0 }
  }
}

pub fn Drummer.count_tick(edit self, edit voices: Voices, at: Frame) {
  claim voices.follows(old voices) and voices.keeps_melody(old voices)
  claim every i, left in @ticks_left { left == max(Int(old @ticks_left[i]) - 1, 0) }
  claim every voice, slot in old voices.playing {
    if slot is some(note) and (note.part is not :drums or (old self).ticks_left_on(note.key) > 1) {
      voices.keeps(old voices, voice)
    }
  }

  claim if (old self).is_counting(old voices) { @is_counting(voices) }
  claim every voice, slot in voices.playing { slot is none or slot == old voices.playing[voice] }

  for drum in Drum.all {
    edit left = @ticks_left[Int(drum)]
    if left == 1 { voices.stop(at, :drums, drum.key) }
    if left > 0 { left -= 1 }
  }
}

pub fn Drummer.strike(edit self, edit voices: Voices, at: Frame, step: Step) {
  claim voices.follows(old voices) and voices.keeps_melody(old voices)
  claim every drum: Drum {
    @ticks_left_on(drum.key)
      == if step.drums & drum.bit() != 0 { drum.ticks } else { (old self).ticks_left_on(drum.key) }
  }

  // A drum that's struck again is a new note, so no note's count is ever topped up.
  claim every voice, slot in voices.playing {
    if slot is some(note) and note.part is :drums and voices.keeps(old voices, voice) {
      @ticks_left_on(note.key) == (old self).ticks_left_on(note.key)
    }
  }

  claim if (old self).is_counting(old voices) { @is_counting(voices) }
  claim every voice, slot in voices.playing {
    if slot is some(note) { note.part is :drums or slot == old voices.playing[voice] }
  }

  for drum in Drum.all {
    if step.drums & drum.bit() == 0 { continue }
    velocity = if step.accents & drum.bit() != 0 { accent_velocity } else { plain_velocity }
    voices.start(at, Note { part: :drums, key: drum.key, velocity })
    @ticks_left[Int(drum)] = drum.ticks
  }
}
