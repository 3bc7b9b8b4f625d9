// Plays the bass or the harmony, one stroke at a time. It remembers the stroke's tones and not its
// keys, so that it can move to a new chord in the middle of one.

import ./chords { SlashChord, is_in_chord }
import ./notes { Frame, Key, Note, Part, Velocity }
import ./style { Count, Stroke, tone_count }
import ./voices { Voices }
import ./voicing { Tone, bass_key, harmony_key }

pub type Role = bass | harmony

pub fn Role.part(self) -> Part {
  if self is :bass { :bass } else { :harmony }
}

const on_beat_velocity = 100
const off_beat_velocity = 84

pub type Player {
  pub readonly role: Role,
  tones: u8 = 0,
  velocity: Velocity = on_beat_velocity,
  // It's 0 between strokes.
  pub readonly ticks_left: Size = 0,
}

pub fn Player.new(role: Role) -> Player { Player { role } }

// Ends the stroke, if there is one.
pub fn Player.rest(edit self, edit voices: Voices, at: Frame) {
  claim voices.follows(old voices) and voices.keeps_melody(old voices)

  @ticks_left = 0
  part = @role.part()
  voices.stop_where(at, note => note.part == part)
}

pub fn Player.count_tick(edit self, edit voices: Voices, at: Frame) {
  claim every voice, slot in voices.playing { slot is none or slot == old voices.playing[voice] }

  if @ticks_left == 1 { @rest(edit voices, at) }
  if @ticks_left > 0 { @ticks_left -= 1 }
}

// Takes up a stroke, which is silent until `sound` is called with a chord.
pub fn Player.begin(
  edit self,
  edit voices: Voices,
  at: Frame,
  stroke: Stroke,
  ticks_per_step: Count,
  is_on_beat: Bool,
) {
  @rest(edit voices, at)
  @tones = stroke.tones
  @velocity = if is_on_beat { on_beat_velocity } else { off_beat_velocity }
  @ticks_left = stroke.length * ticks_per_step
}

// Starts each of the stroke's notes that isn't already sounding.
pub fn Player.sound(self, edit voices: Voices, at: Frame, slash: SlashChord) {
  claim voices.follows(old voices) and voices.keeps_melody(old voices)
  claim every voice, slot in voices.playing {
    if slot is some(note) and slot != old voices.playing[voice] {
      note.part == @role.part() and is_in_chord(note.key, slash.chord)
    }
  }

  // It only takes voices from lower parts, and only when none is free.
  claim every voice, slot in old voices.playing {
    if slot is some(note) and not voices.keeps(old voices, voice) {
      note.part.rank < @role.part().rank
        and voices.playing[voice]?.part == @role.part()
        and voices.is_full()
    }
  }

  part = @role.part()
  for tone in 0..tone_count {
    key = @key(slash, tone) else continue
    if not voices.is_playing(part, key) {
      voices.start(at, Note { part, key, velocity: @velocity })
    }
  }
}

// Stops the notes that the stroke doesn't have in a new chord. Those that it has are held.
pub fn Player.let_go(self, edit voices: Voices, at: Frame, slash: SlashChord) {
  claim voices.follows(old voices) and voices.keeps_melody(old voices)
  claim every voice, slot in old voices.playing {
    if slot is some(note) and note.part == @role.part() and not @has_key(slash, note.key) {
      voices.playing[voice] is none
    } else {
      voices.keeps(old voices, voice)
    }
  }

  part = @role.part()
  voices.stop_where(at, note => note.part == part and not @has_key(slash, note.key))
}

// Plays what's left of the stroke in a new chord.
pub fn Player.bend(self, edit voices: Voices, at: Frame, slash: SlashChord) {
  // A note that would end on the very next tick is only heard as a click.
  if @ticks_left > 1 { @sound(edit voices, at, slash) }
}

// Returns none for a tone that isn't in the stroke.
fn Player.key(self, slash: SlashChord, tone: Tone) -> Key? {
  claim if result is some(key) { is_in_chord(key, slash.chord) }

  if (@tones >> tone) & 1 == 0 { return none }
  if @role is :bass { bass_key(slash, tone) } else { harmony_key(slash.chord, tone) }
}

// Whether the stroke has this key when it's played in this chord.
pub fn Player.has_key(self, slash: SlashChord, key: Key) -> Bool {
  claim if result { is_in_chord(key, slash.chord) }

  for tone in 0..tone_count {
    if @key(slash, tone) == key { return true }
  }

  false
}
