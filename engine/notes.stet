// The units that every other module counts in, and the timed notes that the band returns.

// A time, as a count of frames since the keyboard was switched on. The limit is over a thousand
// years at the highest rate, and leaves room in a Size for a time that's due a little later.
pub type Frame = Int where 0 <= it <= max_frame

pub const max_frame = 1 << 55

// Frames in a second. For audio it's the sample rate. A caller that only wants notes can count in
// anything from milliseconds to microseconds.
pub type Rate = Int where 1_000 <= it <= max_rate

pub const max_rate = 1_000_000

// Audio is made this many frames at a time.
pub const chunk_size = 64

// As in MIDI's clock. It divides into both sixteenth notes and triplets.
pub const ticks_per_beat = 24

pub const min_tempo = 30
pub const max_tempo = 300

// Beats in a minute.
pub type Tempo = Int where min_tempo <= it <= max_tempo

// Keys and velocities are numbered as in MIDI, so middle C is 60.
pub type Key = Int where 0 <= it <= 127
pub type Velocity = Int where 1 <= it <= 127

// A note's name without its octave, from C = 0 to B = 11.
pub type PitchClass = Int where 0 <= it < 12

// How many semitones higher than its key a note sounds.
pub type Transpose = Int where -12 <= it <= 12

// When voices run short, a part may take one from a part whose rank is no higher than its own.
pub table Part | rank: Int {
  melody       | 3
  bass         | 2
  drums        | 1
  harmony      | 0
}

pub data Note { part: Part, key: Key, velocity: Velocity }

pub const max_voices = 32

pub type VoiceCount = Int where 1 <= it <= max_voices
pub type Voice = Int where 0 <= it < max_voices

pub type Action = start | stop

// A stop has the same voice and note as the start that it ends.
pub data NoteEvent { at: Frame, action: Action, voice: Voice, note: Note }

// What a voice is playing after these events.
pub spec fn sounding(events: [NoteEvent], voice: Int) -> Note? {
  last = events.last() else return none
  if last.voice != voice { return sounding(events[..events.size - 1], voice) }
  if last.action is :start { last.note } else { none }
}

// Whether each start is on a silent voice, and each stop ends the very note that its voice has.
pub spec fn is_paired(events: [NoteEvent]) -> Bool {
  last = events.last() else return true
  before = events[..events.size - 1]
  expected: Note? = if last.action is :start { none } else { last.note }
  is_paired(before) and sounding(before, last.voice) == expected
}
