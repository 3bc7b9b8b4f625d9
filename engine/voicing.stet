// Bends a pattern to a chord. A pattern names tones and not keys, and this turns them into keys.

import ./chords { Chord, SlashChord, is_in_chord }
import ./notes { Key, PitchClass }
import ./style { tone_count }

pub type Tone = Int where 0 <= it < tone_count

const lowest_bass_root = 33    // A1
const lowest_harmony_key = 52  // E3

// The bass's tones are the fifth below, the bass note, the third, fifth and top note, and the bass
// note's octave. The others are counted from the root, whatever the bass note is.
pub fn bass_key(slash: SlashChord, tone: Tone) -> Key {
  claim is_in_chord(result, slash.chord)

  root = in_bass_range(slash.chord.root)
  quality = slash.chord.quality
  match tone {
    0 => root + quality.fifth - 12
    1 => in_bass_range(slash.bass_note)
    2 => root + quality.third
    3 => root + quality.fifth
    4 => root + quality.top
    else => in_bass_range(slash.bass_note) + 12
  }
}

fn in_bass_range(note: PitchClass) -> Key {
  lowest_bass_root + (note - lowest_bass_root).floor_mod(12)
}

// The harmony's tones are the chord's notes, counted up from a fixed key. So a change of chord
// picks a nearby inversion, and a note that two chords share usually stays where it is.
pub fn harmony_key(chord: Chord, tone: Tone) -> Key {
  claim is_in_chord(result, chord)

  octave = chords.rotate_down(chord.notes(), lowest_harmony_key % 12)
  var above = octave | (octave << 12)
  for _ in 0..tone { above &= above -% 1 }
  lowest_harmony_key + above.trailing_zeros()
}
