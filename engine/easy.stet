// Recognizes the easy fingering's chords, which take as little as one finger.

import ./chords { Chord, NoteMask, Quality, bit_of, rotate_down }
import ./notes { Key, PitchClass }

const black_keys: NoteMask = 0b0101_0100_1010
const white_keys: NoteMask = 0b1010_1011_0101

// Returns the easy chord of a handful that has these notes, and these keys at its ends.
pub fn recognize(held: NoteMask, lowest: Key, highest: Key) -> Chord? {
  // A handful with a stray note is never taken for a chord.
  claim if result is some(chord) { held & ~(chord.notes() | marks(chord.root)) == 0 }

  top = highest % 12
  below = held & ~bit_of(top)
  if below == 0 { return Chord { root: top, quality: :major } }

  // Within an octave no note is doubled, so each of the notes stands for one key.
  if highest - lowest >= 12 { return none }

  if marked_quality(top, below) is some(quality) { return Chord { root: top, quality } }
  Chord { root: lowest % 12, quality: try pair_quality(rotate_down(held, lowest % 12)) }
}

// The keys just below a root mark its quality, and needn't be notes of the chord.
fn marked_quality(root: PitchClass, below: NoteMask) -> Quality? {
  black = nearest_below(root, black_keys)
  white = nearest_below(root, white_keys)
  if below == black { return :minor }
  if below == white { return :seventh }
  if below == black | white { :minor_seventh } else { none }
}

pub spec fn marks(root: PitchClass) -> NoteMask {
  nearest_below(root, black_keys) | nearest_below(root, white_keys)
}

// With a note rotated into the lowest bit, the nearest one below it is in the highest that's set.
fn nearest_below(note: PitchClass, among: NoteMask) -> NoteMask {
  proved require among != 0

  claim never panics

  semitones_up = 31 - rotate_down(among, note).leading_zeros()
  bit_of((note + semitones_up).floor_mod(12))
}

// The root is the rightmost bit.
table pair_quality(shape: NoteMask) -> Quality? {
  0b0001_0001 or 0b1000_0001 => :major
  0b0000_1001                => :minor
  else                       => none
}
