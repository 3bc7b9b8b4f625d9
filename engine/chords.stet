// Recognizes chords. A set of notes is a mask of twelve bits, with C in the lowest. Rotating the
// mask transposes it, so one shape for each kind of chord covers all twelve roots and every
// inversion.

import ./notes { Key, PitchClass, Transpose }

pub type NoteMask = u32 where it < 1 << 12

// The intervals are in semitones above the root. A triad's top note is the octave.
pub table Quality    | suffix: Str | third: Interval | fifth: Interval | top: Interval {
  major              | ""          | 4               | 7               | 12
  minor              | "m"         | 3               | 7               | 12
  seventh            | "7"         | 4               | 7               | 10
  minor_seventh      | "m7"        | 3               | 7               | 10
  major_seventh      | "maj7"      | 4               | 7               | 11
  suspended_fourth   | "sus4"      | 5               | 7               | 12
  diminished         | "dim"       | 3               | 6               | 12
  augmented          | "aug"       | 4               | 8               | 12
  half_diminished    | "m7b5"      | 3               | 6               | 10
  diminished_seventh | "dim7"      | 3               | 6               | 9
  sixth              | "6"         | 4               | 7               | 9
  minor_sixth        | "m6"        | 3               | 7               | 9
  suspended_second   | "sus2"      | 2               | 7               | 12
}

pub type Interval = Int where 1 <= it <= 12

pub data Chord { root: PitchClass, quality: Quality }

const note_names: List<Text> = ["C", "Db", "D", "Eb", "E", "F", "F#", "G", "Ab", "A", "Bb", "B"]

Chord is Shown {
  fn text(self) -> Text { "{note_names[@root]}{@quality.suffix}" }
}

// A chord and the note that the bass plays under it. It's shown as "C/E", or as "C" over its root.
pub type SlashChord { pub readonly chord: Chord, pub readonly bass_note: PitchClass }
  claim is_in_chord(@bass_note, @chord)

SlashChord is Shown {
  fn text(self) -> Text {
    if @bass_note == @chord.root { "{@chord}" } else { "{@chord}/{note_names[@bass_note]}" }
  }
}

pub fn with_bass(chord: Chord, bass_note: PitchClass) -> SlashChord {
  proved require chord.notes() & bit_of(bass_note) != 0

  SlashChord { chord, bass_note }
}

pub fn SlashChord.moved_by(self, transpose: Transpose) -> SlashChord {
  claim result.chord.quality == @chord.quality
  claim (result.chord.root - @chord.root - transpose).floor_mod(12) == 0
  claim (result.bass_note - @bass_note - transpose).floor_mod(12) == 0
  claim every key: Key {
    is_in_chord(key, result.chord) == is_in_chord(key - transpose, @chord)
  }

  SlashChord {
    chord: Chord { ..@chord, root: (@chord.root + transpose).floor_mod(12) },
    bass_note: (@bass_note + transpose).floor_mod(12),
  }
}

pub fn Chord.notes(self) -> NoteMask {
  bit_of(@root)
    | bit_of(@root + @quality.third)
    | bit_of(@root + @quality.fifth)
    | bit_of(@root + @quality.top)
}

pub spec fn is_in_chord(key: Int, chord: Chord) -> Bool {
  opaque
  above_root = (key - chord.root).floor_mod(12)
  above_root == 0
    or above_root == chord.quality.third
    or above_root == chord.quality.fifth
    or above_root == chord.quality.top
}

pub fn bit_of(key: Key) -> NoteMask { u32(1) << (key % 12) }

// Returns the chord that these notes make, if they make one. Where they have several names, as C6
// and Am7 do, the lowest key is the root if it can be, and otherwise the earlier Quality wins.
pub fn recognize(held: NoteMask, lowest: PitchClass) -> Chord? {
  // A handful with a stray note, or without a chord's root and third, is never taken for that
  // chord.
  claim if result is some(chord) {
    held & ~chord.notes() == 0
      and held & bit_of(chord.root) != 0
      and held & bit_of(chord.root + chord.quality.third) != 0
  }

  if quality_of(rotate_down(held, lowest)) is some(quality) {
    return Chord { root: lowest, quality }
  }

  var best: Chord? = none
  for root in 0..12 {
    quality = quality_of(rotate_down(held, root)) else continue
    if best is some(chord) and Int(chord.quality) <= Int(quality) { continue }
    best = Chord { root, quality }
  }

  best
}

// Transposes a mask, so that the given note lands in the lowest bit.
pub fn rotate_down(mask: NoteMask, note: PitchClass) -> NoteMask {
  ((mask | (mask << 12)) >> note) & 0xfff
}

// The root is the rightmost bit. Small hands may leave the fifth out of a seventh chord.
table quality_of(shape: NoteMask) -> Quality? {
  0b0000_1001_0001                     => :major
  0b0000_1000_1001                     => :minor
  0b0100_1001_0001 or 0b0100_0001_0001 => :seventh
  0b0100_1000_1001 or 0b0100_0000_1001 => :minor_seventh
  0b1000_1001_0001 or 0b1000_0001_0001 => :major_seventh
  0b0000_1010_0001                     => :suspended_fourth
  0b0000_0100_1001                     => :diminished
  0b0001_0001_0001                     => :augmented
  0b0100_0100_1001                     => :half_diminished
  0b0010_0100_1001                     => :diminished_seventh
  0b0010_1001_0001                     => :sixth
  0b0010_1000_1001                     => :minor_sixth
  0b0000_1000_0101                     => :suspended_second
  else                                 => none
}
