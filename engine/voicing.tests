import ./chords { Quality }

fn bass_keys(chord: Chord, bass_note: PitchClass) -> List<Int> {
  List.filled_by(tone_count, tone => Int(bass_key(chords.with_bass(chord, bass_note), tone)))
}

fn harmony_keys(chord: Chord) -> List<Int> {
  List.filled_by(tone_count, tone => Int(harmony_key(chord, tone)))
}

test "the bass follows the root, and bends to the chord's quality" {
  expect bass_keys(Chord { root: 0, quality: :major }, 0) == [31, 36, 40, 43, 48, 48]
  expect bass_keys(Chord { root: 9, quality: :minor_seventh }, 9) == [28, 33, 36, 40, 43, 45]
  expect bass_keys(Chord { root: 8, quality: :diminished }, 8) == [38, 44, 47, 50, 56, 56]
}

test "a bass note only replaces the root and its octave" {
  expect bass_keys(Chord { root: 0, quality: :major }, 4) == [31, 40, 40, 43, 48, 52]
  expect bass_keys(Chord { root: 5, quality: :major }, 9) == [36, 33, 45, 48, 53, 45]
  expect bass_keys(Chord { root: 10, quality: :seventh }, 8) == [29, 44, 38, 41, 44, 56]
}

test "the harmony moves to a nearby inversion" {
  expect harmony_keys(Chord { root: 0, quality: :major }) == [52, 55, 60, 64, 67, 72]
  expect harmony_keys(Chord { root: 5, quality: :major }) == [53, 57, 60, 65, 69, 72]
  expect harmony_keys(Chord { root: 7, quality: :seventh }) == [53, 55, 59, 62, 65, 67]
}

test "the harmony's tones are the first six of the chord's keys" {
  chord = Chord { root: each(0..12), quality: each(Quality.all) }
  intervals: List<Int> = [0, chord.quality.third, chord.quality.fifth, chord.quality.top]
  rising = List
    .filled_by(36, up => lowest_harmony_key + up)
    .filter(key => intervals.any(up => (chord.root + up) % 12 == key % 12))
  expect harmony_keys(chord) == rising[..6]
}
