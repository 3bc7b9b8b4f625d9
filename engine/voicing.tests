import ./chords { Quality }

fn keys(chord: Chord, key_of: fn(Chord, Tone) -> Key) -> List<Int> {
  List.filled_by(tone_count, tone => Int(key_of(chord, tone)))
}

test "the bass follows the root, and bends to the chord's quality" {
  expect keys(Chord { root: 0, quality: :major }, bass_key) == [31, 36, 40, 43, 48, 48]
  expect keys(Chord { root: 9, quality: :minor_seventh }, bass_key) == [28, 33, 36, 40, 43, 45]
  expect keys(Chord { root: 8, quality: :diminished }, bass_key) == [38, 44, 47, 50, 56, 56]
}

test "the harmony moves to a nearby inversion" {
  expect keys(Chord { root: 0, quality: :major }, harmony_key) == [52, 55, 60, 64, 67, 72]
  expect keys(Chord { root: 5, quality: :major }, harmony_key) == [53, 57, 60, 65, 69, 72]
  expect keys(Chord { root: 7, quality: :seventh }, harmony_key) == [53, 55, 59, 62, 65, 67]
}

test "the harmony's tones are the first six of the chord's keys" {
  chord = Chord { root: each(0..12), quality: each(Quality.all) }
  intervals: List<Int> = [0, chord.quality.third, chord.quality.fifth, chord.quality.top]
  rising = List
    .filled_by(36, up => lowest_harmony_key + up)
    .filter(key => intervals.any(up => (chord.root + up) % 12 == key % 12))
  expect keys(chord, harmony_key) == rising[..6]
}
