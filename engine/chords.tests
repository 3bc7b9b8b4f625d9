fn name_of(keys: [Int]) -> Text {
  var held: NoteMask = 0
  for key in keys { held |= u32(1) << (key % 12) }
  if recognize(held, keys[0] % 12) is some(chord) { "{chord}" } else { "?" }
}

test "chords are known in any inversion" {
  expect name_of([48, 52, 55]) == "C" and name_of([43, 48, 52]) == "C"
  expect name_of([48, 52, 57]) == "Am" and name_of([46, 50, 53]) == "Bb"
  expect name_of([47, 50, 53, 55]) == "G7" and name_of([47, 53, 55]) == "G7"
}

test "the lowest key chooses between two names for the same notes" {
  expect name_of([48, 52, 55, 57]) == "C6" and name_of([45, 48, 52, 55]) == "Am7"
  expect name_of([52, 55, 57, 60]) == "Am7"
  expect name_of([48, 50, 55]) == "Csus2" and name_of([43, 48, 50]) == "Gsus4"
  expect name_of([52, 56, 60]) == "Eaug"
}

test "clusters, and fewer than three different notes, aren't chords" {
  expect name_of([48, 49, 50]) == "?" and name_of([48]) == "?" and name_of([36, 43, 48]) == "?"
}

// The plain version: each way to finger a chord, as a chord book lists it, with no masks.
const chord_book: List<(Quality, List<Int>)> = [
  (:major, [0, 4, 7]),
  (:minor, [0, 3, 7]),
  (:seventh, [0, 4, 7, 10]),
  (:seventh, [0, 4, 10]),
  (:minor_seventh, [0, 3, 7, 10]),
  (:minor_seventh, [0, 3, 10]),
  (:major_seventh, [0, 4, 7, 11]),
  (:major_seventh, [0, 4, 11]),
  (:suspended_fourth, [0, 5, 7]),
  (:diminished, [0, 3, 6]),
  (:augmented, [0, 4, 8]),
  (:half_diminished, [0, 3, 6, 10]),
  (:diminished_seventh, [0, 3, 6, 9]),
  (:sixth, [0, 4, 7, 9]),
  (:minor_sixth, [0, 3, 7, 9]),
  (:suspended_second, [0, 2, 7]),
]

fn names_in_book(held: [Int]) -> List<Chord> {
  var names = List<Chord>()
  for (quality, intervals) in chord_book {
    if intervals.size != held.size { continue }
    for root in held {
      if intervals.all(up => held.has((root + up) % 12)) { names.push(Chord { root, quality }) }
    }
  }

  names
}

test "every handful of notes is named as the chord book names it" {
  for mask in 0..4096 {
    held = List.filled_by(12, note => note).filter(note => (mask >> note) & 1 == 1)
    names = names_in_book(held)
    for lowest in held {
      expected = names.min_by(chord => chord.root != lowest).map(chord => copy chord)
      expect recognize(u32(mask), lowest) == expected
    }
  }
}
