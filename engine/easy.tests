// The keys are in rising order.
fn name_of(keys: [Int]) -> Text {
  var held: NoteMask = 0
  for key in keys { held |= bit_of(key) }
  if recognize(held, keys[0], keys[keys.size - 1]) is some(chord) { "{chord}" } else { "?" }
}

test "one note, in any octaves, is its major chord" {
  expect name_of([48]) == "C" and name_of([36, 48]) == "C" and name_of([7, 43, 127]) == "G"
}

test "the nearest black and white keys below a root mark its quality" {
  expect name_of([46, 48]) == "Cm" and name_of([47, 48]) == "C7" and name_of([46, 47, 48]) == "Cm7"
  expect name_of([44, 45]) == "Am" and name_of([41, 43]) == "G7" and name_of([53, 54]) == "F#7"
  expect name_of([0, 1]) == "Db7" and name_of([51, 53, 54]) == "F#m7"
}

test "a third or a fifth is its lower key's chord, unless that key is a mark" {
  expect name_of([48, 52]) == "C" and name_of([48, 55]) == "C" and name_of([45, 48]) == "Am"
  expect name_of([51, 54]) == "F#m" and name_of([46, 49]) == "Dbm"
}

test "other intervals, doubled notes and extra keys aren't easy chords" {
  expect name_of([48, 53]) == "?" and name_of([36, 52]) == "?" and name_of([34, 48]) == "?"
  expect name_of([36, 46, 48]) == "?" and name_of([36, 43, 48]) == "?"
  expect name_of([48, 50, 52]) == "?" and name_of([45, 46, 47, 48]) == "?"
}
