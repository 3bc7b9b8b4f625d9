// Tests when the left hand is read, and which of its keys count.

import backingband { Band, Chord, Options }
import ../styles
import ./helpers { at, c_major, chords_heard, press_all, release_all }

test "a straggling finger is waited for" {
  expect chords_heard(press_all(0, c_major)) == "40:C"
  expect chords_heard(press_all(0, c_major) + press_all(40, [58])) == "80:C7"
  expect chords_heard(press_all(0, c_major) + press_all(41, [58])) == "40:C 81:C7"
}

test "a quick stab counts, though its first finger is up before the wait is over" {
  stab = press_all(0, [48]) + press_all(30, [52, 55, 58]) + release_all(60, [48])
  expect chords_heard(stab + release_all(90, [52, 55, 58])) == "70:C7"
  expect chords_heard(press_all(0, c_major) + release_all(0, c_major)) == "40:C"
}

test "a key that's only brushed doesn't stay in the chord" {
  expect chords_heard(press_all(0, [48, 49, 52, 55]) + release_all(20, [49])) == "160:C"
  expect chords_heard(press_all(0, [48, 52, 55, 57]) + release_all(20, [57])) == "40:C6 160:C"
}

test "a chord is found even if it overlaps the last one" {
  both = press_all(0, c_major) + press_all(300, [53, 57])
  expect chords_heard(both + release_all(330, [52, 55])) == "40:C 340:F"
  expect chords_heard(both + release_all(360, [52, 55])) == "40:C 480:F"
}

test "a hand that lifts unevenly keeps its chord, but a finger that stays up changes it" {
  held = press_all(0, [48, 52, 55, 58]) + release_all(300, [48])
  expect chords_heard(held + release_all(400, [52, 55, 58])) == "40:C7"
  expect chords_heard(held) == "40:C7 420:Edim"
}

test "clipping a key as the hand lifts keeps the chord" {
  clip = press_all(300, [47]) + release_all(320, [47])
  lift = release_all(330, [48]) + release_all(350, [52, 55, 58])
  expect chords_heard(press_all(0, [48, 52, 55, 58]) + clip + lift) == "40:C7"
}

test "a handful that isn't a chord leaves the previous one" {
  inputs = press_all(0, c_major) + release_all(300, c_major) + press_all(500, [48, 49, 50, 51])
  expect chords_heard(inputs) == "40:C"
}

test "a quick slap that isn't a chord leaves the previous one, though a part of it is a chord" {
  before = press_all(0, c_major) + release_all(300, c_major)

  // D, Eb and G make Ebmaj7, and are the last to lift.
  slap = press_all(500, [50, 51, 59])
    + press_all(520, [55])
    + release_all(555, [59])
    + release_all(580, [50, 51, 55])
  expect chords_heard(before + slap) == "40:C"
}

test "the melody has no say in the chord" {
  melody = press_all(20, [60, 70]) + release_all(200, [60])
  expect chords_heard(press_all(0, c_major) + melody) == "40:C"
}

test "a chord counts only if it's all below the split, wherever that is" {
  root = each(0..120)
  split = root + each(7, 8)
  var band = Band.new([styles.pop()], Options { split })
  band.play(press_all(0, [root, root + 4, root + 7]), 44_100)
  expect band.chord
    == if root + 7 < split { Chord { root: root % 12, quality: :major } } else { none }
}

test "a key whose release was lost is forgotten at all_off" {
  expect chords_heard(press_all(0, [49]) + [at(9, :all_off)] + press_all(10, c_major)) == "50:C"
}

test "a chord that's still being waited for is forgotten at all_off" {
  expect chords_heard(press_all(0, [58]) + [at(9, :all_off)] + press_all(10, c_major)) == "50:C"
}
