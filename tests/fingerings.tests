// Tests the easy and on-bass fingerings, and changing from one fingering to another.

import backingband { Chord, Fingering, Input }
import ./helpers {
  at, band_in_c, c_major, c_over_e, chords_heard, duo_in_c, handful_then_start, hear, new_band,
  press_all, release_all, score, starts,
}

const easy_chords: List<(List<Int>, Text)> = [
  ([48], "C"),
  ([36, 48], "C"),
  ([46, 48], "Cm"),
  ([47, 48], "C7"),
  ([46, 47, 48], "Cm7"),
  ([44, 45], "Am"),
  ([41, 43], "G7"),
  ([53, 54], "F#7"),
  ([51, 54], "F#m"),
  ([48, 52], "C"),
  ([48, 55], "C"),
  ([45, 48], "Am"),
]

test "an easy chord is only one in easy fingering, and a full chord is one in any" {
  fingering = each(Fingering.all)
  for (keys, name) in easy_chords {
    expected = if fingering == :easy { "40:{name}" } else { "" }
    expect chords_heard(press_all(0, keys), fingering) == expected
  }

  expect chords_heard(press_all(0, [43, 48, 52]), fingering)
    == if fingering == :on_bass { "40:C/G" } else { "40:C" }
}

test "a handful that isn't even an easy chord leaves the previous one" {
  handfuls: List<List<Int>> = [[48, 53], [36, 52], [48, 50, 52], [36, 46, 48], [45, 46, 47, 48]]
  inputs = press_all(0, [43]) + release_all(200, [43]) + press_all(500, each(handfuls))
  expect chords_heard(inputs, :easy) == "40:G"
}

test "what's left of a grip as it lifts isn't an easy chord" {
  minor = press_all(0, [46, 48]) + release_all(500, [48]) + release_all(1000, [46])
  expect chords_heard(minor, :easy) == "40:Cm"
  major = press_all(0, c_major) + release_all(500, [48]) + release_all(1000, [52])
  expect chords_heard(major, :easy) == "40:C"
}

test "a finger that lands late is a grip by itself, so a slow lift can leave its chord" {
  (late, last_up, expected) =
    each((40, 750, "80:Cm"), (50, 720, "40:C 90:Cm"), (50, 750, "40:C 90:Cm 720:Bb"))
  inputs =
    press_all(0, [48]) + press_all(late, [46]) + release_all(600, [48]) + release_all(last_up, [46])
  expect chords_heard(inputs, :easy) == expected
}

test "an easy chord is found even if it overlaps the last one" {
  both = press_all(0, [48]) + press_all(1000, [53])
  expect chords_heard(both + release_all(1100, [48]), :easy) == "40:C 1220:F"
  expect chords_heard(both + release_all(1020, [48]), :easy) == "40:C 1040:F"
}

test "an added key is a new grip, but one that's only brushed isn't" {
  held = press_all(0, [48])
  expect chords_heard(held + press_all(500, [47]) + release_all(1000, [47]), :easy) == "40:C 540:C7"
  brushed = held + press_all(500, [50]) + release_all(520, [50])
  expect chords_heard(brushed, :easy) == "40:C 540:D7 660:C"
}

test "a key that's pressed again with no release is a new grip" {
  inputs = press_all(0, [46, 48]) + press_all(300, [48]) + release_all(500, [46])
  expect chords_heard(inputs, :easy) == "40:Cm 620:C"
}

test "one finger starts a band that's waiting, and moves its notes" {
  var band = new_band(:march, :easy)
  events = hear(edit band, [at(0, :start_on_chord(:main))] + press_all(100, [43]), 300)
  expect starts(events, :drums) == "140+36" and score(events, :bass) == "140+43"
  expect band.chord == Chord { root: 7, quality: :major } and score(events, :melody) == ""
  expect score(hear(edit band, release_all(300, [43]) + press_all(300, [48]), 400), :bass)
    == "340-43 340+36"
}

test "on-bass fingering moves the bass to the lowest key's note, and holds the harmony" {
  var band = new_band(:slow_song, :on_bass)
  inputs = handful_then_start(c_major) + press_all(1000, c_over_e)
  events = hear(edit band, inputs, 4000)
  expect score(events, :bass) == "100+36 1040-36 1040+40 2100-40 2100+43 3100-43 3100+52"
  expect score(events, :harmony) == "100+52 100+55 100+60 100+64"
  expect band.chord == Chord { root: 0, quality: :major } and band.slash_chord?.bass_note == 4
  expect chords_heard(inputs, :on_bass) == "40:C 1040:C/E"
}

test "a bass note is spelled as a root is, and follows the chord's name" {
  expect chords_heard(press_all(0, [42, 45, 50]), :on_bass) == "40:D/F#"
  expect chords_heard(press_all(0, [44, 47, 50, 52]), :on_bass) == "40:E7/Ab"
  expect chords_heard(press_all(0, [45, 48, 52, 55]), :on_bass) == "40:Am7"
}

test "the bass note is each reading's lowest key, and stays if the keys aren't a chord" {
  both = press_all(0, [40]) + press_all(0, c_major)
  expect chords_heard(both + release_all(20, [40]), :on_bass) == "40:C/E 160:C"
  expect chords_heard(both + release_all(500, [40]), :on_bass) == "40:C/E 620:C"
  expect chords_heard(both + press_all(500, [37]), :on_bass) == "40:C/E"
}

test "a new bass note doesn't disturb a bass that's on the fifth" {
  var band = band_in_c(:march)
  events = hear(edit band, [at(800, :set_fingering(:on_bass))] + press_all(800, c_over_e), 1301)
  expect score(events, :bass) == "700-36 700+31 1300-31 1300+40"
}

test "a new bass note doesn't bring back a harmony note that has lost its voice" {
  var band = duo_in_c(5, press_all(750, [72]) + release_all(760, [72]))
  expect score(band.notes(), :harmony).ends_with("750-52")
  events = hear(edit band, [at(800, :set_fingering(:on_bass))] + press_all(800, c_over_e), 900)
  expect score(events, :bass) == "840-36 840+40" and score(events, :harmony) == ""
}

test "a reading uses the fingering that's then in force, and a change causes no reading" {
  (frame, expected) = each((20, "40:C"), (40, "40:C"), (41, ""), (500, ""))
  expect chords_heard(press_all(0, [48]) + [at(frame, :set_fingering(:easy))]) == expected
  expect chords_heard(press_all(0, [48]) + [at(20, :set_fingering(:full))], :easy) == ""
}

test "a grip counts whichever fingering it was pressed in" {
  both = press_all(0, [48]) + press_all(300, [53])
  expect chords_heard(both + release_all(500, [48]) + [at(600, :set_fingering(:easy))]) == "620:F"
}

test "a change of fingering leaves the bass note until the next reading" {
  (first, second, expected) = each(
    (Fingering.on_bass, Fingering.full, "40:C/E 1040:C"),
    (Fingering.full, Fingering.on_bass, "40:C 1040:C/E"),
  )
  inputs = press_all(0, c_over_e)
    + [at(500, :set_fingering(second))]
    + release_all(600, c_over_e)
    + press_all(1000, c_over_e)
  expect chords_heard(inputs, first) == expected
}

test "stopping, all_off and choosing a style keep the fingering" {
  var band = new_band(:march)
  button = each(Input.stop, Input.ending, Input.all_off, Input.select_style(1))
  band.play([at(0, :set_fingering(:easy)), at(0, :start(:main)), at(10, button)], 9000)
  expect band.fingering() == :easy
}
