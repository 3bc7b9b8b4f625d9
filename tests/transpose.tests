// Tests what the transpose does to the melody, and then to the band.

import backingband { Input }
import ./helpers {
  at, c_major, c_over_e, handful_then_start, hear, hold, new_band, press_all, release_all, score,
  shown_chord, starts,
}

test "the transpose moves the melody, and a left hand that's heard" {
  var band = new_band(:slow_song, transpose: 2)
  inputs =
    hold([60], 0, 100) + [at(200, :set_transpose(-3))] + hold([60], 300, 400) + hold([48], 500, 600)
  expect score(hear(edit band, inputs, 1000), :melody) == "0+62 100-62 300+57 400-57 500+45 600-45"
}

test "the split and the fingering go by the keys as they're pressed" {
  var up = new_band(:slow_song, :easy, transpose: 5)
  var down = new_band(:slow_song, :easy, transpose: -5)
  expect score(hear(edit up, [at(0, :start(:main))] + press_all(100, [59]), 140), :melody) == ""
  expect up.slash_chord is none
  expect score(hear(edit up, [], 141), :melody) == "" and shown_chord(up) == "B"
  expect score(hear(edit down, [at(0, :start(:main))] + press_all(100, [60]), 1000), :melody)
    == "100+55"
  expect down.slash_chord is none
}

test "a note that would fall off the keyboard isn't played, and takes no voice" {
  (transpose, last_key, pitch, outside) = each((12, 115, 127, 116), (-12, 12, 0, 11))
  var band = new_band(:slow_song, transpose: transpose, voices: each(1, 16))
  expect hear(edit band, hold([outside], 0, 10), 20).is_empty()
  expect score(hear(edit band, press_all(20, [last_key]), 30), :melody) == "20+{pitch}"
  expect hear(edit band, hold([outside], 30, 40), 50).is_empty()
  expect score(hear(edit band, release_all(50, [last_key]), 60), :melody) == "50-{pitch}"
}

test "a held note keeps its pitch through a change of transpose, and its own key stops it" {
  var band = new_band(:slow_song, transpose: 2)
  inputs = press_all(0, [60]) + [at(10, :set_transpose(each(0, 5)))] + release_all(20, [57, 62])
  expect score(hear(edit band, inputs + release_all(30, [60]), 100), :melody) == "0+62 30-62"
}

test "a key that's pressed again in a new transpose gives up its old note" {
  (transpose, expected) = each((1, "0+120 20-120 20+121 30-121"), (12, "0+120 20-120"))
  var band = new_band(:slow_song)
  inputs = press_all(0, [120]) + [at(10, :set_transpose(transpose))] + hold([120], 20, 30)
  expect score(hear(edit band, inputs, 100), :melody) == expected
}

test "a pitch that two held keys ask for belongs to the newer" {
  (first_up, last_up, stop) = each((60, 62, 40), (62, 60, 30))
  var band = new_band(:slow_song, transpose: 2)
  inputs = press_all(0, [60])
    + [at(10, :set_transpose(0))]
    + press_all(20, [62])
    + release_all(30, [first_up])
    + release_all(40, [last_up])
  expect score(hear(edit band, inputs, 100), :melody) == "0+62 20-62 20+62 {stop}-62"
}

test "a left-hand key that isn't heard leaves the melody's note of that pitch alone" {
  var band = new_band(:slow_song, transpose: -5)
  inputs = [at(0, :start(:main)), at(0, :press(60, 90)), at(10, :set_transpose(0))]
    + hold([55], 20, 30)
    + release_all(40, [60])
  expect score(hear(edit band, inputs, 100), :melody) == "0+55 40-55"
}

test "the band plays the moved chord in its usual ranges, and shows the fingered one" {
  (transposes, bass, harmony) = each(
    ([2, -10], "100+38 2100+45 3100+50", "100+54 100+57 100+62 100+66"),
    ([9, -3], "100+33 2100+40 3100+45", "100+52 100+57 100+61 100+64"),
    ([12, -12], "100+36 2100+43 3100+48", "100+52 100+55 100+60 100+64"),
  )
  var band = new_band(:slow_song, transpose: each(transposes))
  events = hear(edit band, handful_then_start(c_major), 4000)
  expect starts(events, :bass) == bass and starts(events, :harmony) == harmony
  expect starts(events, :drums) == "100+36" and shown_chord(band) == "C"
}

test "an easy chord and a bass note are moved too" {
  var easy = new_band(:slow_song, :easy, transpose: 1)
  var on_bass = new_band(:slow_song, :on_bass, transpose: 2)
  minor = hear(edit easy, handful_then_start([46, 48]), 4000)
  expect shown_chord(easy) == "Cm" and starts(minor, :bass) == "100+37 2100+44 3100+49"
  expect starts(minor, :harmony) == "100+52 100+56 100+61 100+64"
  slash = hear(edit on_bass, handful_then_start(c_over_e), 4000)
  expect shown_chord(on_bass) == "C/E" and starts(slash, :bass) == "100+42 2100+45 3100+54"
  expect starts(slash, :harmony) == "100+54 100+57 100+62 100+66"
}

test "a change of transpose moves the band at once, and holds a shared note" {
  var band = new_band(:slow_song)
  events = hear(edit band, handful_then_start(c_major) + [at(1000, :set_transpose(5))], 4100)
  expect score(events, :bass) == "100+36 1000-36 1000+41 2100-41 2100+48 3100-48 3100+53"
  expect score(events, :harmony)
    == "100+52 100+55 100+60 100+64 1000-52 1000-55 1000-64 1000+53 1000+57 1000+65"
  expect starts(events + hear(edit band, [], 4101), :drums) == "100+36 4100+36"
    and shown_chord(band) == "C"
}

test "a change by whole octaves starts and stops no note, even one that has lost its voice" {
  var moved = new_band(:slow_song, transpose: each(0, -12), voices: each(5, 16))
  moved.play(handful_then_start(c_major) + hold([72], 900, 950), 1000)
  var untouched = copy moved
  expect hear(edit moved, [at(1000, :set_transpose(each(0, 12)))], 5000)
    == hear(edit untouched, [], 5000)
}

test "a change of transpose on a step's own frame only starts that step's bass note" {
  var band = new_band(:slow_song)
  events = hear(edit band, handful_then_start(c_major) + [at(2100, :set_transpose(5))], 2101)
  expect score(events, :bass) == "100+36 2100-36 2100+48"
}

test "setting the transpose doesn't start a band that's waiting, and other buttons keep it" {
  var band = new_band(:slow_song)
  chord = press_all(0, c_major) + if each(true, false) { release_all(50, c_major) } else { [] }
  band.play(chord + [at(300, :start_on_chord(:main)), at(400, :set_transpose(3))], 900)
  expect band.transport() == :waiting_for_chord(:main)
  buttons: List<Input> = [
    :set_transpose(3),
    :stop,
    :all_off,
    :select_style(0),
    :set_fingering(:easy),
  ]
  for button in buttons {
    band.play([at(band.now, button)], band.now + 100)
    expect band.transpose == 3
  }
}
