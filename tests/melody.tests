// Tests which keys sound as melody, and for how long.

import backingband { Band, Options }
import ../styles
import ./helpers { at, c_major, hear, hold, new_band, press_all, release_all, score }

test "the melody sounds from each press to its release" {
  var band = new_band(:march)
  inputs = [at(0, :press(72, 90)), at(5, :press(76, 90)), at(9, :release(72)), at(9, :release(99))]
  expect score(hear(edit band, inputs, 10), :melody) == "0+72 5+76 9-72"
  expect score(hear(edit band, [at(15, :all_off), at(16, :release(76))], 20), :melody) == "15-76"
}

test "the split's own key is the melody's lowest" {
  split = each(0, 1, 55, 60, 127)
  var band = Band.new([styles.pop()], Options { split })
  every_key = List.filled_by(128, key => key)
  events = hear(edit band, [at(0, :start(:main))] + press_all(0, every_key), 1)
  started = events.filter(event => event.note.part == :melody and event.action == :start)
  expect started.map(event => Int(event.note.key)) == every_key[split..]
}

test "the left hand is only heard while the band is stopped" {
  var band = new_band(:march)
  inputs =
    press_all(0, [48]) + [at(1, :start(:main))] + press_all(2, [52]) + release_all(3, c_major)
  expect score(hear(edit band, inputs, 10), :melody) == "0+48 3-48"
}

test "a left-hand key that's still sounding as the band starts sounds on until it's released" {
  var band = new_band(:pop)
  inputs = press_all(0, [48]) + [at(100, :start(:main))] + hold([48], 200, 300)
  expect score(hear(edit band, inputs, 1000), :melody) == "0+48 300-48"
}

test "a held melody note sounds on while the left hand changes chord, even with one voice" {
  var band = Band.new(styles.all(), Options { rate: 1000, voices: each(1, 2, 16) })

  // C major's harmony has this key too.
  band.play([at(0, :start(:main)), at(0, :press(60, 90))], 1)
  inputs = press_all(100, c_major)
    + release_all(600, c_major)
    + press_all(600, [47, 50, 55])
    + [at(700, :fill), at(700, :select_style(1))]
  expect score(hear(edit band, inputs, 5000), :melody) == "" and band.chord?.root == 7
  expect score(hear(edit band, release_all(5000, [60]), 5001), :melody) == "5000-60"
}
