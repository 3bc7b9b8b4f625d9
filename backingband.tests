// Tests a Band's options, and the calls that it takes and refuses. Each other subject has a file in
// tests/.

import ./tests/helpers {
  at, c_major, hear, march, new_band, press_all, release_all, score, starts, style_of,
}

test "the defaults are 44,100 frames a second, 16 voices, middle C, full and no transpose" {
  expect Options {}
    == Options { rate: 44_100, voices: 16, split: 60, fingering: :full, transpose: 0 }
}

test "the waits, the beat and the taps take the same time at an audio rate" {
  rate = each(8000, 44_100, 48_000, 1_000_000)
  hundredth = rate / 100
  var band = Band.new([style_of(march)], Options { rate })
  inputs = [at(0, :start_on_chord(:main))]
    + press_all(0, [48, 52, 55, 58])
    + release_all(30 * hundredth, [48])
  expect starts(hear(edit band, inputs, rate), :bass)
    == "{4 * hundredth}+36 {42 * hundredth}+40 {64 * hundredth}+34"
  band.play([at(rate, :tap), at(150 * hundredth, :tap)], 2 * rate)
  expect band.tempo() == 120
}

test "mistimed inputs are refused, and none of that call's inputs is played" {
  var band = new_band(:march)
  band.play([], 100)
  expect band.play([], 99) fails :until_is_past
  expect band.play([at(99, :all_off)], 200) fails :mistimed_input(0)
  expect band.play([at(150, :press(72, 90)), at(149, :all_off)], 200) fails :mistimed_input(1)
  expect band.play([at(150, :press(72, 90)), at(200, :all_off)], 200) fails :mistimed_input(1)
  expect band.play([at(150, :press(72, 90)), at(150, :select_style(2))], 200) fails :no_such_style(
    1
  )
  expect hear(edit band, [at(100, :all_off)], 200).is_empty()
}

test "a refused call says why, and keeps the last block's notes" {
  cases: List<(List<TimedInput>, Int, Text)> = [
    ([], 99, "the band has already played past that time"),
    ([at(99, :fill)], 200, "input 0 is out of order, or outside the time being played"),
    (
      [at(100, :fill), at(100, :select_style(4))],
      200,
      "input 1 selects a style that the band doesn't have",
    ),
  ]

  var band = new_band(:pop)
  band.play(press_all(0, [72]), 100)
  for (inputs, until, reason) in cases {
    var said = ""
    band.play(inputs, until) catch e { said = "{e}" }
    expect said == reason
    expect score(band.notes(), :melody) == "0+72" and band.notes().size == 1
  }
}

test "the last frame can be played" {
  var band = new_band(:march)
  last = (1 << 55) - 1
  inputs = [at(last, :start(:main)), at(last, :tap)] + press_all(last, c_major)
  expect starts(hear(edit band, inputs, last + 1), :drums) == "{last}+36"
}

test "a damaged style that still loads can be played to its end" {
  var bytes = compile_style(march)
  bytes[each(0..bytes.size)] ^= u8(1) << each(0..8)
  damaged = Style.decode(bytes) catch _ { return }
  var band = Band.new([damaged], Options { rate: 1000 })
  inputs = [at(0, :start(:intro)), at(0, :set_tempo(100))]
    + press_all(0, c_major)
    + [at(1300, :fill), at(2500, :ending)]
  events = hear(edit band, inputs, 4801)
  expect band.transport() == :stopped
  expect 2 * events.count(event => event.action == :start) == events.size
}
