// Tests the tempo that's tapped, and then the one that a style brings.

import backingband { Input, TimedInput }
import ./helpers { at, hear, new_band, starts, tempos_heard }

fn taps_at(frames: [Int]) -> List<TimedInput> { frames.map(frame => at(frame, :tap)) }

test "taps change the speed, and the count carries on" {
  var band = new_band(:march)
  events = hear(edit band, [at(0, :start(:main)), at(300, :tap), at(600, :tap)], 1201)
  expect band.tempo() == 200 and starts(events, :drums) == "0+36 600+42 900+36 1200+42"
}

test "a short pause, a missed tap or a bounce doesn't change the tempo" {
  expect tempos_heard(taps_at([0, 500, 1000, 1500, 3400, 3900, 4400, 4900])) == "500:120"
  expect tempos_heard(taps_at([0, 500, 1000, 2000, 2500])) == "500:120"
  expect tempos_heard(taps_at([0, 500, 600, 1000])) == "500:120"
}

test "a tap that's out of step is the first of a new count" {
  expect tempos_heard(taps_at([0, 500, 1000, 2000, 3000])) == "500:120 3000:60"
}

test "a gap is in step from 3/5 to 5/3 of the average" {
  (fourth, change) = each((2200, " 2200:82"), (1560, " 1560:115"), (2201, ""), (1559, ""))
  expect tempos_heard(taps_at([0, 600, 1200, fourth])) == "600:100{change}"
  expect tempos_heard(taps_at([0, 500, 1000, 1400, 2000])) == "500:120 1400:129 2000:120"
}

test "the count of taps carries on through a stop" {
  stop = at(600, each(Input.stop, Input.all_off))
  inputs = [at(0, :start(:main))] + taps_at([0, 500]) + [stop] + taps_at([1100])
  expect tempos_heard(inputs) == "500:120 1100:109"
}

test "a style brings its tempo only if the band isn't playing" {
  var band = new_band(:march)
  band.play([at(0, :select_style(1))], 1)
  expect band.tempo() == 144 and band.style() == 1
  band.play([at(1, :start(:main)), at(2, :select_style(0))], 1251)
  expect band.style() == 1
  band.play([], 1252)
  expect band.tempo() == 144 and band.style() == 0
}

test "a style that's chosen during the ending brings its tempo as the band stops" {
  (ending, waltz) = (at(0, :start(:ending)), at(100, :select_style(1)))
  expect tempos_heard([ending, waltz]) == "4285:144"
  expect tempos_heard([ending, at(50, :set_tempo(90)), waltz]) == "50:90 5316:144"
}

test "a tempo that's set or tapped after the latest choice of style stays" {
  (ending, waltz) = (at(0, :start(:ending)), at(100, :select_style(1)))
  expect tempos_heard([ending, waltz, at(200, :set_tempo(90))]) == "200:90"
  expect tempos_heard([ending, waltz, at(200, :set_tempo(112))]) == ""
  expect tempos_heard([ending, waltz] + taps_at([200, 700])) == "700:120"

  // A lone tap gives no tempo, and choosing the waltz again is a later choice.
  expect tempos_heard([ending, waltz, at(200, :tap)]) == "4285:144"
  expect tempos_heard([ending, waltz, at(200, :set_tempo(112)), at(300, :select_style(1))])
    == "4285:144"
}

test "going back to the style that's playing leaves none waiting" {
  inputs = [
    at(0, :start(:ending)),
    at(50, :set_tempo(90)),
    at(100, :select_style(1)),
    at(200, :select_style(0)),
  ]
  expect tempos_heard(inputs) == "50:90"
}

test "a stop brings a waiting style's tempo, but not that of one that has begun" {
  (frame, expected) = each((200, "200:144"), (2142, "2142:144"), (2143, ""), (3000, ""))
  inputs = [
    at(0, :start(:main)),
    at(100, :select_style(1)),
    at(frame, each(Input.stop, Input.all_off)),
  ]
  expect tempos_heard(inputs) == expected
  var band = new_band(:pop)
  band.play(inputs, 9000)
  expect band.style() == 1
}
