// Tests how a song starts, moves through its sections and stops, and then how two songs join.

import backingband { Band, Input, Section, TimedInput }
import ./helpers { at, c_major, hear, new_band, press_all, score, shown_chord, starts }

test "the drums play an intro, a fill and an ending, and then stop" {
  var band = new_band(:march)
  events = hear(edit band, [at(0, :start(:intro)), at(1300, :fill), at(2500, :ending)], 9000)
  expect starts(events, :drums) == "0+37 1200+36 1200+49 1800+38 2400+36 2400+49 3000+42 3600+45"
  expect score(events, :drums).ends_with("3600+45 4200-45 4800-49")
  expect band.transport() == :stopped
}

test "the transport shows the beat of the bar" {
  (until, beat) = each((1, 0), (600, 0), (601, 1), (1200, 1), (1201, 0))
  var band = new_band(:march)
  band.play([at(0, :start(:main))], until)
  expect band.transport() is :playing(position) and position.beat() == beat
}

test "a second start doesn't move the beat" {
  var band = new_band(:march)
  inputs = [at(0, :start(:main)), at(100, each(Input.start(:intro), Input.start_on_chord(:intro)))]
  expect starts(hear(edit band, inputs, 1201), :drums) == "0+36 600+42 1200+36"
}

test "the band can wait for the first chord" {
  var band = new_band(:march)
  inputs = [at(0, :start_on_chord(:main))] + press_all(100, [48, 52]) + press_all(500, [55])
  events = hear(edit band, inputs, 1200)
  expect starts(events, :drums) == "540+36 1140+42" and score(events, :melody) == ""
}

test "stop silences the band at once, and leaves the melody" {
  var band = new_band(:march)
  events = hear(edit band, [at(0, :start(:main)), at(5, :press(72, 90)), at(100, :stop)], 9000)
  expect score(events, :drums) == "0+36 100-36" and score(events, :melody) == "5+72"
}

// Pop's ending is then over at 4000.
fn ending_at_120() -> List<TimedInput> { [at(0, :set_tempo(120)), at(0, :start(:ending))] }

fn place(band: Band) -> (Section, Int, Int)? {
  :playing(position) = band.transport() else return none
  (position.section, position.bar, position.tick)
}

test "a start during the ending joins two songs on the barline" {
  var band = new_band(:pop), alone = new_band(:pop)
  start = at(each(0, 1000, 3999, 4000), :start(:main))
  inputs = ending_at_120() + [start]
  expect hear(edit band, inputs.filter(timed => timed.at < 4000), 4000)
    == hear(edit alone, ending_at_120(), 4000)
  events = hear(edit band, inputs.filter(timed => timed.at == 4000), 4001)
  expect score(events, :drums) == "4000-49 4000+36 4000+42" and place(band) == (:main, 0, 0)
  expect starts(hear(edit band, [], 4501), :drums) == "4250+42 4500+38 4500+42"
}

test "a start is kept once the ending has been asked for, and not before" {
  start = each(600, 400)
  var band = new_band(:pop)
  buttons = [at(500, :ending), at(start, :start(:intro))].sorted_by(timed => timed.at)
  band.play([at(0, :set_tempo(120)), at(0, :start(:main))] + buttons, 2001)
  expect place(band) == (:ending, 0, 0)
  band.play([], 6000)
  expect place(band) == (:ending, 1, 95)
  band.play([], 6001)
  expect if start == 600 { place(band) == (:intro, 0, 0) } else { band.transport() == :stopped }
}

test "a kept start plays a waiting style at its own tempo" {
  var band = new_band(:pop)
  band.play(ending_at_120() + [at(1000, :start(:main)), at(2000, :select_style(1))], 4000)
  expect band.tempo() == 120 and band.style() == 0
  expect starts(hear(edit band, [], 4417), :drums) == "4000+36 4416+37 4416+42"
  expect band.tempo() == 144 and band.style() == 1
}

test "the latest start wins, and one on a chord waits from the ending's last frame" {
  var band = new_band(:pop)
  band.play(ending_at_120() + [at(1000, :start(:intro)), at(2000, :start_on_chord(:main))], 4000)
  expect place(band) == (:ending, 1, 95)
  band.play([], 4001)
  expect band.transport() == :waiting_for_chord(:main)
  expect hear(edit band, press_all(4500, c_major), 4540).is_empty()
  expect starts(hear(edit band, [], 4541), :bass) == "4540+36"
  expect place(band) == (:main, 0, 0) and shown_chord(band) == "C"
}

test "a kept start on a chord needs a chord that's read after the ending has run out" {
  (pressed, has_started) = each((3959, false), (3960, false), (3961, true))
  var band = new_band(:pop)
  band.play(ending_at_120() + [at(0, :start_on_chord(:main))] + press_all(pressed, c_major), 4002)
  expect shown_chord(band) == "C"
  expect if has_started {
    place(band) == (:main, 0, 0)
  } else {
    band.transport() == :waiting_for_chord(:main)
  }
}

test "a stop, all_off or asking for the ending again cancels a kept start" {
  (button, end) = each((Input.stop, 2000), (Input.all_off, 2000), (Input.ending, 4000))
  var band = new_band(:pop)
  inputs = ending_at_120() + [at(1000, :start(:intro)), at(2000, button)]
  band.play(inputs.filter(timed => timed.at < end), end)
  expect place(band)?.0 == :ending
  band.play(inputs.filter(timed => timed.at == end), end + 1)
  expect band.transport() == :stopped
  expect hear(edit band, [], 9001).is_empty() and band.transport() == :stopped

  // Nor does it come back after the next song.
  band.play([at(9001, :start(:ending))], 13_002)
  expect band.transport() == :stopped
}

test "a kept start of the ending plays it just once more" {
  var band = new_band(:pop)
  events = hear(edit band, ending_at_120() + [at(1000, :start(:ending))], 20_000)
  expect score(events.filter(event => event.note.key == 49), :drums)
    == "2000+49 4000-49 6000+49 8000-49"
  expect band.transport() == :stopped
}
