// Tests how a song starts, moves through its sections and stops, and then how two songs join.

import backingband { Band, Input, NoteEvent, Section, TimedInput }
import ./helpers {
  at, c_major, hear, hold, new_band, press_all, release_all, score, shown_chord, starts,
}

fn place(band: Band) -> (Section, Int, Int)? {
  :playing(position) = band.transport() else return none
  (position.section, position.bar, position.tick)
}

test "the drums play an intro, a fill and an ending, and then stop" {
  var band = new_band(:march)
  events = hear(edit band, [at(0, :start(:intro)), at(1300, :fill), at(2500, :ending)], 9000)
  expect starts(events, :drums) == "0+37 1200+36 1200+49 1800+38 2400+36 2400+49 3000+42 3600+45"
  expect score(events, :drums).ends_with("3600+45 4200-45 4800-49")
  expect band.transport() == :stopped
}

test "the transport shows the beat of the bar" {
  (until, beat) = each((1, 0), (600, 0), (601, 1), (1200, 1), (1201, 0))
  var band = new_band(:march)
  band.play([at(0, :start(:main))], until)
  expect band.transport() is :playing(position) and position.beat() == beat
}

test "a second start doesn't move the beat" {
  var band = new_band(:march)
  inputs = [at(0, :start(:main)), at(100, each(Input.start(:intro), Input.start_on_chord(:intro)))]
  expect starts(hear(edit band, inputs, 1201), :drums) == "0+36 600+42 1200+36"
}

test "the band can wait for the first chord" {
  var band = new_band(:march)
  inputs = [at(0, :start_on_chord(:main))] + press_all(100, [48, 52]) + press_all(500, [55])
  events = hear(edit band, inputs, 1200)
  expect starts(events, :drums) == "540+36 1140+42" and score(events, :melody) == ""
}

test "a chord that's held still doesn't start a band that's waiting, but lifting a finger does" {
  var band = new_band(:pop)
  band.play(press_all(0, [48, 52, 55, 58]) + [at(300, :start_on_chord(:main))], 500)
  expect shown_chord(band) == "C7" and band.transport() == :waiting_for_chord(:main)
  expect starts(hear(edit band, release_all(500, [58]), 621), :bass) == "620+36"
  expect shown_chord(band) == "C" and place(band) == (:main, 0, 0)
}

test "asking for the ending cancels a wait for a chord" {
  var band = new_band(:pop)
  inputs = [at(0, :start_on_chord(:main)), at(100, :ending)] + press_all(200, c_major)
  events = hear(edit band, inputs, 1000)
  expect score(events, :melody) == "200+48 200+52 200+55" and events.size == 3
  expect shown_chord(band) == "C" and band.transport() == :stopped
}

test "asking for the ending cuts an intro short at its next barline" {
  var band = new_band(:pop)
  band.play([at(0, :set_tempo(120)), at(0, :start(:intro)), at(500, :ending)], 2000)
  expect place(band) == (:intro, 0, 95)
  expect starts(hear(edit band, [], 2001), :drums) == "2000+36" and place(band) == (:ending, 0, 0)
  band.play([], 6000)
  expect place(band) == (:ending, 1, 95)
  band.play([], 6001)
  expect band.transport() == :stopped
}

test "stop silences the band at once, and leaves the melody" {
  var band = new_band(:march)
  events = hear(edit band, [at(0, :start(:main)), at(5, :press(72, 90)), at(100, :stop)], 9000)
  expect score(events, :drums) == "0+36 100-36" and score(events, :melody) == "5+72"
}

// Pop's ending is then over at 4000.
fn ending_at_120() -> List<TimedInput> { [at(0, :set_tempo(120)), at(0, :start(:ending))] }

test "a start during the ending joins two songs on the barline" {
  var band = new_band(:pop), alone = new_band(:pop)
  start = at(each(0, 1000, 3999, 4000), :start(:main))
  inputs = ending_at_120() + [start]
  expect hear(edit band, inputs.filter(timed => timed.at < 4000), 4000)
    == hear(edit alone, ending_at_120(), 4000)
  events = hear(edit band, inputs.filter(timed => timed.at == 4000), 4001)
  expect score(events, :drums) == "4000-49 4000+36 4000+42" and place(band) == (:main, 0, 0)
  expect starts(hear(edit band, [], 4501), :drums) == "4250+42 4500+38 4500+42"
}

test "a start is kept once the ending has been asked for, and not before" {
  start = each(600, 400)
  var band = new_band(:pop)
  buttons = [at(500, :ending), at(start, :start(:intro))].sorted_by(timed => timed.at)
  band.play([at(0, :set_tempo(120)), at(0, :start(:main))] + buttons, 2001)
  expect place(band) == (:ending, 0, 0)
  band.play([], 6000)
  expect place(band) == (:ending, 1, 95)
  band.play([], 6001)
  expect if start == 600 { place(band) == (:intro, 0, 0) } else { band.transport() == :stopped }
}

test "a kept start plays a waiting style at its own tempo" {
  var band = new_band(:pop)
  band.play(ending_at_120() + [at(1000, :start(:main)), at(2000, :select_style(1))], 4000)
  expect band.tempo() == 120 and band.style() == 0
  expect starts(hear(edit band, [], 4417), :drums) == "4000+36 4416+37 4416+42"
  expect band.tempo() == 144 and band.style() == 1
}

test "the latest start wins, and one on a chord waits from the ending's last frame" {
  var band = new_band(:pop)
  band.play(ending_at_120() + [at(1000, :start(:intro)), at(2000, :start_on_chord(:main))], 4000)
  expect place(band) == (:ending, 1, 95)
  band.play([], 4001)
  expect band.transport() == :waiting_for_chord(:main)
  expect hear(edit band, press_all(4500, c_major), 4540).is_empty()
  expect starts(hear(edit band, [], 4541), :bass) == "4540+36"
  expect place(band) == (:main, 0, 0) and shown_chord(band) == "C"
}

test "a kept start on a chord needs a chord that's read after the ending has run out" {
  (pressed, has_started) = each((3959, false), (3960, false), (3961, true))
  var band = new_band(:pop)
  band.play(ending_at_120() + [at(0, :start_on_chord(:main))] + press_all(pressed, c_major), 4002)
  expect shown_chord(band) == "C"
  expect if has_started {
    place(band) == (:main, 0, 0)
  } else {
    band.transport() == :waiting_for_chord(:main)
  }
}

test "a stop, all_off or asking for the ending again cancels a kept start" {
  (button, end) = each((Input.stop, 2000), (Input.all_off, 2000), (Input.ending, 4000))
  var band = new_band(:pop)
  inputs = ending_at_120() + [at(1000, :start(:intro)), at(2000, button)]
  band.play(inputs.filter(timed => timed.at < end), end)
  expect place(band)?.0 == :ending
  band.play(inputs.filter(timed => timed.at == end), end + 1)
  expect band.transport() == :stopped
  expect hear(edit band, [], 9001).is_empty() and band.transport() == :stopped

  // Nor does it come back after the next song.
  band.play([at(9001, :start(:ending))], 13_002)
  expect band.transport() == :stopped
}

test "a kept start of the ending plays it just once more" {
  var band = new_band(:pop)
  events = hear(edit band, ending_at_120() + [at(1000, :start(:ending))], 20_000)
  expect score(events.filter(event => event.note.key == 49), :drums)
    == "2000+49 4000-49 6000+49 8000-49"
  expect band.transport() == :stopped
}

fn hits(events: [NoteEvent], drum_key: Int) -> List<Int> {
  events
    .filter(event => event.action == :start and event.note.part == :drums)
    .filter_map(event => if event.note.key == drum_key { Int(event.at) } else { none })
}

test "a fill that's asked for before two songs join is dropped, and one just after is played" {
  (low_tom, high_tom, crash) = (45, 50, 49)
  asked = each(3900, 4000, 4001)
  var band = new_band(:pop)
  events = hear(edit band, ending_at_120() + [at(1000, :start(:main)), at(asked, :fill)], 9000)
  if asked <= 4000 {
    expect hits(events, low_tom).is_empty() and hits(events, high_tom).is_empty()
    expect hits(events, crash) == [2000]
  } else {
    expect hits(events, high_tom).first() == 5250 and hits(events, crash) == [2000, 6000]
  }
}

test "the melody, the chord and the transpose carry on where two songs join" {
  var band = new_band(:pop)
  inputs = ending_at_120()
    + hold([45, 48, 52], 100, 200)
    + [at(300, :set_transpose(2)), at(1000, :start(:main))]
    + hold([72], 3000, 5000)
  events = hear(edit band, inputs, 6000)
  expect score(events, :melody) == "3000+74 5000-74" and shown_chord(band) == "Am"
  expect score(events.filter(event => 2000 <= event.at <= 4000), :bass) == "2000+35 4000-35 4000+35"
}
