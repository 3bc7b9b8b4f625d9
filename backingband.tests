import ./styles
import ./tests/helpers {
  at, band_in_c, c_major, c_over_e, chords_heard, duo_in_c, handful_then_start, hear, hold, march,
  new_band, press_all, release_all, score, shown_chord, starts, style_of, tempos_heard,
}

test "the melody sounds from each press to its release" {
  var band = new_band(:march)
  inputs = [at(0, :press(72, 90)), at(5, :press(76, 90)), at(9, :release(72)), at(9, :release(99))]
  expect score(hear(edit band, inputs, 10), :melody) == "0+72 5+76 9-72"
  expect score(hear(edit band, [at(15, :all_off), at(16, :release(76))], 20), :melody) == "15-76"
}

test "mistimed inputs are refused, and none of that call's inputs is played" {
  var band = new_band(:march)
  band.play([], 100)
  expect band.play([], 99) fails :until_is_past
  expect band.play([at(99, :all_off)], 200) fails :mistimed_input(0)
  expect band.play([at(150, :press(72, 90)), at(149, :all_off)], 200) fails :mistimed_input(1)
  expect band.play([at(150, :press(72, 90)), at(200, :all_off)], 200) fails :mistimed_input(1)
  expect band.play([at(150, :press(72, 90)), at(150, :select_style(2))], 200) fails :no_such_style(
    1
  )
  expect hear(edit band, [at(100, :all_off)], 200).is_empty()
}

test "a straggling finger is waited for" {
  expect chords_heard(press_all(0, c_major)) == "40:C"
  expect chords_heard(press_all(0, c_major) + press_all(40, [58])) == "80:C7"
  expect chords_heard(press_all(0, c_major) + press_all(41, [58])) == "40:C 81:C7"
}

test "a handful that isn't a chord leaves the previous one" {
  inputs = press_all(0, c_major) + release_all(300, c_major) + press_all(500, [48, 49, 50, 51])
  expect chords_heard(inputs) == "40:C"
}

test "a quick slap that isn't a chord leaves the previous one, though a part of it is a chord" {
  before = press_all(0, c_major) + release_all(300, c_major)

  // D, Eb and G make Ebmaj7, and are the last to lift.
  slap = press_all(500, [50, 51, 59])
    + press_all(520, [55])
    + release_all(555, [59])
    + release_all(580, [50, 51, 55])
  expect chords_heard(before + slap) == "40:C"
}

test "clipping a key as the hand lifts keeps the chord" {
  clip = press_all(300, [47]) + release_all(320, [47])
  lift = release_all(330, [48]) + release_all(350, [52, 55, 58])
  expect chords_heard(press_all(0, [48, 52, 55, 58]) + clip + lift) == "40:C7"
}

test "a hand that lifts unevenly keeps its chord, but a finger that stays up changes it" {
  held = press_all(0, [48, 52, 55, 58]) + release_all(300, [48])
  expect chords_heard(held + release_all(400, [52, 55, 58])) == "40:C7"
  expect chords_heard(held) == "40:C7 420:Edim"
}

test "a chord is found even if it overlaps the last one" {
  both = press_all(0, c_major) + press_all(300, [53, 57])
  expect chords_heard(both + release_all(330, [52, 55])) == "40:C 340:F"
  expect chords_heard(both + release_all(360, [52, 55])) == "40:C 480:F"
}

test "a quick stab counts, though its first finger is up before the wait is over" {
  stab = press_all(0, [48]) + press_all(30, [52, 55, 58]) + release_all(60, [48])
  expect chords_heard(stab + release_all(90, [52, 55, 58])) == "70:C7"
  expect chords_heard(press_all(0, c_major) + release_all(0, c_major)) == "40:C"
}

test "a key that's only brushed doesn't stay in the chord" {
  expect chords_heard(press_all(0, [48, 49, 52, 55]) + release_all(20, [49])) == "160:C"
  expect chords_heard(press_all(0, [48, 52, 55, 57]) + release_all(20, [57])) == "40:C6 160:C"
}

test "the melody has no say in the chord" {
  melody = press_all(20, [60, 70]) + release_all(200, [60])
  expect chords_heard(press_all(0, c_major) + melody) == "40:C"
}

test "a key whose release was lost is forgotten at all_off" {
  expect chords_heard(press_all(0, [49]) + [at(9, :all_off)] + press_all(10, c_major)) == "50:C"
}

test "the drums play an intro, a fill and an ending, and then stop" {
  var band = new_band(:march)
  events = hear(edit band, [at(0, :start(:intro)), at(1300, :fill), at(2500, :ending)], 9000)
  expect starts(events, :drums) == "0+37 1200+36 1200+49 1800+38 2400+36 2400+49 3000+42 3600+45"
  expect score(events, :drums).ends_with("3600+45 4200-45 4800-49")
  expect band.transport() == :stopped
}

test "stop silences the band at once, and leaves the melody" {
  var band = new_band(:march)
  events = hear(edit band, [at(0, :start(:main)), at(5, :press(72, 90)), at(100, :stop)], 9000)
  expect score(events, :drums) == "0+36 100-36" and score(events, :melody) == "5+72"
}

test "a second start doesn't move the beat" {
  var band = new_band(:march)
  inputs = [at(0, :start(:main)), at(100, each(Input.start(:intro), Input.start_on_chord(:intro)))]
  expect starts(hear(edit band, inputs, 1201), :drums) == "0+36 600+42 1200+36"
}

test "the band can wait for the first chord" {
  var band = new_band(:march)
  inputs = [at(0, :start_on_chord(:main))] + press_all(100, [48, 52]) + press_all(500, [55])
  events = hear(edit band, inputs, 1200)
  expect starts(events, :drums) == "540+36 1140+42" and score(events, :melody) == ""
}

test "the left hand is only heard while the band is stopped" {
  var band = new_band(:march)
  inputs =
    press_all(0, [48]) + [at(1, :start(:main))] + press_all(2, [52]) + release_all(3, c_major)
  expect score(hear(edit band, inputs, 10), :melody) == "0+48 3-48"
}

test "taps change the speed, and the count carries on" {
  var band = new_band(:march)
  events = hear(edit band, [at(0, :start(:main)), at(300, :tap), at(600, :tap)], 1201)
  expect band.tempo() == 200 and starts(events, :drums) == "0+36 600+42 900+36 1200+42"
}

test "a style brings its tempo only if the band isn't playing" {
  var band = new_band(:march)
  band.play([at(0, :select_style(1))], 1)
  expect band.tempo() == 144 and band.style() == 1
  band.play([at(1, :start(:main)), at(2, :select_style(0))], 1251)
  expect band.style() == 1
  band.play([], 1252)
  expect band.tempo() == 144 and band.style() == 0
}

const a_minor = [45, 48, 52]

test "the bass and harmony play their patterns in the chord" {
  var band = band_in_c(:march)
  expect score(band.notes(), :harmony) == "100+52 100+55 100+60 100+64"
  expect score(band.notes(), :bass) == "100+36"
  expect score(hear(edit band, [], 1301), :bass) == "700-36 700+31 1300-31 1300+36"
}

test "notes bend to a new chord, and those that it shares are held" {
  var band = band_in_c(:march)
  events = hear(edit band, press_all(300, a_minor), 701)
  expect score(events, :harmony) == "340-55 340+57"
  expect score(events, :bass) == "340-36 340+33 700-33 700+28"
}

test "a shared note is held when the harmony is short of voices" {
  var band = duo_in_c(3, [])
  expect starts(band.notes(), :harmony) == "700+52 700+55"
  expect score(hear(edit band, press_all(800, a_minor), 900), :harmony) == "840-55 840+57"
}

test "a bass that comes back on a new chord takes a voice that the harmony is done with" {
  var band = duo_in_c(2, press_all(200, [72, 76]) + release_all(300, [72, 76]))
  expect starts(band.notes(), :harmony) == "700+52 700+55"
  events = hear(edit band, press_all(800, a_minor), 900)
  expect score(events, :bass) == "840+33" and score(events, :harmony) == "840-55"
}

test "a note with a tick to go is stopped and not bent" {
  var band = band_in_c(:march)
  expect score(hear(edit band, press_all(650, a_minor), 701), :bass) == "690-36 700+28"
}

test "a handful that isn't a chord changes no note" {
  var fumbled = band_in_c(:march), untouched = band_in_c(:march)
  expect hear(edit fumbled, press_all(300, [48, 49, 50]), 5000) == hear(edit untouched, [], 5000)
}

test "only the drums play until the first chord, which the others join at once" {
  var band = new_band(:march)
  events = hear(edit band, [at(0, :start(:main))] + press_all(1200, c_major), 1300)
  expect score(events, :bass) == "1240+36"
  expect score(events, :harmony) == "1240+52 1240+55 1240+60 1240+64"
}

test "a chord makes no band notes once the band has stopped" {
  var band = band_in_c(:march)
  events = hear(edit band, [at(200, :stop)] + press_all(300, a_minor), 5000)
  expect score(events, :bass) == "200-36" and starts(events, :harmony) == ""
}

test "the last frame can be played" {
  var band = new_band(:march)
  last = (1 << 55) - 1
  inputs = [at(last, :start(:main)), at(last, :tap)] + press_all(last, c_major)
  expect starts(hear(edit band, inputs, last + 1), :drums) == "{last}+36"
}

test "a damaged style that still loads can be played to its end" {
  var bytes = compile_style(march)
  bytes[each(0..bytes.size)] ^= u8(1) << each(0..8)
  damaged = Style.decode(bytes) catch _ { return }
  var band = Band.new([damaged], Options { rate: 1000 })
  inputs = [at(0, :start(:intro)), at(0, :set_tempo(100))]
    + press_all(0, c_major)
    + [at(1300, :fill), at(2500, :ending)]
  events = hear(edit band, inputs, 4801)
  expect band.transport() == :stopped
  expect 2 * events.count(event => event.action == :start) == events.size
}

test "the split's own key is the melody's lowest" {
  split = each(0, 1, 55, 60, 127)
  var band = Band.new([styles.pop()], Options { split })
  every_key = List.filled_by(128, key => key)
  events = hear(edit band, [at(0, :start(:main))] + press_all(0, every_key), 1)
  started = events.filter(event => event.note.part == :melody and event.action == :start)
  expect started.map(event => Int(event.note.key)) == every_key[split..]
}

test "a chord counts only if it's all below the split, wherever that is" {
  root = each(0..120)
  split = root + each(7, 8)
  var band = Band.new([styles.pop()], Options { split })
  band.play(press_all(0, [root, root + 4, root + 7]), 44_100)
  expect band.chord
    == if root + 7 < split { Chord { root: root % 12, quality: :major } } else { none }
}

test "the waits, the beat and the taps take the same time at an audio rate" {
  rate = each(8000, 44_100, 48_000, 1_000_000)
  hundredth = rate / 100
  var band = Band.new([style_of(march)], Options { rate })
  inputs = [at(0, :start_on_chord(:main))]
    + press_all(0, [48, 52, 55, 58])
    + release_all(30 * hundredth, [48])
  expect starts(hear(edit band, inputs, rate), :bass)
    == "{4 * hundredth}+36 {42 * hundredth}+40 {64 * hundredth}+34"
  band.play([at(rate, :tap), at(150 * hundredth, :tap)], 2 * rate)
  expect band.tempo() == 120
}

test "the defaults are 44,100 frames a second, 16 voices, middle C, full and no transpose" {
  expect Options {}
    == Options { rate: 44_100, voices: 16, split: 60, fingering: :full, transpose: 0 }
}

test "a held melody note sounds on while the left hand changes chord, even with one voice" {
  var band = Band.new(styles.all(), Options { rate: 1000, voices: each(1, 2, 16) })

  // C major's harmony has this key too.
  band.play([at(0, :start(:main)), at(0, :press(60, 90))], 1)
  inputs = press_all(100, c_major)
    + release_all(600, c_major)
    + press_all(600, [47, 50, 55])
    + [at(700, :fill), at(700, :select_style(1))]
  expect score(hear(edit band, inputs, 5000), :melody) == "" and band.chord?.root == 7
  expect score(hear(edit band, release_all(5000, [60]), 5001), :melody) == "5000-60"
}

test "a chord that's still being waited for is forgotten at all_off" {
  expect chords_heard(press_all(0, [58]) + [at(9, :all_off)] + press_all(10, c_major)) == "50:C"
}

test "the transport shows the beat of the bar" {
  (until, beat) = each((1, 0), (600, 0), (601, 1), (1200, 1), (1201, 0))
  var band = new_band(:march)
  band.play([at(0, :start(:main))], until)
  expect band.transport() is :playing(position) and position.beat() == beat
}

const easy_chords: List<(List<Int>, Text)> = [
  ([48], "C"),
  ([36, 48], "C"),
  ([46, 48], "Cm"),
  ([47, 48], "C7"),
  ([46, 47, 48], "Cm7"),
  ([44, 45], "Am"),
  ([41, 43], "G7"),
  ([53, 54], "F#7"),
  ([51, 54], "F#m"),
  ([48, 52], "C"),
  ([48, 55], "C"),
  ([45, 48], "Am"),
]

test "an easy chord is only one in easy fingering, and a full chord is one in any" {
  fingering = each(Fingering.all)
  for (keys, name) in easy_chords {
    expected = if fingering == :easy { "40:{name}" } else { "" }
    expect chords_heard(press_all(0, keys), fingering) == expected
  }

  expect chords_heard(press_all(0, [43, 48, 52]), fingering)
    == if fingering == :on_bass { "40:C/G" } else { "40:C" }
}

test "a handful that isn't even an easy chord leaves the previous one" {
  handfuls: List<List<Int>> = [[48, 53], [36, 52], [48, 50, 52], [36, 46, 48], [45, 46, 47, 48]]
  inputs = press_all(0, [43]) + release_all(200, [43]) + press_all(500, each(handfuls))
  expect chords_heard(inputs, :easy) == "40:G"
}

test "what's left of a grip as it lifts isn't an easy chord" {
  minor = press_all(0, [46, 48]) + release_all(500, [48]) + release_all(1000, [46])
  expect chords_heard(minor, :easy) == "40:Cm"
  major = press_all(0, c_major) + release_all(500, [48]) + release_all(1000, [52])
  expect chords_heard(major, :easy) == "40:C"
}

test "a finger that lands late is a grip by itself, so a slow lift can leave its chord" {
  (late, last_up, expected) =
    each((40, 750, "80:Cm"), (50, 720, "40:C 90:Cm"), (50, 750, "40:C 90:Cm 720:Bb"))
  inputs =
    press_all(0, [48]) + press_all(late, [46]) + release_all(600, [48]) + release_all(last_up, [46])
  expect chords_heard(inputs, :easy) == expected
}

test "an easy chord is found even if it overlaps the last one" {
  both = press_all(0, [48]) + press_all(1000, [53])
  expect chords_heard(both + release_all(1100, [48]), :easy) == "40:C 1220:F"
  expect chords_heard(both + release_all(1020, [48]), :easy) == "40:C 1040:F"
}

test "an added key is a new grip, but one that's only brushed isn't" {
  held = press_all(0, [48])
  expect chords_heard(held + press_all(500, [47]) + release_all(1000, [47]), :easy) == "40:C 540:C7"
  brushed = held + press_all(500, [50]) + release_all(520, [50])
  expect chords_heard(brushed, :easy) == "40:C 540:D7 660:C"
}

test "a key that's pressed again with no release is a new grip" {
  inputs = press_all(0, [46, 48]) + press_all(300, [48]) + release_all(500, [46])
  expect chords_heard(inputs, :easy) == "40:Cm 620:C"
}

test "one finger starts a band that's waiting, and moves its notes" {
  var band = new_band(:march, :easy)
  events = hear(edit band, [at(0, :start_on_chord(:main))] + press_all(100, [43]), 300)
  expect starts(events, :drums) == "140+36" and score(events, :bass) == "140+43"
  expect band.chord == Chord { root: 7, quality: :major } and score(events, :melody) == ""
  expect score(hear(edit band, release_all(300, [43]) + press_all(300, [48]), 400), :bass)
    == "340-43 340+36"
}

test "a reading uses the fingering that's then in force, and a change causes no reading" {
  (frame, expected) = each((20, "40:C"), (40, "40:C"), (41, ""), (500, ""))
  expect chords_heard(press_all(0, [48]) + [at(frame, :set_fingering(:easy))]) == expected
  expect chords_heard(press_all(0, [48]) + [at(20, :set_fingering(:full))], :easy) == ""
}

test "a grip counts whichever fingering it was pressed in" {
  both = press_all(0, [48]) + press_all(300, [53])
  expect chords_heard(both + release_all(500, [48]) + [at(600, :set_fingering(:easy))]) == "620:F"
}

test "stopping, all_off and choosing a style keep the fingering" {
  var band = new_band(:march)
  button = each(Input.stop, Input.ending, Input.all_off, Input.select_style(1))
  band.play([at(0, :set_fingering(:easy)), at(0, :start(:main)), at(10, button)], 9000)
  expect band.fingering() == :easy
}

test "on-bass fingering moves the bass to the lowest key's note, and holds the harmony" {
  var band = new_band(:slow_song, :on_bass)
  inputs = handful_then_start(c_major) + press_all(1000, c_over_e)
  events = hear(edit band, inputs, 4000)
  expect score(events, :bass) == "100+36 1040-36 1040+40 2100-40 2100+43 3100-43 3100+52"
  expect score(events, :harmony) == "100+52 100+55 100+60 100+64"
  expect band.chord == Chord { root: 0, quality: :major } and band.slash_chord?.bass_note == 4
  expect chords_heard(inputs, :on_bass) == "40:C 1040:C/E"
}

test "a bass note is spelled as a root is, and follows the chord's name" {
  expect chords_heard(press_all(0, [42, 45, 50]), :on_bass) == "40:D/F#"
  expect chords_heard(press_all(0, [44, 47, 50, 52]), :on_bass) == "40:E7/Ab"
  expect chords_heard(press_all(0, [45, 48, 52, 55]), :on_bass) == "40:Am7"
}

test "the bass note is each reading's lowest key, and stays if the keys aren't a chord" {
  both = press_all(0, [40]) + press_all(0, c_major)
  expect chords_heard(both + release_all(20, [40]), :on_bass) == "40:C/E 160:C"
  expect chords_heard(both + release_all(500, [40]), :on_bass) == "40:C/E 620:C"
  expect chords_heard(both + press_all(500, [37]), :on_bass) == "40:C/E"
}

test "a change of fingering leaves the bass note until the next reading" {
  (first, second, expected) = each(
    (Fingering.on_bass, Fingering.full, "40:C/E 1040:C"),
    (Fingering.full, Fingering.on_bass, "40:C 1040:C/E"),
  )
  inputs = press_all(0, c_over_e)
    + [at(500, :set_fingering(second))]
    + release_all(600, c_over_e)
    + press_all(1000, c_over_e)
  expect chords_heard(inputs, first) == expected
}

test "a new bass note doesn't disturb a bass that's on the fifth" {
  var band = band_in_c(:march)
  events = hear(edit band, [at(800, :set_fingering(:on_bass))] + press_all(800, c_over_e), 1301)
  expect score(events, :bass) == "700-36 700+31 1300-31 1300+40"
}

test "a new bass note doesn't bring back a harmony note that has lost its voice" {
  var band = duo_in_c(5, press_all(750, [72]) + release_all(760, [72]))
  expect score(band.notes(), :harmony).ends_with("750-52")
  events = hear(edit band, [at(800, :set_fingering(:on_bass))] + press_all(800, c_over_e), 900)
  expect score(events, :bass) == "840-36 840+40" and score(events, :harmony) == ""
}

test "the transpose moves the melody, and a left hand that's heard" {
  var band = new_band(:slow_song, transpose: 2)
  inputs =
    hold([60], 0, 100) + [at(200, :set_transpose(-3))] + hold([60], 300, 400) + hold([48], 500, 600)
  expect score(hear(edit band, inputs, 1000), :melody) == "0+62 100-62 300+57 400-57 500+45 600-45"
}

test "the split and the fingering go by the keys as they're pressed" {
  var up = new_band(:slow_song, :easy, transpose: 5)
  var down = new_band(:slow_song, :easy, transpose: -5)
  expect score(hear(edit up, [at(0, :start(:main))] + press_all(100, [59]), 140), :melody) == ""
  expect up.slash_chord is none
  expect score(hear(edit up, [], 141), :melody) == "" and shown_chord(up) == "B"
  expect score(hear(edit down, [at(0, :start(:main))] + press_all(100, [60]), 1000), :melody)
    == "100+55"
  expect down.slash_chord is none
}

test "a note that would fall off the keyboard isn't played, and takes no voice" {
  (transpose, last_key, pitch, outside) = each((12, 115, 127, 116), (-12, 12, 0, 11))
  var band = new_band(:slow_song, transpose: transpose, voices: each(1, 16))
  expect hear(edit band, hold([outside], 0, 10), 20).is_empty()
  expect score(hear(edit band, press_all(20, [last_key]), 30), :melody) == "20+{pitch}"
  expect hear(edit band, hold([outside], 30, 40), 50).is_empty()
  expect score(hear(edit band, release_all(50, [last_key]), 60), :melody) == "50-{pitch}"
}

test "a held note keeps its pitch through a change of transpose, and its own key stops it" {
  var band = new_band(:slow_song, transpose: 2)
  inputs = press_all(0, [60]) + [at(10, :set_transpose(each(0, 5)))] + release_all(20, [57, 62])
  expect score(hear(edit band, inputs + release_all(30, [60]), 100), :melody) == "0+62 30-62"
}

test "a key that's pressed again in a new transpose gives up its old note" {
  (transpose, expected) = each((1, "0+120 20-120 20+121 30-121"), (12, "0+120 20-120"))
  var band = new_band(:slow_song)
  inputs = press_all(0, [120]) + [at(10, :set_transpose(transpose))] + hold([120], 20, 30)
  expect score(hear(edit band, inputs, 100), :melody) == expected
}

test "a pitch that two held keys ask for belongs to the newer" {
  (first_up, last_up, stop) = each((60, 62, 40), (62, 60, 30))
  var band = new_band(:slow_song, transpose: 2)
  inputs = press_all(0, [60])
    + [at(10, :set_transpose(0))]
    + press_all(20, [62])
    + release_all(30, [first_up])
    + release_all(40, [last_up])
  expect score(hear(edit band, inputs, 100), :melody) == "0+62 20-62 20+62 {stop}-62"
}

test "a left-hand key that isn't heard leaves the melody's note of that pitch alone" {
  var band = new_band(:slow_song, transpose: -5)
  inputs = [at(0, :start(:main)), at(0, :press(60, 90)), at(10, :set_transpose(0))]
    + hold([55], 20, 30)
    + release_all(40, [60])
  expect score(hear(edit band, inputs, 100), :melody) == "0+55 40-55"
}

test "setting the transpose doesn't start a band that's waiting, and other buttons keep it" {
  var band = new_band(:slow_song)
  chord = press_all(0, c_major) + if each(true, false) { release_all(50, c_major) } else { [] }
  band.play(chord + [at(300, :start_on_chord(:main)), at(400, :set_transpose(3))], 900)
  expect band.transport() == :waiting_for_chord(:main)
  buttons: List<Input> = [
    :set_transpose(3),
    :stop,
    :all_off,
    :select_style(0),
    :set_fingering(:easy),
  ]
  for button in buttons {
    band.play([at(band.now, button)], band.now + 100)
    expect band.transpose == 3
  }
}

test "the band plays the moved chord in its usual ranges, and shows the fingered one" {
  (transposes, bass, harmony) = each(
    ([2, -10], "100+38 2100+45 3100+50", "100+54 100+57 100+62 100+66"),
    ([9, -3], "100+33 2100+40 3100+45", "100+52 100+57 100+61 100+64"),
    ([12, -12], "100+36 2100+43 3100+48", "100+52 100+55 100+60 100+64"),
  )
  var band = new_band(:slow_song, transpose: each(transposes))
  events = hear(edit band, handful_then_start(c_major), 4000)
  expect starts(events, :bass) == bass and starts(events, :harmony) == harmony
  expect starts(events, :drums) == "100+36" and shown_chord(band) == "C"
}

test "a change of transpose moves the band at once, and holds a shared note" {
  var band = new_band(:slow_song)
  events = hear(edit band, handful_then_start(c_major) + [at(1000, :set_transpose(5))], 4100)
  expect score(events, :bass) == "100+36 1000-36 1000+41 2100-41 2100+48 3100-48 3100+53"
  expect score(events, :harmony)
    == "100+52 100+55 100+60 100+64 1000-52 1000-55 1000-64 1000+53 1000+57 1000+65"
  expect starts(events + hear(edit band, [], 4101), :drums) == "100+36 4100+36"
    and shown_chord(band) == "C"
}

test "a change by whole octaves starts and stops no note, even one that has lost its voice" {
  var moved = new_band(:slow_song, transpose: each(0, -12), voices: each(5, 16))
  moved.play(handful_then_start(c_major) + hold([72], 900, 950), 1000)
  var untouched = copy moved
  expect hear(edit moved, [at(1000, :set_transpose(each(0, 12)))], 5000)
    == hear(edit untouched, [], 5000)
}

test "a change of transpose on a step's own frame only starts that step's bass note" {
  var band = new_band(:slow_song)
  events = hear(edit band, handful_then_start(c_major) + [at(2100, :set_transpose(5))], 2101)
  expect score(events, :bass) == "100+36 2100-36 2100+48"
}

test "an easy chord and a bass note are moved too" {
  var easy = new_band(:slow_song, :easy, transpose: 1)
  var on_bass = new_band(:slow_song, :on_bass, transpose: 2)
  minor = hear(edit easy, handful_then_start([46, 48]), 4000)
  expect shown_chord(easy) == "Cm" and starts(minor, :bass) == "100+37 2100+44 3100+49"
  expect starts(minor, :harmony) == "100+52 100+56 100+61 100+64"
  slash = hear(edit on_bass, handful_then_start(c_over_e), 4000)
  expect shown_chord(on_bass) == "C/E" and starts(slash, :bass) == "100+42 2100+45 3100+54"
  expect starts(slash, :harmony) == "100+54 100+57 100+62 100+66"
}

fn taps_at(frames: [Int]) -> List<TimedInput> { frames.map(frame => at(frame, :tap)) }

test "a short pause, a missed tap or a bounce doesn't change the tempo" {
  expect tempos_heard(taps_at([0, 500, 1000, 1500, 3400, 3900, 4400, 4900])) == "500:120"
  expect tempos_heard(taps_at([0, 500, 1000, 2000, 2500])) == "500:120"
  expect tempos_heard(taps_at([0, 500, 600, 1000])) == "500:120"
}

test "a tap that's out of step is the first of a new count" {
  expect tempos_heard(taps_at([0, 500, 1000, 2000, 3000])) == "500:120 3000:60"
}

test "a gap is in step from 3/5 to 5/3 of the average" {
  (fourth, change) = each((2200, " 2200:82"), (1560, " 1560:115"), (2201, ""), (1559, ""))
  expect tempos_heard(taps_at([0, 600, 1200, fourth])) == "600:100{change}"
  expect tempos_heard(taps_at([0, 500, 1000, 1400, 2000])) == "500:120 1400:129 2000:120"
}

test "a style that's chosen during the ending brings its tempo as the band stops" {
  (ending, waltz) = (at(0, :start(:ending)), at(100, :select_style(1)))
  expect tempos_heard([ending, waltz]) == "4285:144"
  expect tempos_heard([ending, at(50, :set_tempo(90)), waltz]) == "50:90 5316:144"
}

test "a tempo that's set or tapped after the latest choice of style stays" {
  (ending, waltz) = (at(0, :start(:ending)), at(100, :select_style(1)))
  expect tempos_heard([ending, waltz, at(200, :set_tempo(90))]) == "200:90"
  expect tempos_heard([ending, waltz, at(200, :set_tempo(112))]) == ""
  expect tempos_heard([ending, waltz] + taps_at([200, 700])) == "700:120"

  // A lone tap gives no tempo, and choosing the waltz again is a later choice.
  expect tempos_heard([ending, waltz, at(200, :tap)]) == "4285:144"
  expect tempos_heard([ending, waltz, at(200, :set_tempo(112)), at(300, :select_style(1))])
    == "4285:144"
}

test "going back to the style that's playing leaves none waiting" {
  inputs = [
    at(0, :start(:ending)),
    at(50, :set_tempo(90)),
    at(100, :select_style(1)),
    at(200, :select_style(0)),
  ]
  expect tempos_heard(inputs) == "50:90"
}

test "a stop brings a waiting style's tempo, but not that of one that has begun" {
  (frame, expected) = each((200, "200:144"), (2142, "2142:144"), (2143, ""), (3000, ""))
  inputs = [
    at(0, :start(:main)),
    at(100, :select_style(1)),
    at(frame, each(Input.stop, Input.all_off)),
  ]
  expect tempos_heard(inputs) == expected
  var band = new_band(:pop)
  band.play(inputs, 9000)
  expect band.style() == 1
}

// Pop's ending is then over at 4000.
fn ending_at_120() -> List<TimedInput> { [at(0, :set_tempo(120)), at(0, :start(:ending))] }

fn place(band: Band) -> (Section, Int, Int)? {
  :playing(position) = band.transport() else return none
  (position.section, position.bar, position.tick)
}

test "a start during the ending joins two songs on the barline" {
  var band = new_band(:pop), alone = new_band(:pop)
  start = at(each(0, 1000, 3999, 4000), :start(:main))
  inputs = ending_at_120() + [start]
  expect hear(edit band, inputs.filter(timed => timed.at < 4000), 4000)
    == hear(edit alone, ending_at_120(), 4000)
  events = hear(edit band, inputs.filter(timed => timed.at == 4000), 4001)
  expect score(events, :drums) == "4000-49 4000+36 4000+42" and place(band) == (:main, 0, 0)
  expect starts(hear(edit band, [], 4501), :drums) == "4250+42 4500+38 4500+42"
}

test "a kept start plays a waiting style at its own tempo" {
  var band = new_band(:pop)
  band.play(ending_at_120() + [at(1000, :start(:main)), at(2000, :select_style(1))], 4000)
  expect band.tempo() == 120 and band.style() == 0
  expect starts(hear(edit band, [], 4417), :drums) == "4000+36 4416+37 4416+42"
  expect band.tempo() == 144 and band.style() == 1
}

test "the latest start wins, and one on a chord waits from the ending's last frame" {
  var band = new_band(:pop)
  band.play(ending_at_120() + [at(1000, :start(:intro)), at(2000, :start_on_chord(:main))], 4000)
  expect place(band) == (:ending, 1, 95)
  band.play([], 4001)
  expect band.transport() == :waiting_for_chord(:main)
  expect hear(edit band, press_all(4500, c_major), 4540).is_empty()
  expect starts(hear(edit band, [], 4541), :bass) == "4540+36"
  expect place(band) == (:main, 0, 0) and shown_chord(band) == "C"
}

test "a kept start on a chord needs a chord that's read after the ending has run out" {
  (pressed, has_started) = each((3959, false), (3960, false), (3961, true))
  var band = new_band(:pop)
  band.play(ending_at_120() + [at(0, :start_on_chord(:main))] + press_all(pressed, c_major), 4002)
  expect shown_chord(band) == "C"
  expect if has_started {
    place(band) == (:main, 0, 0)
  } else {
    band.transport() == :waiting_for_chord(:main)
  }
}

test "a stop, all_off or asking for the ending again cancels a kept start" {
  (button, end) = each((Input.stop, 2000), (Input.all_off, 2000), (Input.ending, 4000))
  var band = new_band(:pop)
  inputs = ending_at_120() + [at(1000, :start(:intro)), at(2000, button)]
  band.play(inputs.filter(timed => timed.at < end), end)
  expect place(band)?.0 == :ending
  band.play(inputs.filter(timed => timed.at == end), end + 1)
  expect band.transport() == :stopped
  expect hear(edit band, [], 9001).is_empty() and band.transport() == :stopped

  // Nor does it come back after the next song.
  band.play([at(9001, :start(:ending))], 13_002)
  expect band.transport() == :stopped
}

test "a start is kept once the ending has been asked for, and not before" {
  start = each(600, 400)
  var band = new_band(:pop)
  buttons = [at(500, :ending), at(start, :start(:intro))].sorted_by(timed => timed.at)
  band.play([at(0, :set_tempo(120)), at(0, :start(:main))] + buttons, 2001)
  expect place(band) == (:ending, 0, 0)
  band.play([], 6000)
  expect place(band) == (:ending, 1, 95)
  band.play([], 6001)
  expect if start == 600 { place(band) == (:intro, 0, 0) } else { band.transport() == :stopped }
}

test "a kept start of the ending plays it just once more" {
  var band = new_band(:pop)
  events = hear(edit band, ending_at_120() + [at(1000, :start(:ending))], 20_000)
  expect score(events.filter(event => event.note.key == 49), :drums)
    == "2000+49 4000-49 6000+49 8000-49"
  expect band.transport() == :stopped
}
