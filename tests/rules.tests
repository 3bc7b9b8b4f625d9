// Tries the rules in NOTES.md on long, random performances, seeing only what a caller would.

import backingband {
  Band, Chord, Fingering, Input, Note, NoteEvent, Options, Part, Style, TimedInput, VoiceCount,
}
import random
import ../styles
import ./helpers { style_of }
import ./performances {
  any_fingering, any_start, between, button_performance, each_keyboard, left_hand_performance,
  length, part_of, perform, two_hand_performance,
}

fn pop_band(options: Options) -> Band { Band.new(styles.all(), options) }

// Follows events as an instrument would, and fails the test at one that it couldn't obey.
fn follow(edit sounding: Map<Int, Note>, events: [NoteEvent]) {
  for event in events {
    if event.action == :stop {
      expect sounding.swap_remove(event.voice) == event.note
    } else {
      expect not sounding.has(event.voice)
      expect not sounding.any(
        (_, note) => note.part == event.note.part and note.key == event.note.key
      )
      sounding[event.voice] = event.note
    }
  }
}

test "every note is stopped once, in order and within the voices" (seed: u64, voices: VoiceCount) {
  options = each_keyboard(seed, voices)
  events =
    perform(each(two_hand_performance(seed, options), button_performance(seed, options)), options)
  var sounding = Map<Int, Note>()
  follow(edit sounding, events)
  expect sounding.is_empty() and events.all(event => event.voice < voices)
  expect events.map(event => Int(event.at)).is_sorted()
}

test "the size of the blocks changes nothing" (seed: u64, voices: VoiceCount, block: u8) {
  options = each_keyboard(seed, voices)
  inputs = each(two_hand_performance(seed, options), button_performance(seed, options))
  frames = (20 + Int(block)) * options.rate / 1000
  expect perform(inputs, options, frames) == perform(inputs, options)
}

test "the melody is the same with and without the band" (seed: u64, few: u8) {
  options = each_keyboard(seed, 1 + Int(few) % 8)
  inputs = two_hand_performance(seed, options).filter(timed => timed.input is not (:stop | :ending))
  right_hand = inputs.filter(timed => match timed.input {
    :press(key, _) | :release(key) => key >= options.split
    :all_off | :set_transpose(_) => true
    else => false
  })

  expect part_of(perform(inputs, options), :melody)
    == part_of(perform(right_hand, options), :melody)
}

test "with few voices, a bass or harmony note only ends early for a higher part" (
  seed: u64,
  few: u8,
) {
  options = each_keyboard(seed, 1 + Int(few) % 10)
  inputs = two_hand_performance(seed, options)
  events = perform(inputs, options)
  full_stops = Set.of(
    perform(inputs, Options { ..options, voices: 32 })
      .filter(event => event.action == :stop)
      .map(event => (Int(event.at), event.note.part, Int(event.note.key)))
  )

  for index, event in events {
    if event.action == :start or event.note.part is :melody | :drums { continue }
    if full_stops.has((event.at, event.note.part, event.note.key)) { continue }
    taker = events[index + 1]
    expect taker.action == :start and taker.at == event.at and taker.voice == event.voice
    expect taker.note.part.rank > event.note.part.rank
  }
}

// Keys from four neighboring notes, in any octave. No three of them are a chord. They land and
// lift at uneven times, so the hand is read several times, and all are up within two seconds.
fn fumble(seed: u64, options: Options, start: Int) -> List<TimedInput> {
  var rng = random.new(seed), inputs = List<TimedInput>()
  lowest = rng.below(12)
  for key in 0..options.split {
    if (key - lowest).floor_mod(12) >= 4 or rng.chance(0.5) { continue }
    down = start + rng.below(options.rate / 2)
    inputs.push(TimedInput { at: down, input: :press(key, 80) })
    inputs.push(TimedInput { at: down + rng.below(options.rate), input: :release(key) })
  }

  inputs.sorted_by(timed => timed.at)
}

test "a handful that isn't a chord changes no note, whatever was played before" (
  seed: u64,
  voices: VoiceCount,
) {
  options = each_keyboard(seed, voices)
  inputs = two_hand_performance(seed, options)
  var band = pop_band(options)
  for second in 1..20 {
    at = second * options.rate
    band.play(between(inputs, band.now, at), at)

    // The left hand lifts, and the band is restarted so that it can't end during the fumble. The
    // fingering isn't easy, since there a part of a fumble is a chord.
    lift = List.filled_by(options.split, key => Input.release(key))
    restart: List<Input> = [
      :stop,
      :set_fingering(if second % 3 == 0 { :on_bass } else { :full }),
      if second % 4 == 0 { :start_on_chord(:main) } else { :start(:main) },
    ]
    var untouched = copy band
    untouched.play((lift + restart).map(input => TimedInput { at, input }), at + options.rate)

    var fumbled = copy untouched
    (chord, until) = (untouched.chord, at + 4 * options.rate)
    fumbled.play(fumble(seed +% u64(second), options, fumbled.now), until)
    untouched.play([], until)
    expect fumbled.chord == chord and fumbled.transport() == untouched.transport()
    expect fumbled.slash_chord == untouched.slash_chord
    expect fumbled.notes() == untouched.notes()
  }
}

fn chord_when_held(keys: [Int], options: Options) -> Chord? {
  var band = Band.new([styles.waltz()], options)
  band.play(keys.map(key => TimedInput { at: 0, input: :press(key, 80) }), options.rate)
  band.chord
}

// Each finger lands within 40 ms of the last, and stays down for less than 120 ms.
fn slap(edit rng: random.Rng, keys: [Int], rate: Int, start: Int) -> List<TimedInput> {
  var inputs = List<TimedInput>(), down = start
  for key in keys {
    inputs.push(TimedInput { at: down, input: :press(key, 80) })
    inputs.push(TimedInput { at: down + rng.below(rate * 120 / 1000), input: :release(key) })
    down += rng.below(rate * 40 / 1000)
  }

  inputs.sorted_by(timed => timed.at)
}

test "a quick handful is taken whole or not at all, however its fingers land and lift" (seed: u64) {
  options = Options { ..each_keyboard(seed), fingering: each(Fingering.all) }
  var rng = random.new(seed), band = pop_band(options)
  var left_hand = List.filled_by(options.split, key => key)
  for _ in 0..50 {
    rng.shuffle(edit left_hand)
    keys = left_hand.first_items(rng.between(1, 6))
    expected = chord_when_held(keys, options) else band.chord
    band.play(slap(edit rng, keys, options.rate, band.now), band.now + options.rate)
    expect band.chord == expected
  }
}

test "letting go of a grip gives no easy chord, whatever else is down" (seed: u64) {
  options = Options { rate: 1000 }
  inputs = left_hand_performance(seed, options)
  var rng = random.new(~seed), band = pop_band(options)
  for second in 1..20 {
    at = second * options.rate
    band.play(between(inputs, band.now, at), at)

    grip = List.filled_by(rng.between(1, 4), _ => rng.between(46, 59))
    var easy = copy band
    easy.play(grip.map(key => TimedInput { at, input: :press(key, 80) }), at + rng.between(41, 300))

    // A band in full fingering can't find an easy chord, so the two have to agree.
    var full = copy easy
    for key in grip {
      lift = TimedInput { at: easy.now, input: :release(key) }
      until = easy.now + rng.between(1, 300)
      easy.play([TimedInput { ..lift, input: :set_fingering(:easy) }, lift], until)
      full.play([TimedInput { ..lift, input: :set_fingering(:full) }, lift], until)
      expect easy.slash_chord == full.slash_chord and easy.notes() == full.notes()
    }
  }
}

test "changing the fingering and changing it back changes nothing" (seed: u64, voices: VoiceCount) {
  options = each_keyboard(seed, voices)
  inputs =
    left_hand_performance(seed, options).filter(timed => timed.input is not :set_fingering(_))
  var rng = random.new(~seed), changed = copy inputs
  for _ in 0..200 {
    at = rng.below(length(options))
    changed.push(TimedInput { at, input: :set_fingering(any_fingering(edit rng)) })
    changed.push(TimedInput { at, input: :set_fingering(options.fingering) })
  }

  expect perform(changed.sorted_by(timed => timed.at), options) == perform(inputs, options)
}

// Plays two bands side by side, and compares them after each block. The plain one has its own
// options and inputs.
fn compare_bands(
  options: Options,
  inputs: [TimedInput],
  plain_options: Options,
  plain_inputs: [TimedInput],
  compare: fn(Band, Band),
) {
  var band = pop_band(options), plain = pop_band(plain_options)
  for block in 1..=200 {
    until = length(options) * block / 200
    band.play(between(inputs, band.now, until), until)
    plain.play(between(plain_inputs, plain.now, until), until)
    compare(band, plain)
  }
}

test "fills move no barline, and no note of the bass or harmony" (seed: u64) {
  options = each_keyboard(seed)
  inputs = each(two_hand_performance(seed, options), button_performance(seed, options))
  others = inputs.filter(timed => timed.input != :fill)
  compare_bands(options, inputs, options, others, (filled, plain) => {
    expect filled.transport() == plain.transport()
    for part in [Part.bass, Part.harmony] {
      expect part_of(filled.notes(), part) == part_of(plain.notes(), part)
    }
  })
}

test "transposing changes no chord that's shown, no drum and no beat" (seed: u64) {
  options = each_keyboard(seed)
  inputs = each(two_hand_performance(seed, options), left_hand_performance(seed, options))
  others = inputs.filter(timed => timed.input is not :set_transpose(_))
  compare_bands(options, inputs, Options { ..options, transpose: 0 }, others, (moved, plain) => {
    expect moved.slash_chord == plain.slash_chord and moved.chord == plain.chord
    expect moved.transport() == plain.transport() and moved.tempo() == plain.tempo()
    expect part_of(moved.notes(), :drums) == part_of(plain.notes(), :drums)
  })
}

test "no melody note outlasts the keys, however the transpose has changed" (
  seed: u64,
  voices: VoiceCount,
) {
  options = each_keyboard(seed, voices)
  inputs = between(two_hand_performance(seed, options), 0, length(options) - 1)
  var band = pop_band(options), sounding = Map<Int, Note>(), down = Set<Int>()
  for index, timed in inputs {
    if timed.input is :press(key, _) { down.add(key) }
    if timed.input is :release(key) { _ = down.swap_remove(key) }
    if inputs.get(index + 1)?.at == timed.at { continue }

    band.play(between(inputs, band.now, timed.at + 1), timed.at + 1)
    follow(edit sounding, band.notes())
    var lifted = copy band, left = copy sounding
    lifted.play(down.map(key => TimedInput { at: band.now, input: :release(key) }), band.now + 1)
    follow(edit left, lifted.notes())
    expect not left.any((_, note) => note.part == :melody)
  }
}

fn is_in_chord(key: Int, chord: Chord) -> Bool {
  above_root = (key - chord.root).floor_mod(12)
  above_root == 0
    or above_root == chord.quality.third
    or above_root == chord.quality.fifth
    or above_root == chord.quality.top
}

test "the bass and harmony stay in the moved chord, and stop with the band" (
  seed: u64,
  voices: VoiceCount,
) {
  options = each_keyboard(seed, voices)
  inputs = two_hand_performance(seed, options)
  var band = pop_band(options), sounding = Map<Int, Note>()
  for block in 1..=400 {
    until = length(options) * block / 400
    band.play(between(inputs, band.now, until), until)
    follow(edit sounding, band.notes())
    for _, note in sounding {
      if note.part is :bass | :harmony {
        expect band.chord is some(chord) and is_in_chord(note.key - band.transpose, chord)
      }

      expect note.part == :melody or band.transport() is :playing(_)
    }
  }
}

// Every instrument plays on every step, as finely or as coarsely as the format allows.
fn busy_style(beats: Int, steps: Int) -> Style {
  drums = ["kick", "snare", "rim", "hat", "open_hat", "low_tom", "high_tom", "crash"]
    .map(drum => "{drum} {"X".repeat(beats * steps)}\n")
    .join("")
  all = "{drums}bass {"8".repeat(beats * steps)}\nharmony {"x".repeat(beats * steps)}\n"
  text =
    "tempo 300\nbeats {beats}\nsteps {steps}\nintro\n{all}main\n{all}fill\n{drums}ending\n{all}"
  style_of(text)
}

test "notes pair up across changes between extreme styles" {
  extremes = [busy_style(1, 1), busy_style(1, 24), busy_style(7, 3), busy_style(255, 24)]
  seed: u64 = each(1, 2, 3, 4)
  options = each_keyboard(seed, each(1, 5, 32))
  var band = Band.new(extremes, options)
  band.play(two_hand_performance(seed, options), length(options))
  var sounding = Map<Int, Note>()
  follow(edit sounding, band.notes())
  expect sounding.is_empty() and band.notes().size > 50
}

test "however a song ends, a style that it never played has its own tempo or a later one" (
  seed: u64,
) {
  options = Options { rate: 1000 }
  inputs = button_performance(seed, options)
  var rng = random.new(~seed), band = pop_band(options)
  tempos = styles.all().map(style => style.tempo())
  for second in 1..20 {
    at = second * options.rate
    band.play(between(inputs, band.now, at), at)
    if band.transport() is not :playing(_) { continue }

    (chosen, set) = (rng.below(4), rng.between(30, 300))
    is_set_later = rng.chance(0.3)
    choices: List<Input> = [:set_tempo(set), :select_style(chosen)]
    finish = [Input.stop, Input.all_off, Input.ending][rng.below(3)]
    buttons = (if is_set_later { choices.reversed() } else { choices }) + [finish]

    var tried = copy band, last_played = band.style()
    tried.play(buttons.map(input => TimedInput { at, input }), at + 1)
    while tried.transport() != :stopped {
      expect tried.tempo() == set
      last_played = tried.style()
      tried.play([], tried.now + 100)
    }

    expect tried.style() == chosen
    expect tried.tempo() == if is_set_later or last_played == chosen { set } else { tempos[chosen] }
  }
}

test "starts during an ending are the same as the last of them, sent as the ending runs out" (
  seed: u64,
  voices: VoiceCount,
) {
  options = Options { rate: 1000, voices }
  inputs = button_performance(seed, options)
  var rng = random.new(~seed), band = pop_band(options)
  for at in 2000..20_000 by 2000 {
    // The hand is left time to settle, since a chord that's read on the last frame comes before a
    // kept start, and after one that's sent.
    band.play(between(inputs, band.now, at - 200), at)
    if band.transport() is not :playing(_) { continue }

    var asked = copy band
    asked.play([TimedInput { at, input: :ending }], at + 1)
    var ended = copy asked
    while ended.transport() != :stopped { ended.play([], ended.now + 1) }
    end = ended.now - 1
    if end == at { continue }

    frames = List.filled_by(rng.between(1, 3), _ => min(rng.between(at + 1, end + 500), end))
    starts = frames.sorted().map(frame => TimedInput { at: frame, input: any_start(edit rng) })
    buttons: List<Input> = [:stop, starts[starts.size - 1].input]
    resent = buttons.map(input => TimedInput { at: end, input })

    // A start of the ending runs out too in this time, which shows that it doesn't act again.
    var kept = copy asked, sent = copy asked
    for until in [end + 1, end + 20_000] {
      kept.play(between(starts, kept.now, until), until)
      sent.play(between(resent, sent.now, until), until)
      expect kept.notes() == sent.notes() and kept.transport() == sent.transport()
      expect kept.tempo() == sent.tempo() and kept.style() == sent.style()
    }
  }
}
