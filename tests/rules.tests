// Tries the rules in NOTES.md on long, random performances, seeing only what a caller would.

import backingband {
  Style, compile_style, Band, Chord, Input, Note, NoteEvent, Options, Part, TimedInput, VoiceCount,
}
import random
import ../styles

const length = 20_000  // In milliseconds.

fn new_band(voices: VoiceCount) -> Band { Band.new(styles.all(), Options { rate: 1000, voices }) }

// Mostly keys, with a button now and then. Many inputs share a frame.
fn performance(seed: u64) -> List<TimedInput> {
  var rng = random.new(seed), held = List<Int>(), at = 0
  var inputs: List<TimedInput> = [TimedInput { at, input: :start(:main) }]
  while at < length - 1 {
    for input in gesture(edit rng, edit held) { inputs.push(TimedInput { at, input }) }
    if rng.chance(0.7) { at += rng.below(300) }
  }

  inputs + [TimedInput { at: length - 1, input: :all_off }]
}

fn gesture(edit rng: random.Rng, edit held: List<Int>) -> List<Input> {
  match rng.below(40) {
    0..=9 => {
      lifted = held.map(key => Input.release(key))
      root = rng.between(36, 47)
      held = [root, root + rng.between(2, 5), root + rng.between(6, 8), root + rng.between(9, 12)]
      lifted + held.map(key => Input.press(key, 80))
    }
    10..=18 => [:press(rng.between(58, 66), rng.between(1, 127))]
    19..=27 => [:release(rng.between(58, 66))]
    28..=30 => [:fill]
    31..=32 => [:select_style(rng.below(4))]
    33 => [:tap]
    34 => [:set_tempo(rng.between(30, 300))]
    35 => [:start(:main)]
    36 => [:start(:intro)]
    37 => [:start_on_chord(:main)]
    38 => [:ending]
    else => [if rng.chance(0.5) { :stop } else { :fill }]
  }
}

fn perform(inputs: [TimedInput], voices: VoiceCount, block: Int = length) -> List<NoteEvent> {
  var band = new_band(voices), events = List<NoteEvent>()
  while band.now < length {
    (start, until) = (band.now, min(band.now + block, length))
    band.play(between(inputs, start, until), until)
    expect band.notes().all(event => start <= event.at < until)
    events.extend(band.notes())
  }

  events
}

fn between(inputs: [TimedInput], start: Int, until: Int) -> [TimedInput] {
  first = inputs.partition_point(timed => timed.at < start)
  inputs[first..inputs.partition_point(timed => timed.at < until)]
}

// Follows events as an instrument would, and fails the test at one that it couldn't obey.
fn follow(edit sounding: Map<Int, Note>, events: [NoteEvent]) {
  for event in events {
    if event.action == :stop {
      expect sounding.swap_remove(event.voice) == event.note
    } else {
      expect not sounding.has(event.voice)
      expect not sounding.any(
        (_, note) => note.part == event.note.part and note.key == event.note.key
      )
      sounding[event.voice] = event.note
    }
  }
}

// Leaves out the voices, which depend on what else is playing.
fn part_of(events: [NoteEvent], part: Part) -> List<(Int, Bool, Note)> {
  events
    .filter(event => event.note.part == part)
    .map(event => (Int(event.at), event.action == :start, event.note))
    .sorted_by(((at, starts, note)) => (at, starts, Int(note.key), Int(note.velocity)))
}

test "every note is stopped once, in order and within the voices" (seed: u64, voices: VoiceCount) {
  events = perform(performance(seed), voices)
  var sounding = Map<Int, Note>()
  follow(edit sounding, events)
  expect sounding.is_empty() and events.all(event => event.voice < voices)
  expect events.map(event => Int(event.at)).is_sorted()
}

test "the size of the blocks changes nothing" (seed: u64, voices: VoiceCount, block: u8) {
  inputs = performance(seed)
  expect perform(inputs, voices, 20 + Int(block)) == perform(inputs, voices)
}

test "the melody is the same with and without the band" (seed: u64, few: u8) {
  voices = 1 + Int(few) % 8
  inputs = performance(seed).filter(timed => timed.input is not (:stop | :ending))
  right_hand = inputs.filter(timed => match timed.input {
    :press(key, _) | :release(key) => key >= 60
    :all_off => true
    else => false
  })

  expect part_of(perform(inputs, voices), :melody) == part_of(perform(right_hand, voices), :melody)
}

test "fills move no barline, and no note of the bass or harmony" (seed: u64) {
  inputs = performance(seed)
  others = inputs.filter(timed => timed.input != :fill)
  var filled = new_band(32), plain = new_band(32)
  for until in 100..=length by 100 {
    filled.play(between(inputs, filled.now, until), until)
    plain.play(between(others, plain.now, until), until)
    expect filled.transport() == plain.transport()
    for part in [Part.bass, Part.harmony] {
      expect part_of(filled.notes(), part) == part_of(plain.notes(), part)
    }
  }
}

fn is_in_chord(key: Int, chord: Chord) -> Bool {
  above_root = (key - chord.root).floor_mod(12)
  above_root == 0
    or above_root == chord.quality.third
    or above_root == chord.quality.fifth
    or above_root == chord.quality.top
}

test "the bass and harmony stay in the chord, and stop with the band" (
  seed: u64,
  voices: VoiceCount,
) {
  inputs = performance(seed)
  var band = new_band(voices), sounding = Map<Int, Note>()
  for until in 50..=length by 50 {
    band.play(between(inputs, band.now, until), until)
    follow(edit sounding, band.notes())
    for _, note in sounding {
      if note.part is :bass | :harmony {
        expect band.chord is some(chord) and is_in_chord(note.key, chord)
      }

      expect note.part == :melody or band.transport() is :playing(_)
    }
  }
}

// Every instrument plays on every step, as finely or as coarsely as the format allows.
fn busy_style(beats: Int, steps: Int) -> Style {
  drums = ["kick", "snare", "rim", "hat", "open_hat", "low_tom", "high_tom", "crash"]
    .map(drum => "{drum} {"X".repeat(beats * steps)}\n")
    .join("")
  all = "{drums}bass {"8".repeat(beats * steps)}\nharmony {"x".repeat(beats * steps)}\n"
  text =
    "tempo 300\nbeats {beats}\nsteps {steps}\nintro\n{all}main\n{all}fill\n{drums}ending\n{all}"
  Style.decode(compile_style(text))
}

test "notes pair up across changes between extreme styles" {
  extremes = [busy_style(1, 1), busy_style(1, 24), busy_style(7, 3), busy_style(255, 24)]
  var band = Band.new(extremes, Options { rate: 1000, voices: each(1, 5, 32) })
  band.play(performance(each(1, 2, 3, 4)), length)
  var sounding = Map<Int, Note>()
  follow(edit sounding, band.notes())
  expect sounding.is_empty() and band.notes().size > 50
}
