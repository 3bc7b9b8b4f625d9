// Makes long, random performances for the other tests, and plays them as a caller would.

import backingband {
  Band, Fingering, Input, Key, Note, NoteEvent, Options, Part, Section, TimedInput, VoiceCount,
}
import random
import ../styles

// A test runs once in milliseconds with the split at middle C, and once with any rate, split,
// first fingering and first transpose.
pub fn each_keyboard(seed: u64, voices: VoiceCount = 32) -> Options {
  var rng = random.new(~seed)
  rates = [1001, 8000, 22_050, 44_100, 48_000, 1_000_000, rng.between(1000, 1_000_000)]
  each(
    Options { rate: 1000, voices },
    Options {
      rate: rates[rng.below(rates.size)],
      voices,
      split: rng.below(128),
      fingering: any_fingering(edit rng),
      transpose: rng.between(-12, 12),
    },
  )
}

pub fn any_fingering(edit rng: random.Rng) -> Fingering {
  Fingering.all[rng.below(Fingering.all.size)]
}

// Every performance lasts twenty seconds.
pub fn length(options: Options) -> Int { 20 * options.rate }

// Mostly the keys of both hands, with a button now and then. Many inputs share a frame.
pub fn two_hand_performance(seed: u64, options: Options) -> List<TimedInput> {
  var rng = random.new(seed), held = List<Int>(), at = 0
  var inputs: List<TimedInput> = [TimedInput { at, input: :start(:main) }]
  while at < length(options) - 1 {
    for input in gesture(edit rng, edit held, options.split) {
      inputs.push(TimedInput { at, input })
    }

    if rng.chance(0.7) { at += rng.below(options.rate * 300 / 1000) }
  }

  with_transposes(inputs + [TimedInput { at: length(options) - 1, input: :all_off }], seed)
}

// Handfuls are well below the split, and single keys are on both sides of it.
fn gesture(edit rng: random.Rng, edit held: List<Int>, split: Int) -> List<Input> {
  match rng.below(42) {
    0..=9 => {
      lifted = releases(held)
      root = rng.between(split - 24, split - 13)
      held = [root, root + rng.between(2, 5), root + rng.between(6, 8), root + rng.between(9, 12)]
      lifted + presses(held, 80)
    }
    10..=18 => presses([rng.between(split - 2, split + 6)], rng.between(1, 127))
    19..=27 => releases([rng.between(split - 2, split + 6)])
    28..=30 => [:fill]
    31..=32 => [:select_style(rng.below(4))]
    33 => [:tap]
    34 => [:set_tempo(rng.between(30, 300))]
    35 => [:start(:main)]
    36 => [:start(:intro)]
    37 => [:start_on_chord(:main)]
    38 => [:ending]
    39..=40 => [:set_fingering(any_fingering(edit rng))]
    else => [if rng.chance(0.5) { :stop } else { :fill }]
  }
}

// A few fingers land and lift one at a time, so grips overlap and keys are brushed. The times are
// on a grid of 20 ms, so that many fall on the very frame that a wait ends.
pub fn left_hand_performance(seed: u64, options: Options) -> List<TimedInput> {
  var rng = random.new(seed), held = List<Int>(), at = 0
  var inputs: List<TimedInput> = [TimedInput { at, input: :start_on_chord(:main) }]
  while at < length(options) {
    for input in finger_move(edit rng, edit held, options.split) {
      inputs.push(TimedInput { at, input })
    }

    if rng.chance(0.6) { at += rng.between(1, 9) * options.rate * 20 / 1000 }
  }

  with_transposes(inputs, seed)
}

fn finger_move(edit rng: random.Rng, edit held: List<Int>, split: Int) -> List<Input> {
  if rng.chance(0.08) { return [:set_fingering(any_fingering(edit rng))] }
  if rng.chance(0.02) { return [:all_off, :start_on_chord(:main)] }
  if rng.below(4) < held.size { return releases([held.remove(rng.below(held.size))]) }

  key = rng.between(split - 14, split - 1)
  held.push(key)
  presses([key], 80)
}

// Many short songs, in which the buttons meet in every order. The times are on a grid of 50 ms, and
// most tempos are fast and fit it, so that endings run out and inputs fall on their very frame.
pub fn button_performance(seed: u64, options: Options) -> List<TimedInput> {
  var rng = random.new(seed), inputs = List<TimedInput>(), at = 0
  while at < length(options) - 1 {
    for input in button(edit rng, options.split) { inputs.push(TimedInput { at, input }) }
    if rng.chance(0.7) { at += rng.between(1, 10) * options.rate * 50 / 1000 }
  }

  inputs + [TimedInput { at: length(options) - 1, input: :all_off }]
}

fn button(edit rng: random.Rng, split: Int) -> List<Input> {
  match rng.below(30) {
    0..=5 => [any_start(edit rng)]
    6..=7 => [:ending]
    8 => [if rng.chance(0.5) { :stop } else { :all_off }]
    9..=12 => [:select_style(rng.below(4))]
    13..=17 => [:set_tempo([240, 300, 300][rng.below(3)])]
    18..=23 => [:tap]
    24..=25 => [:fill]
    else => {
      root = rng.between(split - 20, split - 8)
      keys = [root, root + 4, root + 7]
      presses(keys, 80) + releases(keys)
    }
  }
}

pub fn any_start(edit rng: random.Rng) -> Input {
  section = Section.all[rng.below(Section.all.size)]
  if rng.chance(0.7) { :start(section) } else { :start_on_chord(section) }
}

// Sets the transpose now and then, on an input's frame or between two. Small values are common, so
// that neighboring keys often ask for the same pitch.
fn with_transposes(inputs: [TimedInput], seed: u64) -> List<TimedInput> {
  var rng = random.new(seed +% 2), mixed = List<TimedInput>()
  for timed in inputs {
    if mixed.last() is some(last) and rng.chance(0.05) {
      at = [last.at, rng.between(last.at, timed.at), timed.at][rng.below(3)]
      transpose = [rng.between(-12, 12), rng.between(-2, 2), 12 * rng.between(-1, 1)][rng.below(3)]
      mixed.push(TimedInput { at, input: :set_transpose(transpose) })
    }

    mixed.push(timed)
  }

  mixed
}

// These two leave out keys that are off the end of the keyboard.
fn presses(keys: [Int], velocity: Int) -> List<Input> {
  keys.filter_map(key => Key.of(key)).map(key => Input.press(key, velocity))
}

fn releases(keys: [Int]) -> List<Input> {
  keys.filter_map(key => Key.of(key)).map(key => Input.release(key))
}

pub fn perform(inputs: [TimedInput], options: Options, block: Int? = none) -> List<NoteEvent> {
  var band = Band.new(styles.all(), options), events = List<NoteEvent>()
  end = length(options)
  while band.now < end {
    (start, until) = (band.now, min(band.now + (block else end), end))
    band.play(between(inputs, start, until), until)
    expect band.notes().all(event => start <= event.at < until)
    events.extend(band.notes())
  }

  events
}

pub fn between(inputs: [TimedInput], start: Int, until: Int) -> [TimedInput] {
  first = inputs.partition_point(timed => timed.at < start)
  inputs[first..inputs.partition_point(timed => timed.at < until)]
}

// Leaves out the voices, which depend on what else is playing.
pub fn part_of(events: [NoteEvent], part: Part) -> List<(Int, Bool, Note)> {
  events
    .filter(event => event.note.part == part)
    .map(event => (Int(event.at), event.action == :start, event.note))
    .sorted_by(((at, starts, note)) => (at, starts, Int(note.key), Int(note.velocity)))
}
