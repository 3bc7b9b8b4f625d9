import math { tau }
import random
import ./notes { Key, Part }

const hiss = Hiss.new(16_000)

fn Oscillator.listen(edit self, frames: Size) -> List<F32> {
  var mix = List.filled(frames, F32(0.0))
  @add_to(edit mix, hiss)
  mix
}

fn sounding(part: Part, key: Key) -> Oscillator {
  var oscillator = Oscillator.silent()
  oscillator.start(Note { part, key, velocity: 100 }, 16_000)
  oscillator
}

// The plain version, which works out each frame from its number alone, with a real sine.
fn plain_value(curve: Curve, chunk: Int) -> F64 {
  if chunk < 0 { return 0.0 }
  curve.to + (curve.from - curve.to) * 0.5.pow(F64(chunk) * 4.0 / curve.half_life_ms)
}

fn plain_sample(note: Note, frame: Int) -> F64 {
  patch = patch_for(note)
  hertz = 440.0 * 2.0.pow(F64(note.key - 69) / 12.0)
  (chunk, progress) = (frame / 64, F64(frame % 64 + 1) / 64.0)
  level = plain_value(patch.tone, chunk - 1) * (1.0 - progress)
    + plain_value(patch.tone, chunk) * progress
  cycles = hertz * F64(frame) / 16_000.0
  depth = plain_value(patch.depth, chunk) * min(1.0, 700.0 / hertz)
  wave = (tau * (cycles + depth * (tau * cycles * patch.ratio).sin())).sin()
  wave * level * F64(note.velocity) / 127.0
}

test "a pitched note matches the plain version" {
  note = Note {
    part: each(Part.melody, Part.bass, Part.harmony),
    key: each(28, 69, 110),
    velocity: 100,
  }

  var oscillator = sounding(note.part, note.key)
  for frame, sample in oscillator.listen(4000) {
    expect (F64(sample) - plain_sample(note, frame)).abs() < 0.002
  }
}

test "every note is heard, and dies to exact silence once it's stopped" {
  var oscillator = sounding(each(Part.all), each(36, 37, 38, 42, 45, 46, 49, 50, 60))
  expect oscillator.listen(500).any(sample => sample.abs() > 0.02)
  oscillator.stop(16_000)
  _ = oscillator.listen(16_000)
  expect oscillator.has_died() and oscillator.listen(100).all(sample => sample == 0.0)
}

test "a note above half the rate is silent" {
  var oscillator = sounding(:melody, 127)
  expect oscillator.listen(500).all(sample => sample == 0.0)
}

test "taking over a voice doesn't click" {
  var oscillator = sounding(:bass, 36)
  before = oscillator.listen(each(100..200))
  oscillator.start(Note { part: :bass, key: 43, velocity: 100 }, 16_000)
  expect (oscillator.listen(1)[0] - before[before.size - 1]).abs() < 0.01
}

// These notes are so low that a wave, a fade in and a fade out together move by less than 0.03 in a
// frame, while a note that was cut off would jump by up to 0.34.
test "no run of starts and stops makes the sound jump" (seed: u64) {
  var rng = random.new(seed), oscillator = Oscillator.silent(), sound = List<F32>()
  for _ in 0..50 {
    part = [Part.melody, Part.bass, Part.harmony][rng.below(3)]
    note = Note { part, key: rng.between(24, 36), velocity: rng.between(1, 127) }
    if rng.chance(0.6) { oscillator.start(note, 48_000) } else { oscillator.stop(48_000) }
    sound.append(oscillator.listen([0, rng.below(chunk_size), rng.below(500)][rng.below(3)]))
  }

  for i in 1..sound.size { expect (sound[i] - sound[i - 1]).abs() < 0.03 }
}
