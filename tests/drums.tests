// Measures how loud the drums are at different rates, from the samples that a caller gets.

import backingband { Band, Options, Synth, TimedInput }
import math { tau }
import ./helpers { style_of }

const drums: List<Text> = [
  "kick", "snare", "rim", "hat", "open_hat", "low_tom", "high_tom", "crash",
]

// Returns a second of audio, in which one drum plays one hit.
fn one_hit(drum: Str, rate: Int, symbol: Str = "x") -> List<i16> {
  rows = ["intro", "main", "fill", "ending"].map(section => "{section}\n{drum} {symbol}...\n")
  style = style_of("tempo 112\nbeats 4\nsteps 1\n{rows.join("")}")
  var band = Band.new([style], Options { rate }), synth = Synth.new(rate)
  var samples = List.filled(rate, i16(0))
  band.play([TimedInput { at: 0, input: :start(:main) }], rate)
  synth.render(band.notes(), edit samples)
  samples
}

// Mean squares, in decibels.
data Level { whole: F64, below_16_khz: F64 }

const window = 1024

fn level_of(samples: [i16], rate: Int) -> Level {
  var whole = 0.0, low = 0.0
  for piece in samples.chunks(window) {
    if piece.all(sample => sample == 0) { continue }
    for bin, energy in spectrum(piece) {
      whole += energy
      if min(bin, window - bin) * rate < 16_000 * window { low += energy }
    }
  }

  Level {
    whole: 10.0 * (whole / F64(samples.size)).log10(),
    below_16_khz: 10.0 * (low / F64(samples.size)).log10(),
  }
}

const turns: List<(F64, F64)> = List.filled_by(window / 2, i => {
  angle = tau * F64(i) / F64(window)
  (angle.cos(), -angle.sin())
})

// Shares out the sum of the samples' squares among the bins of a fast Fourier transform.
fn spectrum(samples: [i16]) -> List<F64> {
  var bins = List.filled_by(window, i => (F64(samples.get(i) else 0), 0.0)), next = copy bins
  var stride = 1
  while stride < window {
    for i in 0..window / 2 {
      (a, b, first) = (bins[i], bins[i + window / 2], i - i % stride)
      (real, imaginary, (cos, sin)) = (a.0 - b.0, a.1 - b.1, turns[first])
      next[first + i] = (a.0 + b.0, a.1 + b.1)
      next[first + i + stride] = (real * cos - imaginary * sin, real * sin + imaginary * cos)
    }

    swap(edit bins, edit next)
    stride *= 2
  }

  bins.map(((real, imaginary)) => (real * real + imaginary * imaginary) / F64(window))
}

test "the measure counts a tone below 16 kHz, and not one above it" {
  (rate, hertz) = (each(44_100, 192_000), each(1000, 15_000, 17_000, 21_000))
  tone = List.filled_by(8 * window, frame => {
    wave = (tau * F64(hertz * frame) / F64(rate)).sin()
    i16((1414.2 * wave).round().to_int() else never)
  })

  level = level_of(tone, rate)
  expect (level.whole - 60.0).abs() < 0.1
  expect if hertz < 16_000 { level.below_16_khz > 59.8 } else { level.below_16_khz < 45.0 }
}

fn expect_same_level(level: Level, usual: Level) {
  expect (level.below_16_khz - usual.below_16_khz).abs() <= 2.0
  expect level.whole - usual.whole <= 2.0
}

test "each drum is as loud at the common rates as at 44,100" {
  drum = each(drums)
  usual = level_of(one_hit(drum, 44_100), 44_100)
  for rate in [48_000, 88_200, 96_000, 192_000] {
    expect_same_level(level_of(one_hit(drum, rate), rate), usual)
  }
}

type HighRate = Int where 44_100 <= it <= 192_000

test "any hit is as loud at any rate up to 192,000" (rate: HighRate, choice: u8, is_accent: Bool) {
  (drum, symbol) = (drums[choice % 8], if is_accent { "X" } else { "x" })
  usual = level_of(one_hit(drum, 44_100, symbol), 44_100)
  expect_same_level(level_of(one_hit(drum, rate, symbol), rate), usual)
}

// A change to a drum's patch changes these numbers too.
test "the drums' samples at 44,100 and below are the ones on record" {
  (rate, recorded) =
    each((8000, 386_070_396), (22_050, 16_518_676), (44_099, 213_456_977), (44_100, 301_880_275))
  var checksum = 0
  for drum in drums {
    for sample in one_hit(drum, rate) {
      checksum = (257 * checksum + sample).floor_mod(1_000_000_007)
    }
  }

  expect checksum == recorded
}
