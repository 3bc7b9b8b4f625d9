import random

test "every tick is within a frame of its exact time" (rate: Rate, tempo: Tempo) {
  var clock = BeatClock.new(rate, tempo)
  clock.restart(7)
  for tick in 0..500 {
    expect clock.next_tick == 7 + tick * rate * 60 / (tempo * 24)
    clock.set_tempo(tempo)
    clock.advance()
  }
}

test "a new tempo starts after the tick that's due" {
  var clock = BeatClock.new(48_000, 120)
  clock.advance()
  clock.set_tempo(60)
  expect clock.next_tick == 1000
  clock.advance()
  expect clock.next_tick == 3000
}

// A tap that gives no tempo is shown as 0.
fn tempos(milliseconds: [Int]) -> List<Int> {
  var taps = Taps.new(1000), heard = List<Int>()
  for at in milliseconds { heard.push(taps.tap(at) else 0) }
  heard
}

test "uneven taps are averaged, and old ones are forgotten" {
  expect tempos([0, 480, 1020, 1490, 2000]) == [0, 125, 118, 121, 120]
  expect tempos([0, 800, 1300, 1800, 2300, 2800]) == [0, 75, 92, 100, 104, 120]
}

test "a gap is judged by the exact average of the last five taps" {
  expect tempos([0, 1000, 1500, 2000, 2500, 3000]) == [0, 60, 0, 120, 120, 120]

  // The average is 500.5, so the limits are 300.3 and 834.2.
  expect tempos([0, 500, 1001, 1301])[3] == 0 and tempos([0, 500, 1001, 1835])[3] == 98

  // The first gap no longer counts, so the average is 500.
  expect tempos([0, 800, 1300, 1800, 2300, 2800, 3100])[6] == 133
  expect tempos([0, 800, 1300, 1800, 2300, 2800, 3634])[6] == 0
}

test "a bounce is ignored, and a long pause starts again" {
  expect tempos([0, 0, 199, 500]) == [0, 0, 0, 120]
  expect tempos([0, 500, 2501, 3501]) == [0, 120, 0, 60]
  expect tempos([0, 200]) == [0, 300] and tempos([0, 2000]) == [0, 30]
}

test "any taps give a tempo in range" (rate: Rate, gaps: List<u8>) {
  var taps = Taps.new(rate), at = 0
  for gap in gaps {
    at += rate * gap / 100
    if taps.tap(at) is some(tempo) { expect 30 <= tempo <= 300 }
  }
}

test "the slowest and fastest taps are at the ends of the range, at any rate" (rate: Rate) {
  var slow = Taps.new(rate), fast = Taps.new(rate)
  expect slow.tap(0) is none and fast.tap(0) is none
  for count in 1..8 {
    expect slow.tap(count * 2 * rate) == 30
    expect fast.tap(count * rate.ceil_div(5) - 1) is none

    // A fifth of a second is rounded up to a whole frame.
    expect fast.tap(count * rate.ceil_div(5)) is some(299 | 300)
  }
}

// The runs are broken by anything from a stray tap to a long pause, so long as it's out of step.
test "runs of steady taps only ever give the tempo that's tapped" (rate: Rate, seed: u64) {
  var rng = random.new(seed), taps = Taps.new(rate), at = 0
  bounce = rate.ceil_div(5)
  for _ in 0..20 {
    beat = rng.between(bounce, 2 * rate)
    expect taps.tap(at) is none
    for _ in 0..rng.between(1, 7) {
      at += beat
      expect taps.tap(at) == (60 * rate).mul_div(1, beat, :half_up)
    }

    (early, late) = ((3 * beat - 1) / 5, 5 * beat / 3 + 1)
    at += if early >= bounce and rng.chance(0.5) {
      [early, rng.between(bounce, early)][rng.below(2)]
    } else {
      [late, 2 * beat, rng.between(late, 4 * rate)][rng.below(3)]
    }
  }
}
