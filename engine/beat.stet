// The one clock that every part follows, and the tempo that the player taps.

must not panic

import ./notes { Frame, Rate, Tempo, max_frame, max_tempo, min_tempo, ticks_per_beat }

// A tick is seldom a whole number of frames, so the clock carries the fraction, and never drifts.
// The exact time of the next tick is next_tick + fraction / (tempo * ticks_per_beat).
pub type BeatClock {
  pub readonly rate: Rate,
  pub readonly tempo: Tempo,
  pub readonly next_tick: Size = 0,
  fraction: Size = 0,
} where fraction < tempo * ticks_per_beat

pub fn BeatClock.new(rate: Rate, tempo: Tempo) -> BeatClock { BeatClock { rate, tempo } }

// The next tick's time, in frames multiplied by the ticks in a minute.
pub spec fn BeatClock.exact_time(self) -> Int { @next_tick * @tempo * ticks_per_beat + @fraction }

pub fn BeatClock.restart(edit self, at: Frame) {
  @next_tick = at
  @fraction = 0
}

pub fn BeatClock.advance(edit self) {
  require @next_tick <= max_frame

  claim @tempo == old @tempo and @exact_time() == (old self).exact_time() + 60 * @rate
  claim @next_tick > old @next_tick

  ticks_per_minute = @tempo * ticks_per_beat
  length = @fraction + @rate * 60
  @next_tick += length / ticks_per_minute
  @fraction = length % ticks_per_minute
}

// The tick that's already due keeps its time, and those after it have the new length.
pub fn BeatClock.set_tempo(edit self, tempo: Tempo) {
  self = BeatClock { ..self, tempo, fraction: @fraction * tempo / @tempo }
}

// The tempo is the average over this many taps, which is a bar of four beats and the next downbeat.
const taps_averaged = 5

// However many of the latest taps are averaged, their tempo is in range.
pub type Taps {
  rate: Rate,
  // The latest comes first.
  times: [Frame; taps_averaged] = [0; taps_averaged],
  count: Size = 0,
}
  where count <= taps_averaged and every i in 1..count {
    (times[0] - times[i]) * min_tempo <= rate * 60 * i <= (times[0] - times[i]) * max_tempo
  }

pub fn Taps.new(rate: Rate) -> Taps { Taps { rate } }

// Whether a gap is from 3/5 to 5/3 of the counted taps' average gap, if they have one.
spec fn Taps.is_in_step(self, gap: Int) -> Bool {
  if @count < 2 { return true }
  (gaps, span) = (@count - 1, @times[0] - @times[@count - 1])
  3 * span <= 5 * gap * gaps and 3 * gap * gaps <= 5 * span
}

// Returns the tempo of the latest taps, or none if this tap doesn't give one.
pub fn Taps.tap(edit self, at: Frame) -> Tempo? {
  spec since_last = at - old @times[0]

  // A bounce changes nothing. Any other tap only joins the count if it's in step.
  claim if old @count > 0 and 5 * since_last < @rate {
    result is none and identical(self, old self)
  } else if old @count > 0 and since_last <= 2 * @rate and (old self).is_in_step(since_last) {
    result is not none
      and @count == min(old @count + 1, 5)
      and @times[0] == at
      and every i in 1..@count { @times[i] == old @times[i - 1] }
  } else {
    result is none and @count == 1 and @times[0] == at
  }

  // The tempo is that of the counted taps and no others, to within half a beat a minute.
  claim if result is some(tempo) {
    span = at - @times[@count - 1]
    2 * (tempo * span - 60 * @rate * (@count - 1)).abs() <= span
  }

  minute = @rate * 60
  if @count > 0 {
    gap = at - @times[0]
    if gap < minute.ceil_div(max_tempo) { return none }  // The button bounced.

    // The player has paused, missed a tap or changed speed.
    if gap > minute / min_tempo or @is_out_of_step(gap) { @count = 0 }
  }

  @times.copy_items(0, 1, taps_averaged - 1)
  @times[0] = at
  @count = min(@count + 1, taps_averaged)

  beats = @count - 1
  if beats == 0 { return none }
  span = at - @times[beats]
  (minute * beats + span / 2) / span
}

// Both sides are multiplied out, so that the average isn't rounded.
fn Taps.is_out_of_step(self, gap: Int) -> Bool {
  require @count > 0 and 0 <= gap <= 2 * @rate

  beats = @count - 1
  span = @times[0] - @times[beats]
  3 * gap * beats > 5 * span or 5 * gap * beats < 3 * span
}
