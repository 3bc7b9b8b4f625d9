// One voice's sound. It's made in chunks of a fixed size, counted from the start of its note, so
// the inner loop is all vector arithmetic and the sound doesn't depend on the caller's block size.

import ./noise { Hiss, Playhead }
import ./notes { Note, Rate, chunk_size }
import ./patches { Curve, patch_for }

// This is below the smallest step of a 16-bit sample.
const inaudible = 0.00001

// A Curve on its way, which moves once for each chunk.
type Glide { value: F64 = 0.0, target: F64 = 0.0, kept_per_chunk: F64 = 0.0 }

fn Glide.new(curve: Curve, scale: F64, rate: Rate) -> Glide {
  kept_per_chunk = 0.5.pow(1000.0 * F64(chunk_size) / (F64(rate) * curve.half_life_ms))
  Glide { value: curve.from * scale, target: curve.to * scale, kept_per_chunk }
}

// It lands exactly on its target, which ends a note and avoids slow, denormal numbers.
fn Glide.advance(edit self) {
  gap = (@value - @target) * @kept_per_chunk
  @value = if gap.abs() < inaudible { @target } else { @target + gap }
}

// Phases and pitches are in cycles, and cycles per frame.
pub type Oscillator {
  tone: Glide = Glide {},
  noise: Glide = Glide {},
  pitch: Glide = Glide {},
  depth: Glide = Glide {},
  cycles_per_frame: F64 = 0.0,
  ratio: F64 = 1.0,
  release_ms: F64 = 1.0,
  phase: F64 = 0.0,
  bend_phase: F64 = 0.0,
  playhead: Playhead = Playhead.new(),
  // Where the last chunk left off. The next one slides from these, so that nothing clicks.
  last_tone: F32 = 0.0,
  last_noise: F32 = 0.0,
  leftover: F32 = 0.0,
  chunk: [F32; chunk_size] = [0.0; chunk_size],
  used: Size = chunk_size,
} where used <= chunk_size

pub fn Oscillator.silent() -> Oscillator { Oscillator {} }

pub fn Oscillator.start(edit self, note: Note, rate: Rate) {
  patch = patch_for(note)
  hertz = 440.0 * 2.0.pow(F64(note.key - 69) / 12.0)
  loudness = F64(note.velocity) / 127.0

  // A pitch above half the rate would be heard as some other pitch, and so would the overtones of a
  // high note that was as bright as a low one.
  is_playable = 2.0 * hertz * patch.pitch.to < F64(rate)
  brightness = min(1.0, 700.0 / hertz)

  self = Oscillator {
    tone: Glide.new(patch.tone, if is_playable { loudness } else { 0.0 }, rate),
    noise: Glide.new(patch.noise, loudness, rate),
    pitch: Glide.new(patch.pitch, 1.0, rate),
    depth: Glide.new(patch.depth, brightness, rate),
    cycles_per_frame: hertz / F64(rate),
    ratio: patch.ratio,
    release_ms: patch.release_ms,
    playhead: @playhead.for_next_note(note.key),
    leftover: @last_sample(),
  }
}

// A note that hasn't made a chunk yet still has the last sample of the one before it.
fn Oscillator.last_sample(self) -> F32 {
  if @leftover != 0.0 { @leftover } else { @chunk[max(@used, 1) - 1] }
}

// Fades the note out, beginning with its next chunk.
pub fn Oscillator.stop(edit self, rate: Rate) {
  @tone = Glide.new(Curve { from: @tone.value, half_life_ms: @release_ms }, 1.0, rate)
  @noise = Glide.new(Curve { from: @noise.value, half_life_ms: @release_ms }, 1.0, rate)
}

fn Oscillator.has_died(self) -> Bool {
  @tone.value == 0.0
    and @noise.value == 0.0
    and @last_tone == 0.0
    and @last_noise == 0.0
    and @leftover == 0.0
}

// Adds the voice's next frames to a mix.
pub simd fn Oscillator.add_to(edit self, edit mix: [F32], hiss: Hiss) {
  var done: Size = 0
  while done < mix.size {
    if @used == chunk_size {
      if @has_died() { return }
      @make_chunk(hiss)
    }

    count = min(chunk_size - @used, mix.size - done)
    add(@chunk[@used..@used + count], edit mix[done..done + count])
    @used += count
    done += count
  }
}

inline fn add(samples: [F32], edit mix: [F32]) {
  require samples.size == mix.size

  for i in 0..mix.size { mix[i] += samples[i] }
}

inline fn Oscillator.make_chunk(edit self, hiss: Hiss) {
  step = @cycles_per_frame * @pitch.value
  bend_step = step * @ratio
  (phase, bend_phase, depth) = (F32(@phase), F32(@bend_phase), F32(@depth.value))
  (tone, noise) = (F32(@tone.value), F32(@noise.value))
  (last_tone, last_noise, leftover) = (@last_tone, @last_noise, @leftover)
  noise_samples = hiss.next_chunk(edit @playhead)

  for i in 0..chunk_size {
    frame = frame_numbers[i]
    progress = (frame + 1.0) * (1.0 / F32(chunk_size))
    bend = depth * sine(bend_phase + frame * F32(bend_step))
    wave = sine(phase + frame * F32(step) + bend)
    @chunk[i] = wave * (last_tone + (tone - last_tone) * progress)
      + noise_samples[i] * (last_noise + (noise - last_noise) * progress)
      + leftover * (1.0 - progress)
  }

  @phase = fraction(@phase + step * F64(chunk_size))
  @bend_phase = fraction(@bend_phase + bend_step * F64(chunk_size))
  (@last_tone, @last_noise, @leftover, @used) = (tone, noise, 0.0, 0)
  @tone.advance()
  @noise.advance()
  @pitch.advance()
  @depth.advance()
}

inline fn fraction(cycles: F64) -> F64 { cycles - cycles.floor() }

// A parabola with one correction, which is within about 0.001 of the sine of this many cycles.
inline fn sine(cycles: F32) -> F32 {
  centered = cycles - (cycles + 0.5).floor()
  parabola = centered * (8.0 - 16.0 * centered.abs())
  parabola * (0.775 + 0.225 * parabola.abs())
}

const frame_numbers: [F32; chunk_size] = count_frames()

fn count_frames() -> [F32; chunk_size] {
  var numbers = [F32(0.0); chunk_size]
  for i in 0..chunk_size { numbers[i] = F32(i) }
  numbers
}
