// The hiss of the drums. There's one table of noise, which a Synth stretches to suit its rate. A
// voice plays it in short pieces, each from a new place, so that a cymbal doesn't audibly repeat.

import math { pi }
import random
import ./notes { Key, Rate, chunk_size, max_rate }

// A piece begins at one of this many places, and runs on for a chunk's worth of the table.
const place_bits = 12
const table_size = (1 << place_bits) + chunk_size

// Differences of white noise, which keeps the hiss and takes out the rumble.
const noise_table: [F32; table_size] = make_noise()

// The rate at which that table sounds as it's meant to.
const noise_rate = 44_100

fn make_noise() -> [F32; table_size] {
  var rng = random.new(1), samples = [F32(0.0); table_size], last = 0.0
  for edit sample in samples {
    white = 2.0 * rng.float() - 1.0
    sample = F32(0.7 * white - 0.55 * last)
    last = white
  }

  samples
}

// How many frames a chunk's worth of the table lasts.
type PieceSize = Int where chunk_size <= it <= chunk_size * max_rate / noise_rate

// The noise table, as it's played at some rate. Played any faster than its own, most of its energy
// would be too high to hear, so it's stretched to keep its pitch.
pub type Hiss { piece_size: PieceSize, samples: List<F32> }
  where samples.size == stretched_size(piece_size)

// Noise is read in whole chunks, and a piece needn't be a whole number of them. So there's an extra
// chunk, for a read that begins near the end of the last piece.
fn stretched_size(piece_size: PieceSize) -> Size {
  table_size * piece_size / chunk_size + chunk_size
}

pub fn Hiss.new(rate: Rate) -> Hiss {
  piece_size = max(chunk_size, chunk_size * rate / noise_rate)
  samples = List.filled_by(stretched_size(piece_size), frame => {
    noise_between(
      frame * chunk_size / piece_size,
      F64(frame * chunk_size % piece_size) / F64(piece_size),
    )
  })

  Hiss { piece_size, samples }
}

// Returns the noise a fraction of a sample after one of the table's, by a Lanczos filter over the
// nearest eight. A straight line between two would dull it.
fn noise_between(index: Size, past: F64) -> F32 {
  if past == 0.0 { return noise_table[index % table_size] }

  var sum = 0.0
  for offset in -3..=4 {
    angle = pi * (F64(offset) - past)
    weight = 4.0 * angle.sin() * (angle / 4.0).sin() / (angle * angle)
    sum += weight * F64(noise_table[(index + offset).floor_mod(table_size)])
  }

  F32(sum)
}

// Where one voice has got to in the noise.
pub type Playhead {
  // This chooses the latest piece's place.
  seed: u32 = 1,
  // How many frames have been taken from that piece.
  used: Size = 0,
}

pub fn Playhead.new() -> Playhead { Playhead {} }

// Returns the playhead for the voice's next note, which begins with a new piece.
pub fn Playhead.for_next_note(self, key: Key) -> Playhead { Playhead { seed: @seed +% u32(key) } }

// Returns a voice's next chunk of noise, and moves its playhead on.
pub inline fn Hiss.next_chunk(self, edit playhead: Playhead) -> [F32] {
  in_piece = playhead.used % @piece_size
  if in_piece < chunk_size { playhead.seed = next_seed(playhead.seed) }
  playhead.used = in_piece + chunk_size

  // A seed's high bits are its most random.
  place: Size = Int(playhead.seed >> (32 - place_bits))
  @samples[place * @piece_size / chunk_size + in_piece..][..chunk_size]
}

// This is the linear congruential generator of Numerical Recipes.
inline fn next_seed(seed: u32) -> u32 { (seed *% 1_664_525) +% 1_013_904_223 }
